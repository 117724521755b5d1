import ../lunch/helpers {
  Turn, choose, decide, labels_of, mark_missing, owed, questions_of, topics_of,
}
import ../lunch/saved { Saved }

fn two_soups() -> Saved {
  Saved { chat: "Ann: soup\nBo: soup", receipt: "SOUP 5.00\nSOUP 8.00\nTOTAL 13.00" }
}

test "two prices that the chat can't tell apart go in order, and are asked about" {
  expect owed(two_soups().lunch()) == ["Ann 500", "Bo 800", "refund 0"]
  expect questions_of(two_soups()).size == 1
}

test "either answer settles two soups" {
  for (label, shares) in [
    ("Ann had the $8.00 one", ["Ann 800", "Bo 500", "refund 0"]),
    ("Bo had the $8.00 one", ["Ann 500", "Bo 800", "refund 0"]),
  ] {
    var saved = two_soups()
    choose(edit saved, label)
    expect owed(saved.lunch()) == shares.map(it => Text(it)) and topics_of(saved) == []
  }
}

test "nothing is asked about one price, an odd cent, an estimate or one person's lines" {
  for (said, printed) in [
    ("Ann: soup\nBo: soup", "SOUP 5.00\n  MILD\nSOUP 5.00\n  HOT"),
    ("Ann: taco\nBo: taco\nCy: taco", "3 TACO 10.00"),
    ("Ann: pho, tea\nBo: udon, tea", "COMBO 12.00\n  PHO\n  TEA\nCOMBO 14.00\n  UDON\n  TEA"),
    ("Ann: 2 soups\nBo: tea", "SOUP 5.00\nSOUP 8.00\nTEA 3.00"),
    ("Ann: soup\nBo: a soup for Ann", "SOUP 5.00\nSOUP 8.00"),
  ] {
    expect (printed, topics_of(Saved { chat: said, receipt: printed }).size) == (printed, 0)
  }
}

test "only those whom the chat leaves in doubt are offered" {
  saved = Saved {
    chat: "Ann: shrimp pad thai\nBo: tofu pad thai\nCy: pad thai with shrimp",
    receipt: "PAD THAI 13.00\nPAD THAI 13.00\n  + TOFU 1.00\nPAD THAI 13.00\n  + SHRIMP 4.00",
  }

  expect labels_of(saved) == ["Ann had the $17.00 one", "Cy had the $17.00 one"]
}

test "marking a soup doesn't settle who had which, and the answer keeps the mark" {
  var saved = two_soups()
  saved.chat += "\nAnn: my soup never came"
  choose(edit saved, "SOUP never arrived")
  expect topics_of(saved) == [:helping]
  expect questions_of(saved)[0].text.contains("$5.00 (never arrived) or $8.00")
  choose(edit saved, "Bo had the $8.00 one")
  expect owed(saved.lunch()) == ["Ann 0", "Bo 800", "refund 500"] and topics_of(saved) == []
}

test "which line was shared is asked before who shared it" {
  var saved = Saved { chat: "Ann: wings to share\nBo: wings", receipt: "WINGS 6.00\nWINGS 12.00" }

  expect topics_of(saved) == [:helping]
  for label in ["Ann had the $12.00 one", "Everyone"] { choose(edit saved, label) }
  expect owed(saved.lunch()) == ["Ann 600", "Bo 1200", "refund 0"] and topics_of(saved) == []
}

test "two deals of one name and different prices are asked about" {
  printed = "COMBO A 12.00\n  PHO\n  TEA\nCOMBO A 15.00\n  PHO\n  TEA"
  var saved = Saved { chat: "Ann: combo A\nBo: combo A", receipt: printed }
  choose(edit saved, "Ann had the $15.00 one")
  expect owed(saved.lunch()) == ["Ann 1500", "Bo 1200", "refund 0"] and topics_of(saved) == []
  expect topics_of(Saved { chat: "Ann: pho, tea\nBo: pho, tea", receipt: printed })
    == [:helping, :helping]
}

type Dollars = Int where 5 <= it <= 7
type Soups = List<(Dollars, Turn)> where it.size <= 6

test "a payer who answers truly gets everyone's true share" (soups: Soups) {
  seats = List.filled_by(soups.size, at => at)
  var saved = Saved {
    chat: seats.sorted_by(at => soups[at].1).map(at => "Guest{at}: soup").join("\n"),
    receipt: soups.map(soup => "SOUP {soup.0}.00").join("\n"),
  }

  truths = seats.map(at => "Guest{at} had the ${soups[at].0}.00 one")
  for _ in seats {
    choose(edit saved, labels_of(saved).first_where(it => truths.has(it)) else break)
  }

  expect topics_of(saved) == []
  for at in seats {
    expect saved.lunch().ledger.share_of("Guest{at}").total() == soups[at].0 * 100
  }
}

test "the page asks who had the dearer line, even if it has another word in its name" {
  var saved = Saved { chat: "Ann: coke\nBo: coke", receipt: "COKE 2.00\nLG COKE 3.50" }
  expect questions_of(saved).map(question => question.text) == [
    "The chat doesn't say who had which COKE: $2.00 or $3.50 (LG COKE). Who had the one at $3.50 (LG COKE)?",
  ]
  choose(edit saved, "Ann had the $3.50 one")
  expect owed(saved.lunch()) == ["Ann 350", "Bo 200", "refund 0"] and topics_of(saved) == []
}

test "marking one of two phos doesn't settle whose it was" {
  var saved = Saved { chat: "Ann: pho\nBo: pho", receipt: "PHO TAI 8.00\nPHO GA 9.00" }
  mark_missing(edit saved, "Ann")
  expect topics_of(saved) == [:helping]
}

type Wording = Int where 0 <= it <= 3
data Served { asked: Wording, billed: Wording, dollars: Dollars }
type Table = List<Served> where 2 <= it.size <= 4

test "whatever the lines are called, who spoke first changes no share unasked" (
  served: Table,
  is_deal: Bool,
) {
  dish = if is_deal { "combo" } else { "soup" }
  wordings = ["", "large", "wonton", "large wonton"].map(words => "{words} {dish}")
  said = List.filled_by(served.size, at => "Guest{at}: {wordings[served[at].asked]}")
  parts = if is_deal { "  PHO\n  TEA\n" } else { "" }
  printed = served.map(it => "1 {wordings[it.billed]} {it.dollars}.00\n{parts}").join("")
  saved = Saved { chat: said.join("\n"), receipt: printed }
  if not questions_of(saved).is_empty() { return }
  for order in [said.reversed(), said[1..] + said[..1]] {
    other = Saved { chat: order.join("\n"), receipt: printed }
    expect owed(other.lunch()).sorted() == owed(saved.lunch()).sorted()
  }
}

test "the page asks who had the only soup, and then it's the other request that has no line" {
  var saved = Saved {
    chat: "Ann: soup\nBo: soup\nCy: pho",
    receipt: "PHO 12.00\nSOUP 6.00\nTOTAL 18.00",
  }

  expect owed(saved.lunch()) == ["Ann 600", "Bo 0", "Cy 1200", "refund 0"]
  expect labels_of(saved) == ["Ann had SOUP", "Bo had SOUP", "Never charged"]
  choose(edit saved, "Bo had SOUP")
  expect owed(saved.lunch()) == ["Ann 0", "Bo 600", "Cy 1200", "refund 0"]
  expect questions_of(saved).map(it => it.text) == ["Ann asked for “soup”, but no line matches it."]
}

test "someone who only asked about the soup needn't pay for it" {
  var saved = Saved {
    chat: "Ann: is the soup good?\nBo: soup\nAnn: pho",
    receipt: "PHO 12.00\nSOUP 6.00\nTOTAL 18.00",
  }

  choose(edit saved, "Bo had SOUP")
  expect owed(saved.lunch()) == ["Ann 1200", "Bo 600", "refund 0"]
}

// Each guest asks for some helpings, of which the receipt has only those that they `had`.
type Few = Int where 0 <= it <= 2
data Hopeful { had: List<Dollars>, went_without: Few } where had.size <= 2
type Hopefuls = List<Hopeful> where 2 <= it.size <= 4

// The page doesn't know that a flan is food.
table Scarce | asked: Str | billed: Str | under: Str {
  soup       | "soup"     | "SOUP"      | ""
  flan       | "flan"     | "FLAN"      | ""
  deal       | "combo"    | "COMBO"     | "  PHO\n  TEA\n"
}

test "however few the helpings, a payer who answers truly gets everyone's true share" (
  guests: Hopefuls,
  dish: Scarce,
  is_reversed: Bool,
) {
  set_time_limit(120s)
  var said = List<Text>(), printed = "", truths = List<(Int, Dollars)>()
  for at, guest in guests {
    said.append(List.filled(guest.had.size + guest.went_without, "Guest{at}: {dish.asked}"))
    for dollars in guest.had {
      printed.add("{dish.billed} {dollars}.00\n{dish.under}")
      truths.push((at, dollars))
    }
  }

  var saved = Saved {
    chat: (if is_reversed { said.reversed() } else { said }).join("\n"),
    receipt: printed,
  }

  while questions_of(saved).first_where(it => it.topic.title.starts_with("Who had"))
      is some(asked) {
    lunch = saved.lunch()
    line =
      lunch.entries.first_where(it => it.item.key == asked.item) else panic("it's about a line")
    dollars = lunch.receipt.purchases[line.item.purchase].amount / 100
    truth = truths.remove(truths.find_where(it => it.1 == dollars) else panic("it was asked twice"))
    choice = asked.choices.first_where(it => it.label.starts_with("Guest{truth.0} "))
    some(:decide(decision)) = choice?.outcome else panic("Guest{truth.0} isn't offered")
    decide(edit saved, decision)
  }

  for at, guest in guests {
    expect saved.lunch().ledger.share_of("Guest{at}").total() == guest.had.sum(it => Int(it)) * 100
  }
}

test "each of those who asked is offered, until the helpings run out" {
  var saved = Saved { chat: "Ann: soup\nBo: soup\nCy: soup", receipt: "2 SOUP 10.00" }
  expect labels_of(saved) == ["Ann had SOUP", "Bo had SOUP", "Cy had SOUP", "Never charged"]
  choose(edit saved, "Cy had SOUP")
  expect labels_of(saved) == ["Ann had SOUP", "Bo had SOUP", "Never charged"]
  choose(edit saved, "Never charged")
  expect owed(saved.lunch()) == ["Ann 500", "Bo 0", "Cy 500", "refund 0"] and topics_of(saved) == []
}

test "a shortage is asked about only between people whose requests fit equally well" {
  for (said, printed, is_asked) in [
    ("Ann: 2 soups", "SOUP 5.00", false),
    ("Ann: soup\nBo: wonton soup", "WONTON SOUP 5.00", false),
    ("Ann: soup, no egg\nBo: soup", "SOUP 5.00\n  ADD EGG 1.00", false),
    ("Ann: burger with fries\nBo: fries", "BURGER 9.00\nFRIES 3.00", false),
    ("Ann: 6 wings\nBo: 6 wings", "2 WINGS 16.00", false),
    ("Ann: 6 wings\nBo: 6 wings", "WINGS 8.00", true),
    ("Ann: 4 tacos\nBo: taco", "4 TACO 12.00", true),
    ("Ann: beef pho\nBo: chicken pho", "PHO 9.00", true),
  ] {
    expect (said, topics_of(Saved { chat: said, receipt: printed }).has(:shortage))
      == (said, is_asked)
  }
}

test "marking the only soup doesn't settle whose it was, and the answer keeps the mark" {
  var saved = Saved { chat: "Ann: soup\nBo: soup", receipt: "SOUP 5.00" }
  mark_missing(edit saved, "Ann")
  expect questions_of(saved)[0].text.starts_with("Whose was SOUP at $5.00 (never arrived)?")
  choose(edit saved, "Bo was due SOUP")
  expect saved.lunch().entries[0].eaters == ["Bo"]
  expect owed(saved.lunch()) == ["Ann 0", "Bo 0", "refund 500"]
}
