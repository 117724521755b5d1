import ../rules/money
import ./lunch { owed }
import ./questions { Session }

pub fn shares_with_no_questions(said: Str, printed: Str) -> List<Text> {
  session = Session { said, printed }
  expect session.questions().map(question => question.text) == []
  owed(session.lunch()).sorted()
}

test "the shrimp goes to whoever asked for it, in every order of speaking" {
  said = ["Ann: pad thai with shrimp", "Bo: pad thai with tofu", "Cy: chicken pad thai"]
  printed = """
    1 PAD THAI 13.00
      CHICKEN
    1 PAD THAI 13.00
      TOFU
    1 PAD THAI 13.00
      + SHRIMP 4.00
    TOTAL 43.00
    """
  for order in [[0, 1, 2], [0, 2, 1], [1, 0, 2], [1, 2, 0], [2, 0, 1], [2, 1, 0]] {
    expect shares_with_no_questions(order.map(at => Text(said[at])).join("\n"), printed)
      == ["Ann 1700", "Bo 1300", "Cy 1300", "refund 0"]
  }
}

test "a size goes to whoever asked for it" {
  expect shares_with_no_questions(
    "Ann: large latte\nBo: small latte",
    "LATTE 4.00\n  SMALL\nLATTE 4.00\n  LARGE 1.50\nTOTAL 9.50",
  ) == ["Ann 550", "Bo 400", "refund 0"]
}

test "an extra goes to whoever asked for it" {
  expect shares_with_no_questions(
    "Sam: chicken bowl, extra guac\nNina: chicken bowl",
    "1 CHICKEN BOWL 10.95\n1 CHICKEN BOWL 10.95\n  EXTRA GUAC 2.95\nTOTAL 24.85",
  ) == ["Nina 1095", "Sam 1390", "refund 0"]
}

test "an option may follow its dish after a comma or an and" {
  printed = "BURGER 9.00\n  ADD BACON 2.00\nBURGER 9.00\n  ADD BACON 2.00\n  ADD CHEESE 1.00"
  for order in [
    "burger with bacon and cheese",
    "bacon burger, add cheese",
    "burger, bacon, cheese",
  ] {
    expect shares_with_no_questions("Ann: {order}\nBo: bacon burger", printed)
      == ["Ann 1200", "Bo 1100", "refund 0"]
  }
}

test "a topping on someone's other dish, or with a line of its own, isn't an option" {
  burgers = "BURGER 9.00\n  ADD EGG 2.00\nBURGER 9.00"
  for (order, line) in [("a salad with egg", "SALAD 5.00"), ("an egg", "EGG 1.00")] {
    session = Session { said: "Ann: burger and {order}\nBo: burger", printed: "{burgers}\n{line}" }
    expect session.topics() == [:helping]
  }
}

fn two_soups() -> Session {
  Session { said: "Ann: soup\nBo: soup", printed: "SOUP 5.00\nSOUP 8.00\nTOTAL 13.00" }
}

test "two prices that the chat can't tell apart go in order, and are asked about" {
  expect owed(two_soups().lunch()) == ["Ann 500", "Bo 800", "refund 0"]
  expect two_soups().questions().size == 1
}

test "either answer settles two soups" {
  for (label, shares) in [
    ("Ann had the $8.00 one", ["Ann 800", "Bo 500", "refund 0"]),
    ("Bo had the $8.00 one", ["Ann 500", "Bo 800", "refund 0"]),
  ] {
    var session = two_soups()
    session.choose(label)
    expect owed(session.lunch()) == shares.map(it => Text(it)) and session.topics() == []
  }
}

test "nothing is asked about one price, an odd cent, an estimate or one person's lines" {
  for (said, printed) in [
    ("Ann: soup\nBo: soup", "SOUP 5.00\n  MILD\nSOUP 5.00\n  HOT"),
    ("Ann: taco\nBo: taco\nCy: taco", "3 TACO 10.00"),
    ("Ann: pho, tea\nBo: udon, tea", "COMBO 12.00\n  PHO\n  TEA\nCOMBO 14.00\n  UDON\n  TEA"),
    ("Ann: 2 soups\nBo: tea", "SOUP 5.00\nSOUP 8.00\nTEA 3.00"),
    ("Ann: soup\nBo: a soup for Ann", "SOUP 5.00\nSOUP 8.00"),
  ] {
    expect (printed, Session { said, printed }.topics().size) == (printed, 0)
  }
}

test "only those whom the chat leaves in doubt are offered" {
  session = Session {
    said: "Ann: shrimp pad thai\nBo: tofu pad thai\nCy: pad thai with shrimp",
    printed: "PAD THAI 13.00\nPAD THAI 13.00\n  + TOFU 1.00\nPAD THAI 13.00\n  + SHRIMP 4.00",
  }

  expect session.labels() == ["Ann had the $17.00 one", "Cy had the $17.00 one"]
}

test "marking a soup doesn't settle who had which, and the answer keeps the mark" {
  var session = two_soups()
  session.said += "\nAnn: my soup never came"
  session.choose("SOUP never arrived")
  expect session.topics() == [:helping]
  expect session.questions()[0].text.contains("$5.00 (never arrived) or $8.00")
  session.choose("Bo had the $8.00 one")
  expect owed(session.lunch()) == ["Ann 0", "Bo 800", "refund 500"] and session.topics() == []
}

test "which line was shared is asked before who shared it" {
  var session = Session {
    said: "Ann: wings to share\nBo: wings",
    printed: "WINGS 6.00\nWINGS 12.00",
  }

  expect session.topics() == [:helping]
  for label in ["Ann had the $12.00 one", "Everyone"] { session.choose(label) }
  expect owed(session.lunch()) == ["Ann 600", "Bo 1200", "refund 0"] and session.topics() == []
}

test "two deals of one name and different prices are asked about" {
  printed = "COMBO A 12.00\n  PHO\n  TEA\nCOMBO A 15.00\n  PHO\n  TEA"
  var session = Session { said: "Ann: combo A\nBo: combo A", printed }
  session.choose("Ann had the $15.00 one")
  expect owed(session.lunch()) == ["Ann 1500", "Bo 1200", "refund 0"] and session.topics() == []
  expect Session { said: "Ann: pho, tea\nBo: pho, tea", printed }.topics() == [:helping, :helping]
}

test "a quantity after the name makes that many items" {
  line = each("SOUP 2 @ 6.50 13.00", "SOUP 2 x 6.50 13.00", "SOUP 2 6.50 13.00", "SOUP × 2 13.00")
  var session = Session {
    said: "Ann: soup\nBo: soup\nCy: tea",
    printed: "{line}\nTEA 3.00\nTAX 1.60\nTOTAL 17.60",
  }

  expect session.lunch().entries.map(entry => entry.item.name) == ["SOUP", "SOUP", "TEA"]
  expect owed(session.lunch()) == ["Ann 715", "Bo 715", "Cy 330", "refund 0"]
  expect session.topics() == []
  session.mark_missing("Bo")
  expect owed(session.lunch()) == ["Ann 715", "Bo 0", "Cy 330", "refund 715"]
}

test "a bare number after the name is part of it" {
  lunch = Session {
    said: "Ann: combo 2\nBo: tea",
    printed: "COMBO 2 12.00\nTEA 3.00\nTOTAL 15.00",
  }.lunch()

  expect lunch.entries.map(entry => entry.item.name) == ["COMBO 2", "TEA"]
  expect owed(lunch) == ["Ann 1200", "Bo 300", "refund 0"]
}

pub type Turn = Int where 0 <= it <= 9
type Phrasing = before | with_ | brackets | refusing | commas

table Filling | cents: Size {
  chicken     | 0
  tofu        | 50
  shrimp      | 400
}

data Order { filling: Filling?, is_large: Bool, has_egg: Bool }

fn Order.spoken(self, phrasing: Phrasing) -> Text {
  size = if @is_large { "large" } else { "" }
  filling = if @filling is some(it) { it.name } else { "" }
  match phrasing {
    :before => "{size} {filling} {if @has_egg { "egg" } else { "" }} ramen"
    :with_ => "{size} ramen with {filling}{if @has_egg { ", extra egg" } else { "" }}"
    :brackets => "ramen ({size} {filling} {if @has_egg { "egg" } else { "" }})"
    :commas => "ramen, {size}, {filling}{if @has_egg { " and an egg" } else { "" }}"
    :refusing => "{size} {filling} ramen {if @has_egg { "with" } else { "without" }} egg"
  }
}

fn Order.printed(self, base: Size) -> Text {
  var text = "RAMEN {money.plain(base)}\n"
  if @filling is some(it) {
    text.add("  + {it.name.upper_ascii()} {money.plain(it.cents)}\n")
  }

  if @is_large { text.add("  LG 2.00\n") }
  if @has_egg { text.add("  ADD EGG 1.00\n") }
  text
}

fn Order.cost(self) -> Int {
  size = if @is_large { 1200 } else { 1000 }
  size + (@filling.map(it => it.cents) else 0) + (if @has_egg { 100 } else { 0 })
}

data Diner { order: Order, phrasing: Phrasing, speaks: Turn }
type Diners = List<Diner> where 1 <= it.size <= 5

test "everyone pays for the options that they asked for, whenever they spoke" (diners: Diners) {
  seats = List.filled_by(diners.size, at => at)
  said = seats
    .sorted_by(at => diners[at].speaks)
    .map(at => "Guest{at}: {diners[at].order.spoken(diners[at].phrasing)}")
  printed = diners.map(diner => diner.order.printed(1000))
  expect shares_with_no_questions(said.join("\n"), printed.join(""))
    == seats.map(at => "Guest{at} {diners[at].order.cost()}") + ["refund 0"]
}

// What was rung up needn't be what was asked for, and may be dearer for no printed reason.
data Mixup { diner: Diner, rung_up: Order, is_dearer: Bool }
type Mixups = List<Mixup> where 2 <= it.size <= 4

test "no share depends on who spoke first, unless the page asks" (mixups: Mixups) {
  seats = List.filled_by(mixups.size, at => at)
  said = seats.map(at => "Guest{at}: {mixups[at].diner.order.spoken(mixups[at].diner.phrasing)}")
  printed = mixups.map(it => it.rung_up.printed(if it.is_dearer { 1300 } else { 1000 })).join("")
  session = Session { said: said.join("\n"), printed }
  if not session.questions().is_empty() { return }
  for order in [seats.reversed(), seats.sorted_by(at => mixups[at].diner.speaks)] {
    expect shares_with_no_questions(order.map(at => said[at]).join("\n"), printed)
      == owed(session.lunch()).sorted()
  }
}

type Dollars = Int where 5 <= it <= 7
type Soups = List<(Dollars, Turn)> where it.size <= 6

test "a payer who answers truly gets everyone's true share" (soups: Soups) {
  seats = List.filled_by(soups.size, at => at)
  var session = Session {
    said: seats.sorted_by(at => soups[at].1).map(at => "Guest{at}: soup").join("\n"),
    printed: soups.map(soup => "SOUP {soup.0}.00").join("\n"),
  }

  truths = seats.map(at => "Guest{at} had the ${soups[at].0}.00 one")
  for _ in seats {
    session.choose(session.labels().first_where(it => truths.has(it)) else break)
  }

  expect session.topics() == []
  for at in seats {
    expect session.lunch().ledger.share_of("Guest{at}").total() == soups[at].0 * 100
  }
}

test "the page asks who had the dearer line, even if it has another word in its name" {
  var session = Session { said: "Ann: coke\nBo: coke", printed: "COKE 2.00\nLG COKE 3.50" }
  expect session.questions().map(question => question.text) == [
    "The chat doesn't say who had which COKE: $2.00 or $3.50 (LG COKE). Who had the one at $3.50 (LG COKE)?",
  ]
  session.choose("Ann had the $3.50 one")
  expect owed(session.lunch()) == ["Ann 350", "Bo 200", "refund 0"] and session.topics() == []
}

test "marking one of two phos doesn't settle whose it was" {
  var session = Session { said: "Ann: pho\nBo: pho", printed: "PHO TAI 8.00\nPHO GA 9.00" }
  session.mark_missing("Ann")
  expect session.topics() == [:helping]
}

type Wording = Int where 0 <= it <= 3
data Served { asked: Wording, billed: Wording, dollars: Dollars }
type Table = List<Served> where 2 <= it.size <= 4

test "whatever the lines are called, who spoke first changes no share unasked" (
  served: Table,
  is_deal: Bool,
) {
  dish = if is_deal { "combo" } else { "soup" }
  wordings = ["", "large", "wonton", "large wonton"].map(words => "{words} {dish}")
  said = List.filled_by(served.size, at => "Guest{at}: {wordings[served[at].asked]}")
  parts = if is_deal { "  PHO\n  TEA\n" } else { "" }
  printed = served.map(it => "1 {wordings[it.billed]} {it.dollars}.00\n{parts}").join("")
  session = Session { said: said.join("\n"), printed }
  if not session.questions().is_empty() { return }
  for order in [said.reversed(), said[1..] + said[..1]] {
    other = Session { said: order.join("\n"), printed }
    expect owed(other.lunch()).sorted() == owed(session.lunch()).sorted()
  }
}

test "the page asks who had the only soup, and then it's the other request that has no line" {
  var session = Session {
    said: "Ann: soup\nBo: soup\nCy: pho",
    printed: "PHO 12.00\nSOUP 6.00\nTOTAL 18.00",
  }

  expect owed(session.lunch()) == ["Ann 600", "Bo 0", "Cy 1200", "refund 0"]
  expect session.labels() == ["Ann had SOUP", "Bo had SOUP", "Never charged"]
  session.choose("Bo had SOUP")
  expect owed(session.lunch()) == ["Ann 0", "Bo 600", "Cy 1200", "refund 0"]
  expect session.questions().map(it => it.text) == ["Ann asked for “soup”, but no line matches it."]
}

test "someone who only asked about the soup needn't pay for it" {
  var session = Session {
    said: "Ann: is the soup good?\nBo: soup\nAnn: pho",
    printed: "PHO 12.00\nSOUP 6.00\nTOTAL 18.00",
  }

  session.choose("Bo had SOUP")
  expect owed(session.lunch()) == ["Ann 1200", "Bo 600", "refund 0"]
}

// Each guest asks for some helpings, of which the receipt has only those that they `had`.
type Few = Int where 0 <= it <= 2
data Hopeful { had: List<Dollars>, went_without: Few } where had.size <= 2
type Hopefuls = List<Hopeful> where 2 <= it.size <= 4

// The page doesn't know that a flan is food.
table Scarce | asked: Str | billed: Str | under: Str {
  soup       | "soup"     | "SOUP"      | ""
  flan       | "flan"     | "FLAN"      | ""
  deal       | "combo"    | "COMBO"     | "  PHO\n  TEA\n"
}

test "however few the helpings, a payer who answers truly gets everyone's true share" (
  guests: Hopefuls,
  dish: Scarce,
  is_reversed: Bool,
) {
  set_time_limit(120s)
  var said = List<Text>(), printed = "", truths = List<(Int, Dollars)>()
  for at, guest in guests {
    said.append(List.filled(guest.had.size + guest.went_without, "Guest{at}: {dish.asked}"))
    for dollars in guest.had {
      printed.add("{dish.billed} {dollars}.00\n{dish.under}")
      truths.push((at, dollars))
    }
  }

  var session = Session {
    said: (if is_reversed { said.reversed() } else { said }).join("\n"),
    printed,
  }

  while session.questions().first_where(it => it.topic.title.starts_with("Who had"))
      is some(asked) {
    lunch = session.lunch()
    line =
      lunch.entries.first_where(it => it.item.key == asked.item) else panic("it's about a line")
    dollars = lunch.receipt.purchases[line.item.purchase].amount / 100
    truth = truths.remove(truths.find_where(it => it.1 == dollars) else panic("it was asked twice"))
    choice = asked.choices.first_where(it => it.label.starts_with("Guest{truth.0} "))
    some(:decide(decision)) = choice?.outcome else panic("Guest{truth.0} isn't offered")
    session.decide(decision)
  }

  for at, guest in guests {
    expect session.lunch().ledger.share_of("Guest{at}").total()
      == guest.had.sum(it => Int(it)) * 100
  }
}

test "each of those who asked is offered, until the helpings run out" {
  var session = Session { said: "Ann: soup\nBo: soup\nCy: soup", printed: "2 SOUP 10.00" }
  expect session.labels() == ["Ann had SOUP", "Bo had SOUP", "Cy had SOUP", "Never charged"]
  session.choose("Cy had SOUP")
  expect session.labels() == ["Ann had SOUP", "Bo had SOUP", "Never charged"]
  session.choose("Never charged")
  expect owed(session.lunch()) == ["Ann 500", "Bo 0", "Cy 500", "refund 0"]
    and session.topics() == []
}

test "a shortage is asked about only between people whose requests fit equally well" {
  for (said, printed, is_asked) in [
    ("Ann: 2 soups", "SOUP 5.00", false),
    ("Ann: soup\nBo: wonton soup", "WONTON SOUP 5.00", false),
    ("Ann: soup, no egg\nBo: soup", "SOUP 5.00\n  ADD EGG 1.00", false),
    ("Ann: burger with fries\nBo: fries", "BURGER 9.00\nFRIES 3.00", false),
    ("Ann: 6 wings\nBo: 6 wings", "2 WINGS 16.00", false),
    ("Ann: 6 wings\nBo: 6 wings", "WINGS 8.00", true),
    ("Ann: 4 tacos\nBo: taco", "4 TACO 12.00", true),
    ("Ann: beef pho\nBo: chicken pho", "PHO 9.00", true),
  ] {
    expect (said, Session { said, printed }.topics().has(:shortage)) == (said, is_asked)
  }
}

test "marking the only soup doesn't settle whose it was, and the answer keeps the mark" {
  var session = Session { said: "Ann: soup\nBo: soup", printed: "SOUP 5.00" }
  session.mark_missing("Ann")
  expect session.questions()[0].text.starts_with("Whose was SOUP at $5.00 (never arrived)?")
  session.choose("Bo was due SOUP")
  expect session.lunch().entries[0].eaters == ["Bo"]
  expect owed(session.lunch()) == ["Ann 0", "Bo 0", "refund 500"]
}
