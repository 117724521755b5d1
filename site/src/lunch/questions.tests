import ./example
import ./helpers {
  choose, decide, fill_blank, labels_of, mark_missing, owed, questions_of, topics_of, try_to_choose,
}
import ./saved { Saved }

test "the example has five questions, and answering them leaves none" {
  var saved = Saved { chat: example.chat, receipt: example.receipt }
  expect topics_of(saved) == [:complaint, :guess, :unlisted, :leftover, :price]
  for label in ["WONTON SP never arrived", "Same dish", "Never charged", "Everyone"] {
    choose(edit saved, label)
  }

  fill_blank(edit saved, 500)
  expect topics_of(saved) == []
}

test "questions of many kinds come in their order" {
  saved = Saved {
    chat: """
      Ann: soup, and wings to share
      Bo: soup
      Cy: tofu banh mi and a lemonade
      Di: pho
      Ed: tea
      Di: my pho never came
      """,
    receipt: """
      SOUP 5.00
      SOUP 8.00
      WINGS 9.00
      PORK BANH MI 9.00
      FLAN 4.00
      COMBO 12.00
        PHO (10.00)
        TEA
      TOTAL 48.00
      FLAN REFUND -4.00
      """,
  }

  expect topics_of(saved).map(topic => Text(topic.title)) == [
    "A refund", "Doesn't add up", "Who had which?", "Never arrived?", "Same dish?",
    "Not on the receipt", "Shared dish", "Leftover", "Deal price",
  ]
}

test "a complaint marks the complainer's dish, and not someone else's of the same name" {
  var saved = Saved {
    chat: "Ann: soup\nBo: soup, tea\nBo: soup is missing",
    receipt: "2 SOUP 10.00\nTEA 3.00",
  }

  choose(edit saved, "SOUP never arrived")
  expect owed(saved.lunch()) == ["Ann 500", "Bo 300", "refund 500"]

  // The mark stays with Bo, even if Ann's order is taken out of the chat.
  saved.chat = "Bo: soup, tea"
  expect saved.lunch().entries.map(entry => (entry.eaters.size, entry.mark is none))
    == [(0, true), (1, false), (1, true)]
}

test "a complaint about two dishes stays open until both are settled" {
  var saved = Saved {
    chat: "Ann: pho, soup, tea\nAnn: my soup and tea never came",
    receipt: "PHO 9.00\nSOUP 5.00\nTEA 3.00",
  }

  for label in ["SOUP never arrived", "TEA never arrived"] { choose(edit saved, label) }
  expect owed(saved.lunch()) == ["Ann 900", "refund 800"] and topics_of(saved) == []
}

test "a deal that never arrived can't be opened up, which would lose its mark" {
  var saved = Saved {
    chat: "Ann: burger\nBo: fries\nAnn: my burger is missing",
    receipt: "BURGER COMBO 12.00",
  }

  choose(edit saved, "BURGER COMBO never arrived")
  expect questions_of(saved).flat_map(it => it.choices).map(it => it.label) == ["Never charged"]
}

test "a complaint about something that was never charged blames nothing else" {
  saved = Saved { chat: "Ann: soup, tea\nAnn: soup never came", receipt: "TEA 3.00" }
  expect topics_of(saved) == [:unlisted]
}

test "a substitute's extra cost is claimed back" {
  var saved = Saved { chat: "Ann: udon", receipt: "RAMEN 13.00" }
  choose(edit saved, "Got RAMEN instead")
  expect topics_of(saved) == [:substitute]
  fill_blank(edit saved, 1100)
  expect owed(saved.lunch()) == ["Ann 1100", "refund 200"] and topics_of(saved) == []
}

test "a dish under another name needn't stay a substitute" {
  var saved = Saved { chat: "Ann: drunken noodles", receipt: "PAD KEE MAO 13.00" }
  for label in ["Got PAD KEE MAO instead", "It's really the same dish"] {
    choose(edit saved, label)
  }

  expect saved.lunch().entries.map(entry => (entry.eaters.size, entry.mark is none)) == [(1, true)]
  expect topics_of(saved) == []
}

test "turning down a guess leaves a request and a leftover" {
  var saved = Saved { chat: "Ann: tofu banh mi", receipt: "PORK BANH MI 9.00" }
  choose(edit saved, "Not theirs")
  expect topics_of(saved) == [:unlisted, :leftover]
}

test "a request can turn out to be part of a deal that lists nothing" {
  var saved = Saved { chat: "Ann: burger\nBo: fries\nCy: coke", receipt: "BURGER COMBO 12.00" }
  for _ in 0..2 { choose(edit saved, "Part of BURGER COMBO") }
  for price in [1000, 300, 200] { fill_blank(edit saved, price) }
  expect owed(saved.lunch()) == ["Ann 800", "Bo 240", "Cy 160", "refund 0"]
  expect topics_of(saved) == []
}

test "a deal that's all one person's needs no prices" {
  expect topics_of(Saved { chat: "Ann: combo A", receipt: "COMBO A 12.00\n  PHO\n  TEA" }) == []
}

test "an open invitation, an offer and a wrong total are each asked about once" {
  var saved = Saved {
    chat: "Ann: wings to share\nBo: coke",
    receipt: "WINGS 8.00\nCOKE 2.00\nDEAL -1.00\nTOTAL 9.50",
  }

  expect topics_of(saved) == [:gap, :sharers, :offer]
  for label in ["Claim it back", "Just Ann", "Yes"] { choose(edit saved, label) }
  expect owed(saved.lunch()) == ["Ann 720", "Bo 180", "refund 50"] and topics_of(saved) == []
}

type Pick = Int where 0 <= it <= 12

test "whatever is chosen, the example's questions run out" (picks: [Pick; 8]) {
  var saved = Saved { chat: example.chat, receipt: example.receipt }
  for turn in 0..20 {
    question = copy (questions_of(saved).first() else break)
    offered = question.choices.filter(it => it.outcome is :decide(_))
    :decide(decision) =
      offered[picks[turn % 8] % offered.size].outcome else panic("it was filtered")
    decide(edit saved, decision)
  }

  expect topics_of(saved) == []
}

test "a leftover can leave out someone who didn't order" {
  var saved = Saved {
    chat: "Ann: pho\nBo: brought my own\nCy: tea",
    receipt: "PHO 9.00\nTEA 3.00\nFLAN 4.00",
  }

  choose(edit saved, "Just those with another dish")
  expect owed(saved.lunch()) == ["Ann 1100", "Bo 0", "Cy 500", "refund 0"]
}

test "no more is claimed back than was paid" {
  var saved = Saved { chat: "Ann: pho", receipt: "PHO 9.00\nPROMO 10.00" }
  choose(edit saved, "Claim it back")
  expect owed(saved.lunch()) == ["Ann 0", "refund 0"]
}

fn with_two_dees(message: Str) -> Saved {
  Saved {
    chat: "Dee Lee: pho\nDee Wu: tea\nAnn: {message}",
    receipt: "PHO 9.00\nTEA 3.00\nWINGS 8.00",
  }
}

test "a dish that's shared with Dee Wu isn't charged to Dee Lee" {
  saved = with_two_dees("wings to share with @Dee Wu")
  expect owed(saved.lunch()) == ["Dee Lee 900", "Dee Wu 700", "Ann 400", "refund 0"]
  expect topics_of(saved) == []
}

test "the page asks which Dee was meant" {
  var saved = with_two_dees("wings for Dee")
  choose(edit saved, "Dee Wu")
  expect owed(saved.lunch()) == ["Dee Lee 900", "Dee Wu 1100", "Ann 0", "refund 0"]
  expect topics_of(saved) == []
}

test "a full name means that person, and a first name that two have is asked about" {
  message = each(
    "wings for NAME",
    "wings to share with NAME",
    "NAME and I will split the wings",
    "wings (splitting with NAME)",
    "wings for me and NAME",
    "same as NAME",
  )

  for tag in ["", "@"] {
    for (name, other) in [("Dee Lee", "Dee Wu"), ("Dee Wu", "Dee Lee"), ("Dee", "")] {
      var saved = with_two_dees(message.replace("NAME", "{tag}{name}"))
      if message == "same as NAME" {
        saved.receipt =
          "PHO 9.00\nTEA 3.00\n{if name == "Dee Wu" { "TEA 3.00" } else { "PHO 9.00" }}"
      }

      eaters = saved.lunch().entries[2].eaters
      expect (name, topics_of(saved).is_empty()) == (name, name != "Dee")
      if name == "Dee" { continue }
      expect not eaters.has(other)
        and eaters.has(if message == "same as NAME" { "Ann" } else { name })
    }
  }
}

test "a second receipt is left out, and the page says so" {
  var saved = Saved {
    chat: "Ann: pho\nBo: burger\nCy: latte",
    receipt: "PHO 12.00\nBURGER 10.00\nTIP 4.40\nTOTAL 26.40\nBEAN CAFE\nLATTE 5.00\nTIP 1.00\nTOTAL 6.00",
  }

  expect saved.lunch().ledger.total == 2640
  expect owed(saved.lunch()) == ["Ann 1440", "Bo 1200", "Cy 0", "refund 0"]
  expect questions_of(saved)[0].text
    == "Food after the total was left out, starting with LATTE. A lunch has one receipt."
  for label in ["Leave it out", "Never charged"] { choose(edit saved, label) }
  expect topics_of(saved) == []
}

test "a pizza for three is asked about, and everyone pays for it" {
  var saved = Saved {
    chat: "Ann: pizza {each("for everyone", "to share")}\nBo: yes please\nCy: count me in",
    receipt: "PIZZA 30.00\nTOTAL 30.00",
  }

  expect labels_of(saved) == ["Everyone", "Just Ann", "A few people…"]
  choose(edit saved, "Everyone")
  expect owed(saved.lunch()) == ["Ann 1000", "Bo 1000", "Cy 1000", "refund 0"]
  expect topics_of(saved) == []
}

const with_nachos = "BURGER 10.00\nNACHOS 9.00\nPHO 12.00\nTEA 3.00\nTOTAL 34.00"

test "everyone has some of a leftover, whether or not their own dish is known yet" {
  var saved = Saved { chat: "Ann: burger\nBo: the usual\nCy: tea", receipt: with_nachos }
  var given = [("NACHOS", "Everyone"), ("PHO", "Bo")]
  if each(false, true) { given.reverse() }
  for (dish, label) in given { expect try_to_choose(edit saved, label, about: "{dish}#1") }
  expect owed(saved.lunch()) == ["Ann 1300", "Bo 1500", "Cy 600", "refund 0"]
}

test "just those with another dish are offered, while only some have one" {
  start = Saved { chat: "Ann: burger\nBo: the usual\nCy: tea", receipt: with_nachos }
  var early = copy start, late = copy start
  expect try_to_choose(edit early, "Just those with another dish", about: "NACHOS#1")
    and try_to_choose(edit early, "Bo", about: "PHO#1")
  expect owed(early.lunch()) == ["Ann 1450", "Bo 1200", "Cy 750", "refund 0"]
  expect try_to_choose(edit late, "Bo", about: "PHO#1")
    and not try_to_choose(edit late, "Just those with another dish", about: "NACHOS#1")
}

test "a dish for everyone needs no question if they all have another" {
  saved = Saved {
    chat: "Ann: burger, and nachos for everyone\nBo: pho\nCy: tea",
    receipt: with_nachos,
  }

  expect owed(saved.lunch()) == ["Ann 1300", "Bo 1500", "Cy 600", "refund 0"]
  expect topics_of(saved) == []
}

// Someone's dish may be in the chat, be a leftover that the payer gives them, or never be charged.
type Appetite = orders | has_the_usual | goes_without | only_talks

table Offering  | words: Str {
  for_everyone  | ", nachos for everyone"
  for_the_table | ", nachos for the table"
  to_share      | ", nachos to share"
  unsaid        | ""
}

test "whatever else people had, and whenever it's answered, everyone means the whole chat" (
  appetites: [Appetite; 3],
  offering: Offering,
  turn: Pick,
) {
  set_time_limit(120s)
  (people, dishes) = (["Ann", "Bo", "Cy"], ["PHO", "TEA", "WRAP"])
  var saved = Saved { chat: "", receipt: "NACHOS 9.00" }
  for at, appetite in appetites {
    order = if appetite is :orders | :goes_without { dishes[at] } else { "ok" }
    saved.chat.add("{people[at]}: {order}{if at == 0 { offering.words } else { "" }}\n")
    if appetite is :orders | :has_the_usual { saved.receipt.add("\n{dishes[at]} 5.00") }
  }

  for at, appetite in appetites {
    if at == turn % 4 { _ = try_to_choose(edit saved, "Everyone", about: "NACHOS#1") }
    if appetite == :has_the_usual {
      expect try_to_choose(edit saved, people[at], about: "{dishes[at]}#1")
    }
  }

  is_asked = try_to_choose(edit saved, "Everyone", about: "NACHOS#1")
  expect saved.lunch().entries[0].eaters == ["Ann", "Bo", "Cy"]
  if turn % 4 == 3 and offering is :for_everyone | :for_the_table {
    expect is_asked == appetites[1..].any(it => it is :goes_without | :only_talks)
  }
}

test "whoever offered a dish is among those who are likely to have had it" {
  var saved = Saved {
    chat: "Ann: pizza for everyone\nBo: yes please\nCy: a coke",
    receipt: "PIZZA 30.00\nCOKE 2.00",
  }

  choose(edit saved, "Just Ann and those with another dish")
  expect owed(saved.lunch()) == ["Ann 1500", "Bo 0", "Cy 1700", "refund 0"]
}

test "one dish for everyone doesn't answer for another" {
  saved = Saved {
    chat: "Ann: pizza for everyone, wings for everyone\nBo: a lemonade",
    receipt: "PIZZA 30.00\nWINGS 8.00",
  }

  expect topics_of(saved) == [:unlisted, :sharers, :sharers]
}

test "the page asks whether the bacon came, if its burger didn't" {
  (answer, shares) = each(
    ("No, it never arrived", ["Ann 900", "Bo 0", "refund 1200"]),
    ("Yes, it came", ["Ann 900", "Bo 200", "refund 1000"]),
  )

  var saved = Saved {
    chat: "Ann: salad\nBo: burger with bacon",
    receipt: "SALAD 9.00\nBURGER 10.00\n  BACON 2.00\nTOTAL 21.00",
  }

  expect topics_of(saved) == []
  mark_missing(edit saved, "Bo")
  expect questions_of(saved).map(question => question.text)
    == ["BURGER never arrived, and BACON ($2.00) is printed under it. Did BACON come?"]
  choose(edit saved, answer)
  expect owed(saved.lunch()) == shares.map(it => Text(it)) and topics_of(saved) == []
}

test "someone else's line under a missing dish isn't asked about" {
  var saved = Saved {
    chat: "Ann: salad\nBo: burger\nCy: fries",
    receipt: "SALAD 9.00\nBURGER 10.00\n  FRIES 3.00\nTOTAL 22.00",
  }

  mark_missing(edit saved, "Bo")
  expect owed(saved.lunch()) == ["Ann 900", "Bo 0", "Cy 300", "refund 1000"]
  expect topics_of(saved) == []
}

// Whose order a row under Bo's burger is in. An option is part of the burger's price.
type Topping = his | hers | nobodys | option
type Toppings = List<Topping> where it.size <= 3

// What's printed above the toppings, and how they're indented.
table Setting  | above: Str                     | indent: Str {
  plain        | "BURGER 10.00"                 | "  "
  bullets      | "BURGER 10.00"                 | "- "
  indented     | "  BURGER 10.00"               | "      "
  after_a_void | "SOUP 5.00\nBURGER 10.00"      | "  "
  in_a_deal    | "COMBO 9.00\n  BURGER (10.00)" | "    "
}

test "if nothing under a missing dish came, its eater pays for none of it, and others as before" (
  toppings: Toppings,
  setting: Setting,
) {
  set_time_limit(120s)
  var saved = Saved { chat: "Bo: burger\nBo: tea", receipt: "{setting.above}\n" }
  for at, topping in toppings {
    name = ["BACON", "FRIES", "EGG"][at]
    if topping is :his | :hers {
      saved.chat.add("\n{if topping == :his { "Bo" } else { "Cy" }}: {name}")
    }

    price = if setting == :in_a_deal and topping != :option { "(2.00)" } else { "2.00" }
    saved.receipt.add(
      "{setting.indent}{if topping == :option { "ADD SAUCE" } else { name }} {price}\n"
    )
  }

  // Neither the tea nor what's under that is under the burger.
  saved.receipt.add(
    "TEA 3.00\n  FLAN 4.00\n{if setting == :after_a_void { "VOID SOUP -5.00" } else { "" }}"
  )
  mark_missing(edit saved, "Bo")
  while labels_of(saved).has("No, it never arrived") { choose(edit saved, "No, it never arrived") }
  for entry in saved.lunch().entries {
    has_come = entry.item.name is "TEA" | "FLAN" or entry.eaters == ["Cy"]
    expect (entry.item.name, entry.mark is none) == (entry.item.name, has_come)
  }
}

test "only the bacon on the missing one of two burgers is asked about" {
  var saved = Saved {
    chat: "Ann: burger with bacon\nBo: burger with bacon",
    receipt: "2 BURGER 20.00\n  2 BACON 4.00",
  }

  person = each("Ann", "Bo")
  mark_missing(edit saved, person)
  choose(edit saved, "No, it never arrived")
  expect saved.lunch().ledger.share_of(person).total() == 0 and topics_of(saved) == []
}

test "a deal's other parts aren't under its main dish" {
  var saved = Saved { chat: "Bo: burger combo", receipt: "BURGER COMBO 9.00\n  FRIES (3.00)" }
  mark_missing(edit saved, "Bo")
  expect not topics_of(saved).has(:topping)
}
