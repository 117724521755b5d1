import ../lunch/helpers { choose, labels_of, mark_missing, owed, questions_of, topics_of }
import ../lunch/saved { Saved }

test "the page asks whether the bacon came, if its burger didn't" {
  (answer, shares) = each(
    ("No, it never arrived", ["Ann 900", "Bo 0", "refund 1200"]),
    ("Yes, it came", ["Ann 900", "Bo 200", "refund 1000"]),
  )

  var saved = Saved {
    chat: "Ann: salad\nBo: burger with bacon",
    receipt: "SALAD 9.00\nBURGER 10.00\n  BACON 2.00\nTOTAL 21.00",
  }

  expect topics_of(saved) == []
  mark_missing(edit saved, "Bo")
  expect questions_of(saved).map(question => question.text)
    == ["BURGER never arrived, and BACON ($2.00) is printed under it. Did BACON come?"]
  choose(edit saved, answer)
  expect owed(saved.lunch()) == shares.map(it => Text(it)) and topics_of(saved) == []
}

test "someone else's line under a missing dish isn't asked about" {
  var saved = Saved {
    chat: "Ann: salad\nBo: burger\nCy: fries",
    receipt: "SALAD 9.00\nBURGER 10.00\n  FRIES 3.00\nTOTAL 22.00",
  }

  mark_missing(edit saved, "Bo")
  expect owed(saved.lunch()) == ["Ann 900", "Bo 0", "Cy 300", "refund 1000"]
  expect topics_of(saved) == []
}

// Whose order a row under Bo's burger is in. An option is part of the burger's price.
type Topping = his | hers | nobodys | option
type Toppings = List<Topping> where it.size <= 3

// What's printed above the toppings, and how they're indented.
table Setting  | above: Str                     | indent: Str {
  plain        | "BURGER 10.00"                 | "  "
  bullets      | "BURGER 10.00"                 | "- "
  indented     | "  BURGER 10.00"               | "      "
  after_a_void | "SOUP 5.00\nBURGER 10.00"      | "  "
  in_a_deal    | "COMBO 9.00\n  BURGER (10.00)" | "    "
}

test "if nothing under a missing dish came, its eater pays for none of it, and others as before" (
  toppings: Toppings,
  setting: Setting,
) {
  set_time_limit(120s)
  var saved = Saved { chat: "Bo: burger\nBo: tea", receipt: "{setting.above}\n" }
  for at, topping in toppings {
    name = ["BACON", "FRIES", "EGG"][at]
    if topping is :his | :hers {
      saved.chat.add("\n{if topping == :his { "Bo" } else { "Cy" }}: {name}")
    }

    price = if setting == :in_a_deal and topping != :option { "(2.00)" } else { "2.00" }
    saved.receipt.add(
      "{setting.indent}{if topping == :option { "ADD SAUCE" } else { name }} {price}\n"
    )
  }

  // Neither the tea nor what's under that is under the burger.
  saved.receipt.add(
    "TEA 3.00\n  FLAN 4.00\n{if setting == :after_a_void { "VOID SOUP -5.00" } else { "" }}"
  )
  mark_missing(edit saved, "Bo")
  while labels_of(saved).has("No, it never arrived") { choose(edit saved, "No, it never arrived") }
  for entry in saved.lunch().entries {
    has_come = entry.item.name is "TEA" | "FLAN" or entry.eaters == ["Cy"]
    expect (entry.item.name, entry.mark is none) == (entry.item.name, has_come)
  }
}

test "only the bacon on the missing one of two burgers is asked about" {
  var saved = Saved {
    chat: "Ann: burger with bacon\nBo: burger with bacon",
    receipt: "2 BURGER 20.00\n  2 BACON 4.00",
  }

  person = each("Ann", "Bo")
  mark_missing(edit saved, person)
  choose(edit saved, "No, it never arrived")
  expect saved.lunch().ledger.share_of(person).total() == 0 and topics_of(saved) == []
}

test "a deal's other parts aren't under its main dish" {
  var saved = Saved { chat: "Bo: burger combo", receipt: "BURGER COMBO 9.00\n  FRIES (3.00)" }
  mark_missing(edit saved, "Bo")
  expect not topics_of(saved).has(:topping)
}
