import ./helpers { basket_of, choose, decide, mark_missing, owed, questions_of, topics_of }
import ./saved { Saved }
import ./statements

fn priced(basket: Basket) -> List<Text> {
  basket.items.map(item => "{item.name} {item.price} {item.source.name}")
}

test "several of a dish become single items that add up" {
  basket = basket_of("3 TACO 10.00")
  expect basket.items.map(item => (item.key, item.price))
    == [("TACO#1", 333), ("TACO#2", 333), ("TACO#3", 334)]
}

test "a part's price is printed, found on another line, typed or guessed" {
  receipt = "COMBO 20.00\n  PHO (12.00)\n  TEA\n  ROLL\n  FLAN\n2 TEA 10.00\n  + BOBA 1.00"
  expect priced(basket_of(receipt))[..4]
    == ["PHO 1200 printed", "TEA 500 elsewhere", "ROLL 150 guessed", "FLAN 150 guessed"]

  answers = Answers { prices: Map.of([("ROLL", 250)], it => (Text(it.0), money.Cents(it.1))) }
  expect priced(basket_of(receipt, answers: answers))[2..4] == ["ROLL 250 typed", "FLAN 50 guessed"]
}

test "a small price beside a part is an upcharge, and an extra adds to its part" {
  basket = basket_of("COMBO 10.00\n  PHO (9.00)\n    EXTRA BEEF 2.00\n  LG TEA +0.50")
  expect basket.deals[0].terms == :bundle(1250)
  expect priced(basket) == ["PHO 1100 printed", "LG TEA 150 guessed"]
  expect basket_of("COMBO 10.00\n  PHO\n  LG TEA 0.50").deals[0].terms == :bundle(1050)
  expect basket_of("COMBO 10.00\n  PHO 9.00\n  TEA 3.00").deals[0].terms == :bundle(1000)
}

test "an offer takes the items just above it, unless the payer has chosen others" {
  receipt = "SOUP 5.00\nWRAP 3.50\nCRISPS 1.00\nCOKE 1.80\nMEAL DEAL -1.30\nTEA 2.00"
  expect basket_of(receipt).items.map(item => item.deal) == [none, 0, 0, 0, none]

  var answers = Answers {}
  answers.members["MEAL DEAL#1"] = ["SOUP#1", "TEA#1"]
  expect basket_of(receipt, answers: answers).items.map(item => item.deal)
    == [0, none, none, none, 0]
}

test "the payer can say what was in a deal that lists nothing" {
  var answers = Answers {}
  answers.parts["BURGER COMBO#1"] = ["fries"]
  basket = basket_of("BURGER COMBO 9.00", "Ann: burger\nBo: fries", answers: answers)
  expect priced(basket) == ["BURGER 450 guessed", "fries 450 guessed"]
}

test "a tea in a deal isn't priced as someone else's large one" {
  saved = Saved {
    chat: "Ann: pho\nBo: tea\nCy: large tea",
    receipt: "COMBO 12.00\n  PHO (10.00)\n  TEA\nTEA 2.00\nTEA 5.00\n  LARGE",
    answers: Answers { payer: "Me" },
  }

  expect priced(basket_of(saved.receipt))[1] == "TEA 200 elsewhere"
  expect owed(saved.lunch()) == ["Ann 1000", "Bo 200", "Cy 500", "Me 200", "refund 0"]
}

// A plain tea costs 3.00 on its own.
table Tea   | text: Str                            | is_plain: Bool {
  plain     | "TEA 3.00"                           | true
  no_ice    | "2 TEA 6.00\n  NO ICE"               | true
  discount  | "TEA 3.00\n  COUPON -1.00"           | true
  with_boba | "TEA 3.00\n  + BOBA 2.00"            | true
  in_app    | "1x Tea\nBoba $2.00\n$5.00"          | false
  one_boba  | "2x Tea\n1 Boba $2.00\n$8.00"        | true
  large     | "TEA 5.00\n  LARGE"                  | false
  in_a_deal | "DEAL 9.00\n  TEA (5.00)\n    LARGE" | false
}

type Teas = List<Tea> where it.size <= 4

test "whatever other teas are on the receipt, a plain one has its own price or none" (teas: Teas) {
  others = teas.map(tea => "\n{tea.text}").join("")
  tea = basket_of("COMBO 12.00\n  PHO (10.00)\n  TEA{others}").items[1]
  if teas.any(it => it.is_plain) {
    expect (tea.price, tea.source) == (300, :elsewhere)
  } else {
    expect tea.source == :guessed
  }
}

fn with_fried_rice() -> Saved {
  Saved {
    chat: "Ann: pho\nBo: special fried rice",
    receipt: "PHO 12.00\nSPECIAL FRIED RICE 10.00\n  MILD\nTOTAL 22.00",
  }
}

test "a dish that's read as a deal can be said to be one dish" {
  var saved = with_fried_rice()
  expect owed(saved.lunch()) == ["Ann 1700", "Bo 500", "refund 0"]
  choose(edit saved, "SPECIAL FRIED RICE is one dish")
  expect owed(saved.lunch()) == ["Ann 1200", "Bo 1000", "refund 0"] and topics_of(saved) == []
  mark_missing(edit saved, "Bo")
  expect owed(saved.lunch()) == ["Ann 1200", "Bo 0", "refund 1000"]
  expect (statements.refund_request(saved.lunch()) else "").contains(
    "- SPECIAL FRIED RICE (never arrived): $10.00"
  )
}

// What's printed under a line, and how the same option reads under a plain dish.
table Under        | in_deal: Str       | in_dish: Str {
  mild             | "  MILD"           | "  MILD"
  counted          | "  1 HOT"          | "  1 HOT"
  refusal          | "  NO ONION"       | "  NO ONION"
  extra            | "  EXTRA EGG 1.00" | "  EXTRA EGG 1.00"
  upcharge         | "  SHRIMP +2.00"   | "  + SHRIMP 2.00"
  counted_upcharge | "  1 TOFU +0.50"   | "  + 1 TOFU 0.50"
}

type Servings = Int where 1 <= it <= 3
type Unders = List<Under> where it.size <= 3

test "a deal that's said to be one dish is settled as if it had a plain name" (
  servings: Servings,
  unders: Unders,
  is_missing: Bool,
) {
  set_time_limit(120s)
  rows = Set.of(unders).keys()
  orders = ["Bo: NAME rice with tofu", "Cy: NAME rice, hot", "Di: NAME rice"].first_items(servings)
  said = "Ann: pho\n" + orders.join("\n")
  line = "PHO 12.00\n{servings} NAME RICE {servings}0.00\n  SPICY\n"
  var deal = Saved {
    chat: said.replace("NAME", "special"),
    receipt: line.replace("NAME", "SPECIAL") + rows.map(it => Text(it.in_deal)).join("\n"),
  }

  var dish = Saved {
    chat: said.replace("NAME", "yellow"),
    receipt: line.replace("NAME", "YELLOW") + rows.map(it => Text(it.in_dish)).join("\n"),
  }

  if is_missing {
    mark_missing(edit deal, "Bo")
    mark_missing(edit dish, "Bo")
  }

  choose(edit deal, "SPECIAL RICE is one dish")
  expect owed(deal.lunch()) == owed(dish.lunch()) and topics_of(deal) == topics_of(dish)
  expect deal.lunch().entries.map(it => it.item.notes)
    == dish.lunch().entries.map(it => it.item.notes)
}

test "a mark on any part goes to the whole dish, and back to all of its parts" {
  var saved = with_fried_rice()
  lunch = saved.lunch()
  decide(edit saved, :mark(lunch.target(lunch.entries[each(1, 2)]), :missing))
  for is_one_dish in [true, false, true] {
    decide(edit saved, :call_one_dish("SPECIAL FRIED RICE#1", is_one_dish))
    expect owed(saved.lunch()) == ["Ann 1200", "Bo 0", "refund 1000"] and topics_of(saved) == []
  }
}

test "the answer stays with its line, and the payer is told if that's renamed" {
  var saved = with_fried_rice()
  choose(edit saved, "SPECIAL FRIED RICE is one dish")
  saved.receipt = "SPECIAL FRIED RICE 12.00\n  HOT\nPHO 12.00\nSPECIAL FRIED RICE 11.00\n  MILD"
  expect saved.lunch().entries.map(entry => entry.item.name)
    == ["FRIED RICE", "HOT", "PHO", "SPECIAL FRIED RICE"]
  saved.receipt = "PHO 12.00\nSPECIAL RICE 10.00\n  MILD"
  expect questions_of(saved)[0].text
    .starts_with("You said that SPECIAL FRIED RICE was one dish, but")
}
