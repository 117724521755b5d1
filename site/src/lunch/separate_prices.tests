import ../rules/money
import ./helpers { basket_of, owed, priced }
import ./saved { Saved }

test "a part's price is printed, found on another line, typed or guessed" {
  receipt = "COMBO 20.00\n  PHO (12.00)\n  TEA\n  ROLL\n  FLAN\n2 TEA 10.00\n  + BOBA 1.00"
  expect priced(basket_of(receipt))[..4]
    == ["PHO 1200 printed", "TEA 500 elsewhere", "ROLL 150 guessed", "FLAN 150 guessed"]

  answers = Answers { prices: Map.of([("ROLL", 250)], it => (Text(it.0), money.Cents(it.1))) }
  expect priced(basket_of(receipt, answers: answers))[2..4] == ["ROLL 250 typed", "FLAN 50 guessed"]
}

test "a small price beside a part is an upcharge, and an extra adds to its part" {
  basket = basket_of("COMBO 10.00\n  PHO (9.00)\n    EXTRA BEEF 2.00\n  LG TEA +0.50")
  expect basket.deals[0].terms == :bundle(1250)
  expect priced(basket) == ["PHO 1100 printed", "LG TEA 150 guessed"]
  expect basket_of("COMBO 10.00\n  PHO\n  LG TEA 0.50").deals[0].terms == :bundle(1050)
  expect basket_of("COMBO 10.00\n  PHO 9.00\n  TEA 3.00").deals[0].terms == :bundle(1000)
}

test "a tea in a deal isn't priced as someone else's large one" {
  saved = Saved {
    chat: "Ann: pho\nBo: tea\nCy: large tea",
    receipt: "COMBO 12.00\n  PHO (10.00)\n  TEA\nTEA 2.00\nTEA 5.00\n  LARGE",
    answers: Answers { payer: "Me" },
  }

  expect priced(basket_of(saved.receipt))[1] == "TEA 200 elsewhere"
  expect owed(saved.lunch()) == ["Ann 1000", "Bo 200", "Cy 500", "Me 200", "refund 0"]
}

// A plain tea costs 3.00 on its own.
table Tea   | text: Str                            | is_plain: Bool {
  plain     | "TEA 3.00"                           | true
  no_ice    | "2 TEA 6.00\n  NO ICE"               | true
  discount  | "TEA 3.00\n  COUPON -1.00"           | true
  with_boba | "TEA 3.00\n  + BOBA 2.00"            | true
  in_app    | "1x Tea\nBoba $2.00\n$5.00"          | false
  one_boba  | "2x Tea\n1 Boba $2.00\n$8.00"        | true
  large     | "TEA 5.00\n  LARGE"                  | false
  in_a_deal | "DEAL 9.00\n  TEA (5.00)\n    LARGE" | false
}

type Teas = List<Tea> where it.size <= 4

test "whatever other teas are on the receipt, a plain one has its own price or none" (teas: Teas) {
  others = teas.map(tea => "\n{tea.text}").join("")
  tea = basket_of("COMBO 12.00\n  PHO (10.00)\n  TEA{others}").items[1]
  if teas.any(it => it.is_plain) {
    expect (tea.price, tea.source) == (300, :elsewhere)
  } else {
    expect tea.source == :guessed
  }
}
