import ../rules/money
import ./helpers {
  basket_of, fill_blank, mark_missing, owed, priced, questions_of, topics_of, type_price,
}
import ./saved { Saved }

test "a part's price is printed, found on another line, typed or guessed" {
  receipt = "COMBO 20.00\n  PHO (12.00)\n  TEA\n  ROLL\n  FLAN\n2 TEA 10.00\n  + BOBA 1.00"
  expect priced(basket_of(receipt))[..4]
    == ["PHO 1200 printed", "TEA 500 elsewhere", "ROLL 150 guessed", "FLAN 150 guessed"]

  answers = Answers { prices: Map.of([("ROLL", 250)], it => (Text(it.0), money.Cents(it.1))) }
  expect priced(basket_of(receipt, answers: answers))[2..4] == ["ROLL 250 typed", "FLAN 50 guessed"]
}

test "a small price beside a part is an upcharge, and an extra adds to its part" {
  basket = basket_of("COMBO 10.00\n  PHO (9.00)\n    EXTRA BEEF 2.00\n  LG TEA +0.50")
  expect basket.deals[0].terms == :bundle(1250)
  expect priced(basket) == ["PHO 1100 printed", "LG TEA 150 guessed"]
  expect basket_of("COMBO 10.00\n  PHO\n  LG TEA 0.50").deals[0].terms == :bundle(1050)
  expect basket_of("COMBO 10.00\n  PHO 9.00\n  TEA 3.00").deals[0].terms == :bundle(1000)
}

test "a tea in a deal isn't priced as someone else's large one" {
  saved = Saved {
    chat: "Ann: pho\nBo: tea\nCy: large tea",
    receipt: "COMBO 12.00\n  PHO (10.00)\n  TEA\nTEA 2.00\nTEA 5.00\n  LARGE",
    answers: Answers { payer: "Me" },
  }

  expect priced(basket_of(saved.receipt))[1] == "TEA 200 elsewhere"
  expect owed(saved.lunch()) == ["Ann 1000", "Bo 200", "Cy 500", "Me 200", "refund 0"]
}

// A plain tea costs 3.00 on its own.
table Tea   | text: Str                            | is_plain: Bool {
  plain     | "TEA 3.00"                           | true
  no_ice    | "2 TEA 6.00\n  NO ICE"               | true
  discount  | "TEA 3.00\n  COUPON -1.00"           | true
  with_boba | "TEA 3.00\n  + BOBA 2.00"            | true
  in_app    | "1x Tea\nBoba $2.00\n$5.00"          | false
  one_boba  | "2x Tea\n1 Boba $2.00\n$8.00"        | true
  large     | "TEA 5.00\n  LARGE"                  | false
  in_a_deal | "DEAL 9.00\n  TEA (5.00)\n    LARGE" | false
}

type Teas = List<Tea> where it.size <= 4

test "whatever other teas are on the receipt, a plain one has its own price or none" (teas: Teas) {
  others = teas.map(tea => "\n{tea.text}").join("")
  tea = basket_of("COMBO 12.00\n  PHO (10.00)\n  TEA{others}").items[1]
  if teas.any(it => it.is_plain) {
    expect (tea.price, tea.source) == (300, :elsewhere)
  } else {
    expect tea.source == :guessed
  }
}

type Dollars = Int where 1 <= it <= 15
type Portion = plain | small | large
data Fries { portion: Portion, printed: Dollars? }
type Typing = Int where 0 <= it <= 3
type Typings = List<Typing> where 1 <= it.size <= 3

fn fries_in(saved: Saved) -> List<Size?> {
  fries = saved.lunch().entries.map(entry => entry.item).filter(item => item.name == "FRIES")
  fries.map(item => if item.source == :guessed { none } else { item.price })
}

test "a typed price is for its part and for unprinted ones like it, and changes no other" (
  fries: [Fries; 4],
  typings: Typings,
) {
  set_time_limit(120s)
  deals = fries.map(it => {
    price = it.printed.map(dollars => " ({dollars}.00)") else ""
    option = if it.portion == :plain { "" } else { "  {it.portion.name}\n" }
    "COMBO 12.00\n  WRAP (9.00)\n  FRIES{price}\n{option}"
  })

  var saved = Saved { chat: "", receipt: deals.join("") }
  var expected = fries_in(saved)
  for turn, chosen in typings {
    type_price(edit saved, "FRIES", 101 + turn, skipping: chosen)
    for at, other in fries {
      is_like = other.portion == fries[chosen].portion and other.printed is none
      if at == chosen or is_like { expected[at] = 101 + turn }
    }

    expect fries_in(saved) == expected
  }
}

test "a typed price stays with its part when that's mended, and clearing it leaves the others'" {
  var saved = Saved {
    chat: "",
    receipt: "COMBO 9.00\n  FRIES\n  LARGE\nCOMBO 8.00\n  FRIES (2.00)\n  ADD CHEESE 1.00",
  }

  type_price(edit saved, "FRIES", 500)
  type_price(edit saved, "FRIES", 300, skipping: 1)
  saved.receipt = saved.receipt.replace("LARGE", "XL")
  expect fries_in(saved) == [500, 400] and not topics_of(saved).has(:lost_answer)
  type_price(edit saved, "FRIES", none, skipping: 1)
  expect fries_in(saved) == [500, 300]
}

test "a price that an earlier version saved replaces a printed one only if it can be no other's" {
  cases: List<(List<Text>, List<Size?>, Bool)> = [
    (["FRIES\n  LARGE", "FRIES (2.00)"], [500, 200], false),
    (["FRIES (2.00)"], [500], false),
    (["FRIES (3.00)", "FRIES (2.00)"], [300, 200], true),
  ]

  (parts, prices, is_lost) = each(cases)
  var saved = Saved { chat: "", receipt: parts.map(it => "COMBO 1.00\n  {it}\n").join("") }
  saved.answers.prices["FRIES"] = 500
  expect fries_in(saved) == prices
  expect topics_of(saved).has(:lost_answer) == is_lost
}

test "a typed price is before its part's priced options" {
  var saved = Saved {
    chat: "Ann: burger with bacon\nBo: burger\nCy: 2 fries",
    receipt: "2 COMBO 22.00\n  2 BURGER\n  1 ADD BACON 2.00\n  2 FRIES (6.00)\nTOTAL 24.00",
  }

  asking = "What does BURGER cost on its own? That decides how COMBO is divided."
  expect owed(saved.lunch()) == ["Ann 1000", "Bo 800", "Cy 600", "refund 0"]
  expect questions_of(saved).map(it => it.text) == ["{asking} It's the BURGER with ADD BACON."]
  fill_blank(edit saved, 1100)
  expect owed(saved.lunch()) == ["Ann 1300", "Bo 500", "Cy 600", "refund 0"]
  expect questions_of(saved).map(it => it.text) == [asking]
  fill_blank(edit saved, 1100)
  expect owed(saved.lunch()) == ["Ann 1040", "Bo 880", "Cy 480", "refund 0"]
  expect topics_of(saved) == []
  mark_missing(edit saved, "Ann")
  expect saved.lunch().ledger.refund().total() == 1040
}
