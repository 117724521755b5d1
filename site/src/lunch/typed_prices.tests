import ./helpers { fill_blank, mark_missing, owed, questions_of, topics_of, type_price }
import ./saved { Saved }

type Dollars = Int where 1 <= it <= 15
type Portion = plain | small | large
data Fries { portion: Portion, printed: Dollars? }
type Typing = Int where 0 <= it <= 3
type Typings = List<Typing> where 1 <= it.size <= 3

fn fries_in(saved: Saved) -> List<Size?> {
  fries = saved.lunch().entries.map(entry => entry.item).filter(item => item.name == "FRIES")
  fries.map(item => if item.source == :guessed { none } else { item.price })
}

test "a typed price is for its part and for unprinted ones like it, and changes no other" (
  fries: [Fries; 4],
  typings: Typings,
) {
  set_time_limit(120s)
  deals = fries.map(it => {
    price = it.printed.map(dollars => " ({dollars}.00)") else ""
    option = if it.portion == :plain { "" } else { "  {it.portion.name}\n" }
    "COMBO 12.00\n  WRAP (9.00)\n  FRIES{price}\n{option}"
  })

  var saved = Saved { chat: "", receipt: deals.join("") }
  var expected = fries_in(saved)
  for turn, chosen in typings {
    type_price(edit saved, "FRIES", 101 + turn, skipping: chosen)
    for at, other in fries {
      is_like = other.portion == fries[chosen].portion and other.printed is none
      if at == chosen or is_like { expected[at] = 101 + turn }
    }

    expect fries_in(saved) == expected
  }
}

test "a typed price stays with its part when that's mended, and clearing it leaves the others'" {
  var saved = Saved {
    chat: "",
    receipt: "COMBO 9.00\n  FRIES\n  LARGE\nCOMBO 8.00\n  FRIES (2.00)\n  ADD CHEESE 1.00",
  }

  type_price(edit saved, "FRIES", 500)
  type_price(edit saved, "FRIES", 300, skipping: 1)
  saved.receipt = saved.receipt.replace("LARGE", "XL")
  expect fries_in(saved) == [500, 400] and not topics_of(saved).has(:lost_answer)
  type_price(edit saved, "FRIES", none, skipping: 1)
  expect fries_in(saved) == [500, 300]
}

test "a price that an earlier version saved replaces a printed one only if it can be no other's" {
  cases: List<(List<Text>, List<Size?>, Bool)> = [
    (["FRIES\n  LARGE", "FRIES (2.00)"], [500, 200], false),
    (["FRIES (2.00)"], [500], false),
    (["FRIES (3.00)", "FRIES (2.00)"], [300, 200], true),
  ]

  (parts, prices, is_lost) = each(cases)
  var saved = Saved { chat: "", receipt: parts.map(it => "COMBO 1.00\n  {it}\n").join("") }
  saved.answers.prices["FRIES"] = 500
  expect fries_in(saved) == prices
  expect topics_of(saved).has(:lost_answer) == is_lost
}

test "a typed price is before its part's priced options" {
  var saved = Saved {
    chat: "Ann: burger with bacon\nBo: burger\nCy: 2 fries",
    receipt: "2 COMBO 22.00\n  2 BURGER\n  1 ADD BACON 2.00\n  2 FRIES (6.00)\nTOTAL 24.00",
  }

  asking = "What does BURGER cost on its own? That decides how COMBO is divided."
  expect owed(saved.lunch()) == ["Ann 1000", "Bo 800", "Cy 600", "refund 0"]
  expect questions_of(saved).map(it => it.text) == ["{asking} It's the BURGER with ADD BACON."]
  fill_blank(edit saved, 1100)
  expect owed(saved.lunch()) == ["Ann 1300", "Bo 500", "Cy 600", "refund 0"]
  expect questions_of(saved).map(it => it.text) == [asking]
  fill_blank(edit saved, 1100)
  expect owed(saved.lunch()) == ["Ann 1040", "Bo 880", "Cy 480", "refund 0"]
  expect topics_of(saved) == []
  mark_missing(edit saved, "Ann")
  expect saved.lunch().ledger.refund().total() == 1040
}
