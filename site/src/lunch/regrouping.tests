import ./helpers { choose, decide, mark_missing, owed, questions_of, topics_of }
import ./saved { Saved }
import ./statements

fn with_fried_rice() -> Saved {
  Saved {
    chat: "Ann: pho\nBo: special fried rice",
    receipt: "PHO 12.00\nSPECIAL FRIED RICE 10.00\n  MILD\nTOTAL 22.00",
  }
}

test "a dish that's read as a deal can be said to be one dish" {
  var saved = with_fried_rice()
  expect owed(saved.lunch()) == ["Ann 1700", "Bo 500", "refund 0"]
  choose(edit saved, "SPECIAL FRIED RICE is one dish")
  expect owed(saved.lunch()) == ["Ann 1200", "Bo 1000", "refund 0"] and topics_of(saved) == []
  mark_missing(edit saved, "Bo")
  expect owed(saved.lunch()) == ["Ann 1200", "Bo 0", "refund 1000"]
  expect (statements.refund_request(saved.lunch()) else "").contains(
    "- SPECIAL FRIED RICE (never arrived): $10.00"
  )
}

// What's printed under a line, and how the same option reads under a plain dish.
table Under        | in_deal: Str       | in_dish: Str {
  mild             | "  MILD"           | "  MILD"
  counted          | "  1 HOT"          | "  1 HOT"
  refusal          | "  NO ONION"       | "  NO ONION"
  extra            | "  EXTRA EGG 1.00" | "  EXTRA EGG 1.00"
  upcharge         | "  SHRIMP +2.00"   | "  + SHRIMP 2.00"
  counted_upcharge | "  1 TOFU +0.50"   | "  + 1 TOFU 0.50"
}

type Servings = Int where 1 <= it <= 3
type Unders = List<Under> where it.size <= 3

test "a deal that's said to be one dish is settled as if it had a plain name" (
  servings: Servings,
  unders: Unders,
  is_missing: Bool,
) {
  set_time_limit(120s)
  rows = Set.of(unders).keys()
  orders = ["Bo: NAME rice with tofu", "Cy: NAME rice, hot", "Di: NAME rice"].first_items(servings)
  said = "Ann: pho\n" + orders.join("\n")
  line = "PHO 12.00\n{servings} NAME RICE {servings}0.00\n  SPICY\n"
  var deal = Saved {
    chat: said.replace("NAME", "special"),
    receipt: line.replace("NAME", "SPECIAL") + rows.map(it => Text(it.in_deal)).join("\n"),
  }

  var dish = Saved {
    chat: said.replace("NAME", "yellow"),
    receipt: line.replace("NAME", "YELLOW") + rows.map(it => Text(it.in_dish)).join("\n"),
  }

  if is_missing {
    mark_missing(edit deal, "Bo")
    mark_missing(edit dish, "Bo")
  }

  choose(edit deal, "SPECIAL RICE is one dish")
  expect owed(deal.lunch()) == owed(dish.lunch()) and topics_of(deal) == topics_of(dish)
  expect deal.lunch().entries.map(it => it.item.notes)
    == dish.lunch().entries.map(it => it.item.notes)
}

test "a mark on any part goes to the whole dish, and back to all of its parts" {
  var saved = with_fried_rice()
  lunch = saved.lunch()
  decide(edit saved, :mark(lunch.target(lunch.entries[each(1, 2)]), :missing))
  for is_one_dish in [true, false, true] {
    decide(edit saved, :call_one_dish("SPECIAL FRIED RICE#1", is_one_dish))
    expect owed(saved.lunch()) == ["Ann 1200", "Bo 0", "refund 1000"] and topics_of(saved) == []
  }
}

test "the answer stays with its line, and the payer is told if that's renamed" {
  var saved = with_fried_rice()
  choose(edit saved, "SPECIAL FRIED RICE is one dish")
  saved.receipt = "SPECIAL FRIED RICE 12.00\n  HOT\nPHO 12.00\nSPECIAL FRIED RICE 11.00\n  MILD"
  expect saved.lunch().entries.map(entry => entry.item.name)
    == ["FRIED RICE", "HOT", "PHO", "SPECIAL FRIED RICE"]
  saved.receipt = "PHO 12.00\nSPECIAL RICE 10.00\n  MILD"
  expect questions_of(saved)[0].text
    .starts_with("You said that SPECIAL FRIED RICE was one dish, but")
}
