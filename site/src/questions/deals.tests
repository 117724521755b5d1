import ../lunch/helpers {
  choose, decide, labels_of, mark_missing, owed, questions_of, topics_of, type_price,
}
import ../lunch/saved { Saved }
import ../lunch/statements { refund_request }

test "a deal that doesn't list its burger isn't claimed back without a question" {
  saved = Saved {
    chat: "Ann: the combo",
    receipt: "BURGER COMBO 12.00\n  FRIES (3.00)\n  COKE (2.00)",
  }

  expect labels_of(saved) == ["Check what I pasted", "Claim it back"]
}

type Price = Int where 1 <= it <= 15
type Pricing = printed | elsewhere | unpriced
data Side { dollars: Price, pricing: Pricing }

// A deal of two sides, and any lines that sell them alone.
fn deal_of(name: Str, dollars: Price, sides: [Side; 2]) -> Text {
  var deal = "{name} {dollars}.00\n", others = ""
  for at, side in sides {
    dish = ["FRIES", "COKE"][at]
    deal.add(if side.pricing == :printed { "  {dish} ({side.dollars}.00)\n" } else { "  {dish}\n" })
    if side.pricing == :elsewhere { others.add("{dish} {side.dollars}.00\n") }
  }

  deal + others
}

test "nothing is claimed from the restaurant that the payer hasn't been asked about" (
  dollars: Price,
  sides: [Side; 2],
) {
  for name in ["COMBO", "BURGER COMBO", "QPC MEAL"] {
    for order in ["the combo", "burger meal", "fries and a coke"] {
      saved = Saved { chat: "Ann: {order}", receipt: deal_of(name, dollars, sides) }
      is_claimed = saved.lunch().ledger.refund().total() > 0
      expect labels_of(saved).has("Claim it back") == is_claimed
    }
  }
}

test "an overcharge is settled by claiming it, or by listing the dish that was left out" {
  var saved = Saved { chat: "Ann: combo", receipt: "COMBO 12.00\n  FRIES (3.00)" }
  choose(edit saved, "Claim it back")
  expect owed(saved.lunch()) == ["Ann 300", "refund 900"] and topics_of(saved) == []

  // The answer was about that amount.
  saved.receipt = "COMBO 13.00\n  FRIES (3.00)"
  expect topics_of(saved) == [:overcharge]
  saved.receipt += "\n  BURGER"
  expect owed(saved.lunch()) == ["Ann 1300", "refund 0"] and topics_of(saved) == []
}

test "a soup that never came isn't estimated at nothing" {
  var saved = Saved {
    chat: "Ann: pho\nBo: tea\nCy: soup",
    receipt: "COMBO 12.00\n  PHO (9.00)\n  TEA (4.00)\n  SOUP",
  }

  mark_missing(edit saved, "Cy")
  expect topics_of(saved) == [:price] and not labels_of(saved).has("Just estimate it")
}

test "a payer who takes every estimate gets something back for a missing dish" (
  dollars: Price,
  sides: [Side; 2],
  marks_first: Bool,
) {
  var saved = Saved {
    chat: "Ann: soup\nBo: fries, coke, fries, coke",
    receipt: deal_of("COMBO", dollars, sides).replace(".00\n  FRIES", ".00\n  SOUP\n  FRIES"),
  }

  if marks_first { mark_missing(edit saved, "Ann") }
  while labels_of(saved).has("Just estimate it") { choose(edit saved, "Just estimate it") }
  if not marks_first { mark_missing(edit saved, "Ann") }
  expect saved.lunch().ledger.refund().total() > 0 or topics_of(saved).has(:price)
}

test "a part can be said to be free" {
  var saved = Saved { chat: "Ann: pho\nBo: water", receipt: "COMBO 9.00\n  PHO (9.00)\n  WATER" }

  choose(edit saved, "Nothing, it's free")
  expect owed(saved.lunch()) == ["Ann 900", "Bo 0", "refund 0"] and topics_of(saved) == []
}

fn claims_in(saved: Saved) -> List<Text> {
  request = refund_request(saved.lunch()) else ""
  request.lines().filter(line => line.starts_with("- ")).map(line => Text(line))
}

test "the refund request says when a figure is an estimate" {
  start = Saved {
    chat: "Ann: banh mi\nBo: soup",
    receipt: "COMBO 12.00\n  BANH MI (10.00)\n  SOUP\nTOTAL 12.00",
  }

  var soup = copy start, banh_mi = copy start
  mark_missing(edit soup, "Bo")
  choose(edit soup, "Just estimate it")
  expect claims_in(soup) == ["- SOUP (never arrived; this figure is an estimate): $2.00"]
  mark_missing(edit banh_mi, "Ann")
  expect claims_in(banh_mi) == ["- BANH MI (never arrived; this figure is an estimate): $10.00"]

  type_price(edit soup, "SOUP", 500)
  expect claims_in(soup) == ["- SOUP (never arrived): $5.00", "- Meal deal saving: −$1.00"]
  expect owed(soup.lunch()) == ["Ann 800", "Bo 0", "refund 400"]
}

type Reason = missing | unordered | substitute

test "a claim is called an estimate just when its deal has a part whose price nobody gave" (
  dollars: Price,
  sides: [Side; 2],
  reason: Reason,
  is_typed: Bool,
) {
  // The second deal and the flan have all of their prices.
  printed = deal_of("COMBO", dollars, sides) + "DEAL 9.00\n  PHO (8.00)\n  TEA (3.00)\nFLAN 4.00"
  var saved = Saved { chat: "Ann: fries, pho\nBo: coke, tea, flan", receipt: printed }
  if is_typed { type_price(edit saved, "COKE", 250) }
  has_estimate = sides[0].pricing == :unpriced or (sides[1].pricing == :unpriced and not is_typed)
  lunch = saved.lunch()
  for at, entry in lunch.entries {
    var marked = copy saved
    decide(edit marked, :mark(lunch.target(entry), match reason {
      :missing => :missing
      :unordered => :unordered
      :substitute => :substitute(0)
    }))

    for line in claims_in(marked) {
      is_item = line.starts_with("- {entry.item.name} (")
      expect (line, line.contains("estimate")) == (line, is_item and at < 2 and has_estimate)
    }
  }
}

test "the question about a price says which of a name's parts it's about" {
  saved = Saved {
    chat: "Ann: large fries\nBo: small fries",
    receipt: "COMBO 5.00\n  FRIES\n  LARGE\n  FRIES\n  SMALL",
  }

  expect questions_of(saved).map(question => question.text) == [
    "What does FRIES cost on its own? That decides how COMBO is divided. It's the FRIES with LARGE.",
  ]
}

test "a deal that's all one person's needs no prices" {
  expect topics_of(Saved { chat: "Ann: combo A", receipt: "COMBO A 12.00\n  PHO\n  TEA" }) == []
}
