import ./lunch { owed }
import ./questions { Session }
import ./statements { refund_request }

test "a deal that doesn't list its burger isn't claimed back without a question" {
  session = Session {
    said: "Ann: the combo",
    printed: "BURGER COMBO 12.00\n  FRIES (3.00)\n  COKE (2.00)",
  }

  expect session.labels() == ["Check what I pasted", "Claim it back"]
}

type Price = Int where 1 <= it <= 15
type Pricing = printed | elsewhere | unpriced
data Side { dollars: Price, pricing: Pricing }

// A deal of two sides, and any lines that sell them alone.
fn deal_of(name: Str, dollars: Price, sides: [Side; 2]) -> Text {
  var deal = "{name} {dollars}.00\n", others = ""
  for at, side in sides {
    dish = ["FRIES", "COKE"][at]
    deal.add(if side.pricing == :printed { "  {dish} ({side.dollars}.00)\n" } else { "  {dish}\n" })
    if side.pricing == :elsewhere { others.add("{dish} {side.dollars}.00\n") }
  }

  deal + others
}

test "nothing is claimed from the restaurant that the payer hasn't been asked about" (
  dollars: Price,
  sides: [Side; 2],
) {
  for name in ["COMBO", "BURGER COMBO", "QPC MEAL"] {
    for order in ["the combo", "burger meal", "fries and a coke"] {
      session = Session { said: "Ann: {order}", printed: deal_of(name, dollars, sides) }
      is_claimed = session.lunch().ledger.refund().total() > 0
      expect session.labels().has("Claim it back") == is_claimed
    }
  }
}

test "an overcharge is settled by claiming it, or by listing the dish that was left out" {
  var session = Session { said: "Ann: combo", printed: "COMBO 12.00\n  FRIES (3.00)" }
  session.choose("Claim it back")
  expect owed(session.lunch()) == ["Ann 300", "refund 900"] and session.topics() == []

  // The answer was about that amount.
  session.printed = "COMBO 13.00\n  FRIES (3.00)"
  expect session.topics() == [:overcharge]
  session.printed += "\n  BURGER"
  expect owed(session.lunch()) == ["Ann 1300", "refund 0"] and session.topics() == []
}

test "a soup that never came isn't estimated at nothing" {
  var session = Session {
    said: "Ann: pho\nBo: tea\nCy: soup",
    printed: "COMBO 12.00\n  PHO (9.00)\n  TEA (4.00)\n  SOUP",
  }

  session.mark_missing("Cy")
  expect session.topics() == [:price] and not session.labels().has("Just estimate it")
}

test "a payer who takes every estimate gets something back for a missing dish" (
  dollars: Price,
  sides: [Side; 2],
  marks_first: Bool,
) {
  var session = Session {
    said: "Ann: soup\nBo: fries, coke, fries, coke",
    printed: deal_of("COMBO", dollars, sides).replace(".00\n  FRIES", ".00\n  SOUP\n  FRIES"),
  }

  if marks_first { session.mark_missing("Ann") }
  while session.labels().has("Just estimate it") { session.choose("Just estimate it") }
  if not marks_first { session.mark_missing("Ann") }
  expect session.lunch().ledger.refund().total() > 0 or session.topics().has(:price)
}

test "a part can be said to be free" {
  var session = Session {
    said: "Ann: pho\nBo: water",
    printed: "COMBO 9.00\n  PHO (9.00)\n  WATER",
  }

  session.choose("Nothing, it's free")
  expect owed(session.lunch()) == ["Ann 900", "Bo 0", "refund 0"] and session.topics() == []
}

fn claims_in(session: Session) -> List<Text> {
  request = refund_request(session.lunch()) else ""
  request.lines().filter(line => line.starts_with("- ")).map(line => Text(line))
}

test "the refund request says when a figure is an estimate" {
  start = Session {
    said: "Ann: banh mi\nBo: soup",
    printed: "COMBO 12.00\n  BANH MI (10.00)\n  SOUP\nTOTAL 12.00",
  }

  var soup = copy start, banh_mi = copy start
  soup.mark_missing("Bo")
  soup.choose("Just estimate it")
  expect claims_in(soup) == ["- SOUP (never arrived; this figure is an estimate): $2.00"]
  banh_mi.mark_missing("Ann")
  expect claims_in(banh_mi) == ["- BANH MI (never arrived; this figure is an estimate): $10.00"]

  soup.price("SOUP", 500)
  expect claims_in(soup) == ["- SOUP (never arrived): $5.00", "- Meal deal saving: −$1.00"]
  expect owed(soup.lunch()) == ["Ann 800", "Bo 0", "refund 400"]
}

type Reason = missing | unordered | substitute

test "a claim is called an estimate just when its deal has a part whose price nobody gave" (
  dollars: Price,
  sides: [Side; 2],
  reason: Reason,
  is_typed: Bool,
) {
  // The second deal and the flan have all of their prices.
  printed = deal_of("COMBO", dollars, sides) + "DEAL 9.00\n  PHO (8.00)\n  TEA (3.00)\nFLAN 4.00"
  var session = Session { said: "Ann: fries, pho\nBo: coke, tea, flan", printed }
  if is_typed { session.price("COKE", 250) }
  has_estimate = sides[0].pricing == :unpriced or (sides[1].pricing == :unpriced and not is_typed)
  lunch = session.lunch()
  for at, entry in lunch.entries {
    var marked = copy session
    marked.decide(:mark(lunch.target(entry), match reason {
      :missing => :missing
      :unordered => :unordered
      :substitute => :substitute(0)
    }))

    for line in claims_in(marked) {
      is_item = line.starts_with("- {entry.item.name} (")
      expect (line, line.contains("estimate")) == (line, is_item and at < 2 and has_estimate)
    }
  }
}

type Portion = plain | small | large
data Fries { portion: Portion, printed: Price? }
type Typing = Int where 0 <= it <= 3
type Typings = List<Typing> where 1 <= it.size <= 3

fn fries_in(session: Session) -> List<Size?> {
  fries = session.lunch().entries.map(entry => entry.item).filter(item => item.name == "FRIES")
  fries.map(item => if item.source == :guessed { none } else { item.price })
}

test "a typed price is for its part and for unprinted ones like it, and changes no other" (
  fries: [Fries; 4],
  typings: Typings,
) {
  set_time_limit(120s)
  deals = fries.map(it => {
    price = it.printed.map(dollars => " ({dollars}.00)") else ""
    option = if it.portion == :plain { "" } else { "  {it.portion.name}\n" }
    "COMBO 12.00\n  WRAP (9.00)\n  FRIES{price}\n{option}"
  })

  var session = Session { said: "", printed: deals.join("") }
  var expected = fries_in(session)
  for turn, chosen in typings {
    session.price("FRIES", 101 + turn, skipping: chosen)
    for at, other in fries {
      is_like = other.portion == fries[chosen].portion and other.printed is none
      if at == chosen or is_like { expected[at] = 101 + turn }
    }

    expect fries_in(session) == expected
  }
}

test "a typed price stays with its part when that's mended, and clearing it leaves the others'" {
  var session = Session {
    said: "",
    printed: "COMBO 9.00\n  FRIES\n  LARGE\nCOMBO 8.00\n  FRIES (2.00)\n  ADD CHEESE 1.00",
  }

  session.price("FRIES", 500)
  session.price("FRIES", 300, skipping: 1)
  session.printed = session.printed.replace("LARGE", "XL")
  expect fries_in(session) == [500, 400] and not session.topics().has(:lost_answer)
  session.price("FRIES", none, skipping: 1)
  expect fries_in(session) == [500, 300]
}

test "a price that an earlier version saved replaces a printed one only if it can be no other's" {
  cases: List<(List<Text>, List<Size?>, Bool)> = [
    (["FRIES\n  LARGE", "FRIES (2.00)"], [500, 200], false),
    (["FRIES (2.00)"], [500], false),
    (["FRIES (3.00)", "FRIES (2.00)"], [300, 200], true),
  ]

  (parts, prices, is_lost) = each(cases)
  var session = Session { said: "", printed: parts.map(it => "COMBO 1.00\n  {it}\n").join("") }
  session.answers.prices["FRIES"] = 500
  expect fries_in(session) == prices
  expect session.topics().has(:lost_answer) == is_lost
}

test "the question about a price says which of a name's parts it's about" {
  session = Session {
    said: "Ann: large fries\nBo: small fries",
    printed: "COMBO 5.00\n  FRIES\n  LARGE\n  FRIES\n  SMALL",
  }

  expect session.questions().map(question => question.text) == [
    "What does FRIES cost on its own? That decides how COMBO is divided. It's the FRIES with LARGE.",
  ]
}
