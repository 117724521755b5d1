import ../rules/money
import ./answers { GapAnswer }
import ./example
import ./helpers { lunch_of, owed, questions_of, shares_with_no_questions }
import ./saved { Saved }

test "the example's items go to the right people" {
  lunch = lunch_of(example.chat, example.receipt)
  expect lunch.entries.map(entry => "{entry.item.name}: {entry.eaters.join(" ")}") == [
    "CHKN BANH MI: Marcus",
    "WONTON SP: Mei",
    "THAI ICED TEA: Marcus",
    "PHO BEEF LG: Tom",
    "PHO BEEF LG: Jorge",
    "MUSHRM BANH MI: Dana",
    "LMNGRS CHKN BWL: Aisha",
    "SPR ROLL 4PC: Aisha Mei Dana",
    "VIET COFFEE: Ben",
    "WONTON SP: Ben",
    "PAPAYA SLD: Priya",
    "THAI ICED TEA: Priya",
    "SHRMP CHIPS: ",
  ]
  expect lunch.receipt.gap() == 0 and lunch.ledger.total == 12_929
}

test "the payer covers a leftover until it's claimed" {
  (said, printed) = ("Ann: pho\nBo: tea", "PHO 9.00\nTEA 3.00\nFLAN 4.00")
  expect owed(lunch_of(said, printed)) == ["Ann 1300", "Bo 300", "refund 0"]
  expect owed(lunch_of(said, printed, Answers { payer: "Bo" })) == ["Ann 900", "Bo 700", "refund 0"]
  expect owed(lunch_of("", printed)) == ["Me 1600", "refund 0"]
}

test "a dish for the table is shared by those who ordered" {
  said = "Ann: pho, and fries for the table\nBo: brought my own\nCy: udon"
  expect owed(lunch_of(said, "PHO 9.00\nFRIES 4.00\nUDON 8.00"))
    == ["Ann 1100", "Bo 0", "Cy 1000", "refund 0"]
}

test "an offer's saving goes to its items, and any more than that to the whole order" {
  (said, printed) = ("Ann: pho\nBo: tea\nCy: wrap", "WRAP 6.00\nPHO 9.00\nTEA 3.00\nDEAL -4.50")
  var answers = Answers {}
  answers.members["DEAL#1"] = ["WRAP#1", "PHO#1"]
  expect owed(lunch_of(said, printed, answers)) == ["Ann 630", "Bo 300", "Cy 420", "refund 0"]
  answers.members["DEAL#1"] = ["TEA#1"]
  expect owed(lunch_of(said, printed, answers)) == ["Ann 810", "Bo 0", "Cy 540", "refund 0"]
}

test "a dispute is about one amount, and lapses if the receipt is changed" {
  answers = Answers { gap: GapAnswer { amount: 100, is_disputed: true } }
  expect owed(lunch_of("Ann: pho", "PHO 9.00\nTOTAL 10.00", answers)) == ["Ann 900", "refund 100"]
  expect owed(lunch_of("Ann: pho", "PHO 9.00\nTOTAL 11.00", answers)) == ["Ann 1100", "refund 0"]
}

type Food = pho | tea | wrap | fries
type Price = Int where 0 <= it <= 3000
type Count = Int where 1 <= it <= 3

type Printed =
  | dish(Count, Food, Price)
  | combo(Count, Price)
  | part(Food, Price?)
  | extra(Price)
  | counted_extra(Count, Price)
  | offer(Price)
  | coupon(Price)

fn print(row: Printed) -> Text {
  match row {
    :dish(count, food, price) => "{count} {food.name} {money.plain(price)}"
    :combo(count, price) => "{count} combo {money.plain(price)}"
    :part(food, price) => "  {food.name} {price.map(cents => money.plain(cents)) else ""}"
    :extra(price) => "  extra cheese {money.plain(price)}"
    :counted_extra(count, price) => "  {count} add egg {money.plain(price)}"
    :offer(price) => "meal deal -{money.plain(price)}"
    :coupon(price) => "  coupon -{money.plain(price)}"
  }
}

// A settlement adds up whatever it's given, so this checks that no line is lost on the way to it.
test "each item is charged once, and no money turns into a fee" (rows: List<Printed>) {
  lunch = lunch_of("Ann: pho, tea\nBo: the wrap combo", rows.map(print).join("\n"))
  charged = lunch.ledger.charges.flat_map(charge => charge.dishes.map(dish => Int(dish.item)))
  expect charged.sorted() == List.filled_by(lunch.entries.size, at => Int(at))
  expect lunch.ledger.shares.all(share => share.fees == 0 and share.tax == 0)
  if lunch.receipt.offers.is_empty() and lunch.receipt.adjustments.is_empty() {
    expect lunch.ledger.shares.all(share => share.discount == 0)
  }
}

test "a lunch for forty is paired and settled" {
  var said = "", printed = ""
  for number in 1..=40 {
    said.add("Guest{number}: chicken banh mi, wonton soup and a thai iced tea please\n")
    printed.add(
      "1 COMBO 16.00\n  CHKN BANH MI (10.00)\n  WONTON SP (6.00)\n  THAI ICED TEA (4.00)\n"
    )
  }

  var answers = Answers {}
  answers.marks["COMBO#40/WONTON SP#1"] = :missing
  expect owed(lunch_of(said, printed, answers))
    == List.filled_by(39, at => "Guest{at + 1} 1600") + ["Guest40 1120", "refund 480"]
}

test "a receipt of many lines at the highest price is settled" {
  lunch = lunch_of("Ann: pho", "PHO 999999.99\n".repeat(31) + "TAX 999999.99\n".repeat(31))
  expect owed(lunch) == ["Ann {62 * 99_999_999}", "refund 0"]
}

test "a dispute claims only what's unexplained, and not the fees or the discount" {
  answers = Answers { gap: GapAnswer { amount: 100, is_disputed: true } }
  lunch = lunch_of("Ann: pho", "PHO 9.00\nPROMO -2.00\nDELIVERY 3.00\nTOTAL 11.00", answers)
  expect owed(lunch) == ["Ann 1000", "refund 100"]
}

test "a count for someone gives them that many of the helpings" {
  expect owed(lunch_of("Ann: 2 cokes, one for Bo\nBo: pho", "PHO 12.00\n2 COKE 5.00\nTOTAL 17.00"))
    == ["Ann 250", "Bo 1450", "refund 0"]
  expect owed(
    lunch_of(
      "Ann: 3 cokes, one for Bo and one for Cy\nBo: pho\nCy: tea",
      "PHO 12.00\n3 COKE 7.50\nTEA 3.00\nTOTAL 22.50",
    )
  ) == ["Ann 250", "Bo 1450", "Cy 550", "refund 0"]
}

test "a drink that replaces Bo's is Bo's" {
  said = "Ann: burger\nBo: soup\nAnn: a coke for Bo\nAnn: make that a tea"
  expect owed(lunch_of(said, "BURGER 10.00\nSOUP 5.00\nTEA 3.00\nTOTAL 18.00"))
    == ["Ann 1000", "Bo 800", "refund 0"]
}

test "a replacement that names no dish is for the last one that was asked for" {
  said = "Ann: burger, and a coke for Bo\nBo: soup\nAnn: "
  printed = "PHO 10.00\nSOUP 5.00\nCOKE 3.00\nTOTAL 18.00"
  expect shares_with_no_questions(said + "pho instead of the burger", printed)
    == ["Ann 1000", "Bo 800", "refund 0"]

  // README.md gives this as a limit.
  saved = Saved { chat: said + "actually pho instead", receipt: printed }
  expect owed(saved.lunch()) == ["Ann 300", "Bo 1500", "refund 0"]
  expect questions_of(saved).map(it => it.text) == [
    "Ann asked for “burger”, but no line matches it.",
    "Nobody asked for COKE ($3.00). Who had it?",
  ]
}
