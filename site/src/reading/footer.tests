import ../lunch/helpers { choose, mark_missing, owed, questions_of, topics_of }
import ../lunch/saved { Saved }
import ../rules/money
import ./receipt_reader { read_receipt }

fn under_total(rows: Str) -> Saved {
  Saved {
    chat: "Ann: burger\nBo: soup",
    receipt: "BURGER 10.00\nSOUP 5.00\nTOTAL 15.00\n{rows.replace(" / ", "\n")}",
  }
}

test "a service charge under the total counts, if it leads to what's paid" {
  var saved = under_total("SERVICE 10% 1.50 / {each("TO PAY", "VISA")} 16.50")
  expect owed(saved.lunch()) == ["Ann 1100", "Bo 550", "refund 0"] and topics_of(saved) == []
  mark_missing(edit saved, "Bo")
  expect owed(saved.lunch()) == ["Ann 1100", "Bo 0", "refund 550"]
}

test "so does a discount" {
  expect owed(under_total("DISCOUNT -3.00 / TO PAY 12.00").lunch())
    == ["Ann 800", "Bo 400", "refund 0"]
}

test "cash, change, a gift card and a charge that leads nowhere leave the total alone" {
  saved = under_total(
    each(
      "GIFT CARD -5.00 / TO PAY 10.00",
      "CASH 20.00 / CHANGE 5.00",
      "VAT 20% 2.50 / CARD 15.00",
      "SERVICE 10% 1.50",
    )
  )

  expect owed(saved.lunch()) == ["Ann 1000", "Bo 500", "refund 0"] and topics_of(saved) == []
}

test "a refund under the total is left out, and the page says so" {
  var saved = Saved {
    chat: "Ann: burger\nBo: soup",
    receipt: "BURGER 10.00\nSOUP 5.00\nTAX 1.50\nTOTAL 16.50\nSOUP REFUND -5.50\nNEW TOTAL 11.00",
  }

  expect owed(saved.lunch()) == ["Ann 1100", "Bo 550", "refund 0"]
  expect questions_of(saved).map(question => question.text) == [
    "SOUP REFUND was left out, along with any total after it. If it was for a dish that never arrived, mark that dish.",
  ]
  mark_missing(edit saved, "Bo")
  choose(edit saved, "Leave it out")
  expect owed(saved.lunch()) == ["Ann 1100", "Bo 0", "refund 550"] and topics_of(saved) == []
}

// What each row adds to the bill.
table Change    | row: Str             | cents: Int {
  service       | "SERVICE 10% 1.50"   | 150
  delivery      | "Delivery fee $2.99" | 299
  tax           | "TAX 1.21"           | 121
  tip           | "TIP 2.00"           | 200
  discount      | "DISCOUNT -3.00"     | -300
  card_discount | "CARD DISCOUNT 0.75" | -75
  rounding      | "ROUNDING -0.02"     | -2
}

type Changes = List<Change> where it.size <= 4

const figures_paid = [
  "TOTAL DUE", "TO PAY", "Amount to pay", "AMOUNT", "VISA", "VISA CHIP", "Mastercard ****4417",
  "CARD", "DEBIT", "Apple Pay", "PAYMENT", "CONTACTLESS", "UPI",
]

// None of these changes what lunch cost.
const afterthoughts = [
  "", "CASH 50.00\nCHANGE 5.00", "GIFT CARD -5.00\nTO PAY REST", "GIFT VOUCHER -5.00\nTO PAY REST",
  "GIFTCARD -5.00\nVISA REST", "DEPOSIT -5.00\nTO PAY REST", "PAYMENT -5.00\nTO PAY REST",
]

const refunds = [
  "SOUP REFUND -5.00", "SOUP REFUND 5.00", "Refunded to Visa -5.00", "TOTAL REFUND 5.00",
  "Refund\n-$5.00", "REFUNDS\nSOUP -5.00",
]

test "the total is the figure that the rows under it lead to, whatever is printed after that" (
  changes: Changes,
  picks: [u8; 2],
  is_refunded: Bool,
) {
  rows = Set.of(changes).keys()
  total = 1500 + rows.sum(change => change.cents)
  (paid, less) = (figures_paid[picks[0] % figures_paid.size], money.plain(total - 500))
  after = if is_refunded {
    "{refunds[picks[1] % refunds.size]}\nNEW TOTAL {less}\n{paid} {less}"
  } else {
    afterthoughts[picks[1] % afterthoughts.size].replace("REST", less)
  }

  saved = under_total("{rows.map(it => "{it.row}\n").join("")}{paid} {money.plain(total)}\n{after}")
  receipt = read_receipt(saved.receipt)
  expect (saved.receipt, receipt.total(), receipt.gap()) == (saved.receipt, total, 0)
  expect receipt.adjustments.size == rows.size
  expect questions_of(saved).any(it => it.text.contains(" was left out, along")) == is_refunded
}

test "a later figure counts only what leads to it" {
  (rows, total) = each(
    ("VAT 20% 2.50 / SERVICE 10% 1.50 / TO PAY 16.50", 1650),
    ("SERVICE 10% 1.50 / TO PAY 16.51", 1500),
    ("SERVICE 10% 1.50 / CASH 16.50", 1500),
    ("TIP 2.00 / VISA 15.00", 1700),
    ("TIP 10% 1.50 / TO PAY 16.50 / TIP 20% 3.00 / TO PAY 18.00", 1500),
    ("SERVICE 1.00 / TIP 10% 1.50 / TOTAL 17.50 / TIP 10% 1.50 / AMOUNT 16.00", 1750),
    ("NO REFUNDS / DISCOUNT -3.00 / TO PAY 12.00", 1200),
    ("SOUP REFUND -5.00 / TIP 2.00 / TOTAL 12.00", 1700),
  )

  receipt = read_receipt(under_total(rows).receipt)
  expect (receipt.total(), receipt.gap()) == (total, 0)
}

test "a refund is left out under a total that's on top, unless it's among the lines of that" {
  (lines, refund) = ("BURGER 10.00\nSOUP 5.00\n", "SOUP REFUND -5.00\nNEW TOTAL 10.00\n")
  for text in ["Total 15.00\n{lines}{refund}", "Total 15.00\n{refund}{lines}"] {
    receipt = read_receipt(text)
    expect (receipt.total(), receipt.gap(), receipt.refunds) == (1500, 0, ["SOUP REFUND"])
  }

  for text in ["Total 10.00\n{lines}{refund}", lines + refund] {
    receipt = read_receipt(text)
    expect (receipt.total(), receipt.gap(), receipt.refunds) == (1000, 0, [])
  }
}

test "charges, a refund and a second receipt may all be under one total" {
  var saved = Saved {
    chat: "Ann: burger\nBo: soup",
    receipt: """
      BURGER 10,00 €
      SOUP 5,00 €
      TOTAL 15,00 €
      DISCOUNT -3,00 €
      SERVICE 10% 1,20 €
      VISA 13,20 €
      SOUP REFUND -4,40 €
      BEAN CAFE
      LATTE 4,00 €
      TOTAL 4,00 €
      """,
  }

  lunch = saved.lunch()
  expect lunch.show(lunch.ledger.total) == "€13.20"
  expect owed(lunch) == ["Ann 880", "Bo 440", "refund 0"]
  expect questions_of(saved).map(it => it.text) == [
    "Food after the total was left out, starting with LATTE. A lunch has one receipt.",
    "SOUP REFUND was left out, along with any total after it. If it was for a dish that never arrived, mark that dish.",
  ]
  mark_missing(edit saved, "Bo")
  expect owed(saved.lunch()) == ["Ann 880", "Bo 0", "refund 440"]
}
