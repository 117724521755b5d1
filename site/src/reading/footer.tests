import ../lunch/lunch { owed }
import ../lunch/questions { Session }
import ../rules/money
import ./receipt_reader { read_receipt }

fn under_total(rows: Str) -> Session {
  Session {
    said: "Ann: burger\nBo: soup",
    printed: "BURGER 10.00\nSOUP 5.00\nTOTAL 15.00\n{rows.replace(" / ", "\n")}",
  }
}

test "a service charge under the total counts, if it leads to what's paid" {
  var session = under_total("SERVICE 10% 1.50 / {each("TO PAY", "VISA")} 16.50")
  expect owed(session.lunch()) == ["Ann 1100", "Bo 550", "refund 0"] and session.topics() == []
  session.mark_missing("Bo")
  expect owed(session.lunch()) == ["Ann 1100", "Bo 0", "refund 550"]
}

test "so does a discount" {
  expect owed(under_total("DISCOUNT -3.00 / TO PAY 12.00").lunch())
    == ["Ann 800", "Bo 400", "refund 0"]
}

test "cash, change, a gift card and a charge that leads nowhere leave the total alone" {
  session = under_total(
    each(
      "GIFT CARD -5.00 / TO PAY 10.00",
      "CASH 20.00 / CHANGE 5.00",
      "VAT 20% 2.50 / CARD 15.00",
      "SERVICE 10% 1.50",
    )
  )

  expect owed(session.lunch()) == ["Ann 1000", "Bo 500", "refund 0"] and session.topics() == []
}

test "a refund under the total is left out, and the page says so" {
  var session = Session {
    said: "Ann: burger\nBo: soup",
    printed: "BURGER 10.00\nSOUP 5.00\nTAX 1.50\nTOTAL 16.50\nSOUP REFUND -5.50\nNEW TOTAL 11.00",
  }

  expect owed(session.lunch()) == ["Ann 1100", "Bo 550", "refund 0"]
  expect session.questions().map(question => question.text) == [
    "SOUP REFUND was left out, along with any total after it. If it was for a dish that never arrived, mark that dish.",
  ]
  session.mark_missing("Bo")
  session.choose("Leave it out")
  expect owed(session.lunch()) == ["Ann 1100", "Bo 0", "refund 550"] and session.topics() == []
}
