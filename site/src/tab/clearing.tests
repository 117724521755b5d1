import ./balances { amounts }
import ./samples { Sample, monday, tab_of, thursday }

fn suggested(tab: Tab) -> List<Text> {
  payments_to_clear(tab).map(payment => describe(payment, tab.currency()))
}

expect suggested(Tab()).is_empty()

test "recording the suggested payments leaves everyone at zero" {
  var tab = tab_of([monday.kept(), thursday.kept()])
  expect suggested(tab) == ["Di pays Bo $14.00", "Cy pays Bo $3.30", "Ann pays Bo $0.20"]
  for payment in payments_to_clear(tab) {
    expect tab.record(payment.from, payment.to, payment.amount) is none
  }

  expect amounts(tab) == ["Ann 0", "Bo 0", "Cy 0", "Di 0"] and suggested(tab).is_empty()
}

test "who is owed most is found afresh after each payment" {
  var tab = tab_of([monday.kept(), thursday.kept()])
  expect tab.record("Cy", "Bo", 660) is none and tab.record("Di", "Bo", 0) == :not_above_zero
  expect tab.record("Bo", "Ann", 330) is none
  expect amounts(tab) == ["Ann -350", "Bo 1420", "Cy 330", "Di -1400"]
  expect suggested(tab) == ["Di pays Bo $14.00", "Ann pays Cy $3.30", "Ann pays Bo $0.20"]
}

test "ties go alphabetically, whatever the capitals and accents" {
  teas = Sample {
    name: "Teas",
    chat: "Di: tea\nZoe: tea\nÉmile: tea\nbo: tea",
    receipt: "4 TEA 12.00",
  }

  var tab = tab_of([teas.kept()])
  expect suggested(tab) == ["bo pays Di $3.00", "Émile pays Di $3.00", "Zoe pays Di $3.00"]
  for person in ["Zoe", "Émile", "bo"] { expect tab.record(person, "Di", 400) is none }
  expect suggested(tab) == ["Di pays bo $1.00", "Di pays Émile $1.00", "Di pays Zoe $1.00"]
}
