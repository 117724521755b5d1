import ../lunch/answers { Answers }
import ./samples { Sample, amounts, monday, tab_of, thursday, with_cards }

expect amounts(Tab()).is_empty()

test "each lunch's payer is owed the others' shares" {
  tab = tab_of([monday.kept(), thursday.kept()])
  expect amounts(tab) == ["Ann -20", "Bo 1750", "Cy -330", "Di -1400"]
  expect balances_of(tab)[0].entries.map(entry => (entry.cause, entry.amount))
    == [(:lunch("Monday"), 880), (:lunch("Thursday"), -900)]
}

test "someone who paid for what never came is owed that, and the refund is in no balance" {
  var answers = Answers {}
  answers.repaid["Bo"] = 550
  answers.marks["SOUP#1"] = :missing
  expect amounts(tab_of([monday.kept(answers)])) == ["Ann -220", "Bo 550", "Cy -330"]
}

test "names that differ only in capitals are one person, in any alphabet" {
  first = Sample { ..monday, chat: "Ann: burger\nÉmile: soup\nCy: tea" }
  second = Sample { ..thursday, chat: "ÉMILE: pho\nann: salad\nEmile: ramen" }
  expect amounts(tab_of([first.kept(), second.kept()]))
    == ["Ann -20", "Émile 1750", "Cy -330", "Emile -1400"]
}

test "someone who has left has a card just while they owe or are owed" {
  var tab = tab_of([monday.kept()])
  tab.mark_left("CY")
  expect with_cards(tab) == ["Ann", "Bo", "Cy"]
  expect tab.record("Cy", "Ann", 330) is none and with_cards(tab) == ["Ann", "Bo"]
  expect tab.record("Cy", "Ann", 1) is none and with_cards(tab) == ["Ann", "Bo", "Cy"]
}
