import ../lunch/answers { Answers }
import ./samples { Sample, monday, priced_in, tab_of, thursday }

test "a lunch that's put back keeps its place, and counts once" {
  var tab = tab_of([monday.kept(), thursday.kept(), monday.kept(Answers { payer: "Cy" })])
  expect tab.lunches.map(lunch => "{lunch.name} {lunch.payer}") == ["Monday Cy", "Thursday Bo"]
  tab.remove_lunch("Monday")
  expect tab.lunches.map(lunch => lunch.name) == ["Thursday"]
}

test "a receipt with another sign is refused, but one with no sign isn't" {
  var tab = tab_of([monday.kept()])
  expect tab.currency() == :dollar
  expect tab.put(priced_in("£").kept()) and tab.put(thursday.kept())
  expect not tab.put(priced_in("$").kept())
  expect tab.lunches.size == 3 and tab.currency() == :pound
}

test "a lunch is no twin of itself, and doesn't clash with its own old sign" {
  var tab = tab_of([monday.kept(), priced_in("£").kept()])
  again = Sample { ..monday, name: "Again", receipt: "{monday.receipt}\n" }
  expect tab.twin_of(monday.kept()) is none and tab.twin_of(again.kept())?.name == "Monday"
  expect tab.put(Sample { ..priced_in("€"), name: "In £" }.kept()) and tab.currency() == :euro
}

test "a tab reads back as it was saved" {
  tab = tab_of([monday.kept(), priced_in("£").kept()])
  expect json.decode<Tab>(json.encode(tab)) == tab
}
