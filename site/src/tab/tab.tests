import ../lunch/answers { Answers }
import ./samples { Sample, monday, priced_in, tab_of, thursday }

test "a lunch that's put back keeps its place, and counts once" {
  var tab = tab_of([monday.kept(), thursday.kept(), monday.kept(Answers { payer: "Cy" })])
  expect tab.lunches.map(lunch => "{lunch.name} {lunch.payer}") == ["Monday Cy", "Thursday Bo"]
  tab.remove_lunch("Monday")
  expect tab.lunches.map(lunch => lunch.name) == ["Thursday"]
}

test "a receipt with another sign is refused, but one with no sign isn't" {
  var tab = tab_of([monday.kept()])
  expect tab.currency() == :dollar
  expect tab.put(priced_in("£").kept()) and tab.put(thursday.kept())
  expect not tab.put(priced_in("$").kept())
  expect tab.lunches.size == 3 and tab.currency() == :pound
}

test "a lunch is no twin of itself, and doesn't clash with its own old sign" {
  var tab = tab_of([monday.kept(), priced_in("£").kept()])
  again = Sample { ..monday, name: "Again", receipt: "{monday.receipt}\n" }
  expect tab.twin_of(monday.kept()) is none and tab.twin_of(again.kept())?.name == "Monday"
  expect tab.put(Sample { ..priced_in("€"), name: "In £" }.kept()) and tab.currency() == :euro
}

test "a tab reads back as it was saved" {
  tab = tab_of([monday.kept(), priced_in("£").kept()])
  expect json.decode<Tab>(json.encode(tab)) == tab
}

test "a payment is above zero, and between two different people on the tab" {
  var tab = tab_of([monday.kept()])
  expect tab.record("Bo", "Ann", 0) == :not_above_zero
  expect tab.record("Bo", "Ann", -100) == :not_above_zero
  expect tab.record("Bo", "BO", 100) == :same_person
  expect tab.record("Bo", "Zed", 100) == :not_on_the_tab
  expect tab.record("Zed", "Bo", 100) == :not_on_the_tab
  expect tab.payments.is_empty()
}

test "a payment outlasts its lunches, and so do its people and its currency" {
  var tab = tab_of([priced_in("£").kept()])
  expect tab.record("Bo", "Ann", 300) is none
  tab.remove_lunch("In £")
  expect tab.record("Ann", "Bo", 100) is none and tab.currency() == :pound
  (first, second) = (copy tab.payments[0], copy tab.payments[1])
  tab.remove_payment(0, first)
  tab.remove_payment(0, first)
  expect tab.payments == [second]
  tab.remove_payment(0, second)
  expect tab.currency() == :dollar
}

test "what came of a refund outlasts a correction, and is measured against the new claim" {
  var answers = Answers {}
  answers.marks["SOUP#1"] = :missing
  var tab = tab_of([monday.kept(answers)])
  tab.note_refund("Monday", 550)
  answers.marks["TEA#1"] = :missing
  expect tab.put(monday.kept(answers))
  expect tab.lunches[0].refund_status(:dollar) == "$5.50 came, $3.30 short"
  expect tab.put(monday.kept())
  expect tab.lunches[0].refund_status(:dollar) == "$5.50 came, $5.50 over"
  tab.note_refund("Monday", none)
  expect tab.lunches[0].refund_status(:dollar) is none and not tab.lunches[0].is_awaited()
}

test "only a new lunch that's taken brings anyone back, and only those who are in it" {
  var tab = tab_of([monday.kept(), priced_in("£").kept()])
  for name in ["ANN", "Bo", "Cy"] { tab.mark_left(name) }
  expect tab.put(monday.kept()) and not tab.put(priced_in("$").kept())
  expect tab.leavers == ["ANN", "Bo", "Cy"]
  expect tab.put(thursday.kept()) and tab.leavers == ["Cy"]
}

test "bringing someone back undoes their leaving, even if two windows both said it" {
  var tab = tab_of([monday.kept()])
  tab.mark_left("Bo")
  before = copy tab
  for name in ["Cy", "CY"] { tab.mark_left(name) }
  expect json.decode<Tab>(json.encode(tab)).leavers.has("Cy")
  tab.bring_back("cy")
  expect tab == before
}

test "a tab that was saved before anyone could leave opens with nobody having left" {
  tab = json.decode<Tab>(
    `{"lunches":[],"payments":[{"from":"Cy","to":"Bo","amount":330}],"aliases":[]}`
  )

  expect tab.has_person("Cy") and tab.leavers.is_empty()
}
