import test_tabs { css, open_tab }
import ../helpers { after_both, balances, open_with_kept, suggestions }
import ../tab/samples { monday, thursday }

with test_tabs

test "the suggested payments can be copied, and recording them leaves everyone even" {
  tab = open_with_kept([monday, thursday])
  suggested = suggestions(tab)
  expect suggested == ["Di pays Bo $14.00", "Cy pays Bo $3.30", "Ann pays Bo $0.20"]
  tab.click("Copy the payments")
  expect tab.copied() == "These payments would clear our lunch tab:\n\n{suggested.join("\n")}"
  for payment in suggested { tab.click("Record: {payment}") }
  tab.reload()
  expect balances(tab) == ["Ann even $0.00", "Bo even $0.00", "Cy even $0.00", "Di even $0.00"]
  expect suggestions(tab).is_empty() and tab.has_text(css(".running"), "nothing to pay")
  expect tab.texts(css(".payments td:nth-child(3)")) == ["$0.20", "$3.30", "$14.00"]
}

test "any amount can be recorded, and removed again" {
  tab = open_with_kept([monday, thursday])
  helpers.record(tab, "Di", "Bo", "20.00")
  expect tab.value("Amount paid") == ""
  expect balances(tab) == ["Ann owes $0.20", "Bo owes $2.50", "Cy owes $3.30", "Di is owed $6.00"]
  expect suggestions(tab) == ["Cy pays Di $3.30", "Bo pays Di $2.50", "Ann pays Di $0.20"]
  expect tab.texts(css("[aria-label=Bo] dt")).has("Payment from Di")
  expect tab.texts(css("[aria-label=Bo] dd")).has("got $20.00")
  expect tab.texts(css("[aria-label=Di] dd")).sorted() == ["owes $14.00", "paid $20.00"]
  tab.click("Remove: Di paid Bo $20.00")
  expect balances(tab) == after_both
}

test "a payment of nothing, of less, to oneself or to nobody is refused" {
  tab = open_with_kept([monday, thursday])
  (from, to, amount, why) = each(
    ("Di", "Bo", "0.00", "A payment has to be above zero."),
    ("Di", "Bo", "-1.00", "Type an amount, such as 4.50."),
    ("Bo", "Bo", "1.00", "A payment has to be between two different people."),
    ("Bo", "Choose…", "1.00", "Choose who paid, and whom they paid."),
  )

  helpers.record(tab, from, to, amount)
  expect tab.texts(css(".running [role=alert]")) == [why]
  expect balances(tab) == after_both
}

test "payments from two windows are all kept" {
  tab = open_with_kept([monday, thursday])
  other = open_tab("/")
  other.click("The tab")
  tab.click("Record: Di pays Bo $14.00")
  other.click("Record: Cy pays Bo $3.30")
  for window in [tab, other] { expect suggestions(window) == ["Ann pays Bo $0.20"] }
}

test "a payment with three digits after its only point is refused" {
  tab = open_with_kept([monday])
  for typed in ["3.333", "0.333", "1.005", "3.3333"] {
    helpers.record(tab, "Bo", "Ann", typed)
    expect tab.texts(css(".running [role=alert]")) == ["Type an amount, such as 4.50."]
    expect balances(tab)[1] == "Bo owes $5.50"
  }
}

test "a payment can have a comma for its cents, or a mark for its thousands" {
  tab = open_with_kept([monday])
  for typed in ["3,33", "1,200", "1,200.50", "1.200,50"] { helpers.record(tab, "Bo", "Ann", typed) }
  expect tab.texts(css(".payments td:nth-child(3)"))
    == ["$1,200.50", "$1,200.50", "$1,200.00", "$3.33"]
}
