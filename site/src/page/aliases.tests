import test_tabs { css }
import ../helpers { balances, open_with_kept, suggestions }
import ../tab/samples { Sample, monday, thursday }

with test_tabs

test "two names can be made one person, and that can be taken back" {
  tab = open_with_kept([
    monday,
    Sample { ..thursday, chat: "Cy Young: pho\nann: salad\nBO: ramen" },
  ])
  apart: List<Text> = [
    "Ann owes $0.20",
    "Bo owes $19.50",
    "Cy owes $3.30",
    "Cy Young is owed $23.00",
  ]
  expect balances(tab) == apart
  for other in ["Cy", "Cy Young"] {
    tab.type("This name", "Cy")
    tab.type("Is the same person as", other)
    tab.click("Make them one")
    expect tab.is_visible("Choose two different names.") == (other == "Cy")
  }

  tab.reload()
  expect balances(tab) == ["Ann owes $0.20", "Bo owes $19.50", "Cy Young is owed $19.70"]
  expect suggestions(tab) == ["Bo pays Cy Young $19.50", "Ann pays Cy Young $0.20"]
  expect tab.texts(css("[aria-label='Cy Young'] dt")) == ["Thursday", "Monday (as Cy)"]
  tab.click("Take back: Cy is Cy Young")
  expect balances(tab) == apart
}
