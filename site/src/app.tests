import test_tabs { css, open_tab }
import ./helpers { click_each, open_example, open_lunch }

with test_tabs

test "the lunch in README.md settles as it says" {
  tab = open_lunch(
    "Ann: burger\nBo: fries\nCy: soup and a tea\nCy: my soup never came",
    "COMBO 12.00\n  BURGER (10.00)\n  FRIES (5.00)\nSOUP 5.00\nTEA 3.00\nTAX 2.00\nTOTAL 22.00",
  )
  expect tab.is_visible("1 question")
  click_each(tab, ["SOUP never arrived", "See what everyone owes"])
  expect tab.texts(css(".share h3")) == ["Ann", "Bo", "Cy"]
  expect tab.texts(css(".owed")) == ["$8.80", "$4.40", "$3.30"]
  expect tab.screen().contains("Could you please refund $5.50")
  expect tab.is_enabled("Put it on the tab")
}

test "the later steps wait for a receipt" {
  tab = open_tab("/")
  tab.type("The chat", "Ann: pho")
  expect ["Untangle it", "Untangle", "Settle up"].all(control => tab.is_disabled(control))
  tab.type("The receipt", "PHO 9.00")
  expect tab.is_enabled("Untangle it") and tab.is_visible("Who owes what for lunch?")
}

test "a new lunch clears everything, but only after asking" {
  tab = open_example()
  tab.click("WONTON SP never arrived")
  tab.click("New lunch")
  tab.click("Cancel")
  expect tab.is_visible("4 questions")
  tab.click("New lunch")
  tab.click("Clear it")
  expect tab.value("The chat") == "" and tab.value("The receipt") == ""
  tab.click("Try an example")
  expect tab.is_visible("5 questions") and tab.is_disabled("Undo")
}

test "every step fits a phone" {
  set_time_limit(120s)
  tab = open_example()
  tab.resize(360, 740)
  for step in ["Paste", "Untangle", "Settle up", "The tab"] {
    tab.click(step)
    expect not tab.overflows_horizontally(css("html"))
  }
}

test "no run of clicks and typing breaks the page" {
  set_time_limit(300s)
  open_example().run_random_steps(150)
}
