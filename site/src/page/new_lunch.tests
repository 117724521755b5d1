import test_tabs { css, open_tab }
import ../helpers { balances, click_each, keep_as, paste }
import ../tab/samples { Sample, monday, thursday }

with test_tabs

const keep_the_old = "Yes, and put the old one on the tab"

test "New lunch offers to keep the one in hand" {
  tab = open_tab("/")
  paste(tab, monday)
  click_each(tab, ["New lunch", "Keep it on the tab", "Cancel"])
  expect tab.value("The chat") == monday.chat
  click_each(tab, ["New lunch", "Keep it on the tab"])
  keep_as(tab, "Monday")
  expect tab.value("The chat") == "" and tab.value("The receipt") == ""
  expect balances(tab) == ["Ann is owed $8.80", "Bo owes $5.50", "Cy owes $3.30"]
}

test "with no receipt, there's nothing to keep" {
  tab = open_tab("/")
  tab.type("The chat", monday.chat)
  tab.click("New lunch")
  expect tab.texts(css("dialog button")) == ["Cancel", "Clear it"]
}

test "a lunch that was pasted over is kept as it was, and the new one stays in hand" {
  tab = open_tab("/")
  paste(tab, monday)
  click_each(tab, ["Settle up", "Cy has paid"])
  paste(tab, thursday)
  if each(false, true) { tab.reload() }
  click_each(tab, ["Settle up", keep_the_old])
  keep_as(tab, "Monday")
  tab.press_in("Settle up", "control+z")
  expect tab.is_disabled("Undo") and tab.texts(css(".owed")) == ["$12.00", "$9.00", "$14.00"]
  expect tab.count(css(".share input")) == 2 and tab.count(css(".share input:checked")) == 0
  expect balances(tab) == ["Ann is owed $5.50", "Bo owes $5.50", "Cy even $0.00"]
}

test "it's the old lunch's questions that are counted, and a no leaves the question standing" {
  tab = open_tab("/")
  paste(tab, Sample { ..monday, chat: "Ann: burger\nBo: soup" })
  click_each(tab, ["Settle up", "Bo has paid"])
  paste(tab, thursday)
  click_each(tab, ["Untangle", keep_the_old])
  expect tab.texts(css(".doubt")) == ["1 question is still open."]
  tab.click("Cancel")
  expect tab.is_visible("Is this a new lunch?") and balances(tab).is_empty()
}

test "New lunch doesn't keep new texts with old answers" {
  tab = open_tab("/")
  paste(tab, monday)
  click_each(tab, ["Settle up", "Cy has paid"])
  paste(tab, thursday)
  click_each(tab, ["New lunch", "Keep it on the tab"])
  expect tab.is_visible("Is this a new lunch?") and tab.count(css("dialog")) == 0
}

test "a lunch that another window changes isn't cleared by a question about the old one" {
  tab = open_tab("/")
  paste(tab, monday)
  tab.click("New lunch")
  paste(open_tab("/"), thursday)
  expect tab.count(css("dialog")) == 0 and tab.value("The chat") == thursday.chat
}

test "the keys for undo and redo don't change a lunch behind the dialog that's keeping it" {
  tab = open_tab("/")
  paste(tab, monday)
  click_each(tab, ["Settle up", "Cy has paid", "Undo"])
  paste(tab, thursday)
  click_each(tab, ["Settle up", "Put it on the tab"])
  tab.press_in("Cancel", "control+shift+z")
  tab.click("Cancel")
  expect tab.is_enabled("Redo") and not tab.is_visible("Is this a new lunch?")
  tab.press_in("Put it on the tab", "control+shift+z")
  expect tab.is_visible("Is this a new lunch?")
}
