import test_tabs { BrowserTab, css, open_tab }
import ../helpers { balances, click_each, keep_as, open_with_kept, paste, suggestions }
import ../tab/samples { Sample, monday, thursday }

with test_tabs

const third = Sample {
  name: "Third",
  chat: "Cy: tea\nAnn: pho",
  receipt: "TEA 3.00\nPHO 12.00\nTOTAL 15.00",
}

const only_monday: List<Text> = ["Ann is owed $8.80", "Bo owes $5.50", "Cy owes $3.30"]

const uncorrected: List<Text> = [
  "Ann owes $0.20", "Bo is owed $14.20", "Cy even $0.00", "Di owes $14.00",
]

fn kept_names(tab: BrowserTab) -> List<Text> { tab.texts(css(".lunches td:first-child")) }

// Cy has paid up, and a third lunch is in hand, when Cy says that Monday's tea never came.
fn correct_monday() -> BrowserTab {
  tab = open_with_kept([monday, thursday])
  tab.click("Record: Cy pays Bo $3.30")
  paste(tab, third)
  click_each(tab, ["Settle up", "Ann has paid", "The tab", "Reopen Monday"])
  expect tab.is_disabled("Undo")
  tab.click("Never arrived: TEA for Cy")
  tab
}

fn expect_third_in_hand(tab: BrowserTab) {
  tab.click("Settle up")
  expect tab.is_checked("Ann has paid") and tab.is_disabled("Undo")
  expect tab.count(css(".correction")) == 0
  tab.click("Paste")
  expect tab.value("The chat") == third.chat and tab.value("The receipt") == third.receipt
}

test "a correction replaces a lunch's figures only once it's put back" {
  tab = correct_monday()
  if each(false, true) { tab.reload() }
  expect balances(tab) == uncorrected and tab.has_text(css(".correction"), "correcting Monday")
  click_each(tab, ["Resume Monday", "Put it back"])
  expect tab.value("Name of the lunch") == "Monday"
  tab.click("Keep it")
  expect balances(tab)
    == ["Ann owes $3.50", "Bo is owed $14.20", "Cy is owed $3.30", "Di owes $14.00"]
  expect kept_names(tab) == ["Thursday", "Monday"]
  expect tab.texts(css(".awaited .words")) == ["Ann awaits $3.30 for Monday"]
  expect suggestions(tab) == ["Di pays Bo $14.00", "Ann pays Cy $3.30", "Ann pays Bo $0.20"]
  expect_third_in_hand(tab)
  click_each(tab, ["The tab", "Remove Thursday", "Remove it"])
  expect balances(tab) == ["Ann is owed $5.50", "Bo owes $8.80", "Cy is owed $3.30"]
}

test "a correction can be abandoned, by its own button or by starting over" {
  tab = correct_monday()
  click_each(tab, each(["Abandon", "Abandon it"], ["New lunch", "Clear it"]))
  expect balances(tab) == uncorrected
  expect_third_in_hand(tab)
  click_each(tab, ["The tab", "Reopen Monday"])
  expect tab.texts(css(".tally dd")) == ["$19.80", "$0.00", "$19.80"]
}

test "removing a lunch abandons its correction" {
  tab = correct_monday()
  click_each(tab, ["The tab", "Remove Monday", "Remove it"])
  expect kept_names(tab) == ["Thursday"]
  expect_third_in_hand(tab)
}

test "a second lunch can be reopened without losing the first's correction" {
  tab = correct_monday()
  click_each(tab, ["The tab", "Reopen Thursday", "Put it back", "Keep it", "Untangle"])
  expect tab.texts(css(".tally dd")) == ["$16.50", "$3.30", "$19.80"]
  click_each(tab, ["Abandon", "Abandon it"])
  expect_third_in_hand(tab)
}

test "a new lunch that's pasted over a reopened one is kept beside it" {
  tab = open_tab("/")
  paste(tab, monday)
  click_each(tab, ["Settle up", "Cy has paid"])
  paste(tab, thursday)
  click_each(tab, ["Settle up", "Yes, and put the old one on the tab"])
  keep_as(tab, "Monday")
  click_each(tab, ["The tab", "Reopen Monday", "Settle up"])
  expect tab.is_checked("Cy has paid")
  paste(tab, third)
  click_each(tab, ["Settle up", "Yes, it's a new lunch"])
  expect tab.has_text(css(".correction"), "until you put this one on the tab")
  tab.click("Put it on the tab")
  keep_as(tab, "Third")
  expect balances(tab) == ["Ann owes $6.50", "Bo owes $5.50", "Cy is owed $12.00"]
  expect kept_names(tab) == ["Third", "Monday"]
  tab.click("Paste")
  expect tab.value("The chat") == thursday.chat
}

test "a reopened lunch with no answers isn't replaced by another unasked" {
  tab = open_with_kept([monday])
  tab.click("Reopen Monday")
  paste(tab, third)
  tab.click("Settle up")
  expect tab.is_visible("Is this a new lunch?") and tab.is_disabled("Put it back")
  expect balances(tab) == only_monday
  click_each(tab, ["Settle up", "No, it's the same lunch", "Put it back", "Keep it"])
  expect balances(tab) == ["Ann owes $12.00", "Cy is owed $12.00"]
}

test "keeping a correction that was pasted over puts it back, and doesn't count it twice" {
  tab = open_with_kept([monday])
  click_each(tab, ["Reopen Monday", "Never arrived: TEA for Cy"])
  paste(tab, third)
  click_each(tab, ["Settle up", "Yes, and put the old one on the tab", "Keep it"])
  expect tab.texts(css(".owed")) == ["$3.00", "$12.00"] and tab.is_visible("Put it on the tab")
  expect balances(tab) == ["Ann is owed $5.50", "Bo owes $5.50", "Cy even $0.00"]
}

test "a kept lunch has the figures that were saved, however its texts now read" {
  tab = open_with_kept([monday])
  tab.store(:local, "tab", (tab.stored(:local, "tab") else "").replace("Bo: soup", "Cy: soup"))
  tab.reload()
  expect balances(tab) == only_monday
  click_each(tab, ["Reopen Monday", "Abandon", "Abandon it"])
  expect balances(tab) == only_monday
  click_each(tab, ["Reopen Monday", "Put it back", "Keep it"])
  expect balances(tab) == ["Ann is owed $8.80", "Cy owes $8.80"]
}
