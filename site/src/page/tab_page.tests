import json
import test_tabs { BrowserTab, css, open_tab, wait }
import ../helpers {
  after_both, balances, click_each, keep, keep_as, open_with_kept, paste, suggestions,
}
import ../rules/money
import ../tab/samples { Sample, long_tab, monday, priced_in, thursday }

with test_tabs

fn column(tab: BrowserTab, at: Int) -> List<Text> { tab.texts(css(".lunches td:nth-child({at})")) }

test "the tab opens with nothing pasted" {
  tab = open_tab("/")
  expect balances(tab).is_empty() and tab.is_visible("Nothing on the tab yet")
  tab.click("Paste a lunch")
  expect tab.is_visible("Try an example")
}

test "kept lunches give each person one balance, and clear the page" {
  tab = open_with_kept([monday, thursday])
  expect balances(tab) == after_both
  expect tab.texts(css("[aria-label=Ann] dt")) == ["Thursday", "Monday"]
  expect tab.texts(css("[aria-label=Ann] dd")) == ["owes $9.00", "is owed $8.80"]
  expect column(tab, 1) == ["Thursday", "Monday"] and column(tab, 2) == ["Bo", "Ann"]
  expect column(tab, 3) == ["$35.00", "$19.80"]
  tab.click("Paste")
  expect tab.value("The chat") == "" and tab.value("The receipt") == ""
}

test "a reload, the example and a new lunch leave the tab as it is" {
  tab = open_with_kept([monday, thursday])
  tab.reload()
  expect balances(tab) == after_both
  click_each(tab, ["Paste", "Try an example"])
  expect balances(tab) == after_both
  click_each(tab, ["New lunch", "Clear it"])
  expect balances(tab) == after_both
}

test "keeping asks first about open questions, and about a receipt that's there already" {
  lunch = Sample {
    name: "Friday",
    chat: "Di: pho\nCy: tea\nBo: tea",
    receipt: "PHO 12.00\n2 TEA 6.00\nCOOKIE 2.00\nTOTAL 20.00",
  }

  tab = open_tab("/")
  paste(tab, lunch)
  click_each(tab, ["Settle up", "Put it on the tab"])
  expect tab.texts(css(".doubt")) == ["1 question is still open."]
  expect tab.is_disabled("Keep it anyway")
  keep_as(tab, "Friday", button: "Cancel")
  expect balances(tab).is_empty()
  click_each(tab, ["Settle up", "Put it on the tab"])
  keep_as(tab, "Friday", button: "Keep it anyway")
  expect balances(tab) == ["Bo owes $3.00", "Cy owes $3.00", "Di is owed $6.00"]
  expect suggestions(tab) == ["Bo pays Di $3.00", "Cy pays Di $3.00"]

  paste(tab, lunch)
  click_each(tab, ["Settle up", "Put it on the tab"])
  expect tab.texts(css(".doubt"))
    == ["1 question is still open.", "This receipt is on the tab already, as Friday."]
  keep_as(tab, "Friday", button: "Keep it anyway")
  expect balances(tab) == ["Bo owes $6.00", "Cy owes $6.00", "Di is owed $12.00"]
}

test "a receipt in another currency is refused and stays in hand, but one with no sign is taken" {
  tab = open_with_kept([priced_in("£")])
  paste(tab, priced_in("$"))
  click_each(tab, ["Settle up", "Put it on the tab"])
  expect tab.texts(css("dialog [role=alert]"))
    == ["Its receipt is in $, and the one for In £ is in £. The tab can't add up two currencies."]
  expect tab.count(css("dialog input")) == 0
  tab.click("Close")
  expect tab.texts(css(".owed")) == ["$12.00", "$3.00"]
  keep(tab, monday)
  expect balances(tab) == ["Ann is owed £11.80", "Bo owes £8.50", "Cy owes £3.30"]
}

test "a kept lunch is removed only after a yes" {
  tab = open_with_kept([monday, thursday])
  click_each(tab, ["Remove Thursday", "Cancel"])
  expect balances(tab) == after_both
  click_each(tab, ["Remove Thursday", "Remove it"])
  expect balances(tab) == ["Ann is owed $8.80", "Bo owes $5.50", "Cy owes $3.30"]
}

test "a lunch that the browser won't save stays in hand, and is kept once when it will" {
  tab = open_with_kept([monday])
  paste(tab, thursday)
  click_each(tab, ["Settle up", "Put it on the tab"])
  tab.set_storage_full(true)
  keep_as(tab, "Thursday")
  expect tab.has_text(css("dialog"), "the lunch is still in hand")
  tab.click("Cancel")
  expect balances(tab) == ["Ann is owed $8.80", "Bo owes $5.50", "Cy owes $3.30"]
  tab.set_storage_full(false)
  click_each(tab, ["Settle up", "Put it on the tab"])
  keep_as(tab, "Thursday")
  tab.reload()
  expect balances(tab) == after_both
}

test "two windows that both go to keep a lunch keep it once" {
  tab = open_tab("/")
  paste(tab, monday)
  other = open_tab("/")
  for window in [tab, other] { click_each(window, ["Settle up", "Put it on the tab"]) }
  keep_as(tab, "Monday")
  expect not other.is_visible("Keep it") and other.count(css("dialog")) == 0
  keep(other, thursday)
  expect balances(tab) == after_both
}

test "a tab that can't be read says so" {
  tab = open_tab("/")
  tab.store(:local, "tab", `{"lunches":7}`)
  expect balances(tab).is_empty() and tab.has_text(css(".running"), "can't be read")
}

// Reads a figure such as "owes $1,200.50" as what its person is owed.
fn cents_in(figure: Str) -> Int {
  (verb, some(amount)) = figure.cut('$') else panic("a figure has a sign")
  cents = money.read_amount(amount) else panic("a figure has an amount")
  if verb is "owes " | "got " { -Int(cents) } else { cents }
}

test "a tab of 200 lunches shows the latest of everything, and the rest on request" {
  set_time_limit(300s)
  tab = open_tab("/")
  tab.store(:local, "tab", json.encode(long_tab(200)))
  expect balances(tab).sum(balance => cents_in(balance.cut(' ').1 else "")) == 0
  expect column(tab, 1).first_items(2) == ["Lunch 200", "Lunch 199"]
  expect tab.count(css(".awaited")) == 4
  tab.click("Show all 40 refunds")
  expect tab.count(css(".awaited")) == 40
  expect tab.texts(css("[aria-label=Tom] dt")) == [
    "Lunch 200",
    "Lunch 199",
    "Lunch 198",
    "197 earlier lunches",
    "Payment to Olu",
    "32 earlier payments",
  ]

  owed = cents_in(balances(tab)[11].strip_prefix("Tom ") else panic("Tom comes last"))
  expect tab.texts(css("[aria-label=Tom] dd")).sum(figure => cents_in(figure)) == owed
  tab.click("Show all for Tom")
  figures = tab.texts(css("[aria-label=Tom] dd"))
  expect figures.size == 233 and figures.sum(figure => cents_in(figure)) == owed
}

test "the tab and its dialogs fit a phone, even with long names" {
  set_time_limit(120s)
  long = "Bartholomew Featherstonehaugh"
  tab = open_tab("/")
  tab.resize(360, 740)
  paste(tab, Sample { ..monday, chat: "Ann: burger\n{long}: soup\nCy: tea" })
  click_each(tab, ["Untangle", "Never arrived: TEA for Cy", "Settle up", "Put it on the tab"])
  name = "Monday".repeat(12)
  keep_as(tab, name)
  for control in [
    "Record: {long} pays Ann $5.50",
    "Say what came for {name}",
    "Close",
    "Reopen {name}",
  ] {
    // A toast may be over the button until then.
    wait(10s)
    tab.click(control)
    expect not tab.overflows_horizontally(css("html"))
    if tab.count(css("dialog")) > 0 { expect not tab.overflows_horizontally(css("dialog")) }
  }
}
