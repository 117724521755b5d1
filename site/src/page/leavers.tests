import json
import test_tabs { BrowserTab, css, open_tab }
import ../helpers { balances, click_each, keep_as, open_with_kept, paste, record, suggestions }
import ../tab/samples { Sample, long_tab, monday, thursday }

with test_tabs

const without_cy: List<Text> = ["Ann owes $0.20", "Bo is owed $14.20", "Di owes $14.00"]

fn open_with_cy_even() -> BrowserTab {
  tab = open_with_kept([monday, thursday])
  record(tab, "Cy", "Bo", "3.30")
  tab
}

fn line(tab: BrowserTab) -> List<Text> { tab.texts(css(".leavers summary")) }

// Opens the line if it's shut, and reads the names.
fn leavers(tab: BrowserTab) -> List<Text> {
  if tab.count(css(".leavers[open]")) == 0 { tab.click(css(".leavers summary")) }
  tab.texts(css(".leavers .words"))
}

fn bring_back(tab: BrowserTab, name: Str) {
  expect leavers(tab).has(name)
  tab.click("Bring back: {name}")
}

// What the two lists in the sheet with this title offer, which has to be the same.
fn offered(tab: BrowserTab, title: Str) -> List<Text> {
  options = "[aria-label={title}] label:nth-of-type(1) option:not([value=''])"
  names = tab.texts(css(options))
  expect tab.texts(css(options.replace("(1)", "(2)"))) == names
  names
}

// Pastes a lunch, and ticks people as paid.
fn settle(tab: BrowserTab, lunch: Sample, paid: [Str]) {
  paste(tab, lunch)
  tab.click("Settle up")
  for name in paid { tab.click("{name} has paid") }
}

fn keep_settled(tab: BrowserTab, lunch: Sample, paid: [Str], button: Str = "Keep it") {
  settle(tab, lunch, paid)
  tab.click("Put it on the tab")
  keep_as(tab, lunch.name, button: button)
}

fn pho_and_tea(chat: Str) -> Sample {
  Sample { name: "Friday", chat, receipt: "PHO 12.00\nTEA 3.00\nTOTAL 15.00" }
}

test "someone who has left has no card until they're brought back, and their payment stays" {
  tab = open_with_cy_even()
  expect line(tab).is_empty()
  tab.click("Mark as left: Cy")
  if each(false, true) { tab.reload() }
  expect balances(tab) == without_cy and line(tab) == ["1 person has left"]
  for title in ["Payments", "Names"] { expect offered(tab, title) == ["Ann", "Bo", "Di"] }
  expect tab.texts(css(".payments td")).first_items(3) == ["Cy", "Bo", "$3.30"]
  expect tab.texts(css("[aria-label=Bo] dt")) == ["Thursday", "Monday", "Payment from Cy"]
  bring_back(tab, "Cy")
  expect balances(tab)[2] == "Cy even $0.00" and line(tab).is_empty()
  expect tab.texts(css("[aria-label=Cy] dt")) == ["Monday", "Payment to Bo"]
}

test "the line opens to show who has left in alphabetical order, and each comes back alone" {
  tab = open_with_cy_even()
  record(tab, "Di", "Bo", "14.00")
  click_each(tab, ["Mark as left: Di", "Mark as left: Cy"])
  expect line(tab) == ["2 people have left"] and not tab.is_visible("Bring back: Di")
  expect leavers(tab) == ["Cy", "Di"]
  expect balances(tab) == ["Ann owes $0.20", "Bo is owed $0.20"]
  bring_back(tab, "Di")
  expect balances(tab) == ["Ann owes $0.20", "Bo is owed $0.20", "Di even $0.00"]
  expect leavers(tab) == ["Cy"]
}

test "keeping a new lunch brings someone back, in any capitals, but pasting it doesn't" {
  tab = open_with_cy_even()
  tab.click("Mark as left: Cy")
  settle(tab, pho_and_tea("Ann: pho\nCY: tea"), [])
  expect tab.texts(css("[aria-label=CY] .owed")) == ["$3.00"]
  expect balances(tab) == without_cy and leavers(tab) == ["Cy"]
  click_each(tab, ["Settle up", "CY has paid", "Put it on the tab"])
  keep_as(tab, "Friday")
  expect balances(tab)[2] == "Cy even $0.00" and line(tab).is_empty()
  expect tab.texts(css("[aria-label=Cy] footer span")) == ["2 lunches, 1 payment"]
}

test "putting back a reopened lunch brings nobody back" {
  tab = open_with_cy_even()
  click_each(tab, ["Mark as left: Cy", "Reopen Monday", "Settle up"])
  expect tab.texts(css("[aria-label=Cy] .owed")) == ["$3.30"]
  click_each(tab, ["Put it back", "Keep it", "Reopen Thursday", "Never arrived: RAMEN for Di"])
  click_each(tab, ["Put it back", "Keep it"])
  expect balances(tab) == ["Ann owes $0.20", "Bo is owed $0.20", "Di even $0.00"]
  expect leavers(tab) == ["Cy"]
}

test "two names that were made one leave as one person, and come back under either" {
  tab = open_tab("/")
  keep_settled(tab, monday, ["Cy"])
  keep_settled(tab, pho_and_tea("Bo: pho\nCy Young: tea"), ["Cy Young"])
  tab.type("This name", "Cy")
  tab.type("Is the same person as", "Cy Young")
  click_each(tab, ["Make them one", "Mark as left: Cy Young"])
  expect line(tab) == ["1 person has left"] and leavers(tab) == ["Cy Young"]
  for title in ["Payments", "Names"] { expect offered(tab, title) == ["Ann", "Bo"] }
  expect balances(tab) == ["Ann is owed $5.50", "Bo owes $5.50"]
  keep_settled(tab, monday, ["Cy"], button: "Keep it anyway")
  expect balances(tab) == ["Ann is owed $11.00", "Bo owes $11.00", "Cy Young even $0.00"]
  expect line(tab).is_empty()
}

test "the lunches stay when everyone has left, and the line goes with the last of them" {
  tab = open_tab("/")
  keep_settled(tab, monday, ["Bo", "Cy"])
  for name in ["Ann", "Bo", "Cy"] { tab.click("Mark as left: {name}") }
  expect balances(tab).is_empty() and line(tab) == ["3 people have left"]
  expect tab.texts(css(".lunches td")).first_items(2) == ["Monday", "Ann"]
  expect not tab.is_visible("Nothing on the tab yet")
  tab.click("Reopen Monday")
  expect tab.has_text(css(".correction"), "correcting Monday")
  click_each(tab, ["The tab", "Remove Monday", "Remove it"])
  expect tab.is_visible("Nothing on the tab yet") and line(tab).is_empty()
}

test "someone who has left keeps their card for as long as they owe or are owed" {
  tab = open_with_cy_even()
  click_each(tab, ["Mark as left: Di", "Mark as left: Cy"])
  expect balances(tab) == without_cy and leavers(tab) == ["Cy", "Di"]
  expect tab.texts(css(".spared")) == ["Has left, but keeps this card until they're even."]
  expect offered(tab, "Payments") == ["Ann", "Bo", "Di"] and offered(tab, "Names") == ["Ann", "Bo"]
  tab.click("Record: Di pays Bo $14.00")
  expect balances(tab) == ["Ann owes $0.20", "Bo is owed $0.20"]
  click_each(tab, ["Remove: Cy paid Bo $3.30", "Remove Thursday", "Remove it"])
  expect balances(tab)
    == ["Ann is owed $8.80", "Bo owes $19.50", "Cy owes $3.30", "Di is owed $14.00"]
  expect suggestions(tab) == ["Bo pays Di $14.00", "Bo pays Ann $5.50", "Cy pays Ann $3.30"]
  expect leavers(tab) == ["Cy", "Di"] and tab.count(css(".spared")) == 2
}

test "leaving and coming straight back leaves the tab showing what it did, colors and all" {
  tab = open_tab("/")
  tab.store(:local, "tab", json.encode(long_tab(6)))
  tab.click("The tab")
  while suggestions(tab).first() is some(payment) { tab.click("Record: {payment}") }
  tab.click("Show all for Ben")
  (shown, saved) = (tab.texts(css(".running")), tab.stored(:local, "tab"))
  color = tab.attribute(css("article[aria-label=Tom]"), "style")
  tab.click("Mark as left: Ben")
  expect balances(tab).size == 11
  expect color is not none and tab.attribute(css("article[aria-label=Tom]"), "style") == color
  bring_back(tab, "Ben")
  expect tab.texts(css(".running")) == shown and tab.stored(:local, "tab") == saved
}

test "someone who was chosen before they left isn't paid for or joined unseen" {
  tab = open_with_cy_even()
  tab.type("This name", "Cy")
  tab.type("Is the same person as", "Di")
  tab.type("Amount paid", "1.00")
  tab.click("Mark as left: Cy")
  expect tab.value("From") == "" and tab.value("This name") == "" and tab.value("To") == "Bo"
  click_each(tab, ["Record: Amount paid", "Make them one"])
  expect tab.texts(css(".running [role=alert]"))
    == ["Choose who paid, and whom they paid.", "Choose two different names."]
  expect balances(tab) == without_cy
  bring_back(tab, "Cy")
  expect tab.value("From") == "Cy" and tab.value("This name") == "Cy"
}

test "two windows both keep what the other said of who has left" {
  tab = open_with_cy_even()
  other = open_tab("/")
  other.click("The tab")
  tab.click("Mark as left: Cy")
  other.click("Mark as left: Di")
  for window in [tab, other] { expect leavers(window) == ["Cy", "Di"] }
  bring_back(other, "Cy")
  expect leavers(tab) == ["Di"]
}

test "full cards and the open line fit a phone, even with a long name" {
  set_time_limit(120s)
  long = "Wolfeschlegelsteinhausenbergerdorff-Featherstonehaugh"
  tab = open_tab("/")
  tab.resize(320, 740)
  tab.store(:local, "tab", json.encode(long_tab(30)).replace("Kiko", long))
  click_each(tab, ["The tab", "Mark as left: {long}"])
  expect leavers(tab) == [long]
  for part in ["html", ".leavers", "[aria-label=Tom] footer"] {
    expect not tab.overflows_horizontally(css(part))
  }
}
