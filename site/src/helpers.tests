// What the tests of the page share, for pasting, pressing and reading it back.
import test_tabs { BrowserTab, css, open_tab }
import ./tab/samples { Sample }

pub fn open_example() -> BrowserTab {
  tab = open_tab("/")
  tab.click("Try an example")
  tab
}

pub fn open_lunch(chat: Str, receipt: Str) -> BrowserTab {
  tab = open_tab("/")
  tab.type("The chat", chat)
  tab.type("The receipt", receipt)
  tab.click("Untangle it")
  tab
}

pub fn paste(tab: BrowserTab, lunch: Sample) {
  tab.click("Paste")
  tab.type("The chat", lunch.chat)
  tab.type("The receipt", lunch.receipt)
}

pub fn mend_chat(tab: BrowserTab, from: Str, to: Str) {
  tab.click("Paste")
  tab.type("The chat", tab.value("The chat").replace(from, to))
  tab.click("Untangle it")
}

pub fn click_each(tab: BrowserTab, controls: [Str]) {
  for control in controls { tab.click(control) }
}

// `controls` has a step of the page, a control there, and then any that follow from pressing it.
// Returns false if the step or that control can't be pressed.
pub fn try_to_press(tab: BrowserTab, controls: [Text]) -> Bool {
  for control in controls.first_items(2) {
    if not tab.is_visible(control) or tab.is_disabled(control) { return false }
    tab.click(control)
  }

  for control in controls[2..] { tab.click(control) }
  true
}

// Answers the dialog that puts a lunch on the running tab.
pub fn keep_as(tab: BrowserTab, name: Str, button: Str = "Keep it") {
  tab.type("Name of the lunch", name)
  tab.click(button)
}

pub fn keep(tab: BrowserTab, lunch: Sample) {
  paste(tab, lunch)
  click_each(tab, ["Settle up", "Put it on the tab"])
  keep_as(tab, lunch.name)
}

pub fn open_with_kept(lunches: [Sample]) -> BrowserTab {
  tab = open_tab("/")
  for lunch in lunches { keep(tab, lunch) }
  tab
}

// Goes to the running tab, and reads the top of each card.
pub fn balances(tab: BrowserTab) -> List<Text> {
  tab.click("The tab")
  (standings, figures) = (tab.texts(css(".standing")), tab.texts(css(".owed")))
  names = tab.texts(css(".share h3"))
  List.filled_by(names.size, at => "{names[at]} {standings[at]} {figures[at]}")
}

pub const after_both: List<Text> = [
  "Ann owes $0.20", "Bo is owed $17.50", "Cy owes $3.30", "Di owes $14.00",
]

pub fn suggestions(tab: BrowserTab) -> List<Text> { tab.texts(css(".suggestion .words")) }

pub fn record(tab: BrowserTab, from: Str, to: Str, amount: Str) {
  tab.type("From", from)
  tab.type("To", to)
  tab.type("Amount paid", amount)
  tab.click("Record: Amount paid")
}
