import test_tabs { BrowserTab, open_tab }

pub fn open_example() -> BrowserTab {
  tab = open_tab("/")
  tab.click("Try an example")
  tab
}

pub fn open_lunch(chat: Str, receipt: Str) -> BrowserTab {
  tab = open_tab("/")
  tab.type("The chat", chat)
  tab.type("The receipt", receipt)
  tab.click("Untangle it")
  tab
}
