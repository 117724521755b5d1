import test_tabs { css, open_tab }

with test_tabs

test "what's pasted is read back at once, and is still there after a reload" {
  tab = open_tab("/")
  tab.type("The chat", "Ann: pho\nBo: tea")
  tab.type("The receipt", "PHO 9.00\nTEA 3.00\nTAX 1.20\nTOTAL 13.20")
  tab.reload()
  tab.click("Paste")
  expect tab.texts(css(".reading"))
    == ["Found 2 people: Ann, Bo.", "Found 2 lines of food, and everything adds up to $13.20."]
}

test "a paste that can't be read, or doesn't add up, says so" {
  tab = open_tab("/")
  tab.type("The chat", "pho")
  expect tab.has_text(css("#chat-reading"), "No names yet.")
  for (text, reading) in [
    ("PHO", "No food yet. End each line with its price, as in “WONTON SP 6.50”."),
    ("PHO 9.00", "Found 1 line of food and no total, so it's taken to be $9.00."),
    (
      "PHO 9.00\nTOTAL 9.50",
      "Found 1 line of food, but everything adds up to $9.00 and the total says $9.50.",
    ),
  ] {
    tab.type("The receipt", text)
    expect tab.texts(css("#receipt-reading")) == [reading]
  }
}

test "the example is only offered while it can't replace anything" {
  tab = open_tab("/")
  tab.click("Try an example")
  tab.click("Paste")
  expect tab.value("The receipt").starts_with("SAIGON CORNER")
  expect not tab.is_visible("Try an example")
}
