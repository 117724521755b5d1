import test_tabs { css, open_tab }
import ../helpers { open_lunch }

with test_tabs

test "what's pasted is read back at once, and is still there after a reload" {
  tab = open_tab("/")
  tab.type("The chat", "Ann: pho\nBo: tea")
  tab.type("The receipt", "PHO 9.00\nTEA 3.00\nTAX 1.20\nTOTAL 13.20")
  tab.reload()
  tab.click("Paste")
  expect tab.texts(css(".reading"))
    == ["Found 2 people: Ann, Bo.", "Found 2 lines of food, and everything adds up to $13.20."]
}

test "a paste that can't be read, or doesn't add up, says so" {
  tab = open_tab("/")
  tab.type("The chat", "pho")
  expect tab.has_text(css("#chat-reading"), "No names yet.")
  for (text, reading) in [
    ("PHO", "No food yet. End each line with its price, as in “WONTON SP 6.50”."),
    ("PHO 9.00", "Found 1 line of food and no total, so it's taken to be $9.00."),
    (
      "PHO 9.00\nTOTAL 9.50",
      "Found 1 line of food, but everything adds up to $9.00 and the total says $9.50.",
    ),
  ] {
    tab.type("The receipt", text)
    expect tab.texts(css("#receipt-reading")) == [reading]
  }
}

test "the example is only offered while it can't replace anything" {
  tab = open_tab("/")
  tab.click("Try an example")
  tab.click("Paste")
  expect tab.value("The receipt").starts_with("SAIGON CORNER")
  expect not tab.is_visible("Try an example")
}

test "answers outlast a mended paste, until they're forgotten" {
  tab = open_lunch("Ann: pho, soup", "PHO 9.00\nSOUP 5.00")
  tab.click("Never arrived: SOUP for Ann")
  tab.click("Paste")
  tab.type("The receipt", "TEA 2.00\nPHO 9.00\nSOUP 6.00")
  tab.click("Untangle it")
  expect tab.texts(css(".tally dd")) == ["$11.00", "$6.00", "$17.00"]
  tab.click("Paste")
  tab.click("Forget them")
  tab.click("Untangle it")
  expect tab.texts(css(".tally dd")) == ["$17.00", "$0.00", "$17.00"]
}

test "a mark stays on its line when another of that name is typed above it" {
  tab = open_lunch("Ann: soup\nBo: large soup", "SOUP 5.00")
  tab.click("Never arrived: SOUP for Ann")
  tab.reload()
  tab.click("Paste")

  // On the way, the marked line is gone, and another is the only soup.
  for text in ["", "SOUP 6.00", "SOUP 6.00\n  LARGE 2.00\nSOUP 5.00"] {
    tab.type("The receipt", text)
  }

  tab.click("Untangle it")
  expect tab.texts(css(".tally dd")) == ["$8.00", "$5.00", "$13.00"]
}

test "a mark whose line is renamed is asked about, and undo finds each answer's line" {
  tab = open_lunch("Ann: soup", "SUOP 5.00")
  tab.click("Never arrived: SUOP for Ann")
  tab.click("Paste")
  tab.type("The receipt", "SOUP 5.00")
  tab.click("Untangle it")
  expect tab.has_text(css("#questions"), "SUOP was marked as never arrived")
  tab.click("Never arrived: SOUP for Ann")
  tab.click("Forget the old mark")
  expect tab.is_visible("No questions left")

  tab.click("Paste")
  tab.type("The receipt", "SOUP 6.00\nSOUP 5.00")
  tab.click("Untangle it")
  tab.click("Undo")
  expect tab.has_text(css("#questions"), "SUOP was marked as never arrived")
  expect tab.texts(css(".tally dd")) == ["$6.00", "$5.00", "$11.00"]
}
