import test_tabs { BrowserTab, css }
import ../helpers { open_example, open_lunch }

with test_tabs

// The food comes to 40.00, so the tax is a tenth of it. What arrives comes to 36.00, so the tip is
// a sixth of that.
fn settle_small_lunch() -> BrowserTab {
  tab = open_lunch(
    "Ann: pho\nBo: soup, and wings to share with Cy\nCy: ramen\nDee: coke",
    "COMBO 12.00\n  PHO (10.00)\n  SOUP (5.00)\nWINGS 12.00\nRAMEN 16.00\nTAX 4.00\nTIP 6.00\nTOTAL 50.00",
  )
  tab.click("Never arrived: SOUP for Bo")
  tab.click("Never charged")
  tab.click("See what everyone owes")
  tab
}

fn owed(tab: BrowserTab) -> List<Text> { tab.texts(css(".owed")) }

test "each card has its person's share, line by line" {
  tab = settle_small_lunch()
  expect tab.texts(css(".share h3")) == ["Ann", "Bo", "Cy", "Dee"]
  expect owed(tab) == ["$10.13", "$7.60", "$27.87", "$0.00"]
  expect tab.texts(css(".tally dd")) == ["$45.60", "$4.40", "$50.00"]
  expect tab.texts(css("[aria-label=Ann] dt")) == ["PHO", "Meal deal saving", "Tax", "Fees and tip"]
  expect tab.texts(css("[aria-label=Ann] dd")) == ["$10.00", "−$2.00", "$0.80", "$1.33"]
  expect tab.texts(css("[aria-label=Bo] dt")) == ["WINGS (split 2 ways)", "Tax", "Fees and tip"]
  expect tab.texts(css(".spared"))
    == ["No charge: SOUP never arrived", "No charge: coke isn't on the receipt"]
}

test "a card shows the options that make a helping dearer" {
  tab = open_lunch(
    "Ann: pad thai with shrimp\nCy: chicken pad thai",
    "PAD THAI 13.00\n  CHICKEN\nPAD THAI 13.00\n  + SHRIMP 4.00\n  NO PEANUTS",
  )
  tab.click("Settle up")
  expect tab.texts(css(".share dt")) == ["PAD THAI (SHRIMP, NO PEANUTS)", "PAD THAI (CHICKEN)"]
  expect owed(tab) == ["$17.00", "$13.00"]
}

test "the bar is cut in proportion to the shares and the refund" {
  set_time_limit(120s)
  tab = settle_small_lunch()
  expect tab.texts(css(".proportions span")) == ["Ann", "Bo", "Cy", "Refund"]
  widths = tab.bounding_boxes(css(".proportions span")).map(box => box.width)
  for at, cents in [1013.0, 760.0, 2787.0, 440.0] {
    expect (widths[at] / widths.sum() - cents / 5000.0).abs() < 0.005
  }
}

test "fees can be split evenly, among those who ate" {
  tab = settle_small_lunch()
  tab.type("Fees and tip", "Split evenly")
  expect owed(tab) == ["$10.80", "$8.60", "$26.20", "$0.00"]
}

test "both messages are copied, in the name of whoever paid" {
  tab = settle_small_lunch()
  tab.type("Who paid", "Cy")
  tab.click("Copy the refund request")
  request = tab.copied() else ""
  expect request.contains(
    "- SOUP (never arrived): $5.00\n- Meal deal saving: −$1.00\n- Tax: $0.40\n"
  )
  expect request.contains("refund $4.40 to") and request.ends_with("Thank you,\nCy")
  tab.click("Copy the message")
  expect (tab.copied() else "").contains(
    "owe me:\n\nAnn: $10.13\nBo: $7.60\n\nMy own share is $27.87."
  )
}

test "a tick doesn't hide a share that has changed since it was paid" {
  tab = settle_small_lunch()
  for person in ["Bo", "Cy"] { tab.click("{person} has paid") }
  expect tab.is_checked("Bo has paid")
  tab.type("Fees and tip", "Split evenly")
  expect not tab.is_checked("Bo has paid")
  expect tab.texts(css(".share .warning"))
    == ["Paid $7.60, so $1.00 to go", "Paid $27.87, so is due $1.67"]
}

test "open questions are flagged, and a leftover shows on the payer's card" {
  tab = open_example()
  tab.click("Settle up")
  expect tab.is_visible("These figures may change, with 5 questions still open.")
  expect tab.texts(css("[aria-label=Priya] dt")).has("SHRMP CHIPS (unclaimed)")
  expect tab.has_text(css(".letters"), "There's nothing to claim.")
  tab.click("Answer now")
  expect tab.is_visible("5 questions")
}

test "someone who isn't in the chat gets a card and a line in the message" {
  tab = open_lunch("Ann: pho\nBo: tea", "PHO 9.00\nTEA 3.00\nFLAN 4.00\nTIP 1.60")
  tab.click("A few people…")
  tab.type("Who it's for", "Zed")
  tab.press("enter")
  tab.click("Done")
  tab.click("Settle up")
  expect tab.texts(css(".share h3")) == ["Ann", "Bo", "Zed"]
  expect owed(tab) == ["$9.90", "$3.30", "$4.40"]
  expect tab.has_text(css(".letters"), "Zed: $4.40")
}

test "the payer needn't be in the chat" {
  tab = settle_small_lunch()
  tab.type("Who paid", "Someone else")
  expect owed(tab) == ["$10.13", "$7.60", "$27.87", "$0.00", "$0.00"]
  [request, message] = tab.texts(css(".letter .text")) else panic("there are two messages")
  expect request.ends_with("Thank you.") and message.contains("Cy: $27.87")
}

test "the refund request lists its part of a service charge" {
  tab = open_lunch(
    "Ann: pho\nBo: steak\nCy: tea",
    "PHO 12.00\nSTEAK 30.00\nTEA 3.00\nTAX 4.50\nSERVICE 20% 9.00\nDELIVERY 5.00\nTOTAL 63.50",
  )
  tab.click("Never arrived: STEAK for Bo")
  tab.click("Settle up")
  expect owed(tab) == ["$19.60", "$0.00", "$4.90"]
  expect tab.texts(css(".tally dd")) == ["$24.50", "$39.00", "$63.50"]
  expect tab.has_text(css(".letters"), "- Service charge (SERVICE 20%): $6.00")
}

test "the refund request that's copied says which figure is an estimate" {
  tab = open_lunch("Ann: banh mi\nBo: soup", "COMBO 12.00\n  BANH MI (10.00)\n  SOUP\nTOTAL 12.00")
  for control in [
    "Never arrived: SOUP for Bo",
    "Just estimate it",
    "Settle up",
    "Copy the refund request",
  ] {
    tab.click(control)
  }

  expect (tab.copied() else "").contains(
    "- SOUP (never arrived; this figure is an estimate): $2.00"
  )
}
