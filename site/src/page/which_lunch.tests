import test_tabs { BrowserTab, css }
import ../helpers { open_lunch }

with test_tabs

const which_title = "Is this a new lunch?"

// Bo's soup never came and Cy has paid, and then another day's lunch is pasted over that one.
fn paste_over_yesterday() -> BrowserTab {
  tab = open_lunch(
    "Ann: burger\nBo: soup\nCy: tea",
    "BURGER 10.00\nSOUP 5.00\nTEA 3.00\nTOTAL 18.00",
  )
  for control in ["Never arrived: SOUP for Bo", "Settle up", "Cy has paid", "Paste"] {
    tab.click(control)
  }

  tab.type("The chat", "Ann: pho\nDi: soup\nCy: tea")
  tab.type("The receipt", "PHO 12.00\nSOUP 5.00\nTEA 3.00\nTOTAL 20.00")
  tab
}

test "yesterday's answers wait until the payer says whether it's a new lunch" {
  (step, reloads, is_new) = (each("Untangle", "Settle up"), each(false, true), each(false, true))
  tab = paste_over_yesterday()
  expect tab.has_text(css(".carried"), "your answers may be about another lunch")
  if reloads { tab.reload() }
  tab.click(step)
  expect tab.is_visible(which_title) and tab.count(css(".tally, .board, .share")) == 0
  tab.click(if is_new { "Yes, it's a new lunch" } else { "No, it's the same lunch" })
  tab.reload()
  tab.click("Settle up")
  expect tab.texts(css(".owed")) == ["$12.00", if is_new { "$5.00" } else { "$0.00" }, "$3.00"]
  expect tab.texts(css(".tally .refund dd")) == [if is_new { "$0.00" } else { "$5.00" }]
  expect tab.is_checked("Cy has paid") == not is_new
}
