import test_tabs { BrowserTab, css, open_tab }
import ../helpers { balances, click_each, keep_as, paste, suggestions }
import ../tab/samples { monday }

with test_tabs

const after_the_soup: List<Text> = ["Ann owes $2.20", "Bo is owed $5.50", "Cy owes $3.30"]

// Bo has paid for a soup that then turns out not to have come.
fn keep_without_soup() -> BrowserTab {
  tab = open_tab("/")
  paste(tab, monday)
  click_each(tab, ["Settle up", "Bo has paid", "Untangle", "Never arrived: SOUP for Bo"])
  click_each(tab, ["Settle up", "Put it on the tab"])
  keep_as(tab, "Monday")
  tab
}

fn awaited(tab: BrowserTab) -> List<Text> { tab.texts(css(".awaited .words")) }

fn status(tab: BrowserTab) -> List<Text> { tab.texts(css(".lunches .link")) }

test "a refund is awaited by its payer, with the request to copy" {
  tab = keep_without_soup()
  expect balances(tab) == after_the_soup
  expect suggestions(tab) == ["Cy pays Bo $3.30", "Ann pays Bo $2.20"]
  expect awaited(tab) == ["Ann awaits $5.50 for Monday"]
  tab.click("Copy the request for Monday")
  request = tab.copied() else ""
  expect request.contains("- SOUP (never arrived): $5.00") and request.contains("refund $5.50 to")
}

test "what came can be typed, changed and taken back, and changes no balance" {
  tab = keep_without_soup()
  tab.click("Say what came for Monday")
  for (typed, shown) in [
    ("5.00", "$5.00 came, $0.50 short"),
    ("0", "Nothing came, $5.50 short"),
    ("6.00", "$6.00 came, $0.50 over"),
    ("5.50", "$5.50 came, as claimed"),
  ] {
    tab.type("Amount that came", typed)
    tab.click("Save: Amount that came")
    tab.reload()
    expect balances(tab) == after_the_soup
    expect status(tab) == [shown] and awaited(tab).is_empty()
    tab.click("Refund for Monday: {shown}")
  }

  tab.click("Take that back")
  expect status(tab) == ["$5.50 awaited"] and awaited(tab) == ["Ann awaits $5.50 for Monday"]
  click_each(tab, ["Say what came for Monday", "Nothing came"])
  expect status(tab) == ["Nothing came, $5.50 short"]
}
