import test_tabs { BrowserTab, css, open_tab }
import ../helpers {
  balances, click_each, keep_as, mend_chat, open_lunch, open_with_kept, paste, suggestions,
}
import ../tab/samples { Sample, monday }

with test_tabs

fn keep_monday(tab: BrowserTab) {
  click_each(tab, ["Settle up", "Put it on the tab"])
  keep_as(tab, "Monday")
}

test "a change of capitals keeps a tick" {
  tab = open_tab("/")
  paste(tab, Sample { ..monday, chat: monday.chat.replace("Bo", "bo") })
  click_each(tab, ["Settle up", "bo has paid"])
  keep_monday(tab)
  tab.click("Reopen Monday")
  mend_chat(tab, "bo", "Bo")
  expect tab.is_visible("No questions left")
  click_each(tab, ["Put it back", "Keep it"])
  expect balances(tab) == ["Ann is owed $3.30", "Bo even $0.00", "Cy owes $3.30"]
}

test "the page asks who has a tick whose name has left the chat" {
  (answer, balance) = each(("Bo Chan", "Bo Chan even $0.00"), ("Forget it", "Bo Chan owes $5.50"))
  tab = open_lunch(monday.chat, monday.receipt)
  click_each(tab, ["Settle up", "Bo has paid"])
  mend_chat(tab, "Bo", "Bo Chan")
  tab.reload()
  expect tab.texts(css(".question p"))
    == ["Bo is no longer in the chat, but had paid back $5.50. Who is Bo now?"]
  expect tab.texts(css(".choices button")) == ["Ann", "Bo Chan", "Cy", "Forget it"]
  tab.click(answer)
  keep_monday(tab)
  expect balances(tab)[1] == balance
}

test "the choice of payer follows a mended name" {
  tab = open_lunch(monday.chat, monday.receipt)
  tab.click("Settle up")
  tab.type("Who paid", "Cy")
  keep_monday(tab)
  tab.click("Reopen Monday")
  mend_chat(tab, "Cy", "Cy Young")
  expect tab.is_visible("1 question")
  click_each(tab, ["Cy Young", "Put it back", "Keep it"])
  expect balances(tab) == ["Ann owes $11.00", "Bo owes $5.50", "Cy Young is owed $16.50"]
}

test "a mark follows a mended name, though the chat is reordered too" {
  tab = open_lunch(
    "Ann: burger\nBo: soup\nCy: soup",
    "BURGER 10.00\nSOUP 5.00\nSOUP 5.00\nTOTAL 20.00",
  )
  tab.click("Never arrived: SOUP for Bo")
  mend_chat(tab, "Bo: soup\nCy: soup", "Cy: soup\nBo Chan: soup")
  expect tab.is_visible("1 question")
  tab.click("Bo Chan")
  expect tab.is_visible("No questions left")
  tab.click("Settle up")
  expect tab.texts(css(".share h3")) == ["Ann", "Cy", "Bo Chan"]
  expect tab.texts(css(".owed")) == ["$10.00", "$5.00", "$0.00"]
  expect tab.texts(css(".tally .refund dd")) == ["$5.00"]
}

test "undo takes back who a name is, and an undone answer follows a change of capitals" {
  tab = open_lunch(monday.chat, monday.receipt)
  click_each(tab, ["Settle up", "Bo has paid", "Cy has paid"])
  mend_chat(tab, "Bo", "Bo Chan")
  tab.click("Forget it")
  mend_chat(tab, "Cy", "CY")
  click_each(tab, ["Undo", "Bo Chan", "Settle up"])
  expect tab.is_checked("Bo Chan has paid") and tab.is_checked("CY has paid")
}

test "a recorded payment stays under the old name, until the two are made one" {
  tab = open_with_kept([monday])
  click_each(tab, ["Record: Bo pays Ann $5.50", "Reopen Monday"])
  mend_chat(tab, "Bo", "Bo Chan")
  expect tab.is_visible("No questions left")
  click_each(tab, ["Put it back", "Keep it"])
  expect balances(tab)
    == ["Ann is owed $3.30", "Bo is owed $5.50", "Bo Chan owes $5.50", "Cy owes $3.30"]
  tab.type("This name", "Bo")
  tab.type("Is the same person as", "Bo Chan")
  tab.click("Make them one")
  expect balances(tab) == ["Ann is owed $3.30", "Bo Chan even $0.00", "Cy owes $3.30"]
  expect suggestions(tab) == ["Cy pays Ann $3.30"]
}
