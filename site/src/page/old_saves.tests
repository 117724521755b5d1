import test_tabs { BrowserTab, css, open_tab }
import ../helpers { click_each, mend_chat }

with test_tabs

fn open_save(lunch: Str) -> BrowserTab {
  tab = open_tab("/")
  tab.store(:local, "lunch", lunch)
  tab.reload()
  tab
}

test "a mark that an earlier version saved stays on its line" {
  tab = open_save(
    `{"chat":"Ann: soup","receipt":"SOUP 5.00","answers":{"marks":{"SOUP#1":"missing"}}}`
  )
  expect tab.texts(css(".tally dd")) == ["$0.00", "$5.00", "$5.00"]
  tab.click("Paste")
  tab.type("The receipt", "SOUP 6.00\nSOUP 5.00")
  tab.click("Untangle it")
  expect tab.texts(css(".tally dd")) == ["$6.00", "$5.00", "$11.00"]
}

test "answers that an earlier version saved follow a mended name" {
  tab = open_save(
    `{"chat":"Ann: hi\nBo: soup\nCy: soup","receipt":"2 SOUP 10.00\nTEA 3.00","answers":`
      + `{"marks":{"SOUP#1":"missing"},"pins":{"Bo/soup#1":"SOUP#1"},`
      + `"eaters":{"TEA#1":["Dave"]},"repaid":{"Dave":300}}}`
  )
  expect tab.is_visible("No questions left")
  mend_chat(tab, "Bo: soup\nCy: soup", "Cy: soup\nBo Chan: soup")
  expect tab.texts(css(".question p"))
    == ["Bo is no longer in the chat, but had SOUP marked as never arrived. Who is Bo now?"]
  click_each(tab, ["Bo Chan", "Settle up"])
  expect tab.texts(css(".owed")) == ["$0.00", "$5.00", "$0.00", "$3.00"]
  expect tab.is_checked("Dave has paid")
}

test "answers that an earlier version saved wait until the payer says whether it's a new lunch" {
  tab = open_save(`{"chat":"Cy: tea","receipt":"TEA 3.00","answers":{"repaid":{"Cy":300}}}`)
  tab.click("Paste")
  tab.type("The chat", "Ann: udon\nBo: soup\nCy: tea")
  tab.type("The receipt", "PHO 11.00\nSOUP 5.00\nTEA 3.00")
  tab.click("Untangle it")
  expect tab.is_visible("Is this a new lunch?")
}

test "a price that an earlier version saved can be replaced and cleared, under a mended name" {
  tab = open_save(
    `{"chat":"Ann: pho\nBo: tea","receipt":"COMBO 12.00\n  PHO (10.00)\n  TEA",`
      + `"answers":{"prices":{"TEA":500},"repaid":{"Bo":400}}}`
  )
  expect tab.is_visible("No questions left")
  tab.click("Settle up")
  expect tab.texts(css(".owed")) == ["$8.00", "$4.00"]
  mend_chat(tab, "Bo", "Bo Chan")
  tab.click("Bo Chan")

  price_the_tea(tab, "6.00")
  expect tab.texts(css(".owed")) == ["$7.50", "$4.50"]
  expect tab.is_visible("Paid $4.00, so $0.50 to go")
  price_the_tea(tab, "")
  expect tab.texts(css(".owed")) == ["$10.00", "$2.00"]
  expect tab.is_visible("Paid $4.00, so is due $2.00")
  tab.click("Untangle")
  expect tab.texts(css(".question p"))
    == ["What does TEA cost on its own? That decides how COMBO is divided."]
}

fn price_the_tea(tab: BrowserTab, price: Str) {
  tab.click("Untangle")
  tab.click(css(".part .name", text: "TEA"))
  tab.type("Price on its own", price)
  tab.press("enter")
  click_each(tab, ["Done", "Settle up"])
}
