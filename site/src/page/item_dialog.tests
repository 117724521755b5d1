import test_tabs { BrowserTab, css, open_tab, role }
import ../helpers { open_example, open_lunch }

with test_tabs

fn open_small_lunch() -> BrowserTab {
  open_lunch("Ann: pho\nBo: tea\nCy: udon", "COMBO 12.00\n  PHO (10.00)\n  TEA\nRAMEN 13.00")
}

fn states(tab: BrowserTab) -> List<Text> { tab.texts(css(".line:not(.deal) .state")) }

fn refund(tab: BrowserTab) -> Text { tab.texts(css(".tally dd"))[1] }

test "a line is marked as never arrived with one press, and unmarked with another" {
  tab = open_example()
  tab.click("Never arrived: WONTON SP for Ben")
  expect tab.is_visible("Ben · never arrived") and refund(tab) == "$7.15"
  tab.click("Never arrived: WONTON SP for Ben")
  expect not tab.is_visible("Ben · never arrived") and refund(tab) == "$0.00"
}

test "a line is paired with a request, and marked as its substitute" {
  set_time_limit(120s)
  tab = open_small_lunch()
  tab.click("RAMEN, $13.00")
  tab.type("Asked for as", "Cy: udon")
  tab.click("A substitute came")
  tab.type(css("dialog input[inputmode]"), "11.50")
  tab.click("Done")
  expect states(tab) == ["Ann", "Bo", "Cy · substitute"] and refund(tab) == "$1.50"

  tab.click("RAMEN for Cy, $13.00")
  expect tab.is_checked("A substitute came")
    and tab.value(css("dialog input[inputmode]")) == "11.50"
  tab.click("It arrived")
  tab.type("Asked for as", "Nothing in the chat")
  tab.press("escape")
  expect states(tab) == ["Ann", "Bo", "Whose is it?"] and refund(tab) == "$0.00"
}

test "a line is shared among people from the chat and from outside it" {
  tab = open_small_lunch()
  tab.click("A few people…")
  for name in ["bo", "Raj", "BO"] {
    tab.type("Who it's for", name)
    tab.press("enter")
  }

  tab.click("Done")
  expect states(tab)[2] == "Bo, Raj"
}

test "a part's own price can be typed, mistyped and cleared" {
  tab = open_small_lunch()
  tab.click("TEA for Bo, $2.00")
  for (typed, prices) in [
    ("5", ["8.00", "4.00"]),
    ("lots", ["8.00", "4.00"]),
    ("4.125", ["8.00", "4.00"]),
    ("", ["10.00", "≈2.00"]),
  ] {
    tab.type("Price on its own", typed)
    tab.press("enter")
    expect tab.texts(css(".part .paid")) == prices.map(price => Text(price))
  }

  expect tab.is_visible("“lots” isn't an amount, so nothing was changed.")
}

test "the items that formed an offer can be changed" {
  tab = open_lunch("Ann: pho\nBo: tea\nCy: wrap", "PHO 9.00\nTEA 3.00\nDEAL -3.00\nWRAP 6.00")
  tab.click("Choose the items…")
  expect tab.texts(css("dialog .number")) == ["$9.00 → $6.75", "$3.00 → $2.25"]
  tab.type("The items that formed it", "wrap")
  tab.click(role(:option, "WRAP (Cy)"))
  expect tab.texts(css("dialog .number")) == ["$9.00 → $7.50", "$3.00 → $2.50", "$6.00 → $5.00"]
  tab.press("escape")
  expect tab.is_visible("No questions left")
}

test "a deal that was opened up can be made one line again, unless a part is marked" {
  tab = open_lunch("Ann: burger\nBo: fries", "BURGER COMBO 12.00")
  tab.click("Part of BURGER COMBO")
  expect states(tab) == ["Ann", "Bo"]
  tab.click("Never arrived: fries for Bo")
  tab.click(css(".deal .opener"))
  expect not tab.is_visible("Make it one line again")
  tab.press("escape")
  tab.click("Never arrived: fries for Bo")
  tab.click(css(".deal .opener"))
  tab.click("Make it one line again")
  expect states(tab) == ["Ann · a guess"] and tab.count(role(:dialog)) == 0
}

test "a dialog closes if another window takes its line away" {
  tab = open_small_lunch()
  tab.click("RAMEN, $13.00")
  expect tab.count(role(:dialog)) == 1
  other = open_tab("/")
  other.click("Paste")
  other.type("The receipt", "PHO 10.00")
  expect tab.count(role(:dialog)) == 0
}

test "any deal with parts can be made one dish, and a deal again after a reload" {
  tab = open_lunch(
    "Ann: pho\nBo: special fried rice",
    "PHO 12.00\nSPECIAL FRIED RICE 10.00\n  MILD",
  )
  tab.click(css(".deal .opener"))
  tab.click("It's one dish")
  expect states(tab) == ["Ann", "Bo · MILD"] and tab.is_visible("No questions left")
  tab.reload()
  tab.click("SPECIAL FRIED RICE for Bo, $10.00")
  tab.click("Make it a deal again")
  expect states(tab) == ["Ann", "Bo", "Whose is it?"] and tab.count(role(:dialog)) == 0
  tab.click("SPECIAL FRIED RICE is one dish")
  tab.click("Never arrived: SPECIAL FRIED RICE for Bo")
  expect refund(tab) == "$10.00"
}
