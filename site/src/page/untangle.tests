import test_tabs { BrowserTab, css, open_tab, role }
import ../helpers { open_example, open_lunch }

with test_tabs

fn tally_of(tab: BrowserTab) -> List<Text> { tab.texts(css(".tally dd")) }

test "the example's questions are answered one by one, and the tally follows" {
  tab = open_example()
  expect tab.is_visible("5 questions") and tally_of(tab) == ["$129.29", "$0.00", "$129.29"]

  // The soup is 6.50, less the combo's fifth, plus a tenth in tax.
  tab.click("WONTON SP never arrived")
  expect tally_of(tab) == ["$123.57", "$5.72", "$129.29"]

  // Dana asked for something that's 1.00 less.
  tab.click("It was a substitute")
  tab.type("Price of what was asked for", "10")
  tab.press("enter")
  expect tally_of(tab) == ["$122.47", "$6.82", "$129.29"]

  tab.click("Never charged")
  tab.click("Nobody, claim it back")
  expect tab.is_visible("1 question") and tally_of(tab) == ["$118.95", "$10.34", "$129.29"]
  tab.type("Price of VIET COFFEE", "$5")
  tab.click("Use: Price of VIET COFFEE")
  expect tab.is_visible("No questions left") and tab.is_visible("Saves $3.90 over 3 items")
}

test "something that isn't an amount is turned down, and the question stays" {
  tab = open_example()
  for typed in ["", "five", "-5"] {
    tab.type("Price of VIET COFFEE", typed)
    tab.click("Use: Price of VIET COFFEE")
    expect tab.texts(role(:alert)) == ["Type an amount, such as 4.50."]
      and tab.is_visible("5 questions")
  }
}

test "an answer can be undone and redone, by button or by key, and outlasts a reload" {
  tab = open_example()
  expect tab.is_disabled("Undo")
  tab.click("WONTON SP never arrived")
  tab.click("Undo")
  expect tab.is_visible("5 questions") and tally_of(tab)[1] == "$0.00"
  tab.click("Redo")
  tab.press("ctrl+z")
  expect tab.is_visible("5 questions")
  tab.press("ctrl+shift+z")
  tab.reload()
  expect tab.is_visible("4 questions") and tally_of(tab)[1] == "$5.72"
}

test "two windows add to the same answers, and neither can undo the other's" {
  first = open_example()
  second = open_tab("/")
  first.click("WONTON SP never arrived")
  second.click("Nobody, claim it back")
  expect tally_of(first)[1] == "$9.24" and tally_of(second)[1] == "$9.24"
  expect first.is_disabled("Undo")
}

test "a total that doesn't add up leads back to what was pasted" {
  tab = open_lunch("Ann: pho", "PHO 9.00\nTOTAL 10.00")
  expect tab.is_visible("The total is $1.00 more than the lines that were read add up to.")
  tab.click("Check what I pasted")
  tab.type("The receipt", "PHO 9.00\nTAX 1.00\nTOTAL 10.00")
  tab.click("Untangle it")
  expect tab.is_visible("No questions left")
}

test "a double click answers one question, and not the one that takes its place" {
  set_time_limit(120s)
  tab = open_example()
  tab.click("WONTON SP never arrived")
  place = tab.bounding_box("Same dish")
  tab.double_click("Same dish")
  expect tab.is_visible("3 questions") and tab.bounding_box("Never charged").overlaps(place)
}

test "a question lights its line only for as long as it's there" {
  tab = open_example()
  tab.hover("Price of VIET COFFEE")
  expect tab.texts(css(".line.lit .name")) == ["VIET COFFEE"]
  tab.type("Price of VIET COFFEE", "5")
  tab.press("enter")
  expect tab.count(css(".line.lit")) == 0
}

test "the page asks who had which soup, and the answer outlasts a reload" {
  tab = open_lunch("Ann: soup\nBo: soup", "SOUP 5.00\nSOUP 8.00\nTOTAL 13.00")
  expect tab.texts(css(".question p"))
    == ["The chat doesn't say who had which SOUP: $5.00 or $8.00. Who had the one at $8.00?"]
  tab.click("Ann had the $8.00 one")
  tab.reload()
  expect tab.is_visible("No questions left")
  tab.click("Settle up")
  expect tab.texts(css(".owed")) == ["$8.00", "$5.00"]
}

test "who had which can be said in the line's dialog too" {
  tab = open_lunch("Ann: soup\nBo: soup", "SOUP 5.00\nSOUP 8.00\nTOTAL 13.00")
  tab.click("SOUP for Bo, $8.00")
  tab.type("Asked for as", "Ann: soup")
  tab.click("Done")
  expect tab.is_visible("No questions left") and tab.is_visible("SOUP for Bo, $5.00")
}

test "a complaint about someone else's soup says whose each one is" {
  tab = open_lunch(
    "Ann: pho and a tea\nBo: wonton soup\nCy: wonton soup\nAnn: the soup never came",
    "PHO 12.00\nTEA 3.00\n2 WONTON SP 13.00\nTOTAL 28.00",
  )
  expect tab.texts(css(".choices button"))
    == ["Bo's WONTON SP never arrived", "Cy's WONTON SP never arrived", "They turned up"]
  tab.click("Cy's WONTON SP never arrived")
  expect tab.is_visible("No questions left") and tally_of(tab) == ["$21.50", "$6.50", "$28.00"]
}

test "the page asks who had the only soup" {
  tab = open_lunch("Ann: soup\nBo: soup\nCy: pho", "PHO 12.00\nSOUP 6.00\nTOTAL 18.00")
  expect tab.is_visible("Who had SOUP at $6.00? The receipt has too few for everyone who asked.")
  tab.click("Bo had SOUP")
  expect tab.texts(css(".question p")) == ["Ann asked for “soup”, but no line matches it."]
  tab.click("Settle up")
  expect tab.texts(css(".owed")) == ["$0.00", "$6.00", "$12.00"]
}

test "the page names the first food on a second receipt, and takes nothing from it" {
  tab = open_lunch("Ann: pho", "PHO 12.00\nTOTAL 12.00\nBEAN CAFE\nLATTE 5.00\nTEA 2.00\nTIP 1.00")
  expect tab.texts(css(".question p"))
    == ["Food after the total was left out, starting with LATTE. A lunch has one receipt."]
  tab.click("Leave it out")
  expect tab.is_visible("No questions left") and tally_of(tab) == ["$12.00", "$0.00", "$12.00"]
}

test "a price that's typed for large fries isn't the small ones'" {
  printed = each(" (2.00)", "")
  tab = open_lunch(
    "Ann: burger\nBo: large fries\nCy: wrap\nDi: small fries",
    """
      COMBO A 13.00
        BURGER (10.00)
        FRIES
        LARGE
      COMBO B 9.00
        WRAP (8.00)
        FRIES{printed}
        SMALL
      TOTAL 22.00
      """,
  )

  for (deal, price) in [("A", "5.00"), ("B", "2.00")].first_items(
    if printed == "" { 2 } else { 1 }
  ) {
    expect tab.is_visible("1 question") and tab.has_text(css(".question"), "how COMBO {deal} is")
    expect tab.value("Price of FRIES") == ""
    tab.type("Price of FRIES", price)
    tab.press("enter")
  }

  expect tab.is_visible("No questions left")
  tab.click("Settle up")
  expect tab.texts(css(".owed")) == ["$8.67", "$4.33", "$7.20", "$1.80"]
}
