import test_tabs { css }
import ../helpers { open_example, open_lunch }

with test_tabs

test "the board shows each request, each line, and a thread between their rows" {
  tab = open_lunch(
    "Ann: pho, no lime\nBo: tea and soup",
    "COMBO 12.00\n  TEA (5.00)\n  PHO (10.00)\nFLAN 3.00",
  )
  expect tab.texts(css(".speaker b")) == ["Ann", "Bo"]
  expect tab.texts(css(".bubble .dish")) == ["pho", "tea", "soup"]
  expect tab.texts(css(".bubble small")) == ["no lime", "not on the receipt"]
  expect tab.texts(css(".line .name")) == ["COMBO", "TEA", "PHO", "FLAN"]
  expect tab.texts(css(".line .state")) == ["Saves $3.00 over 2 items", "Bo", "Ann", "Whose is it?"]
  expect tab.texts(css(".line .paid")) == ["12.00", "4.00", "8.00", "3.00"]
  expect tab.texts(css(".line s")) == ["5.00", "10.00"]
  expect tab.count(css(".thread")) == 2
  expect tab.attribute(css(".thread:first-of-type"), "d") == "M0 15 C55 15 45 15 100 15"
  expect tab.attribute(css(".thread:last-of-type"), "d") == "M0 5 C55 5 45 25 100 25"
}

test "the foot of the receipt has its extras, and whatever they don't explain" {
  tab = open_lunch("Ann: pho", "PHO £10.00\nPROMO -£2.00\nDELIVERY £3.00\nTOTAL £10.50")
  expect tab.texts(css(".paper dt")) == ["PROMO", "DELIVERY", "Unexplained", "TOTAL"]
  expect tab.texts(css(".paper dd")) == ["−2.00", "3.00", "−0.50", "£10.50"]
}

test "a deal that costs more than its parts says so" {
  tab = open_lunch("Ann: pho\nBo: tea", "COMBO 16.00\n  TEA (5.00)\n  PHO (10.00)")
  expect tab.texts(css(".deal .state")) == ["$1.00 dearer than its parts"]
  expect tab.texts(css(".part .paid")) == ["5.00", "10.00"]
}

test "a guess and an estimate are marked as such" {
  tab = open_example()
  expect tab.count(css(".thread.unsure")) == 1
  expect tab.is_visible("Dana · a guess") and tab.is_visible("≈1.10")
}

test "a line that many share shows three faces, and counts the rest" {
  tab = open_example()
  tab.click("Everyone")
  expect tab.count(css(".line:last-child .face")) == 3 and tab.texts(css(".faces small")) == ["+5"]
}

test "the thread to something that never arrived is cut, and pointing at its line lights it" {
  tab = open_example()
  tab.click("WONTON SP never arrived")
  expect tab.attribute(css(".thread.cut"), "d") == "M0 25 C55 25 45 25 100 25"
  tab.hover("WONTON SP for Mei, $5.20")
  expect tab.count(css(".thread.lit.cut")) == 1 and tab.texts(css(".bubble.lit")) == ["wonton soup"]
}
