import ../lunch/helpers { choose, owed, questions_of, topics_of }
import ../lunch/saved { Saved }

test "no more is claimed back than was paid" {
  var saved = Saved { chat: "Ann: pho", receipt: "PHO 9.00\nPROMO 10.00" }
  choose(edit saved, "Claim it back")
  expect owed(saved.lunch()) == ["Ann 0", "refund 0"]
}

test "a second receipt is left out, and the page says so" {
  var saved = Saved {
    chat: "Ann: pho\nBo: burger\nCy: latte",
    receipt: "PHO 12.00\nBURGER 10.00\nTIP 4.40\nTOTAL 26.40\nBEAN CAFE\nLATTE 5.00\nTIP 1.00\nTOTAL 6.00",
  }

  expect saved.lunch().ledger.total == 2640
  expect owed(saved.lunch()) == ["Ann 1440", "Bo 1200", "Cy 0", "refund 0"]
  expect questions_of(saved)[0].text
    == "Food after the total was left out, starting with LATTE. A lunch has one receipt."
  for label in ["Leave it out", "Never charged"] { choose(edit saved, label) }
  expect topics_of(saved) == []
}
