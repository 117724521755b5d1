import ./helpers { mark_missing, owed, topics_of }
import ./saved { Saved }

test "a quantity after the name makes that many items" {
  line = each("SOUP 2 @ 6.50 13.00", "SOUP 2 x 6.50 13.00", "SOUP 2 6.50 13.00", "SOUP × 2 13.00")
  var saved = Saved {
    chat: "Ann: soup\nBo: soup\nCy: tea",
    receipt: "{line}\nTEA 3.00\nTAX 1.60\nTOTAL 17.60",
  }

  expect saved.lunch().entries.map(entry => entry.item.name) == ["SOUP", "SOUP", "TEA"]
  expect owed(saved.lunch()) == ["Ann 715", "Bo 715", "Cy 330", "refund 0"]
  expect topics_of(saved) == []
  mark_missing(edit saved, "Bo")
  expect owed(saved.lunch()) == ["Ann 715", "Bo 0", "Cy 330", "refund 715"]
}

test "a bare number after the name is part of it" {
  lunch =
    Saved { chat: "Ann: combo 2\nBo: tea", receipt: "COMBO 2 12.00\nTEA 3.00\nTOTAL 15.00" }.lunch()

  expect lunch.entries.map(entry => entry.item.name) == ["COMBO 2", "TEA"]
  expect owed(lunch) == ["Ann 1200", "Bo 300", "refund 0"]
}
