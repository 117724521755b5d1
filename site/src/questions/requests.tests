import ../lunch/helpers { choose, fill_blank, owed, questions_of, topics_of }
import ../lunch/saved { Saved }

test "a substitute's extra cost is claimed back" {
  var saved = Saved { chat: "Ann: udon", receipt: "RAMEN 13.00" }
  choose(edit saved, "Got RAMEN instead")
  expect topics_of(saved) == [:substitute]
  fill_blank(edit saved, 1100)
  expect owed(saved.lunch()) == ["Ann 1100", "refund 200"] and topics_of(saved) == []
}

test "a dish under another name needn't stay a substitute" {
  var saved = Saved { chat: "Ann: drunken noodles", receipt: "PAD KEE MAO 13.00" }
  for label in ["Got PAD KEE MAO instead", "It's really the same dish"] {
    choose(edit saved, label)
  }

  expect saved.lunch().entries.map(entry => (entry.eaters.size, entry.mark is none)) == [(1, true)]
  expect topics_of(saved) == []
}

test "turning down a guess leaves a request and a leftover" {
  var saved = Saved { chat: "Ann: tofu banh mi", receipt: "PORK BANH MI 9.00" }
  choose(edit saved, "Not theirs")
  expect topics_of(saved) == [:unlisted, :leftover]
}

test "a request can turn out to be part of a deal that lists nothing" {
  var saved = Saved { chat: "Ann: burger\nBo: fries\nCy: coke", receipt: "BURGER COMBO 12.00" }
  for _ in 0..2 { choose(edit saved, "Part of BURGER COMBO") }
  for price in [1000, 300, 200] { fill_blank(edit saved, price) }
  expect owed(saved.lunch()) == ["Ann 800", "Bo 240", "Cy 160", "refund 0"]
  expect topics_of(saved) == []
}

test "a deal that never arrived can't be opened up, which would lose its mark" {
  var saved = Saved {
    chat: "Ann: burger\nBo: fries\nAnn: my burger is missing",
    receipt: "BURGER COMBO 12.00",
  }

  choose(edit saved, "BURGER COMBO never arrived")
  expect questions_of(saved).flat_map(it => it.choices).map(it => it.label) == ["Never charged"]
}
