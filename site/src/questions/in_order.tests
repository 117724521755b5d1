import ../lunch/example
import ../lunch/helpers { choose, decide, fill_blank, owed, questions_of, topics_of }
import ../lunch/saved { Saved }

test "the example has five questions, and answering them leaves none" {
  var saved = Saved { chat: example.chat, receipt: example.receipt }
  expect topics_of(saved) == [:complaint, :guess, :unlisted, :leftover, :price]
  for label in ["WONTON SP never arrived", "Same dish", "Never charged", "Everyone"] {
    choose(edit saved, label)
  }

  fill_blank(edit saved, 500)
  expect topics_of(saved) == []
}

test "questions of many kinds come in their order" {
  saved = Saved {
    chat: """
      Ann: soup, and wings to share
      Bo: soup
      Cy: tofu banh mi and a lemonade
      Di: pho
      Ed: tea
      Di: my pho never came
      """,
    receipt: """
      SOUP 5.00
      SOUP 8.00
      WINGS 9.00
      PORK BANH MI 9.00
      FLAN 4.00
      COMBO 12.00
        PHO (10.00)
        TEA
      TOTAL 48.00
      FLAN REFUND -4.00
      """,
  }

  expect topics_of(saved).map(topic => Text(topic.title)) == [
    "A refund", "Doesn't add up", "Who had which?", "Never arrived?", "Same dish?",
    "Not on the receipt", "Shared dish", "Leftover", "Deal price",
  ]
}

test "an open invitation, an offer and a wrong total are each asked about once" {
  var saved = Saved {
    chat: "Ann: wings to share\nBo: coke",
    receipt: "WINGS 8.00\nCOKE 2.00\nDEAL -1.00\nTOTAL 9.50",
  }

  expect topics_of(saved) == [:gap, :sharers, :offer]
  for label in ["Claim it back", "Just Ann", "Yes"] { choose(edit saved, label) }
  expect owed(saved.lunch()) == ["Ann 720", "Bo 180", "refund 50"] and topics_of(saved) == []
}

type Pick = Int where 0 <= it <= 12

test "whatever is chosen, the example's questions run out" (picks: [Pick; 8]) {
  var saved = Saved { chat: example.chat, receipt: example.receipt }
  for turn in 0..20 {
    question = copy (questions_of(saved).first() else break)
    offered = question.choices.filter(it => it.outcome is :decide(_))
    :decide(decision) =
      offered[picks[turn % 8] % offered.size].outcome else panic("it was filtered")
    decide(edit saved, decision)
  }

  expect topics_of(saved) == []
}
