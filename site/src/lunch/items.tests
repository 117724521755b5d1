import ./helpers { basket_of }

test "several of a dish become single items that add up" {
  basket = basket_of("3 TACO 10.00")
  expect basket.items.map(item => (item.key, item.price))
    == [("TACO#1", 333), ("TACO#2", 333), ("TACO#3", 334)]
}

test "an offer takes the items just above it, unless the payer has chosen others" {
  receipt = "SOUP 5.00\nWRAP 3.50\nCRISPS 1.00\nCOKE 1.80\nMEAL DEAL -1.30\nTEA 2.00"
  expect basket_of(receipt).items.map(item => item.deal) == [none, 0, 0, 0, none]

  var answers = Answers {}
  answers.members["MEAL DEAL#1"] = ["SOUP#1", "TEA#1"]
  expect basket_of(receipt, answers: answers).items.map(item => item.deal)
    == [0, none, none, none, 0]
}
