import ../reading/receipt_reader { read_receipt }

// Names whoever gets each item, with a question mark for a guess.
fn owners(said: Str, receipt: Str, answers: Answers = Answers {}) -> List<Text> {
  requests = chat.read_chat(said).requests
  basket = items.itemize(read_receipt(receipt), requests, answers)
  pair_up(requests, basket, answers).map(found => {
    pair = found else return "nobody"
    "{requests[pair.request].speaker}{if pair.basis == :guess { "?" } else { "" }}"
  })
}

test "requests find their lines in any order" {
  expect owners(
    "Ann: coke\nBo: chicken pho\nCy: beef pho",
    "PHO BF 9.00\nPHO CHKN 8.00\nFLAN 3.00\nCOKE 2.00",
  ) == ["Cy", "Bo", "nobody", "Ann"]
}

test "a vague request doesn't take an exact one's line" {
  expect owners("Ann: pho\nBo: chicken pho", "PHO CHKN 8.00\nPHO BF 9.00") == ["Bo", "Ann"]
}

test "a near miss, or a toss-up, is only a guess" {
  expect owners("Ann: tofu banh mi", "PORK BANH MI 9.00") == ["Ann?"]
  expect owners("Ann: pho\nBo: pho", "PHO TAI 8.00\nPHO BO 9.00").all(owner => owner.ends_with("?"))
}

test "when there are too few, whoever asked last goes without" {
  expect owners("Ann: soup\nBo: soup\nCy: soup", "2 SOUP 10.00") == ["Ann", "Bo"]
}

test "a topping doesn't take a line from someone who ordered it" {
  expect owners("Ann: burger with fries\nBo: fries", "BURGER 9.00\nFRIES 3.00") == ["Ann", "Bo"]
}

test "the drink in a deal goes to whoever has the rest of it" {
  expect owners("Ann: tea\nBo: pho and tea", "COMBO 12.00\n  PHO\n  TEA\nTEA 4.00")
    == ["Bo", "Bo", "Ann"]
}

test "whoever asks for a deal gets all of it" {
  receipt = "COMBO A 12.00\n  PHO\n  TEA\nCOMBO B 11.00\n  BANH MI\n  COKE\nBANH MI 9.00"
  expect owners("Ann: combo B\nBo: combo A", receipt) == ["Bo", "Bo", "Ann", "Ann", "nobody"]
  expect owners("Ann: banh mi\nBo: the banh mi combo", receipt)[2..] == ["Bo", "Bo", "Ann"]
}

test "a side in someone's meal isn't given to a person who ordered one separately" {
  receipt = "BIG MAC MEAL 9.00\n  M FRIES\nM FRENCH FRIES 3.00"
  expect owners("Ann: fries\nBo: big mac meal", receipt) == ["Bo", "Bo", "Ann"]
}

test "the payer's word comes first" {
  var answers = Answers {}
  answers.pins["Ann/soup#1"] = some(Text("FLAN#1"))
  answers.pins["Bo/soup#1"] = none
  answers.pins["Cy/soup#1"] = some(Text("A LINE THAT HAS GONE#1"))
  expect owners("Ann: soup\nBo: soup\nCy: soup", "2 SOUP 10.00\nFLAN 3.00", answers: answers)
    == ["Cy", "nobody", "Ann"]
}

test "there may be nothing to pair" {
  expect owners("", "SOUP 5.00") == ["nobody"] and owners("Ann: soup", "").is_empty()
}
