import ../reading/receipt_reader { read_receipt }

// Names whoever gets each item, with a question mark for a guess.
fn owners(said: Str, receipt: Str, answers: Answers = Answers {}) -> List<Text> {
  requests = chat.read_chat(said).requests
  basket = items.itemize(read_receipt(receipt), requests, answers)
  pair_up(requests, basket, answers).pairs().map(found => {
    pair = found else return "nobody"
    "{requests[pair.request].speaker}{if pair.basis == :guess { "?" } else { "" }}"
  })
}

test "requests find their lines in any order" {
  expect owners(
    "Ann: coke\nBo: chicken pho\nCy: beef pho",
    "PHO BF 9.00\nPHO CHKN 8.00\nFLAN 3.00\nCOKE 2.00",
  ) == ["Cy", "Bo", "nobody", "Ann"]
}

test "a vague request doesn't take an exact one's line" {
  expect owners("Ann: pho\nBo: chicken pho", "PHO CHKN 8.00\nPHO BF 9.00") == ["Bo", "Ann"]
}

test "a near miss, or a toss-up, is only a guess" {
  expect owners("Ann: tofu banh mi", "PORK BANH MI 9.00") == ["Ann?"]
  expect owners("Ann: pho\nBo: pho", "PHO TAI 8.00\nPHO BO 9.00").all(owner => owner.ends_with("?"))
}

test "when there are too few, whoever asked last goes without" {
  expect owners("Ann: soup\nBo: soup\nCy: soup", "2 SOUP 10.00") == ["Ann", "Bo"]
}

test "a topping doesn't take a line from someone who ordered it" {
  expect owners("Ann: burger with fries\nBo: fries", "BURGER 9.00\nFRIES 3.00") == ["Ann", "Bo"]
}

test "the drink in a deal goes to whoever has the rest of it" {
  expect owners("Ann: tea\nBo: pho and tea", "COMBO 12.00\n  PHO\n  TEA\nTEA 4.00")
    == ["Bo", "Bo", "Ann"]
}

test "whoever asks for a deal gets all of it" {
  receipt = "COMBO A 12.00\n  PHO\n  TEA\nCOMBO B 11.00\n  BANH MI\n  COKE\nBANH MI 9.00"
  expect owners("Ann: combo B\nBo: combo A", receipt) == ["Bo", "Bo", "Ann", "Ann", "nobody"]
  expect owners("Ann: banh mi\nBo: the banh mi combo", receipt)[2..] == ["Bo", "Bo", "Ann"]
}

test "unlike sides on one line of deals aren't dealt out by who spoke first" {
  receipt = "2 COMBO 24.00\n  2 PHO\n  2 TEA\n    1 ADD BOBA 1.00"
  expect owners("Ann: combo\nBo: combo", receipt) == ["Ann", "Bo", "nobody", "nobody"]
  expect owners("Ann: 2 combos", receipt) == ["Ann", "Ann", "Ann", "Ann"]
}

test "a side in someone's meal isn't given to a person who ordered one separately" {
  receipt = "BIG MAC MEAL 9.00\n  M FRIES\nM FRENCH FRIES 3.00"
  expect owners("Ann: fries\nBo: big mac meal", receipt) == ["Bo", "Bo", "Ann"]
}

test "an extra doesn't go to someone who turned it down" {
  for refusal in ["no cheese", "without cheese", "no extra cheese", "skip the cheese"] {
    expect owners(
      "Ann: burger, {refusal}\nBo: burger",
      "BURGER 9.00\n  EXTRA CHEESE 1.00\nBURGER 9.00",
    ) == ["Bo", "Ann"]
  }
}

test "someone's last word on an option is the one that counts" {
  receipt = "PHO 9.00\n  LARGE 2.00\nPHO 9.00"
  expect owners("Ann: large pho\nBo: large pho\nAnn: make it small", receipt) == ["Bo", "Ann"]
  expect owners("Ann: pho with egg\nBo: same as Ann but no egg", "PHO 9.00\nPHO 9.00\n  + EGG 1.00")
    == ["Bo", "Ann"]
}

test "a dish's own name asks for no extra" {
  receipt = "CHKN BOWL 9.00\n  EXTRA CHICKEN 3.00\nCHKN BOWL 9.00"
  expect owners("Ann: chicken bowl\nBo: chicken bowl, extra chicken", receipt) == ["Bo", "Ann"]
  expect owners("Ann: chicken bowl", receipt) == ["nobody", "Ann"]
}

test "when there are too few, whoever's option isn't there goes without" {
  said = "Ann: pad thai with chicken\nBo: pad thai with tofu\nCy: shrimp pad thai"
  expect owners(said, "PAD THAI 9.00\n  SHRIMP\nPAD THAI 9.00\n  TOFU") == ["Cy", "Bo"]
}

test "an option doesn't turn one dish into another" {
  expect owners("Ann: chicken salad", "CHICKEN WRAP 9.00\n  SIDE SALAD") == ["Ann?"]
}

test "options count for more than keeping a deal together" {
  receipt = "COMBO 12.00\n  PHO\n  TEA\n    ADD BOBA 1.00\nTEA 4.00"
  expect owners("Ann: tea with boba\nBo: pho and tea", receipt) == ["Bo", "Ann", "Bo"]
}

test "two deals of one name are told apart by all that's printed under them" {
  for (wish, rows) in [
    ("with a coke", "PHO\n  COKE"),
    ("with boba", "PHO\n  TEA\n  ADD BOBA 1.00"),
    ("(large)", "LARGE 2.00\n  PHO\n  TEA"),
  ] {
    receipt = "COMBO A 12.00\n  PHO\n  TEA\nCOMBO A 12.00\n  {rows}"
    expect owners("Ann: combo A {wish}\nBo: combo A", receipt) == ["Bo", "Bo", "Ann", "Ann"]
  }
}

test "the payer's word comes first" {
  var answers = Answers {}
  answers.pins["Ann/soup#1"] = some(Text("FLAN#1"))
  answers.pins["Bo/soup#1"] = none
  answers.pins["Cy/soup#1"] = some(Text("A LINE THAT HAS GONE#1"))
  expect owners("Ann: soup\nBo: soup\nCy: soup", "2 SOUP 10.00\nFLAN 3.00", answers: answers)
    == ["Cy", "nobody", "Ann"]
}

test "there may be nothing to pair" {
  expect owners("", "SOUP 5.00") == ["nobody"] and owners("Ann: soup", "").is_empty()
}

test "a whole deal is only a guess for one dish, and a whole dish for a topping" {
  expect owners("Ann: burger", "BURGER COMBO 12.00") == ["Ann?"]
  expect owners("Ann: burger with cheese", "BURGER 9.00\nCHEESE FRIES 6.00") == ["Ann", "Ann?"]
}

test "nobody is given more than they asked for without a question" {
  dish = each("burger", "chicken wrap", "beef pho")
  size = each("", "LG ")
  for deal in ["COMBO", "MEAL", "MEAL DEAL", "CMB"] {
    line = "{size}{dish} {deal} 12.00"
    expect (line, owners("Ann: {dish}", line)) != (line, ["Ann"])
    expect (line, owners("Ann: {dish} {deal}", line)) == (line, ["Ann"])
  }

  for (side, whole) in [("cheese", "CHEESE FRIES"), ("avocado", "AVOCADO TOAST")] {
    for said in ["Ann: {dish} with {side}", "Ann: {dish} w/ {side}"] {
      expect (said, owners(said, "{dish} 9.00\n{size}{whole} 6.00")) == (said, ["Ann", "Ann?"])
      expect (said, owners(said, "{dish} 9.00\n{size}{side} 1.00")) == (said, ["Ann", "Ann"])
    }
  }
}
