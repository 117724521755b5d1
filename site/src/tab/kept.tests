import ./samples { monday }

fn figures(lunch: Kept) -> List<Text> {
  lunch.shares.map(share => "{share.person} {share.owed} {share.repaid}")
}

test "a kept lunch has the cards' shares and ticks, and the refund" {
  var answers = Answers {}
  answers.repaid["Bo"] = 550
  answers.marks["SOUP#1"] = :missing
  lunch = monday.kept(answers)
  expect figures(lunch) == ["Ann 1100 0", "Bo 0 550", "Cy 330 0"]
  expect (lunch.payer, lunch.refund, lunch.total) == ("Ann", 550, 1980)
  expect (lunch.request else "").contains("refund $5.50 to")
}

test "a tick that no card shows isn't kept" {
  var answers = Answers { payer: "Cy" }
  for (person, amount) in [("Cy", 330), ("Zed", 100), ("Bo", -1)] {
    answers.repaid[person] = amount
  }

  expect figures(monday.kept(answers)) == ["Ann 1100 0", "Bo 550 0", "Cy 330 0"]
}
