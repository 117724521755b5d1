import ./helpers { choose, topics_of }
import ./saved { Saved }

test "a tick that an earlier version lost is found again, and counts once" {
  var saved = Saved {
    chat: "Ann: burger\nBo: soup\nCy: soup",
    receipt: "BURGER 10.00\n2 SOUP 10.00",
  }

  saved.answers.repaid["bo"] = 500
  saved.answers.repaid["Cyril"] = 500
  if each(false, true) { saved.answers.repaid["Bo"] = 500 }
  expect topics_of(saved) == [:lost_name]
  choose(edit saved, "Cy")
  expect ["Bo", "Cy"].map(person => saved.answers.repaid_by(person)) == [500, 500]
}
