import ./helpers { choose, decide, line_named, mark_missing, owed, questions_of, topics_of }
import ./lunch { stand_in }
import ./saved { Saved }

fn two_soups() -> Saved {
  Saved { chat: "Ann: burger\nBo: soup\nCy: soup", receipt: "BURGER 10.00\n2 SOUP 10.00" }
}

test "a name that no answer is about can change with no question" {
  var saved = two_soups()
  mark_missing(edit saved, "Bo")
  saved.chat = saved.chat.replace("Cy", "Cy Young")
  expect topics_of(saved) == []
}

test "a guest isn't asked about, even one who was once in the chat or has lost their dish" {
  var saved = Saved { chat: "Ann: pho\nDave: hi", receipt: "PHO 9.00\nTEA 3.00" }
  decide(edit saved, each(Decision.split_fees(true), :choose_payer("Dave")))
  saved.chat = "Ann: pho"
  decide(edit saved, :share(line_named(saved, "TEA"), ["Dave"]))
  decide(edit saved, :record_repayment("Dave", 300))
  saved.chat = "Ann: pho\nBo: hi"
  expect topics_of(saved) == []
  decide(edit saved, :share(line_named(saved, "TEA"), ["Bo"]))
  decide(edit saved, :choose_payer(stand_in))
  expect topics_of(saved) == []
}

test "who a line is for follows a mended name, and makes no second card" {
  var saved = Saved { chat: "Ann: burger\nbo: soup", receipt: "BURGER 10.00\nSOUP 5.00\nTEA 3.00" }

  choose(edit saved, "bo")
  saved.chat = "Ann: burger\nBo: soup"
  expect owed(saved.lunch()) == ["Ann 1000", "Bo 800", "refund 0"] and topics_of(saved) == []
  saved.chat = "Ann: burger\nBo Chan: soup"
  var forgotten = copy saved
  choose(edit saved, "Bo Chan")
  expect owed(saved.lunch()) == ["Ann 1000", "Bo Chan 800", "refund 0"]
  choose(edit forgotten, "Forget it")
  expect topics_of(forgotten) == [:leftover]
}

test "the question outlasts other answers, and goes if the name comes back" {
  var saved = two_soups()
  mark_missing(edit saved, "Bo")
  saved.chat = "Ann: burger\nCy: soup"
  decide(edit saved, :split_fees(true))
  expect topics_of(saved).first() == :lost_name
  saved.chat = "Ann: burger\nCy: soup\nBO: soup"
  expect owed(saved.lunch()) == ["Ann 1000", "Cy 500", "BO 0", "refund 500"]
  expect topics_of(saved) == []
}

test "forgetting a name takes off its mark, unless the line was someone else's too" {
  var saved = Saved {
    chat: "Ann: wings to share with Bo\nBo: soup",
    receipt: "WINGS 8.00\nSOUP 5.00",
  }

  lunch = saved.lunch()
  for entry in lunch.entries { decide(edit saved, :mark(lunch.target(entry), :missing)) }
  saved.chat = "Ann: wings\nCy: soup"
  choose(edit saved, "Forget it")
  expect owed(saved.lunch()) == ["Ann 0", "Cy 500", "refund 800"] and topics_of(saved) == []
}

test "two names that become one keep both ticks and both marks" {
  var saved = Saved {
    chat: "Ann: soup\nBo: soup, tea\nBobby: soup, pho",
    receipt: "3 SOUP 15.00\nTEA 3.00\nPHO 9.00",
  }

  for (name, amount) in [("Bo", 300), ("Bobby", 900)] {
    mark_missing(edit saved, name)
    decide(edit saved, :record_repayment(name, amount))
  }

  saved.chat = "Bo: soup, tea\nBo: soup, pho\nAnn: soup"
  choose(edit saved, "Bo")
  expect owed(saved.lunch()) == ["Bo 1200", "Ann 500", "refund 1000"] and topics_of(saved) == []
  expect saved.answers.repaid_by("Bo") == 1200
}

test "someone who's ticked again under their new name has paid only once" {
  var saved = two_soups()
  decide(edit saved, :record_repayment("Bo", 500))
  saved.chat = saved.chat.replace("Bo", "Bo Chan")
  decide(edit saved, :record_repayment("Bo Chan", 500))
  choose(edit saved, "Bo Chan")
  expect saved.answers.repaid_by("Bo Chan") == 500
}

test "a mark follows someone whom another person ordered for" {
  var saved = Saved { chat: "Ann: a soup for Bo\nBo: tea", receipt: "SOUP 5.00\nTEA 3.00" }
  mark_missing(edit saved, "Bo")
  saved.chat = "Ann: a soup for Bo\nRobert: tea"
  choose(edit saved, "Robert")
  expect saved.lunch().entries[0].eaters == ["Robert"] and topics_of(saved) == []
}

test "a name with a slash isn't taken for the one that it starts with" {
  var saved = Saved { chat: "Bo: tea\nBo/Cy: soup", receipt: "TEA 3.00\nSOUP 5.00" }
  mark_missing(edit saved, "Bo/Cy")
  saved.chat = "Di: tea\nBo/Cy: soup"
  expect topics_of(saved) == []
}

test "a settled complaint stays so when the capitals of a name in it are mended" {
  var saved = Saved { chat: "bo: soup\nAnn: bo's soup never came", receipt: "SOUP 5.00" }
  choose(edit saved, "It turned up")
  saved.chat = saved.chat.replace("bo", "Bo")
  expect topics_of(saved) == []
}

test "the page asks about a mark that goes to someone else, though nobody has left the chat" {
  var saved = Saved { chat: "Bo: soup, tea\nCy: soup", receipt: "2 SOUP 10.00\nTEA 3.00" }
  mark_missing(edit saved, "Bo")
  saved.chat = "Bo: tea\nCy: soup\nDi: soup"
  decide(edit saved, :split_fees(true))
  expect questions_of(saved).map(question => question.text)
    == ["SOUP was for Bo when it was marked, but is now for Cy. Is that right?"]
  (label, refund) = each(("Yes, it's for Cy", 500), ("Forget the old mark", 0))
  choose(edit saved, label)
  expect saved.lunch().ledger.refund().total() == refund and topics_of(saved) == []
}

test "a marked line that the payer gives to someone else isn't asked about" {
  var saved = Saved { chat: "Ann: tea\nBo: pho", receipt: "TEA 3.00\nPHO 9.00" }
  mark_missing(edit saved, "Ann")
  decide(edit saved, :share(line_named(saved, "TEA"), ["Bo"]))
  expect topics_of(saved) == []
  decide(edit saved, :confirm("Ann/tea#1", "TEA#1"))
  expect topics_of(saved) == []
}

test "who had which and what was never charged follow a mended name, even one with a slash" {
  var saved = Saved {
    chat: "Ann: soup\nBo: soup and a lemonade",
    receipt: "SOUP 5.00\nSOUP 8.00\nTOTAL 13.00",
  }

  for label in ["Ann had the $8.00 one", "Never charged"] { choose(edit saved, label) }
  saved.chat = "Ann/HR: soup\nBo Chan: soup and a lemonade"
  expect topics_of(saved) == [:lost_name, :lost_name, :helping, :unlisted]
  choose(edit saved, "Ann/HR")
  expect topics_of(saved) == [:lost_name, :unlisted]
  choose(edit saved, "Bo Chan")
  expect topics_of(saved) == []
  expect owed(saved.lunch()) == ["Ann/HR 800", "Bo Chan 500", "refund 0"]
}
