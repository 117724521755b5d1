import ./lunch { owed }
import ./questions { Session }

fn two_soups() -> Session {
  Session { said: "Ann: burger\nBo: soup\nCy: soup", printed: "BURGER 10.00\n2 SOUP 10.00" }
}

fn Session.give_tea(edit self, people: List<Person>) {
  lunch = @lunch()
  tea = lunch.entries.first_where(it => it.item.name == "TEA") else panic("there's a tea")
  @decide(:share(lunch.target(tea), people))
}

test "a name that no answer is about can change with no question" {
  var session = two_soups()
  session.mark_missing("Bo")
  session.said = session.said.replace("Cy", "Cy Young")
  expect session.topics() == []
}

test "a guest isn't asked about, even one who was once in the chat or has lost their dish" {
  var session = Session { said: "Ann: pho\nDave: hi", printed: "PHO 9.00\nTEA 3.00" }
  session.decide(each(Decision.split_fees(true), :choose_payer("Dave")))
  session.said = "Ann: pho"
  session.give_tea(["Dave"])
  session.decide(:record_repayment("Dave", 300))
  session.said = "Ann: pho\nBo: hi"
  expect session.topics() == []
  session.give_tea(["Bo"])
  session.decide(:choose_payer(stand_in))
  expect session.topics() == []
}

test "who a line is for follows a mended name, and makes no second card" {
  var session = Session {
    said: "Ann: burger\nbo: soup",
    printed: "BURGER 10.00\nSOUP 5.00\nTEA 3.00",
  }

  session.choose("bo")
  session.said = "Ann: burger\nBo: soup"
  expect owed(session.lunch()) == ["Ann 1000", "Bo 800", "refund 0"] and session.topics() == []
  session.said = "Ann: burger\nBo Chan: soup"
  var forgotten = copy session
  session.choose("Bo Chan")
  expect owed(session.lunch()) == ["Ann 1000", "Bo Chan 800", "refund 0"]
  forgotten.choose("Forget it")
  expect forgotten.topics() == [:leftover]
}

test "the question outlasts other answers, and goes if the name comes back" {
  var session = two_soups()
  session.mark_missing("Bo")
  session.said = "Ann: burger\nCy: soup"
  session.decide(:split_fees(true))
  expect session.topics().first() == :lost_name
  session.said = "Ann: burger\nCy: soup\nBO: soup"
  expect owed(session.lunch()) == ["Ann 1000", "Cy 500", "BO 0", "refund 500"]
  expect session.topics() == []
}

test "forgetting a name takes off its mark, unless the line was someone else's too" {
  var session = Session {
    said: "Ann: wings to share with Bo\nBo: soup",
    printed: "WINGS 8.00\nSOUP 5.00",
  }

  lunch = session.lunch()
  for entry in lunch.entries { session.decide(:mark(lunch.target(entry), :missing)) }
  session.said = "Ann: wings\nCy: soup"
  session.choose("Forget it")
  expect owed(session.lunch()) == ["Ann 0", "Cy 500", "refund 800"] and session.topics() == []
}

test "two names that become one keep both ticks and both marks" {
  var session = Session {
    said: "Ann: soup\nBo: soup, tea\nBobby: soup, pho",
    printed: "3 SOUP 15.00\nTEA 3.00\nPHO 9.00",
  }

  for (name, amount) in [("Bo", 300), ("Bobby", 900)] {
    session.mark_missing(name)
    session.decide(:record_repayment(name, amount))
  }

  session.said = "Bo: soup, tea\nBo: soup, pho\nAnn: soup"
  session.choose("Bo")
  expect owed(session.lunch()) == ["Bo 1200", "Ann 500", "refund 1000"] and session.topics() == []
  expect session.answers.repaid_by("Bo") == 1200
}

test "someone who's ticked again under their new name has paid only once" {
  var session = two_soups()
  session.decide(:record_repayment("Bo", 500))
  session.said = session.said.replace("Bo", "Bo Chan")
  session.decide(:record_repayment("Bo Chan", 500))
  session.choose("Bo Chan")
  expect session.answers.repaid_by("Bo Chan") == 500
}

test "a mark follows someone whom another person ordered for" {
  var session = Session { said: "Ann: a soup for Bo\nBo: tea", printed: "SOUP 5.00\nTEA 3.00" }
  session.mark_missing("Bo")
  session.said = "Ann: a soup for Bo\nRobert: tea"
  session.choose("Robert")
  expect session.lunch().entries[0].eaters == ["Robert"] and session.topics() == []
}

test "a name with a slash isn't taken for the one that it starts with" {
  var session = Session { said: "Bo: tea\nBo/Cy: soup", printed: "TEA 3.00\nSOUP 5.00" }
  session.mark_missing("Bo/Cy")
  session.said = "Di: tea\nBo/Cy: soup"
  expect session.topics() == []
}

test "a settled complaint stays so when the capitals of a name in it are mended" {
  var session = Session { said: "bo: soup\nAnn: bo's soup never came", printed: "SOUP 5.00" }
  session.choose("It turned up")
  session.said = session.said.replace("bo", "Bo")
  expect session.topics() == []
}

test "the page asks about a mark that goes to someone else, though nobody has left the chat" {
  var session = Session { said: "Bo: soup, tea\nCy: soup", printed: "2 SOUP 10.00\nTEA 3.00" }
  session.mark_missing("Bo")
  session.said = "Bo: tea\nCy: soup\nDi: soup"
  session.decide(:split_fees(true))
  expect session.questions().map(question => question.text)
    == ["SOUP was for Bo when it was marked, but is now for Cy. Is that right?"]
  (label, refund) = each(("Yes, it's for Cy", 500), ("Forget the old mark", 0))
  session.choose(label)
  expect session.lunch().ledger.refund().total() == refund and session.topics() == []
}

test "a tick that an earlier version lost is found again, and counts once" {
  var session = two_soups()
  session.answers.repaid["bo"] = 500
  session.answers.repaid["Cyril"] = 500
  if each(false, true) { session.answers.repaid["Bo"] = 500 }
  expect session.topics() == [:lost_name]
  session.choose("Cy")
  expect ["Bo", "Cy"].map(person => session.answers.repaid_by(person)) == [500, 500]
}

test "a marked line that the payer gives to someone else isn't asked about" {
  var session = Session { said: "Ann: tea\nBo: pho", printed: "TEA 3.00\nPHO 9.00" }
  session.mark_missing("Ann")
  session.give_tea(["Bo"])
  expect session.topics() == []
  session.decide(:confirm("Ann/tea#1", "TEA#1"))
  expect session.topics() == []
}
