import ./helpings { shares_with_no_questions }
import ./lunch { owed }
import ./questions { Session }

const two_burgers = "2 BURGER 20.00\n  1 ADD BACON 2.00\nTOTAL 22.00"

test "one bacon on two burgers is paid for by whoever asked for it" {
  expect shares_with_no_questions("Bo: burger\nAnn: burger with bacon", two_burgers)
    == ["Ann 1200", "Bo 1000", "refund 0"]
}

test "a missing burger is claimed with its bacon" {
  var session = Session { said: "Bo: burger\nAnn: burger with bacon", printed: two_burgers }
  session.mark_missing("Ann")
  expect owed(session.lunch()) == ["Bo 1000", "Ann 0", "refund 1200"] and session.topics() == []
}
