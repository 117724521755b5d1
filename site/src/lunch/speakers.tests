import ./helpers { decide, line_named, mark_missing, owed, topics_of }
import ./lunch { stand_in }
import ./saved { Saved }

fn two_soups() -> Saved {
  Saved { chat: "Ann: burger\nBo: soup\nCy: soup", receipt: "BURGER 10.00\n2 SOUP 10.00" }
}

test "a name that no answer is about can change with no question" {
  var saved = two_soups()
  mark_missing(edit saved, "Bo")
  saved.chat = saved.chat.replace("Cy", "Cy Young")
  expect topics_of(saved) == []
}

test "a guest isn't asked about, even one who was once in the chat or has lost their dish" {
  var saved = Saved { chat: "Ann: pho\nDave: hi", receipt: "PHO 9.00\nTEA 3.00" }
  decide(edit saved, each(Decision.split_fees(true), :choose_payer("Dave")))
  saved.chat = "Ann: pho"
  decide(edit saved, :share(line_named(saved, "TEA"), ["Dave"]))
  decide(edit saved, :record_repayment("Dave", 300))
  saved.chat = "Ann: pho\nBo: hi"
  expect topics_of(saved) == []
  decide(edit saved, :share(line_named(saved, "TEA"), ["Bo"]))
  decide(edit saved, :choose_payer(stand_in))
  expect topics_of(saved) == []
}

test "the question outlasts other answers, and goes if the name comes back" {
  var saved = two_soups()
  mark_missing(edit saved, "Bo")
  saved.chat = "Ann: burger\nCy: soup"
  decide(edit saved, :split_fees(true))
  expect topics_of(saved).first() == :lost_name
  saved.chat = "Ann: burger\nCy: soup\nBO: soup"
  expect owed(saved.lunch()) == ["Ann 1000", "Cy 500", "BO 0", "refund 500"]
  expect topics_of(saved) == []
}

test "a name with a slash isn't taken for the one that it starts with" {
  var saved = Saved { chat: "Bo: tea\nBo/Cy: soup", receipt: "TEA 3.00\nSOUP 5.00" }
  mark_missing(edit saved, "Bo/Cy")
  saved.chat = "Di: tea\nBo/Cy: soup"
  expect topics_of(saved) == []
}
