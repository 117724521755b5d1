import ../lunch/decisions { Decision, Target }
import ../lunch/helpers { choose, decide, line_named, mark_missing, owed, questions_of, topics_of }
import ../lunch/items { Item }
import ../lunch/saved { Saved }

test "the payer is told if a change to the chat takes away a marked main dish" {
  var saved = Saved { chat: "Ann: big mac\nBo: fries", receipt: "BIG MAC MEAL 9.00\n  FRIES" }
  mark_missing(edit saved, "Ann")
  saved.chat = "Ann: hi\nBo: fries"
  expect topics_of(saved) == [:lost_mark]
  saved.chat = "Bo: fries"
  expect topics_of(saved) == [:lost_name, :lost_mark]
}

test "the payer is told when a line that they shared out is renamed" {
  var saved = Saved { chat: "Ann: wings\nBo: tea", receipt: "WNGS 12.00\nTEA 3.00" }
  decide(edit saved, :share(line_named(saved, "WNGS"), ["Ann", "Bo"]))
  saved.receipt = "WINGS 12.00\nTEA 3.00"
  expect questions_of(saved).map(question => question.text) == [
    "You said that WNGS was for Ann and Bo, but that line has changed or gone. If it's still on the receipt, say so again.",
  ]
  choose(edit saved, "Forget the old answer")
  expect topics_of(saved) == []
}

type Answer = missing | unordered | substitute | share | reassign | price | offer

fn Answer.about(self, target: Target, item: Item) -> Decision {
  match self {
    :missing => :mark(target, :missing)
    :unordered => :mark(target, :unordered)
    :substitute => :mark(target, :substitute(100))
    :share => :share(target, ["Ann", "Bo", "Cy"])
    :reassign => :confirm("Cy/flan#1", item.key)
    :price => :price(item.to_price(), 250)
    :offer => :form_offer("DEAL#1", [item.key, "FLAN#1"])
  }
}

test "mending a line's name changes no share without a new question" {
  (answer, (typo, name)) = (each(Answer.all), each(("WNGS", "WINGS"), ("FRIS", "FRIES")))
  var saved = Saved {
    chat: "Ann: pho, wings\nBo: fries\nCy: flan",
    receipt: "COMBO 10.00\n  PHO (9.00)\n  FRIS (3.00)\nWNGS 8.00\nFLAN 4.00\nDEAL -1.00",
  }

  choose(edit saved, "Yes")
  entry = saved.lunch().entries.first_where(it => it.item.name == typo) else panic("it's there")
  decide(edit saved, answer.about(line_named(saved, typo), entry.item))
  (shares, asked) = (owed(saved.lunch()), questions_of(saved).map(question => question.id))
  saved.receipt = saved.receipt.replace(typo, name)
  is_asked = questions_of(saved).any(question => not asked.has(question.id))
  expect is_asked or owed(saved.lunch()) == shares
}

test "the payer is told of a mark that has lost its line" {
  var saved = Saved { chat: "Ann: soup", receipt: "SOUP 5.00" }
  mark_missing(edit saved, "Ann")
  expect topics_of(saved) == []

  // It's taken out, renamed, made into a deal, or hidden among other new soups.
  saved.receipt = each("TEA 2.00", "SUOP 5.00", "SOUP DEAL 5.00\n  ROLL", "SOUP 6.00\nSOUP 7.00")
  expect saved.lunch().entries.all(entry => entry.mark != :missing)
  for evenly in [true, false] {
    expect questions_of(saved)[0].text.starts_with("SOUP was marked as never arrived, but")
    decide(edit saved, :split_fees(evenly))
  }

  choose(edit saved, "Forget the old mark")
  expect not topics_of(saved).has(:lost_mark)
}
