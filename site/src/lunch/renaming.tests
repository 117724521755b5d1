import ../tab/kept { Kept }
import ./decisions { Decision, Target }
import ./helpers {
  choose, decide, line_named, line_where, mark_missing, owed, questions_of, topics_of,
}
import ./saved { Saved }

test "who a line is for follows a mended name, and makes no second card" {
  var saved = Saved { chat: "Ann: burger\nbo: soup", receipt: "BURGER 10.00\nSOUP 5.00\nTEA 3.00" }

  choose(edit saved, "bo")
  saved.chat = "Ann: burger\nBo: soup"
  expect owed(saved.lunch()) == ["Ann 1000", "Bo 800", "refund 0"] and topics_of(saved) == []
  saved.chat = "Ann: burger\nBo Chan: soup"
  var forgotten = copy saved
  choose(edit saved, "Bo Chan")
  expect owed(saved.lunch()) == ["Ann 1000", "Bo Chan 800", "refund 0"]
  choose(edit forgotten, "Forget it")
  expect topics_of(forgotten) == [:leftover]
}

test "forgetting a name takes off its mark, unless the line was someone else's too" {
  var saved = Saved {
    chat: "Ann: wings to share with Bo\nBo: soup",
    receipt: "WINGS 8.00\nSOUP 5.00",
  }

  lunch = saved.lunch()
  for entry in lunch.entries { decide(edit saved, :mark(lunch.target(entry), :missing)) }
  saved.chat = "Ann: wings\nCy: soup"
  choose(edit saved, "Forget it")
  expect owed(saved.lunch()) == ["Ann 0", "Cy 500", "refund 800"] and topics_of(saved) == []
}

test "two names that become one keep both ticks and both marks" {
  var saved = Saved {
    chat: "Ann: soup\nBo: soup, tea\nBobby: soup, pho",
    receipt: "3 SOUP 15.00\nTEA 3.00\nPHO 9.00",
  }

  for (name, amount) in [("Bo", 300), ("Bobby", 900)] {
    mark_missing(edit saved, name)
    decide(edit saved, :record_repayment(name, amount))
  }

  saved.chat = "Bo: soup, tea\nBo: soup, pho\nAnn: soup"
  choose(edit saved, "Bo")
  expect owed(saved.lunch()) == ["Bo 1200", "Ann 500", "refund 1000"] and topics_of(saved) == []
  expect saved.answers.repaid_by("Bo") == 1200
}

test "someone who's ticked again under their new name has paid only once" {
  var saved = Saved {
    chat: "Ann: burger\nBo: soup\nCy: soup",
    receipt: "BURGER 10.00\n2 SOUP 10.00",
  }

  decide(edit saved, :record_repayment("Bo", 500))
  saved.chat = saved.chat.replace("Bo", "Bo Chan")
  decide(edit saved, :record_repayment("Bo Chan", 500))
  choose(edit saved, "Bo Chan")
  expect saved.answers.repaid_by("Bo Chan") == 500
}

test "a mark follows someone whom another person ordered for" {
  var saved = Saved { chat: "Ann: a soup for Bo\nBo: tea", receipt: "SOUP 5.00\nTEA 3.00" }
  mark_missing(edit saved, "Bo")
  saved.chat = "Ann: a soup for Bo\nRobert: tea"
  choose(edit saved, "Robert")
  expect saved.lunch().entries[0].eaters == ["Robert"] and topics_of(saved) == []
}

test "a settled complaint stays so when the capitals of a name in it are mended" {
  var saved = Saved { chat: "bo: soup\nAnn: bo's soup never came", receipt: "SOUP 5.00" }
  choose(edit saved, "It turned up")
  saved.chat = saved.chat.replace("bo", "Bo")
  expect topics_of(saved) == []
}

test "who had which and what was never charged follow a mended name, even one with a slash" {
  var saved = Saved {
    chat: "Ann: soup\nBo: soup and a lemonade",
    receipt: "SOUP 5.00\nSOUP 8.00\nTOTAL 13.00",
  }

  for label in ["Ann had the $8.00 one", "Never charged"] { choose(edit saved, label) }
  saved.chat = "Ann/HR: soup\nBo Chan: soup and a lemonade"
  expect topics_of(saved) == [:lost_name, :lost_name, :helping, :unlisted]
  choose(edit saved, "Ann/HR")
  expect topics_of(saved) == [:lost_name, :unlisted]
  choose(edit saved, "Bo Chan")
  expect topics_of(saved) == []
  expect owed(saved.lunch()) == ["Ann/HR 800", "Bo Chan 500", "refund 0"]
}

type Seat = Int where 0 <= it <= 2

// What the payer can say about someone.
type Saying = tick | mark | mark_in_deal | substitute | share | never_charged | turned_up

type Mending = rename(Seat) | recase(Seat) | swap(Seat, Seat) | split_fees
type Sayings = List<(Saying, Seat)> where it.size <= 6
type Mendings = List<Mending> where it.size <= 5

// `names` has each seat's name, and `order` has the seats as they speak.
data Office { names: List<Text> = ["Ann", "Bo", "Cy"], order: List<Seat> = [0, 1, 2] }

fn Office.chat(self) -> Text {
  said = ["soup, pho, a combo and a lemonade", "my pho never came"]
  @order.flat_map(seat => said.map(text => "{@names[seat]}: {text}")).join("\n")
}

const printed =
  "3 SOUP 15.00\n3 PHO 27.00\n3 COMBO 27.00\n  3 WRAP (24.00)\n  3 TEA (12.00)\nFLAN 4.00"

fn Saying.about(self, person: Str, saved: Saved) -> Decision {
  match self {
    :tick => :record_repayment(person, saved.lunch().ledger.share_of(person).total())
    :mark => :mark(their_line(saved, person, "SOUP"), :missing)
    :mark_in_deal => :mark(their_line(saved, person, "TEA"), :missing)
    :substitute => :mark(their_line(saved, person, "PHO"), :substitute(700))
    :share => :share(line_named(saved, "FLAN"), [person])
    :never_charged => :settle(:never_charged("{person}/lemonade#1"))
    :turned_up => :settle(:turned_up(person, "my pho never came"))
  }
}

fn their_line(saved: Saved, person: Str, name: Str) -> Target {
  line_where(saved, entry => entry.item.name == name and entry.eaters.has(person))
}

// What the tab would have for each seat, and how many cards and questions there are.
fn standing(saved: Saved, office: Office) -> List<Text> {
  kept = Kept("", "", saved)
  seats = office.names.map(name => {
    share = kept.shares.first_where(it => it.person == name) else return "no card"
    "owes {share.owed}, paid {share.repaid}, is the payer: {kept.payer == name}"
  })

  seats + ["{kept.shares.size} cards, {questions_of(saved).size} questions"]
}

test "however names are mended, saying who is who leaves each person as they stood" (
  payer: Seat,
  sayings: Sayings,
  mendings: Mendings,
) {
  set_time_limit(240s)
  var office = Office {}
  var saved = Saved { chat: office.chat(), receipt: printed }
  decide(edit saved, :choose_payer(office.names[payer]))
  for (saying, seat) in sayings { decide(edit saved, saying.about(office.names[seat], saved)) }
  before = standing(saved, office)

  var given_up = List<(Text, Seat)>()
  for mending in mendings {
    match mending {
      :rename(seat) => {
        given_up.push((office.names[seat].lower_ascii(), seat))
        office.names[seat] = "Guest{given_up.size}"
      }
      :recase(seat) => office.names[seat] = office.names[seat].upper_ascii()
      :swap(one, other) => office.order.swap(one, other)
      :split_fees => decide(edit saved, :split_fees(not saved.answers.splits_fees_evenly))
    }

    saved.chat = office.chat()
  }

  for (name, seat) in given_up {
    asked =
      questions_of(saved).first_where(it => it.text.lower_ascii().ends_with("who is {name} now?"))
    answer = (asked else continue).choices.first_where(it => it.label == office.names[seat])
    some(:decide(decision)) = answer?.outcome else panic("everyone in the chat is offered")
    decide(edit saved, decision)
  }

  expect standing(saved, office) == before
}
