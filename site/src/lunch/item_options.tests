import ../rules/money
import ./helpers {
  Turn, choose, mark_missing, owed, questions_of, shares_with_no_questions, topics_of,
}
import ./saved { Saved }

const two_burgers = "2 BURGER 20.00\n  1 ADD BACON 2.00\nTOTAL 22.00"

test "one bacon on two burgers is paid for by whoever asked for it" {
  expect shares_with_no_questions("Bo: burger\nAnn: burger with bacon", two_burgers)
    == ["Ann 1200", "Bo 1000", "refund 0"]
}

test "a missing burger is claimed with its bacon" {
  var saved = Saved { chat: "Bo: burger\nAnn: burger with bacon", receipt: two_burgers }
  mark_missing(edit saved, "Ann")
  expect owed(saved.lunch()) == ["Bo 1000", "Ann 0", "refund 1200"] and topics_of(saved) == []
}

test "an option with no count, or with its line's, is on all of the items" {
  for option in ["ADD BACON", "2 ADD BACON", "3 ADD BACON"] {
    expect shares_with_no_questions(
      "Bo: burger\nAnn: bacon burger",
      "2 BURGER 20.00\n  {option} 2.00",
    ) == ["Ann 1100", "Bo 1100", "refund 0"]
  }
}

test "a count is read however it's printed" {
  for printed in [
    "2 BURGER 20.00\n  + 1 BACON 2.00",
    "2 BURGER 20.00\n  ADD BACON x1 2.00",
    "2x Burger\n1 Add Bacon $2.00\n$22.00",
  ] {
    expect shares_with_no_questions("Bo: burger\nAnn: bacon burger", printed)
      == ["Ann 1200", "Bo 1000", "refund 0"]
  }
}

test "an extra that's printed twice goes to both who asked, or twice to the one who did" {
  printed = "3 BURGER 30.00\n  1 ADD BACON 2.00\n  1 ADD BACON 2.00"
  expect shares_with_no_questions("Ann: burger\nBo: bacon burger\nCy: bacon burger", printed)
    == ["Ann 1000", "Bo 1200", "Cy 1200", "refund 0"]
  expect shares_with_no_questions("Ann: burger\nBo: double bacon burger\nCy: burger", printed)
    == ["Ann 1000", "Bo 1400", "Cy 1000", "refund 0"]
}

test "an extra that nobody asked for is asked about" {
  var saved = Saved { chat: "Bo: burger\nAnn: burger", receipt: two_burgers }
  choose(edit saved, "Ann had the $12.00 one")
  expect owed(saved.lunch()) == ["Bo 1000", "Ann 1200", "refund 0"] and topics_of(saved) == []
}

test "the filling that's left goes to whoever named none" {
  expect shares_with_no_questions(
    "Ann: tofu pad thai\nBo: chicken pad thai\nCy: pad thai",
    "3 PAD THAI 39.00\n  + 1 SHRIMP 4.00\n  1 CHICKEN\n  1 TOFU",
  ) == ["Ann 1300", "Bo 1300", "Cy 1700", "refund 0"]
}

test "a markdown comes off the dishes before their extras" {
  said = "Bo: burger\nAnn: bacon burger"
  line = "2 BURGER 20.00\n  1 ADD BACON 2.00\n  COUPON"
  expect shares_with_no_questions(said, "{line} -4.00") == ["Ann 1000", "Bo 800", "refund 0"]
  expect shares_with_no_questions(said, "{line} -21.00") == ["Ann 100", "Bo 0", "refund 0"]
}

test "a deal that's opened up keeps its extra, on its main dish" {
  var saved = Saved {
    chat: "Ann: burger\nBo: burger with bacon\nCy: fries",
    receipt: "2 BURGER COMBO 20.00\n  1 ADD BACON 2.00",
  }

  choose(edit saved, "Part of BURGER COMBO")
  expect owed(saved.lunch()) == ["Ann 1000", "Bo 700", "Cy 500", "refund 0"]
}

table Topping | cents: Size {
  bacon       | 200
  cheese      | 100
  egg         | 150
}

data Burger { toppings: [Bool; 3], speaks: Turn }
type Burgers = List<Burger> where 1 <= it.size <= 5

fn Burger.chosen(self) -> List<Topping> { Topping.all.filter(it => @toppings[Int(it)]) }

fn messages_for(burgers: [Burger]) -> List<Text> {
  List.filled_by(burgers.size, at => at).sorted_by(at => burgers[at].speaks).map(at => {
    "Guest{at}: burger with {burgers[at].chosen().map(it => Text(it.name)).join(" and ")}"
  })
}

type Layout = plain | in_a_deal | under_a_deal | unlisted_deal

// One line has all of the burgers, at 10.00 each, and each topping has a count.
fn line_for(burgers: [Burger], layout: Layout) -> Text {
  (size, price) = (burgers.size, money.plain(burgers.size * 1000))
  var options = ""
  for topping in Topping.all {
    count = burgers.count(burger => burger.chosen().has(topping))
    if count > 0 {
      options.add("  {count} ADD {topping.name} {money.plain(count * topping.cents)}\n")
    }
  }

  match layout {
    :plain => "{size} BURGER {price}\n{options}"
    :in_a_deal => "{size} COMBO {price}\n  {size} BURGER ({price})\n{options}"
    :under_a_deal => "{size} COMBO {price}\n{options}  {size} BURGER ({price})\n"
    :unlisted_deal => "{size} BURGER BOX {price}\n{options}"
  }
}

test "everyone pays for just their own toppings" (burgers: Burgers, layout: Layout) {
  // With a plain burger among them, each count is smaller than the line's.
  all = burgers + [Burger { toppings: [false; 3], speaks: 5 }]
  due = List.filled_by(
    all.size,
    at => "Guest{at} {1000 + all[at].chosen().sum(it => Int(it.cents))}",
  )
  saved = Saved { chat: messages_for(all).join("\n"), receipt: line_for(all, layout) }
  expect owed(saved.lunch()).sorted() == due + ["refund 0"] and topics_of(saved) == []
}

test "whatever toppings were rung up, who spoke first changes no share unasked" (
  asked: [Burger; 4],
  rung_up: [Burger; 4],
) {
  said = messages_for(asked)
  printed = line_for(rung_up[..2], :plain) + line_for(rung_up[2..], :plain)
  saved = Saved { chat: said.join("\n"), receipt: printed }
  if not questions_of(saved).is_empty() { return }
  expect shares_with_no_questions(said.reversed().join("\n"), printed)
    == owed(saved.lunch()).sorted()
}
