import ./lunch { Entry, owed }
import ./questions { Session }

fn missing(session: Session) -> List<Text> {
  session.lunch().entries.filter(entry => entry.mark == :missing).map(described)
}

fn described(entry: Entry) -> Text {
  ([entry.item.name, "{entry.item.price}"] + entry.item.notes).join(" ")
}

fn Session.mark(edit self, line: Str) {
  lunch = @lunch()
  entry = lunch.entries.first_where(it => described(it) == line) else panic("{line} isn't there")
  @decide(:mark(lunch.target(entry), :missing))
}

test "a mark stays on its soup when a large one is pasted above it" {
  var session = Session { said: "Ann: soup\nBo: large soup", printed: "SOUP 5.00" }
  session.mark_missing("Ann")
  session.printed = "SOUP 6.00\n  LARGE 2.00\nSOUP 5.00"
  expect owed(session.lunch()) == ["Ann 0", "Bo 800", "refund 500"]
}

test "deals of one name and price are told apart by their parts' prices" {
  var session = Session { said: "", printed: "COMBO 6.00\n  SOUP (4.00)\n  TEA (3.00)" }
  session.mark("SOUP 400")
  session.printed = "COMBO 6.00\n  SOUP (5.00)\n  TEA (3.00)\n{session.printed}"
  expect missing(session) == ["SOUP 400"]
}

test "a mark doesn't pass to another line when its own is taken out, or to a later one" {
  var session = Session { said: "Ann: soup", printed: "SOUP 5.00\nSOUP 6.00" }
  session.mark("SOUP 500")
  session.printed = "SOUP 6.00"
  expect missing(session) == []
  session.decide(:split_fees(true))
  session.printed = "SOUP 7.00\nSOUP 6.00"
  expect missing(session) == []
}

test "a mark stays on its helping when the chat moves the options among a line's items" {
  printed = "3 BURGER 30.00\n  1 ADD BACON 2.00\n  1 ADD EGG 1.50"
  var session = Session { said: "Bo: bacon burger\nCy: burger with egg\nDee: burger", printed }
  session.mark_missing("Bo")
  session.said = "Bo: bacon burger\nAl: burger with egg\nDee: burger"
  expect owed(session.lunch()) == ["Bo 0", "Al 1150", "Dee 1000", "refund 1200"]
}

test "the other answers stay on their lines too" {
  var session = Session { said: "Ann: pho\nBo: fries", printed: "COMBO 12.00\nFLAN 4.00\nPHO 9.00" }
  for label in ["Part of COMBO", "Everyone"] { session.choose(label) }
  expect owed(session.lunch()) == ["Ann 1100", "Bo 1400", "refund 0"]
  session.printed = "COMBO 20.00\nFLAN 1.00\n{session.printed}"
  expect owed(session.lunch()) == ["Ann 3200", "Bo 1400", "refund 0"]
}

test "a mark stays on its line when a deal that was opened up is given another dish" {
  var session = Session {
    said: "Ann: burger\nBo: fries\nCy: burger",
    printed: "BURGER COMBO 12.00",
  }

  session.choose("Part of BURGER COMBO")
  session.mark_missing("Ann")
  session.choose("Part of BURGER COMBO")
  expect missing(session) == ["BURGER 400"]
}

test "the payer is told of a mark that has lost its line" {
  var session = Session { said: "Ann: soup", printed: "SOUP 5.00" }
  session.mark_missing("Ann")
  expect session.topics() == []

  // It's taken out, renamed, made into a deal, or hidden among other new soups.
  session.printed = each("TEA 2.00", "SUOP 5.00", "SOUP DEAL 5.00\n  ROLL", "SOUP 6.00\nSOUP 7.00")
  expect missing(session) == []
  for evenly in [true, false] {
    expect session.questions()[0].text.starts_with("SOUP was marked as never arrived, but")
    session.decide(:split_fees(evenly))
  }

  session.choose("Forget the old mark")
  expect not session.topics().has(:lost_mark)
}

test "the payer is told if a change to the chat takes away a marked main dish" {
  var session = Session { said: "Ann: big mac\nBo: fries", printed: "BIG MAC MEAL 9.00\n  FRIES" }
  session.mark_missing("Ann")
  session.said = "Ann: hi\nBo: fries"
  expect session.topics() == [:lost_mark]
  session.said = "Bo: fries"
  expect session.topics() == [:lost_name, :lost_mark]
}

type Pick = Int where 0 <= it <= 99
type Step = choose(Pick) | mark(Pick)
type Steps = List<Step> where it.size <= 12

test "no answer to a question takes a mark off the receipt" (steps: Steps) {
  set_time_limit(120s)
  var session = Session {
    said: "Ann: burger\nBo: fries, soup\nCy: burger\nDee: burger, coke\nEd: soup",
    printed: "BURGER COMBO 12.00\nSOUP 5.00\nSOUP 6.00\nDEAL -1.00",
  }

  for step in steps {
    lunch = session.lunch()
    marked = lunch.entries.filter(entry => entry.mark == :missing).map(entry => entry.item)
    match step {
      :mark(pick) =>
        session.decide(:mark(lunch.target(lunch.entries[pick % lunch.entries.size]), :missing))
      :choose(pick) => {
        choices = session.questions().flat_map(question => question.choices)
        if choices.get(pick % max(1, choices.size))?.outcome is some(:decide(decision)) {
          session.decide(decision)
        }
      }
    }

    entries = session.lunch().entries
    for item in marked {
      expect entries.any(
        it => it.mark == :missing
          and it.item.name == item.name
          and it.item.purchase == item.purchase
      )
    }
  }
}

// Each has a soup that reads unlike any of the others.
table Printed | text: Str                                  | soup: Str {
  plain       | "SOUP 5.00"                                | "SOUP 500"
  dearer      | "SOUP 6.00"                                | "SOUP 600"
  large       | "SOUP 6.00\n  LARGE 2.00"                  | "SOUP 800 LARGE"
  mild        | "SOUP 5.00\n  NO CHILI"                    | "SOUP 500 NO CHILI"
  several     | "3 SOUP 21.00\n  1 ADD EGG 1.50"           | "SOUP 850 ADD EGG"
  with_tea    | "COMBO 6.00\n  SOUP (4.00)\n  TEA (3.00)"  | "SOUP 400"
  with_more   | "COMBO 6.00\n  SOUP (4.50)\n  TEA (3.00)"  | "SOUP 450"
  with_pho    | "COMBO 9.00\n  PHO (8.00)\n  SOUP (3.00)"  | "SOUP 300"
  two_soups   | "COMBO 9.00\n  SOUP (9.00)\n  SOUP (2.00)" | "SOUP 200"
}

type Place = Int where 0 <= it <= 8
type Edit = add(Printed, Place) | remove(Place) | move(Place, Place) | answer | reword(Bool)
type Edits = List<Edit> where it.size <= 12

test "whatever is done to the other lines, a mark stays on its own" (
  marked: Printed,
  others: [Printed; 2],
  edits: Edits,
) {
  set_time_limit(120s)
  var rows = Set.of([others[0], marked, others[1]]).keys()
  var session = Session { said: "Ann: soup", printed: rows.map(it => Text(it.text)).join("\n") }
  session.mark(marked.soup)
  for change in edits {
    match change {
      :add(row, at) => if row != marked { rows.insert(at % (rows.size + 1), row) }
      :remove(at) => if rows[at % rows.size] != marked { _ = rows.remove(at % rows.size) }
      :move(one, other) => rows.swap(one % rows.size, other % rows.size)
      :answer => session.decide(:split_fees(not session.answers.splits_fees_evenly))
      :reword(is_first) => session.said = if is_first {
        "Al: large soup\n{session.said}"
      } else {
        "Bo: combo"
      }
    }

    session.printed = rows.map(it => Text(it.text)).join("\n")
    expect missing(session) == [marked.soup] and not session.topics().has(:lost_mark)
  }
}

test "a mark on the tea in Ann's deal stays hers when more of the chat is pasted" {
  combo = "COMBO 12.00\n  PHO (9.00)\n  TEA (3.00)\n"
  var session = Session { said: "Ann: combo", printed: combo }
  session.mark("TEA 300")
  (session.said, session.printed) = ("Bo: combo\nAnn: combo", combo + combo)
  expect owed(session.lunch()) == ["Bo 1200", "Ann 900", "refund 300"]
}

test "a mark on Ann's soup stays hers when her order is reworded" {
  var session = Session { said: "Ann: soup\nBo: soup", printed: "2 WONTON SOUP 10.00" }
  session.mark_missing("Ann")
  session.said += "\nAnn: make that a wonton soup"
  expect owed(session.lunch()) == ["Ann 0", "Bo 500", "refund 500"]
}

// Each guest has one of these, which they may ask for in either way.
table Meal | printed: Str                                 | wording: Str | rewording: Str | lost: Str {
  soup     | "WONTON SOUP 5.00\n"                         | "soup"       | "wonton soup"  | "WONTON SOUP"
  deal     | "COMBO A 9.00\n  PHO (8.00)\n  TEA (3.00)\n" | "combo"      | "combo A"      | "TEA"
}

type Seat = Int where 0 <= it <= 2
type Retelling = swap(Seat, Seat) | reword(Seat) | split_fees
type Retellings = List<Retelling> where it.size <= 6

test "however the chat is reordered or reworded, a mark stays with its person" (
  meal: Meal,
  victim: Seat,
  retellings: Retellings,
) {
  set_time_limit(120s)
  var guests = List.filled_by(3, at => Guest { name: "Guest{at}", order: meal.wording })
  var session = Session { said: chat_of(guests), printed: meal.printed.repeat(3) }
  lunch = session.lunch()
  lost = lunch.entries.filter(entry => entry.item.name == meal.lost)[victim]
  session.decide(:mark(lunch.target(lost), :missing))
  for retelling in retellings {
    match retelling {
      :swap(one, other) => guests.swap(one, other)
      :reword(seat) => guests[seat].order = meal.rewording
      :split_fees => session.decide(:split_fees(true))
    }

    session.said = chat_of(guests)
    marked = session.lunch().entries.filter(entry => entry.mark == :missing)
    expect marked.map(entry => entry.eaters) == [lost.eaters]
  }
}

data Guest { name: Text, order: Text }

fn chat_of(guests: [Guest]) -> Text { guests.map(it => "{it.name}: {it.order}").join("\n") }

test "the payer is told when a line that they shared out is renamed" {
  var session = Session { said: "Ann: wings\nBo: tea", printed: "WNGS 12.00\nTEA 3.00" }
  lunch = session.lunch()
  session.decide(:share(lunch.target(lunch.entries[0]), ["Ann", "Bo"]))
  session.printed = "WINGS 12.00\nTEA 3.00"
  expect session.questions().map(question => question.text) == [
    "You said that WNGS was for Ann and Bo, but that line has changed or gone. If it's still on the receipt, say so again.",
  ]
  session.choose("Forget the old answer")
  expect session.topics() == []
}

type Answer = missing | unordered | substitute | share | reassign | price | offer

fn Session.give(edit self, answer: Answer, entry: Entry) {
  (target, item) = (@lunch().target(entry), entry.item)
  @decide(match answer {
    :missing => :mark(target, :missing)
    :unordered => :mark(target, :unordered)
    :substitute => :mark(target, :substitute(100))
    :share => :share(target, ["Ann", "Bo", "Cy"])
    :reassign => :confirm("Cy/flan#1", item.key)
    :price => :price(item.to_price(), 250)
    :offer => :form_offer("DEAL#1", [item.key, "FLAN#1"])
  })
}

test "mending a line's name changes no share without a new question" {
  (answer, (typo, name)) = (each(Answer.all), each(("WNGS", "WINGS"), ("FRIS", "FRIES")))
  var session = Session {
    said: "Ann: pho, wings\nBo: fries\nCy: flan",
    printed: "COMBO 10.00\n  PHO (9.00)\n  FRIS (3.00)\nWNGS 8.00\nFLAN 4.00\nDEAL -1.00",
  }

  session.choose("Yes")
  entry = session.lunch().entries.first_where(it => it.item.name == typo) else panic("it's there")
  session.give(answer, entry)
  (shares, asked) = (owed(session.lunch()), session.questions().map(question => question.id))
  session.printed = session.printed.replace(typo, name)
  is_asked = session.questions().any(question => not asked.has(question.id))
  expect is_asked or owed(session.lunch()) == shares
}
