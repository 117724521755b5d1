import ./decisions { Target }
import ./helpers { choose, decide, line_where, mark_missing, nth_choice, owed, topics_of }
import ./lunch { Entry }
import ./saved { Saved }

fn missing(saved: Saved) -> List<Text> {
  saved.lunch().entries.filter(entry => entry.mark == :missing).map(described)
}

fn described(entry: Entry) -> Text {
  ([entry.item.name, "{entry.item.price}"] + entry.item.notes).join(" ")
}

fn line_reading(saved: Saved, description: Str) -> Target {
  line_where(saved, entry => described(entry) == description)
}

test "a mark stays on its soup when a large one is pasted above it" {
  var saved = Saved { chat: "Ann: soup\nBo: large soup", receipt: "SOUP 5.00" }
  mark_missing(edit saved, "Ann")
  saved.receipt = "SOUP 6.00\n  LARGE 2.00\nSOUP 5.00"
  expect owed(saved.lunch()) == ["Ann 0", "Bo 800", "refund 500"]
}

test "deals of one name and price are told apart by their parts' prices" {
  var saved = Saved { chat: "", receipt: "COMBO 6.00\n  SOUP (4.00)\n  TEA (3.00)" }
  decide(edit saved, :mark(line_reading(saved, "SOUP 400"), :missing))
  saved.receipt = "COMBO 6.00\n  SOUP (5.00)\n  TEA (3.00)\n{saved.receipt}"
  expect missing(saved) == ["SOUP 400"]
}

test "a mark doesn't pass to another line when its own is taken out, or to a later one" {
  var saved = Saved { chat: "Ann: soup", receipt: "SOUP 5.00\nSOUP 6.00" }
  decide(edit saved, :mark(line_reading(saved, "SOUP 500"), :missing))
  saved.receipt = "SOUP 6.00"
  expect missing(saved) == []
  decide(edit saved, :split_fees(true))
  saved.receipt = "SOUP 7.00\nSOUP 6.00"
  expect missing(saved) == []
}

test "a mark stays on its helping when the chat moves the options among a line's items" {
  printed = "3 BURGER 30.00\n  1 ADD BACON 2.00\n  1 ADD EGG 1.50"
  var saved = Saved { chat: "Bo: bacon burger\nCy: burger with egg\nDee: burger", receipt: printed }
  mark_missing(edit saved, "Bo")
  saved.chat = "Bo: bacon burger\nAl: burger with egg\nDee: burger"
  expect owed(saved.lunch()) == ["Bo 0", "Al 1150", "Dee 1000", "refund 1200"]
}

test "the other answers stay on their lines too" {
  var saved = Saved { chat: "Ann: pho\nBo: fries", receipt: "COMBO 12.00\nFLAN 4.00\nPHO 9.00" }
  for label in ["Part of COMBO", "Everyone"] { choose(edit saved, label) }
  expect owed(saved.lunch()) == ["Ann 1100", "Bo 1400", "refund 0"]
  saved.receipt = "COMBO 20.00\nFLAN 1.00\n{saved.receipt}"
  expect owed(saved.lunch()) == ["Ann 3200", "Bo 1400", "refund 0"]
}

test "a mark stays on its line when a deal that was opened up is given another dish" {
  var saved = Saved { chat: "Ann: burger\nBo: fries\nCy: burger", receipt: "BURGER COMBO 12.00" }

  choose(edit saved, "Part of BURGER COMBO")
  mark_missing(edit saved, "Ann")
  choose(edit saved, "Part of BURGER COMBO")
  expect missing(saved) == ["BURGER 400"]
}

type Pick = Int where 0 <= it <= 99
type Step = choose(Pick) | mark(Pick)
type Steps = List<Step> where it.size <= 12

test "no answer to a question takes a mark off the receipt" (steps: Steps) {
  set_time_limit(120s)
  var saved = Saved {
    chat: "Ann: burger\nBo: fries, soup\nCy: burger\nDee: burger, coke\nEd: soup",
    receipt: "BURGER COMBO 12.00\nSOUP 5.00\nSOUP 6.00\nDEAL -1.00",
  }

  for step in steps {
    lunch = saved.lunch()
    marked = lunch.entries.filter(entry => entry.mark == :missing).map(entry => entry.item)
    match step {
      :mark(pick) =>
        decide(edit saved, :mark(lunch.target(lunch.entries[pick % lunch.entries.size]), :missing))
      :choose(pick) => if nth_choice(saved, pick) is some(it) { decide(edit saved, it) }
    }

    entries = saved.lunch().entries
    for item in marked {
      expect entries.any(
        it => it.mark == :missing
          and it.item.name == item.name
          and it.item.purchase == item.purchase
      )
    }
  }
}

// Each has a soup that reads unlike any of the others.
table Printed | text: Str                                  | soup: Str {
  plain       | "SOUP 5.00"                                | "SOUP 500"
  dearer      | "SOUP 6.00"                                | "SOUP 600"
  large       | "SOUP 6.00\n  LARGE 2.00"                  | "SOUP 800 LARGE"
  mild        | "SOUP 5.00\n  NO CHILI"                    | "SOUP 500 NO CHILI"
  several     | "3 SOUP 21.00\n  1 ADD EGG 1.50"           | "SOUP 850 ADD EGG"
  with_tea    | "COMBO 6.00\n  SOUP (4.00)\n  TEA (3.00)"  | "SOUP 400"
  with_more   | "COMBO 6.00\n  SOUP (4.50)\n  TEA (3.00)"  | "SOUP 450"
  with_pho    | "COMBO 9.00\n  PHO (8.00)\n  SOUP (3.00)"  | "SOUP 300"
  two_soups   | "COMBO 9.00\n  SOUP (9.00)\n  SOUP (2.00)" | "SOUP 200"
}

type Place = Int where 0 <= it <= 8
type Edit = add(Printed, Place) | remove(Place) | move(Place, Place) | answer | reword(Bool)
type Edits = List<Edit> where it.size <= 12

test "whatever is done to the other lines, a mark stays on its own" (
  marked: Printed,
  others: [Printed; 2],
  edits: Edits,
) {
  set_time_limit(120s)
  var rows = Set.of([others[0], marked, others[1]]).keys()
  var saved = Saved { chat: "Ann: soup", receipt: rows.map(it => Text(it.text)).join("\n") }
  decide(edit saved, :mark(line_reading(saved, marked.soup), :missing))
  for change in edits {
    match change {
      :add(row, at) => if row != marked { rows.insert(at % (rows.size + 1), row) }
      :remove(at) => if rows[at % rows.size] != marked { _ = rows.remove(at % rows.size) }
      :move(one, other) => rows.swap(one % rows.size, other % rows.size)
      :answer => decide(edit saved, :split_fees(not saved.answers.splits_fees_evenly))
      :reword(is_first) => saved.chat = if is_first {
        "Al: large soup\n{saved.chat}"
      } else {
        "Bo: combo"
      }
    }

    saved.receipt = rows.map(it => Text(it.text)).join("\n")
    expect missing(saved) == [marked.soup] and not topics_of(saved).has(:lost_mark)
  }
}

test "a mark on the tea in Ann's deal stays hers when more of the chat is pasted" {
  combo = "COMBO 12.00\n  PHO (9.00)\n  TEA (3.00)\n"
  var saved = Saved { chat: "Ann: combo", receipt: combo }
  decide(edit saved, :mark(line_reading(saved, "TEA 300"), :missing))
  (saved.chat, saved.receipt) = ("Bo: combo\nAnn: combo", combo + combo)
  expect owed(saved.lunch()) == ["Bo 1200", "Ann 900", "refund 300"]
}

test "a mark on Ann's soup stays hers when her order is reworded" {
  var saved = Saved { chat: "Ann: soup\nBo: soup", receipt: "2 WONTON SOUP 10.00" }
  mark_missing(edit saved, "Ann")
  saved.chat += "\nAnn: make that a wonton soup"
  expect owed(saved.lunch()) == ["Ann 0", "Bo 500", "refund 500"]
}

// Each guest has one of these, which they may ask for in either way.
table Meal | printed: Str                                 | wording: Str | rewording: Str | lost: Str {
  soup     | "WONTON SOUP 5.00\n"                         | "soup"       | "wonton soup"  | "WONTON SOUP"
  deal     | "COMBO A 9.00\n  PHO (8.00)\n  TEA (3.00)\n" | "combo"      | "combo A"      | "TEA"
}

type Seat = Int where 0 <= it <= 2
type Retelling = swap(Seat, Seat) | reword(Seat) | split_fees
type Retellings = List<Retelling> where it.size <= 6

test "however the chat is reordered or reworded, a mark stays with its person" (
  meal: Meal,
  victim: Seat,
  retellings: Retellings,
) {
  set_time_limit(120s)
  var guests = List.filled_by(3, at => Guest { name: "Guest{at}", order: meal.wording })
  var saved = Saved { chat: chat_of(guests), receipt: meal.printed.repeat(3) }
  lunch = saved.lunch()
  lost = lunch.entries.filter(entry => entry.item.name == meal.lost)[victim]
  decide(edit saved, :mark(lunch.target(lost), :missing))
  for retelling in retellings {
    match retelling {
      :swap(one, other) => guests.swap(one, other)
      :reword(seat) => guests[seat].order = meal.rewording
      :split_fees => decide(edit saved, :split_fees(true))
    }

    saved.chat = chat_of(guests)
    marked = saved.lunch().entries.filter(entry => entry.mark == :missing)
    expect marked.map(entry => entry.eaters) == [lost.eaters]
  }
}

data Guest { name: Text, order: Text }

fn chat_of(guests: [Guest]) -> Text { guests.map(it => "{it.name}: {it.order}").join("\n") }
