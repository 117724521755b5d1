import ./answers { Answers }
import ./helpers {
  basket_of, mark_missing, owed, priced, shares_with_no_questions, topics_of, type_price,
}
import ./saved { Saved }

test "two of a deal have two of each part" {
  for receipt in ["2 COMBO 20.00\n  PHO\n  TEA", "2 COMBO 20.00\n  2 PHO\n  2 TEA"] {
    expect basket_of(receipt).items.map(item => item.name) == ["PHO", "PHO", "TEA", "TEA"]
  }
}

test "a deal's name is one of its parts only if someone asked for that" {
  names = basket_of("BIG MAC MEAL 9.00\n  FRIES\nSAIGON DEAL 9.00\n  PHO", "Ann: a big mac meal")
  expect names.items.map(item => item.name) == ["BIG MAC", "FRIES", "PHO"]
}

fn two_combos(parts: Str) -> Saved {
  Saved {
    chat: "Ann: burger combo\nBo: burger combo",
    receipt: "2 BURGER COMBO 24.00\n  {parts.replace("/", "\n  ")}\nTOTAL 24.00",
  }
}

fn dishes_of(saved: Saved, person: Str) -> Text {
  saved.lunch().entries.filter(it => it.eaters.has(person)).map(it => it.item.name).join(" ")
}

test "two combos on one line have a burger each" {
  (parts, dishes) = each(
    ("2 FRIES/2 COKE", "BURGER FRIES COKE"),
    ("FRIES/COKE/COOKIE", "BURGER FRIES COKE COOKIE"),
    ("FRIES/COKE", "BURGER FRIES COKE"),
    ("1 FRIES/1 COKE", "BURGER FRIES COKE"),
  )

  saved = two_combos(parts)
  expect ["Ann", "Bo"].map(person => dishes_of(saved, person)) == [dishes, dishes]
  expect owed(saved.lunch()) == ["Ann 1200", "Bo 1200", "refund 0"]
  expect topics_of(saved).all(topic => topic == :price)
}

test "one of two combos' burgers can be claimed back" {
  var saved = two_combos("2 FRIES/2 COKE")
  for (name, price) in [("BURGER", 900), ("FRIES", 400), ("COKE", 200)] {
    type_price(edit saved, name, price)
  }

  mark_missing(edit saved, "Bo")
  expect owed(saved.lunch()) == ["Ann 1200", "Bo 480", "refund 720"] and topics_of(saved) == []
}

test "a line whose name gives no dish still has each of a few parts for each deal" {
  saved = Saved {
    chat: "Ann: pad thai\nBo: green curry",
    receipt: "2 LUNCH SPECIAL 20.00\n  1 PAD THAI\n  1 GREEN CURRY\nTOTAL 20.00",
  }

  expect saved.lunch().entries.map(it => it.item.name)
    == ["PAD THAI", "PAD THAI", "GREEN CURRY", "GREEN CURRY"]
  expect topics_of(saved).count(topic => topic == :leftover) == 2
}

type Deals = Int where 1 <= it <= 4
type Sides = List<Deals?> where 1 <= it.size <= 6

// How a till may list the dish that's in the deal's name.
type Main = unlisted | once | counted_once | counted | for_each

test "however a line of deals lists its parts, it has its main dish once for each deal" (
  deals: Deals,
  sides: Sides,
  main: Main,
  has_counts: Bool,
) {
  names = ["FRIES", "COKE", "COOKIE", "SLAW", "FLAN", "TEA"]
  rows = List.filled_by(sides.size, at => {
    if has_counts and sides[at] is some(count) {
      "  {count} {names[at]}\n"
    } else {
      "  {names[at]}\n"
    }
  })

  printed = "{deals} BURGER COMBO 48.00\n{rows.join("")}" + match main {
    :unlisted => ""
    :once => "  BURGER"
    :counted_once => "  1 BURGER"
    :counted => "  {deals} BURGER"
    :for_each => "  BURGER\n".repeat(deals)
  }

  items = basket_of(printed, said: "Ann: burger combo").items
  expect (printed, items.count(it => it.name == "BURGER")) == (printed, deals)
  if main != :unlisted { return }

  // A short list of single parts is one deal's, and so is an uncounted one that won't go round.
  counts = sides.map(side => if has_counts { side } else { none })
  is_one_deals = (counts.all(it => (it else 1) == 1) and sides.size + 1 < 2 * deals)
    or (counts.all(it => it is none) and sides.size % deals != 0)
  for at, count in counts {
    expect (printed, items.count(it => it.name == names[at]))
      == (printed, if is_one_deals { deals } else { count else 1 })
  }
}

test "two people who each ask for a deal on one line get one each" {
  expect shares_with_no_questions(
    "Bo: burger combo\nAnn: burger combo with bacon",
    "2 COMBO 24.00\n  2 BURGER (18.00)\n    1 ADD BACON 2.00\n  2 FRIES (6.00)",
  ) == ["Ann 1400", "Bo 1200", "refund 0"]
}

test "however many ask for a deal on one line, each pays for one" {
  (size, wording) = (each(2..6), each("combo", "the burger combo", "combo with fries"))
  printed =
    "{size} COMBO {size * 12}.00\n  {size} BURGER ({size * 9}.00)\n  {size} FRIES ({size * 3}.00)"
  expect shares_with_no_questions(
    List.filled_by(size, at => "Guest{at}: {wording}").join("\n"),
    printed,
  ) == List.filled_by(size, at => "Guest{at} 1200") + ["refund 0"]
}

test "the payer can say what was in a deal that lists nothing" {
  var answers = Answers {}
  answers.parts["BURGER COMBO#1"] = ["fries"]
  basket = basket_of("BURGER COMBO 9.00", "Ann: burger\nBo: fries", answers: answers)
  expect priced(basket) == ["BURGER 450 guessed", "fries 450 guessed"]
}
