import ../rules/money
import ./helpers { Turn, owed, questions_of, shares_with_no_questions, topics_of }
import ./saved { Saved }

test "the shrimp goes to whoever asked for it, in every order of speaking" {
  said = ["Ann: pad thai with shrimp", "Bo: pad thai with tofu", "Cy: chicken pad thai"]
  printed = """
    1 PAD THAI 13.00
      CHICKEN
    1 PAD THAI 13.00
      TOFU
    1 PAD THAI 13.00
      + SHRIMP 4.00
    TOTAL 43.00
    """
  for order in [[0, 1, 2], [0, 2, 1], [1, 0, 2], [1, 2, 0], [2, 0, 1], [2, 1, 0]] {
    expect shares_with_no_questions(order.map(at => Text(said[at])).join("\n"), printed)
      == ["Ann 1700", "Bo 1300", "Cy 1300", "refund 0"]
  }
}

test "a size goes to whoever asked for it" {
  expect shares_with_no_questions(
    "Ann: large latte\nBo: small latte",
    "LATTE 4.00\n  SMALL\nLATTE 4.00\n  LARGE 1.50\nTOTAL 9.50",
  ) == ["Ann 550", "Bo 400", "refund 0"]
}

test "an extra goes to whoever asked for it" {
  expect shares_with_no_questions(
    "Sam: chicken bowl, extra guac\nNina: chicken bowl",
    "1 CHICKEN BOWL 10.95\n1 CHICKEN BOWL 10.95\n  EXTRA GUAC 2.95\nTOTAL 24.85",
  ) == ["Nina 1095", "Sam 1390", "refund 0"]
}

test "an option may follow its dish after a comma or an and" {
  printed = "BURGER 9.00\n  ADD BACON 2.00\nBURGER 9.00\n  ADD BACON 2.00\n  ADD CHEESE 1.00"
  for order in [
    "burger with bacon and cheese",
    "bacon burger, add cheese",
    "burger, bacon, cheese",
  ] {
    expect shares_with_no_questions("Ann: {order}\nBo: bacon burger", printed)
      == ["Ann 1200", "Bo 1100", "refund 0"]
  }
}

test "a topping on someone's other dish, or with a line of its own, isn't an option" {
  burgers = "BURGER 9.00\n  ADD EGG 2.00\nBURGER 9.00"
  for (order, line) in [("a salad with egg", "SALAD 5.00"), ("an egg", "EGG 1.00")] {
    saved = Saved { chat: "Ann: burger and {order}\nBo: burger", receipt: "{burgers}\n{line}" }
    expect topics_of(saved) == [:helping]
  }
}

type Phrasing = before | with_ | brackets | refusing | commas

table Filling | cents: Size {
  chicken     | 0
  tofu        | 50
  shrimp      | 400
}

data Order { filling: Filling?, is_large: Bool, has_egg: Bool }

fn Order.spoken(self, phrasing: Phrasing) -> Text {
  size = if @is_large { "large" } else { "" }
  filling = if @filling is some(it) { it.name } else { "" }
  match phrasing {
    :before => "{size} {filling} {if @has_egg { "egg" } else { "" }} ramen"
    :with_ => "{size} ramen with {filling}{if @has_egg { ", extra egg" } else { "" }}"
    :brackets => "ramen ({size} {filling} {if @has_egg { "egg" } else { "" }})"
    :commas => "ramen, {size}, {filling}{if @has_egg { " and an egg" } else { "" }}"
    :refusing => "{size} {filling} ramen {if @has_egg { "with" } else { "without" }} egg"
  }
}

fn Order.printed(self, base: Size) -> Text {
  var text = "RAMEN {money.plain(base)}\n"
  if @filling is some(it) {
    text.add("  + {it.name.upper_ascii()} {money.plain(it.cents)}\n")
  }

  if @is_large { text.add("  LG 2.00\n") }
  if @has_egg { text.add("  ADD EGG 1.00\n") }
  text
}

fn Order.cost(self) -> Int {
  size = if @is_large { 1200 } else { 1000 }
  size + (@filling.map(it => it.cents) else 0) + (if @has_egg { 100 } else { 0 })
}

data Diner { order: Order, phrasing: Phrasing, speaks: Turn }
type Diners = List<Diner> where 1 <= it.size <= 5

test "everyone pays for the options that they asked for, whenever they spoke" (diners: Diners) {
  seats = List.filled_by(diners.size, at => at)
  said = seats
    .sorted_by(at => diners[at].speaks)
    .map(at => "Guest{at}: {diners[at].order.spoken(diners[at].phrasing)}")
  printed = diners.map(diner => diner.order.printed(1000))
  expect shares_with_no_questions(said.join("\n"), printed.join(""))
    == seats.map(at => "Guest{at} {diners[at].order.cost()}") + ["refund 0"]
}

// What was rung up needn't be what was asked for, and may be dearer for no printed reason.
data Mixup { diner: Diner, rung_up: Order, is_dearer: Bool }
type Mixups = List<Mixup> where 2 <= it.size <= 4

test "no share depends on who spoke first, unless the page asks" (mixups: Mixups) {
  seats = List.filled_by(mixups.size, at => at)
  said = seats.map(at => "Guest{at}: {mixups[at].diner.order.spoken(mixups[at].diner.phrasing)}")
  printed = mixups.map(it => it.rung_up.printed(if it.is_dearer { 1300 } else { 1000 })).join("")
  saved = Saved { chat: said.join("\n"), receipt: printed }
  if not questions_of(saved).is_empty() { return }
  for order in [seats.reversed(), seats.sorted_by(at => mixups[at].diner.speaks)] {
    expect shares_with_no_questions(order.map(at => said[at]).join("\n"), printed)
      == owed(saved.lunch()).sorted()
  }
}
