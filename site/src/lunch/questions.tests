import ../rules/money
import ./decisions { Decision }
import ./example
import ./question { Topic }
import ./lunch { owed }
import ./saved { Saved }

pub data Session { said: Text, printed: Text, answers: Answers = Answers {} }

pub fn Session.saved(self) -> Saved { Saved { chat: @said, receipt: @printed, answers: @answers } }

pub fn Session.lunch(self) -> Lunch { @saved().lunch() }

pub fn Session.questions(self) -> List<Question> {
  open_questions(@lunch(), @saved().answers_now())
}

pub fn Session.topics(self) -> List<Topic> { @questions().map(question => question.topic) }

pub fn Session.labels(self) -> List<Text> {
  @questions().flat_map(question => question.choices).map(it => it.label)
}

pub fn Session.decide(edit self, decision: Decision) {
  var saved = @saved()
  saved.decide(decision, @lunch())
  @answers = saved.answers
}

pub fn Session.choose(edit self, label: Str) {
  choices = @questions().flat_map(question => question.choices)
  found = choices.first_where(it => it.label == label) else panic("no question offers {label}")
  :decide(decision) = found.outcome else panic("{label} decides nothing")
  @decide(decision)
}

// Marks the first of someone's lines, as its button on the receipt does.
pub fn Session.mark_missing(edit self, person: Str) {
  lunch = @lunch()
  entry = lunch.entries.first_where(it => it.eaters.has(person)) else panic("{person} has no line")
  @decide(:mark(lunch.target(entry), :missing))
}

// Types a price for the first part of this name, or for a later one.
pub fn Session.price(edit self, name: Str, cents: money.Cents?, skipping: Size = 0) {
  item = @lunch().entries.filter(entry => entry.item.name == name)[skipping].item
  @decide(:price(item.to_price(), cents))
}

fn Session.fill(edit self, amount: money.Cents) {
  blanks = @questions().filter_map(question => question.blank)
  @decide(blanks[0].filled(amount))
}

test "the example has five questions, and answering them leaves none" {
  var session = Session { said: example.chat, printed: example.receipt }
  expect session.topics() == [:complaint, :guess, :unlisted, :leftover, :price]
  for label in ["WONTON SP never arrived", "Same dish", "Never charged", "Everyone"] {
    session.choose(label)
  }

  session.fill(500)
  expect session.topics() == []
}

test "a complaint marks the complainer's dish, and not someone else's of the same name" {
  var session = Session {
    said: "Ann: soup\nBo: soup, tea\nBo: soup is missing",
    printed: "2 SOUP 10.00\nTEA 3.00",
  }

  session.choose("SOUP never arrived")
  expect owed(session.lunch()) == ["Ann 500", "Bo 300", "refund 500"]

  // The mark stays with Bo, even if Ann's order is taken out of the chat.
  session.said = "Bo: soup, tea"
  expect session.lunch().entries.map(entry => (entry.eaters.size, entry.mark is none))
    == [(0, true), (1, false), (1, true)]
}

test "a complaint about two dishes stays open until both are settled" {
  var session = Session {
    said: "Ann: pho, soup, tea\nAnn: my soup and tea never came",
    printed: "PHO 9.00\nSOUP 5.00\nTEA 3.00",
  }

  for label in ["SOUP never arrived", "TEA never arrived"] { session.choose(label) }
  expect owed(session.lunch()) == ["Ann 900", "refund 800"] and session.topics() == []
}

test "a deal that never arrived can't be opened up, which would lose its mark" {
  var session = Session {
    said: "Ann: burger\nBo: fries\nAnn: my burger is missing",
    printed: "BURGER COMBO 12.00",
  }

  session.choose("BURGER COMBO never arrived")
  expect session.questions().flat_map(it => it.choices).map(it => it.label) == ["Never charged"]
}

test "a complaint about something that was never charged blames nothing else" {
  session = Session { said: "Ann: soup, tea\nAnn: soup never came", printed: "TEA 3.00" }
  expect session.topics() == [:unlisted]
}

test "a substitute's extra cost is claimed back" {
  var session = Session { said: "Ann: udon", printed: "RAMEN 13.00" }
  session.choose("Got RAMEN instead")
  expect session.topics() == [:substitute]
  session.fill(1100)
  expect owed(session.lunch()) == ["Ann 1100", "refund 200"] and session.topics() == []
}

test "a dish under another name needn't stay a substitute" {
  var session = Session { said: "Ann: drunken noodles", printed: "PAD KEE MAO 13.00" }
  for label in ["Got PAD KEE MAO instead", "It's really the same dish"] { session.choose(label) }
  expect session.lunch().entries.map(entry => (entry.eaters.size, entry.mark is none))
    == [(1, true)]
  expect session.topics() == []
}

test "turning down a guess leaves a request and a leftover" {
  var session = Session { said: "Ann: tofu banh mi", printed: "PORK BANH MI 9.00" }
  session.choose("Not theirs")
  expect session.topics() == [:unlisted, :leftover]
}

test "a request can turn out to be part of a deal that lists nothing" {
  var session = Session { said: "Ann: burger\nBo: fries\nCy: coke", printed: "BURGER COMBO 12.00" }
  for _ in 0..2 { session.choose("Part of BURGER COMBO") }
  for price in [1000, 300, 200] { session.fill(price) }
  expect owed(session.lunch()) == ["Ann 800", "Bo 240", "Cy 160", "refund 0"]
  expect session.topics() == []
}

test "a deal that's all one person's needs no prices" {
  expect Session { said: "Ann: combo A", printed: "COMBO A 12.00\n  PHO\n  TEA" }.topics() == []
}

test "an open invitation, an offer and a wrong total are each asked about once" {
  var session = Session {
    said: "Ann: wings to share\nBo: coke",
    printed: "WINGS 8.00\nCOKE 2.00\nDEAL -1.00\nTOTAL 9.50",
  }

  expect session.topics() == [:gap, :sharers, :offer]
  for label in ["Claim it back", "Just Ann", "Yes"] { session.choose(label) }
  expect owed(session.lunch()) == ["Ann 720", "Bo 180", "refund 50"] and session.topics() == []
}

type Pick = Int where 0 <= it <= 12

test "whatever is chosen, the example's questions run out" (picks: [Pick; 8]) {
  var session = Session { said: example.chat, printed: example.receipt }
  for turn in 0..20 {
    question = copy (session.questions().first() else break)
    offered = question.choices.filter(it => it.outcome is :decide(_))
    :decide(decision) =
      offered[picks[turn % 8] % offered.size].outcome else panic("it was filtered")
    session.decide(decision)
  }

  expect session.topics() == []
}

test "a leftover can leave out someone who didn't order" {
  var session = Session {
    said: "Ann: pho\nBo: brought my own\nCy: tea",
    printed: "PHO 9.00\nTEA 3.00\nFLAN 4.00",
  }

  session.choose("Just those with another dish")
  expect owed(session.lunch()) == ["Ann 1100", "Bo 0", "Cy 500", "refund 0"]
}

test "no more is claimed back than was paid" {
  var session = Session { said: "Ann: pho", printed: "PHO 9.00\nPROMO 10.00" }
  session.choose("Claim it back")
  expect owed(session.lunch()) == ["Ann 0", "refund 0"]
}

fn with_two_dees(message: Str) -> Session {
  Session {
    said: "Dee Lee: pho\nDee Wu: tea\nAnn: {message}",
    printed: "PHO 9.00\nTEA 3.00\nWINGS 8.00",
  }
}

test "a dish that's shared with Dee Wu isn't charged to Dee Lee" {
  session = with_two_dees("wings to share with @Dee Wu")
  expect owed(session.lunch()) == ["Dee Lee 900", "Dee Wu 700", "Ann 400", "refund 0"]
  expect session.topics() == []
}

test "the page asks which Dee was meant" {
  var session = with_two_dees("wings for Dee")
  session.choose("Dee Wu")
  expect owed(session.lunch()) == ["Dee Lee 900", "Dee Wu 1100", "Ann 0", "refund 0"]
  expect session.topics() == []
}

test "a full name means that person, and a first name that two have is asked about" {
  message = each(
    "wings for NAME",
    "wings to share with NAME",
    "NAME and I will split the wings",
    "wings (splitting with NAME)",
    "wings for me and NAME",
    "same as NAME",
  )

  for tag in ["", "@"] {
    for (name, other) in [("Dee Lee", "Dee Wu"), ("Dee Wu", "Dee Lee"), ("Dee", "")] {
      var session = with_two_dees(message.replace("NAME", "{tag}{name}"))
      if message == "same as NAME" {
        session.printed =
          "PHO 9.00\nTEA 3.00\n{if name == "Dee Wu" { "TEA 3.00" } else { "PHO 9.00" }}"
      }

      eaters = session.lunch().entries[2].eaters
      expect (name, session.topics().is_empty()) == (name, name != "Dee")
      if name == "Dee" { continue }
      expect not eaters.has(other)
        and eaters.has(if message == "same as NAME" { "Ann" } else { name })
    }
  }
}

test "a second receipt is left out, and the page says so" {
  var session = Session {
    said: "Ann: pho\nBo: burger\nCy: latte",
    printed: "PHO 12.00\nBURGER 10.00\nTIP 4.40\nTOTAL 26.40\nBEAN CAFE\nLATTE 5.00\nTIP 1.00\nTOTAL 6.00",
  }

  expect session.lunch().ledger.total == 2640
  expect owed(session.lunch()) == ["Ann 1440", "Bo 1200", "Cy 0", "refund 0"]
  expect session.questions()[0].text
    == "Food after the total was left out, starting with LATTE. A lunch has one receipt."
  for label in ["Leave it out", "Never charged"] { session.choose(label) }
  expect session.topics() == []
}

test "a pizza for three is asked about, and everyone pays for it" {
  var session = Session {
    said: "Ann: pizza {each("for everyone", "to share")}\nBo: yes please\nCy: count me in",
    printed: "PIZZA 30.00\nTOTAL 30.00",
  }

  expect session.labels() == ["Everyone", "Just Ann", "A few people…"]
  session.choose("Everyone")
  expect owed(session.lunch()) == ["Ann 1000", "Bo 1000", "Cy 1000", "refund 0"]
  expect session.topics() == []
}

const with_nachos = "BURGER 10.00\nNACHOS 9.00\nPHO 12.00\nTEA 3.00\nTOTAL 34.00"

// Returns false if no question about that dish offers this.
fn Session.answer(edit self, dish: Str, label: Str) -> Bool {
  asked = @questions().filter(question => question.item == "{dish}#1").flat_map(it => it.choices)
  some(:decide(decision)) = asked.first_where(it => it.label == label)?.outcome else return false
  @decide(decision)
  true
}

test "everyone has some of a leftover, whether or not their own dish is known yet" {
  var session = Session { said: "Ann: burger\nBo: the usual\nCy: tea", printed: with_nachos }
  var given = [("NACHOS", "Everyone"), ("PHO", "Bo")]
  if each(false, true) { given.reverse() }
  for (dish, label) in given { expect session.answer(dish, label) }
  expect owed(session.lunch()) == ["Ann 1300", "Bo 1500", "Cy 600", "refund 0"]
}

test "just those with another dish are offered, while only some have one" {
  start = Session { said: "Ann: burger\nBo: the usual\nCy: tea", printed: with_nachos }
  var early = copy start, late = copy start
  expect early.answer("NACHOS", "Just those with another dish") and early.answer("PHO", "Bo")
  expect owed(early.lunch()) == ["Ann 1450", "Bo 1200", "Cy 750", "refund 0"]
  expect late.answer("PHO", "Bo") and not late.answer("NACHOS", "Just those with another dish")
}

test "a dish for everyone needs no question if they all have another" {
  session = Session {
    said: "Ann: burger, and nachos for everyone\nBo: pho\nCy: tea",
    printed: with_nachos,
  }

  expect owed(session.lunch()) == ["Ann 1300", "Bo 1500", "Cy 600", "refund 0"]
  expect session.topics() == []
}

// Someone's dish may be in the chat, be a leftover that the payer gives them, or never be charged.
type Appetite = orders | has_the_usual | goes_without | only_talks

table Offering  | words: Str {
  for_everyone  | ", nachos for everyone"
  for_the_table | ", nachos for the table"
  to_share      | ", nachos to share"
  unsaid        | ""
}

test "whatever else people had, and whenever it's answered, everyone means the whole chat" (
  appetites: [Appetite; 3],
  offering: Offering,
  turn: Pick,
) {
  set_time_limit(120s)
  (people, dishes) = (["Ann", "Bo", "Cy"], ["PHO", "TEA", "WRAP"])
  var session = Session { said: "", printed: "NACHOS 9.00" }
  for at, appetite in appetites {
    order = if appetite is :orders | :goes_without { dishes[at] } else { "ok" }
    session.said.add("{people[at]}: {order}{if at == 0 { offering.words } else { "" }}\n")
    if appetite is :orders | :has_the_usual { session.printed.add("\n{dishes[at]} 5.00") }
  }

  for at, appetite in appetites {
    if at == turn % 4 { _ = session.answer("NACHOS", "Everyone") }
    if appetite == :has_the_usual { expect session.answer(dishes[at], people[at]) }
  }

  is_asked = session.answer("NACHOS", "Everyone")
  expect session.lunch().entries[0].eaters == ["Ann", "Bo", "Cy"]
  if turn % 4 == 3 and offering is :for_everyone | :for_the_table {
    expect is_asked == appetites[1..].any(it => it is :goes_without | :only_talks)
  }
}

test "whoever offered a dish is among those who are likely to have had it" {
  var session = Session {
    said: "Ann: pizza for everyone\nBo: yes please\nCy: a coke",
    printed: "PIZZA 30.00\nCOKE 2.00",
  }

  session.choose("Just Ann and those with another dish")
  expect owed(session.lunch()) == ["Ann 1500", "Bo 0", "Cy 1700", "refund 0"]
}

test "one dish for everyone doesn't answer for another" {
  session = Session {
    said: "Ann: pizza for everyone, wings for everyone\nBo: a lemonade",
    printed: "PIZZA 30.00\nWINGS 8.00",
  }

  expect session.topics() == [:unlisted, :sharers, :sharers]
}

test "the page asks whether the bacon came, if its burger didn't" {
  (answer, shares) = each(
    ("No, it never arrived", ["Ann 900", "Bo 0", "refund 1200"]),
    ("Yes, it came", ["Ann 900", "Bo 200", "refund 1000"]),
  )

  var session = Session {
    said: "Ann: salad\nBo: burger with bacon",
    printed: "SALAD 9.00\nBURGER 10.00\n  BACON 2.00\nTOTAL 21.00",
  }

  expect session.topics() == []
  session.mark_missing("Bo")
  expect session.questions().map(question => question.text)
    == ["BURGER never arrived, and BACON ($2.00) is printed under it. Did BACON come?"]
  session.choose(answer)
  expect owed(session.lunch()) == shares.map(it => Text(it)) and session.topics() == []
}

test "someone else's line under a missing dish isn't asked about" {
  var session = Session {
    said: "Ann: salad\nBo: burger\nCy: fries",
    printed: "SALAD 9.00\nBURGER 10.00\n  FRIES 3.00\nTOTAL 22.00",
  }

  session.mark_missing("Bo")
  expect owed(session.lunch()) == ["Ann 900", "Bo 0", "Cy 300", "refund 1000"]
  expect session.topics() == []
}

// Whose order a row under Bo's burger is in. An option is part of the burger's price.
type Topping = his | hers | nobodys | option
type Toppings = List<Topping> where it.size <= 3

// What's printed above the toppings, and how they're indented.
table Setting  | above: Str                     | indent: Str {
  plain        | "BURGER 10.00"                 | "  "
  bullets      | "BURGER 10.00"                 | "- "
  indented     | "  BURGER 10.00"               | "      "
  after_a_void | "SOUP 5.00\nBURGER 10.00"      | "  "
  in_a_deal    | "COMBO 9.00\n  BURGER (10.00)" | "    "
}

test "if nothing under a missing dish came, its eater pays for none of it, and others as before" (
  toppings: Toppings,
  setting: Setting,
) {
  set_time_limit(120s)
  var session = Session { said: "Bo: burger\nBo: tea", printed: "{setting.above}\n" }
  for at, topping in toppings {
    name = ["BACON", "FRIES", "EGG"][at]
    if topping is :his | :hers {
      session.said.add("\n{if topping == :his { "Bo" } else { "Cy" }}: {name}")
    }

    price = if setting == :in_a_deal and topping != :option { "(2.00)" } else { "2.00" }
    session.printed.add(
      "{setting.indent}{if topping == :option { "ADD SAUCE" } else { name }} {price}\n"
    )
  }

  // Neither the tea nor what's under that is under the burger.
  session.printed.add(
    "TEA 3.00\n  FLAN 4.00\n{if setting == :after_a_void { "VOID SOUP -5.00" } else { "" }}"
  )
  session.mark_missing("Bo")
  while session.labels().has("No, it never arrived") { session.choose("No, it never arrived") }
  for entry in session.lunch().entries {
    has_come = entry.item.name is "TEA" | "FLAN" or entry.eaters == ["Cy"]
    expect (entry.item.name, entry.mark is none) == (entry.item.name, has_come)
  }
}

test "only the bacon on the missing one of two burgers is asked about" {
  var session = Session {
    said: "Ann: burger with bacon\nBo: burger with bacon",
    printed: "2 BURGER 20.00\n  2 BACON 4.00",
  }

  person = each("Ann", "Bo")
  session.mark_missing(person)
  session.choose("No, it never arrived")
  expect session.lunch().ledger.share_of(person).total() == 0 and session.topics() == []
}

test "a deal's other parts aren't under its main dish" {
  var session = Session { said: "Bo: burger combo", printed: "BURGER COMBO 9.00\n  FRIES (3.00)" }
  session.mark_missing("Bo")
  expect not session.topics().has(:topping)
}
