// Asks who had a line that nobody asked for, that was offered round, or that was for one of two
// people with the same first name.
import ../lunch/answers { Answers }
import ../lunch/decisions { Target }
import ../lunch/lunch { Entry, Lunch }
import ../reading/chat { Request }
import ../reading/names { namesakes_in }
import ../rules/charges { Person }
import ./question { Choice, Question, choice, with_price }

pub fn about_leftover(lunch: Lunch, entry: Entry, answers: Answers) -> Question? {
  proved require lunch.entries.has(entry)

  (item, target) = (entry.item, lunch.target(entry))
  if not entry.is_leftover() or (item.price == 0 and item.source != :guessed) { return none }
  var choices = lunch.people.map(person => choice(person, :share(target, [person])))
  choices.append(ways_to_share(lunch, target, lunch.with_another_dish(entry, answers), none))
  choices.push(choice("Nobody, claim it back", :mark(target, :unordered)))

  if lunch.bundle_of(entry) is some(deal) and lunch.lists_parts(entry) {
    choices.push(choice("{deal.name} is one dish", :call_one_dish(deal.key, true)))
  }

  Question {
    id: "leftover/{item.key}",
    topic: :leftover,
    text: "Nobody asked for {with_price(lunch, item)}. Who had it?",
    choices,
    item: item.key,
  }
}

pub fn about_eaters(lunch: Lunch, entry: Entry, answers: Answers) -> Question? {
  proved require lunch.entries.has(entry)

  request = try lunch.request_for(entry)
  if answers.eaters.has(entry.item.key) or entry.is_claimed_back() { return none }

  // An answer would also settle which line was the shared one, so that's asked first.
  if entry.is_toss_up() { return none }

  match request.company {
    :whoever | :everyone => about_sharers(lunch, request, entry, answers)
    :named(_) => about_namesakes(request, entry, lunch.target(entry))
  }
}

// Someone with no other dish may be eating only this one, or may have brought their own lunch.
fn about_sharers(lunch: Lunch, request: Request, entry: Entry, answers: Answers) -> Question? {
  proved require lunch.entries.has(entry)

  (speaker, fed) = (request.speaker, lunch.with_another_dish(entry, answers))
  if request.company == :everyone and are_all_likely(lunch, fed, speaker) { return none }

  Question {
    id: "sharers/{entry.item.key}",
    topic: :sharers,
    text: if request.company == :everyone {
      "{speaker} asked for “{request.dish}” for everyone. Who had some?"
    } else {
      "{speaker} offered to share “{request.dish}”. Who had some?"
    },
    choices: ways_to_share(lunch, lunch.target(entry), fed, speaker),
    item: entry.item.key,
  }
}

// `fed` has the people with another dish. They're likely to have had some of this one, and so is
// its `offerer`, though a leftover has none.
fn ways_to_share(lunch: Lunch, target: Target, fed: [Person], offerer: Person?) -> List<Choice> {
  var choices: List<Choice> = [choice("Everyone", :share(target, lunch.everyone()))]
  if fed.any(person => person != offerer) and not are_all_likely(lunch, fed, offerer) {
    likely = lunch.people.filter(person => person == offerer or fed.has(person))
    who = if offerer is some(name) and not fed.has(name) { "{name} and those" } else { "those" }
    choices.push(choice("Just {who} with another dish", :share(target, likely)))
  }

  if offerer is some(name) { choices.push(choice("Just {name}", :share(target, [name]))) }
  choices + [Choice { label: "A few people…", outcome: :open_item(target.item) }]
}

fn are_all_likely(lunch: Lunch, fed: [Person], offerer: Person?) -> Bool {
  lunch.everyone().all(person => person == offerer or fed.has(person))
}

// "For Dee" is for every Dee, until the payer says which.
fn about_namesakes(request: Request, entry: Entry, target: Target) -> Question? {
  namesakes = namesakes_in(entry.eaters.filter(person => person != request.speaker))
  if namesakes.is_empty() { return none }

  others = entry.eaters.filter(person => not namesakes.has(person))
  Question {
    id: "namesakes/{entry.item.key}",
    topic: :namesakes,
    text: "{request.speaker} asked for “{request.dish}”. Did they mean {namesakes.join(" or ")}?",
    choices: namesakes.map(person => choice(person, :share(target, others + [person])))
      + [choice(namesakes.join(" and "), :share(target, entry.eaters))],
    item: entry.item.key,
  }
}
