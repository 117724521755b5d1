// What the page still needs to ask the payer.
import ../reading/chat { Request, namesakes_in }
import ../reading/likeness
import ../reading/rows { is_indented }
import ../reading/words { has_any, mentions_deal }
import ./answers { Answers }
import ./complaints { about_complaint }
import ./decisions { Target }
import ./items { Item }
import ./keys { Key, Settled }
import ./lost_answers { about_lost_answers }
import ./lunch { Entry, Lunch }
import ./name_questions { about_people }
import ./price_questions {
  about_gap, about_helpings, about_left_out, about_offer, about_overcharge, about_price,
  about_refunds,
}
import ./question { Choice, Question, choice }

// More likely substitutes than this would crowd a question.
const most_substitutes = 4

pub fn open_questions(lunch: Lunch, answers: Answers) -> List<Question> {
  var asked = List<Question?>()
  asked.push(about_left_out(lunch))
  asked.push(about_refunds(lunch))
  asked.push(about_gap(lunch, answers))
  for question in about_people(lunch, answers) { asked.push(question) }
  for question in about_lost_answers(lunch, answers) { asked.push(question) }
  for question in about_helpings(lunch) { asked.push(question) }
  for complaint in lunch.chat.complaints { asked.push(about_complaint(lunch, complaint, answers)) }
  for at in 0..lunch.entries.size {
    for question in about_toppings(lunch, at) { asked.push(question) }
  }

  for entry in lunch.entries {
    asked.push(about_guess(lunch, entry) else about_substitute(lunch, entry))
  }

  for at in 0..lunch.chat.requests.size { asked.push(about_unlisted(lunch, at)) }
  for entry in lunch.entries {
    asked.push(about_leftover(lunch, entry, answers) else about_eaters(lunch, entry, answers))
  }

  for at in 0..lunch.deals.size { asked.push(about_offer(lunch, at, answers)) }
  for entry in lunch.entries { asked.push(about_price(lunch, entry)) }
  for at in 0..lunch.deals.size { asked.push(about_overcharge(lunch, at)) }

  var seen = Set.of(answers.settled)
  asked.filter_map(question => question).filter(question => seen.add(question.id))
}

// A priced line under a dish that never arrived may be its topping, or a dish that came by itself.
fn about_toppings(lunch: Lunch, position: Size) -> List<Question> {
  require position < lunch.entries.size

  dish = lunch.entries[position]
  if dish.mark != :missing { return [] }
  var asked = List<Question>()
  for entry in lunch.entries[position + 1..] {
    item = entry.item
    if item.purchase == dish.item.purchase and item.name == dish.item.name { continue }
    if not is_indented(item.indent, dish.item.indent) { break }
    is_anothers = not entry.eaters.is_empty() and not has_any(entry.eaters, dish.eaters)
    if is_anothers or item.price == 0 or entry.mark is not none { continue }

    settled = Settled.came(item.key)
    asked.push(Question {
      id: settled.id(),
      topic: :topping,
      text: "{dish.item.name} never arrived, and {with_price(lunch, item)} is printed under it. Did {item.name} come?",
      choices: [
        choice("Yes, it came", :settle(settled)),
        choice("No, it never arrived", :mark(lunch.target(entry), :missing)),
      ],
      item: item.key,
    })
  }

  asked
}

fn with_price(lunch: Lunch, item: Item) -> Text {
  if item.source == :guessed { item.name } else { "{item.name} ({lunch.show(item.price)})" }
}

fn about_guess(lunch: Lunch, entry: Entry) -> Question? {
  proved require lunch.entries.has(entry)

  pair = try entry.pair
  if pair.basis != :guess { return none }
  (request, key, item) =
    (lunch.chat.requests[pair.request], lunch.request_keys[pair.request], entry.item)
  Question {
    id: "guess/{item.key}",
    topic: :guess,
    text: "{request.speaker} asked for “{request.dish}”. The nearest line is {item.name}.",
    choices: [
      choice("Same dish", :pair(key, item.key, none)),
      choice("It was a substitute", :pair(key, item.key, :substitute(none))),
      choice("Not theirs", :unpair(key)),
    ],
    item: item.key,
  }
}

fn about_substitute(lunch: Lunch, entry: Entry) -> Question? {
  proved require lunch.entries.has(entry)

  if entry.mark != :substitute(none) { return none }
  (settled, item) = (Settled.substitute(entry.item.key), entry.item)
  wanted = if lunch.request_for(entry) is some(request) {
    "“{request.dish}”"
  } else {
    "the right dish"
  }

  Question {
    id: settled.id(),
    topic: :substitute,
    text: "{item.name} costs {lunch.show(item.price)}. If {wanted} costs less, give its price and the difference is claimed back.",
    choices: [
      choice("Keep the receipt's price", :settle(settled)),
      choice("It's really the same dish", :mark(lunch.target(entry), none)),
    ],
    blank: :limit(lunch.target(entry)),
    item: item.key,
  }
}

fn about_unlisted(lunch: Lunch, position: Size) -> Question? {
  require position < lunch.chat.requests.size

  (request, key) = (lunch.chat.requests[position], lunch.request_keys[position])
  if request.is_optional or lunch.is_paired(position) { return none }

  settled = Settled.never_charged(key)
  leftovers = lunch.entries.filter(entry => entry.is_leftover()).map(entry => entry.item)
  likely = leftovers.sorted_by(item => -likeness.compare(request.dish, item.name).score)
  substitutes = likely.first_items(most_substitutes).map(item => {
    choice("Got {item.name} instead", :pair(key, item.key, :substitute(none)))
  })

  deals = unlisted_deals(lunch)
    .map(((deal, name)) => choice("Part of {name}", :add_part(deal, key, request.dish)))
  Question {
    id: settled.id(),
    topic: :unlisted,
    text: "{request.speaker} asked for “{request.dish}”, but no line matches it.",
    choices: [choice("Never charged", :settle(settled))] + substitutes + deals,
  }
}

// The key and the name of each deal whose parts the receipt doesn't list.
fn unlisted_deals(lunch: Lunch) -> List<(Key, Text)> {
  found = lunch.entries.filter_map(entry => {
    purchase = lunch.receipt.purchases[entry.item.purchase]
    if not purchase.parts.is_empty() or not mentions_deal(purchase.name) { return none }

    // Opening up a marked line would replace it with parts that have no mark.
    if entry.mark is not none and lunch.bundle_of(entry) is none { return none }
    key = lunch.bundle_of(entry)?.key else entry.item.key
    (key, copy purchase.name)
  })

  Set.of(found).keys()
}

fn about_leftover(lunch: Lunch, entry: Entry, answers: Answers) -> Question? {
  proved require lunch.entries.has(entry)

  (item, target) = (entry.item, lunch.target(entry))
  if not entry.is_leftover() or (item.price == 0 and item.source != :guessed) { return none }
  var choices = lunch.people.map(person => choice(person, :share(target, [person])))
  choices.push(choice("Everyone", :share(target, lunch.everyone())))
  fed = lunch.with_another_dish(entry, answers)
  if not fed.is_empty() and not lunch.everyone().all(person => fed.has(person)) {
    choices.push(choice("Just those with another dish", :share(target, fed)))
  }

  choices.push(Choice { label: "A few people…", outcome: :open_item(item.key) })
  choices.push(choice("Nobody, claim it back", :mark(target, :unordered)))

  if lunch.bundle_of(entry) is some(deal) and lunch.lists_parts(entry) {
    choices.push(choice("{deal.name} is one dish", :call_one_dish(deal.key, true)))
  }

  Question {
    id: "leftover/{item.key}",
    topic: :leftover,
    text: "Nobody asked for {with_price(lunch, item)}. Who had it?",
    choices,
    item: item.key,
  }
}

fn about_eaters(lunch: Lunch, entry: Entry, answers: Answers) -> Question? {
  proved require lunch.entries.has(entry)

  request = try lunch.request_for(entry)
  if answers.eaters.has(entry.item.key) or entry.is_claimed_back() { return none }

  // An answer would also settle which line was the shared one, so that's asked first.
  if entry.is_toss_up() { return none }

  match request.company {
    :whoever | :everyone => about_sharers(lunch, request, entry, answers)
    :named(_) => about_namesakes(request, entry, lunch.target(entry))
  }
}

// Someone with no other dish may be eating only this one, or may have brought their own lunch.
fn about_sharers(lunch: Lunch, request: Request, entry: Entry, answers: Answers) -> Question? {
  proved require lunch.entries.has(entry)

  (speaker, target, fed) =
    (request.speaker, lunch.target(entry), lunch.with_another_dish(entry, answers))
  likely = lunch.people.filter(person => person == speaker or fed.has(person))
  are_all_likely = lunch.everyone().all(person => likely.has(person))
  if are_all_likely and request.company == :everyone { return none }

  var choices: List<Choice> = [choice("Everyone", :share(target, lunch.everyone()))]
  if likely.size > 1 and not are_all_likely {
    who = if fed.has(speaker) { "those" } else { "{speaker} and those" }
    choices.push(choice("Just {who} with another dish", :share(target, likely)))
  }

  choices.push(choice("Just {speaker}", :share(target, [speaker])))
  choices.push(Choice { label: "A few people…", outcome: :open_item(entry.item.key) })
  Question {
    id: "sharers/{entry.item.key}",
    topic: :sharers,
    text: if request.company == :everyone {
      "{speaker} asked for “{request.dish}” for everyone. Who had some?"
    } else {
      "{speaker} offered to share “{request.dish}”. Who had some?"
    },
    choices,
    item: entry.item.key,
  }
}

// "For Dee" is for every Dee, until the payer says which.
fn about_namesakes(request: Request, entry: Entry, target: Target) -> Question? {
  namesakes = namesakes_in(entry.eaters.filter(person => person != request.speaker))
  if namesakes.is_empty() { return none }

  others = entry.eaters.filter(person => not namesakes.has(person))
  Question {
    id: "namesakes/{entry.item.key}",
    topic: :namesakes,
    text: "{request.speaker} asked for “{request.dish}”. Did they mean {namesakes.join(" or ")}?",
    choices: namesakes.map(person => choice(person, :share(target, others + [person])))
      + [choice(namesakes.join(" and "), :share(target, entry.eaters))],
    item: entry.item.key,
  }
}
