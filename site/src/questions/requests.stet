// Asks what came of a request that has only a near line, a substitute or no line at all.
import ../lunch/keys { Key, Settled }
import ../lunch/lunch { Entry, Lunch }
import ../reading/likeness
import ../reading/words { mentions_deal }
import ./question { Question, choice }

// More likely substitutes than this would crowd a question.
const most_substitutes = 4

pub fn about_guess(lunch: Lunch, entry: Entry) -> Question? {
  proved require lunch.entries.has(entry)

  pair = try entry.pair
  if pair.basis != :guess { return none }
  (request, key, item) =
    (lunch.chat.requests[pair.request], lunch.request_keys[pair.request], entry.item)
  Question {
    id: "guess/{item.key}",
    topic: :guess,
    text: "{request.speaker} asked for “{request.dish}”. The nearest line is {item.name}.",
    choices: [
      choice("Same dish", :pair(key, item.key, none)),
      choice("It was a substitute", :pair(key, item.key, :substitute(none))),
      choice("Not theirs", :unpair(key)),
    ],
    item: item.key,
  }
}

pub fn about_substitute(lunch: Lunch, entry: Entry) -> Question? {
  proved require lunch.entries.has(entry)

  if entry.mark != :substitute(none) { return none }
  (settled, item) = (Settled.substitute(entry.item.key), entry.item)
  wanted = if lunch.request_for(entry) is some(request) {
    "“{request.dish}”"
  } else {
    "the right dish"
  }

  Question {
    id: settled.id(),
    topic: :substitute,
    text: "{item.name} costs {lunch.show(item.price)}. If {wanted} costs less, give its price and the difference is claimed back.",
    choices: [
      choice("Keep the receipt's price", :settle(settled)),
      choice("It's really the same dish", :mark(lunch.target(entry), none)),
    ],
    blank: :limit(lunch.target(entry)),
    item: item.key,
  }
}

pub fn about_unlisted(lunch: Lunch, position: Size) -> Question? {
  require position < lunch.chat.requests.size

  (request, key) = (lunch.chat.requests[position], lunch.request_keys[position])
  if request.is_optional or lunch.is_paired(position) { return none }

  settled = Settled.never_charged(key)
  leftovers = lunch.entries.filter(entry => entry.is_leftover()).map(entry => entry.item)
  likely = leftovers.sorted_by(item => -likeness.compare(request.dish, item.name).score)
  substitutes = likely.first_items(most_substitutes).map(item => {
    choice("Got {item.name} instead", :pair(key, item.key, :substitute(none)))
  })

  deals = unlisted_deals(lunch)
    .map(((deal, name)) => choice("Part of {name}", :add_part(deal, key, request.dish)))
  Question {
    id: settled.id(),
    topic: :unlisted,
    text: "{request.speaker} asked for “{request.dish}”, but no line matches it.",
    choices: [choice("Never charged", :settle(settled))] + substitutes + deals,
  }
}

// The key and the name of each deal whose parts the receipt doesn't list.
fn unlisted_deals(lunch: Lunch) -> List<(Key, Text)> {
  found = lunch.entries.filter_map(entry => {
    purchase = lunch.receipt.purchases[entry.item.purchase]
    if not purchase.parts.is_empty() or not mentions_deal(purchase.name) { return none }

    // Opening up a marked line would replace it with parts that have no mark.
    if entry.mark is not none and lunch.bundle_of(entry) is none { return none }
    key = lunch.bundle_of(entry)?.key else entry.item.key
    (key, copy purchase.name)
  })

  Set.of(found).keys()
}
