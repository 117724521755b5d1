// The questions about the receipt's figures.
import ../reading/words { mentions_deal }
import ./answers { Answers, GapAnswer }
import ./decisions { Decision }
import ./helpings { party_of }
import ./keys { Settled }
import ./lunch { Entry, Lunch }
import ./question { Choice, Question, choice }

pub fn about_gap(lunch: Lunch, answers: Answers) -> Question? {
  amount = lunch.receipt.gap()
  if amount == 0 or answers.gap?.amount == amount { return none }
  accept = Decision.explain_gap(GapAnswer { amount, is_disputed: false })
  dispute = Decision.explain_gap(GapAnswer { amount, is_disputed: true })
  var choices: List<Choice> = [Choice { label: "Check what I pasted", outcome: :open_paste }]
  choices.push(
    choice(if amount > 0 { "Share it as a fee" } else { "Share it as a discount" }, accept)
  )
  if amount > 0 { choices.push(choice("Claim it back", dispute)) }

  direction = if amount > 0 { "more" } else { "less" }
  text =
    "The total is {lunch.show(amount.abs())} {direction} than the lines that were read add up to."
  Question { id: "gap", topic: :gap, text, choices }
}

pub fn about_left_out(lunch: Lunch) -> Question? {
  food = try lunch.receipt.left_out
  settled = Settled.left_out(food)
  Question {
    id: settled.id(),
    topic: :left_out,
    text: "Food after the total was left out, starting with {food}. A lunch has one receipt.",
    choices: check_or_leave_out(settled),
  }
}

pub fn about_refunds(lunch: Lunch) -> Question? {
  refunds = lunch.receipt.refunds
  if refunds.is_empty() { return none }
  (names, verb) = (refunds.join(" and "), if refunds.size == 1 { "was" } else { "were" })
  settled = Settled.refunds(names)
  Question {
    id: settled.id(),
    topic: :refund,
    text: "{names} {verb} left out, along with any total after it. If it was for a dish that never arrived, mark that dish.",
    choices: check_or_leave_out(settled),
  }
}

fn check_or_leave_out(settled: Settled) -> List<Choice> {
  [
    Choice { label: "Check what I pasted", outcome: :open_paste },
    choice("Leave it out", :settle(settled)),
  ]
}

// What the receipt calls an entry, and what it costs there. For someone who asked for a whole deal,
// that's the deal's line.
data Line { entry: Size, name: Text, price: Size, label: Text, details: List<Text> }

fn line_of(lunch: Lunch, position: Size) -> Line {
  require position < lunch.entries.size
  claim result.entry == position

  entry = lunch.entries[position]
  item = entry.item
  if lunch.request_for(entry) is some(request)
      and mentions_deal(request.dish)
      and item.deal is some(deal)
      and lunch.deals[deal].quantity == 1
      and lunch.deals[deal].price_of_one() is some(price) {
    details = lunch.parts_of(deal).flat_map(part => [part.item.name] + part.item.notes)
    return Line {
      entry: position,
      name: lunch.deals[deal].name,
      price,
      label: lunch.show(price),
      details,
    }
  }

  label = "{if item.source == :guessed { "≈" } else { "" }}{lunch.show(item.price)}"
  var details = item.notes + item.markdowns
  if entry.mark == :missing { details.push("never arrived") }
  Line { entry: position, name: item.name, price: item.price, label, details }
}

// LG COKE is asked about with COKE, as one of that dish's lines.
fn Line.filed_under(self, dish: Str) -> Line {
  if @name == dish { self } else { Line { ..self, name: dish, details: [@name] + @details } }
}

fn Line.described(self) -> Text {
  if @details.is_empty() { @label } else { "{@label} ({@details.join(", ")})" }
}

// Each dish has one question at a time, since an answer may settle its other lines too.
pub fn about_helpings(lunch: Lunch) -> List<Question> {
  all = List.filled_by(lunch.entries.size, at => line_of(lunch, at))
  var lines = List<Line>()
  for at, entry in lunch.entries {
    if not entry.is_toss_up() { continue }
    rivals = (entry.pair else continue).toss_up.map(rival => all[rival].name[..])
    plainest = rivals.min_by(name => (name.size, name)) else all[at].name
    lines.push(all[at].filed_under(plainest))
  }

  lines.sort_by(line => line.price)
  groups = lines.group_by(line => line.name)
  prove every line in lines { line.entry < lunch.entries.size }
  prove every _, alike in groups {
    every line in alike { lines.has(line) }
  }

  var asked = List<Question>()
  for _, alike in groups {
    if about_dearest(lunch, alike) is some(question) { asked.push(question) }
  }

  asked
}

fn about_dearest(lunch: Lunch, lines: [Line]) -> Question? {
  proved require every line in lines { line.entry < lunch.entries.size }

  dearest = try lines.last()
  entry = lunch.entries[dearest.entry]
  pair = try entry.pair

  // Someone who has the line already keeps it by the request that it has.
  var requests = Map<Text, Size>()
  for request in pair.contenders + pair.toss_up.filter_map(at => lunch.entries[at].pair?.request) {
    invariant every _, chosen in requests { chosen < lunch.request_keys.size }

    party = party_of(lunch.chat.requests[request])
    if request == pair.request or not requests.has(party) { requests[party] = request }
  }

  var offered = requests.map((party, request) => Offered {
    party,
    decision: :confirm(lunch.request_keys[request], entry.item.key),
  })

  if not pair.contenders.is_empty() { offered.sort_by(it => it.party[..]) }
  if pair.toss_up.is_empty() { return about_shortage(entry, dearest, offered) }
  prices = Set.of(lines.map(line => line.described())).keys().join(" or ")
  Question {
    id: "helping/{entry.item.key}",
    topic: :helping,
    text: "The chat doesn't say who had which {dearest.name}: {prices}. Who had the one at {dearest.described()}?",
    choices: offered.map(it => choice("{it.party} had the {dearest.label} one", it.decision)),
    item: entry.item.key,
  }
}

// Someone whose line it may be, and the decision that says so.
data Offered { party: Text, decision: Decision }

fn about_shortage(entry: Entry, line: Line, offered: [Offered]) -> Question {
  (who, had) = if entry.mark == :missing { ("Whose was", "was due") } else { ("Who had", "had") }
  Question {
    id: "shortage/{entry.item.key}",
    topic: :shortage,
    text: "{who} {line.name} at {line.described()}? The receipt has too few for everyone who asked.",
    choices: offered.map(it => choice("{it.party} {had} {line.name}", it.decision)),
    item: entry.item.key,
  }
}

pub fn about_offer(lunch: Lunch, position: Size, answers: Answers) -> Question? {
  require position < lunch.deals.size

  deal = lunch.deals[position]
  :offer(offer) = deal.terms else return none

  // It's asked again if one of the items that the payer chose has gone.
  if answers.members.get(deal.key) is some(chosen)
      and chosen.all(key => lunch.entries.any(entry => entry.item.key == key)) {
    return none
  }

  members = lunch.parts_of(position).map(entry => entry.item)
  guess = if members.is_empty() {
    "the whole order"
  } else {
    members.map(item => item.name).join(" + ")
  }

  Question {
    id: "offer/{deal.key}",
    topic: :offer,
    text: "{deal.name} saved {lunch.show(offer.saving)}. Was that on {guess}?",
    choices: [
      choice("Yes", :form_offer(deal.key, members.map(item => item.key))),
      Choice { label: "Choose the items…", outcome: :open_deal(deal.key) },
    ],
  }
}

// A deal that seems dearer than its parts may have had one that the till didn't list.
pub fn about_overcharge(lunch: Lunch, position: Size) -> Question? {
  require position < lunch.deals.size

  (deal, amount) = (lunch.deals[position], lunch.ledger.charges[position].overcharge())
  parts = lunch.parts_of(position)
  if amount == 0 or parts.all(part => part.is_claimed_back()) { return none }

  settled = Settled.overcharge(deal.key, amount)
  listed = parts.map(part => part.item.name).join(" + ")
  Question {
    id: settled.id(),
    topic: :overcharge,
    text: "{deal.name} costs {lunch.show(amount)} more than {listed} would separately. If there was more in it, add that under the deal.",
    choices: [
      Choice { label: "Check what I pasted", outcome: :open_paste },
      choice("Claim it back", :settle(settled)),
    ],
  }
}

// A part's own price changes nothing if the same people pay for the whole deal.
pub fn about_price(lunch: Lunch, entry: Entry) -> Question? {
  proved require lunch.entries.has(entry)

  item = entry.item
  if item.source != :guessed { return none }
  deal = try item.deal
  parts = lunch.parts_of(deal)
  is_undivided = parts.all(part => part.eaters == entry.eaters and part.mark is none)
  if is_undivided or parts.all(part => part.is_claimed_back()) { return none }

  // If the other parts leave nothing of the deal's price, an estimate would only call this free.
  (id, way_out) = if item.price > item.menu_price {
    settled = Settled.price(item.name)
    (settled.id(), choice("Just estimate it", :settle(settled)))
  } else {
    ("free/{item.name}", choice("Nothing, it's free", :price(item.to_price(), 0)))
  }

  which = if item.notes.is_empty() {
    ""
  } else {
    " It's the {item.name} with {item.notes.join(", ")}."
  }

  Question {
    id,
    topic: :price,
    text: "What does {item.name} cost on its own? That decides how {lunch.deals[deal].name} is divided.{which}",
    choices: [way_out],
    blank: :separate_price(item.to_price()),
    item: item.key,
  }
}
