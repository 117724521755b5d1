// Asks which items formed an offer, what a deal's part costs, and about a deal that seems too dear.
import ../lunch/answers { Answers }
import ../lunch/keys { Settled }
import ../lunch/lunch { Entry, Lunch }
import ./question { Choice, Question, check_paste_or, choice }

pub fn about_offer(lunch: Lunch, position: Size, answers: Answers) -> Question? {
  require position < lunch.deals.size

  deal = lunch.deals[position]
  :offer(offer) = deal.terms else return none

  // It's asked again if one of the items that the payer chose has gone.
  if answers.members.get(deal.key) is some(chosen)
      and chosen.all(key => lunch.entries.any(entry => entry.item.key == key)) {
    return none
  }

  members = lunch.parts_of(position).map(entry => entry.item)
  guess = if members.is_empty() {
    "the whole order"
  } else {
    members.map(item => item.name).join(" + ")
  }

  Question {
    id: "offer/{deal.key}",
    topic: :offer,
    text: "{deal.name} saved {lunch.show(offer.saving)}. Was that on {guess}?",
    choices: [
      choice("Yes", :form_offer(deal.key, members.map(item => item.key))),
      Choice { label: "Choose the items…", outcome: :open_deal(deal.key) },
    ],
  }
}

// A deal that seems dearer than its parts may have had one that the till didn't list.
pub fn about_overcharge(lunch: Lunch, position: Size) -> Question? {
  require position < lunch.deals.size

  (deal, amount) = (lunch.deals[position], lunch.ledger.charges[position].overcharge())
  parts = lunch.parts_of(position)
  if amount == 0 or parts.all(part => part.is_claimed_back()) { return none }

  settled = Settled.overcharge(deal.key, amount)
  listed = parts.map(part => part.item.name).join(" + ")
  Question {
    id: settled.id(),
    topic: :overcharge,
    text: "{deal.name} costs {lunch.show(amount)} more than {listed} would separately. If there was more in it, add that under the deal.",
    choices: check_paste_or("Claim it back", :settle(settled)),
  }
}

// A part's own price changes nothing if the same people pay for the whole deal.
pub fn about_price(lunch: Lunch, entry: Entry) -> Question? {
  proved require lunch.entries.has(entry)

  item = entry.item
  if item.source != :guessed { return none }
  deal = try item.deal
  parts = lunch.parts_of(deal)
  is_undivided = parts.all(part => part.eaters == entry.eaters and part.mark is none)
  if is_undivided or parts.all(part => part.is_claimed_back()) { return none }

  // If the other parts leave nothing of the deal's price, an estimate would only call this free.
  (id, way_out) = if item.price > item.menu_price {
    settled = Settled.price(item.name)
    (settled.id(), choice("Just estimate it", :settle(settled)))
  } else {
    ("free/{item.name}", choice("Nothing, it's free", :price(item.to_price(), 0)))
  }

  which = if item.notes.is_empty() {
    ""
  } else {
    " It's the {item.name} with {item.notes.join(", ")}."
  }

  Question {
    id,
    topic: :price,
    text: "What does {item.name} cost on its own? That decides how {lunch.deals[deal].name} is divided.{which}",
    choices: [way_out],
    blank: :separate_price(item.to_price()),
    item: item.key,
  }
}
