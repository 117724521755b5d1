// The questions about the receipt's figures.
import ./answers { Answers, GapAnswer }
import ./decisions { Decision }
import ./lunch { Entry, Lunch }
import ./question { Choice, Question, choice }

pub fn about_gap(lunch: Lunch, answers: Answers) -> Question? {
  amount = lunch.receipt.gap()
  if amount == 0 or answers.gap?.amount == amount { return none }
  accept = Decision.explain_gap(GapAnswer { amount, is_disputed: false })
  dispute = Decision.explain_gap(GapAnswer { amount, is_disputed: true })
  var choices: List<Choice> = [Choice { label: "Check what I pasted", outcome: :open_paste }]
  choices.push(
    choice(if amount > 0 { "Share it as a fee" } else { "Share it as a discount" }, accept)
  )
  if amount > 0 { choices.push(choice("Claim it back", dispute)) }

  direction = if amount > 0 { "more" } else { "less" }
  text =
    "The total is {lunch.show(amount.abs())} {direction} than the lines that were read add up to."
  Question { id: "gap", topic: :gap, text, choices }
}

pub fn about_offer(lunch: Lunch, position: Size, answers: Answers) -> Question? {
  deal = lunch.deals[position]
  :offer(offer) = deal.terms else return none
  if answers.members.has(deal.key) { return none }
  members = lunch.parts_of(position).map(entry => entry.item)
  guess = if members.is_empty() {
    "the whole order"
  } else {
    members.map(item => item.name).join(" + ")
  }

  Question {
    id: "offer/{deal.key}",
    topic: :offer,
    text: "{deal.name} saved {lunch.show(offer.saving)}. Was that on {guess}?",
    choices: [
      choice("Yes", :form_offer(deal.key, members.map(item => item.key))),
      Choice { label: "Choose the items…", outcome: :open_deal(deal.key) },
    ],
  }
}

// A part's own price changes nothing if the same people pay for the whole deal.
pub fn about_price(lunch: Lunch, entry: Entry) -> Question? {
  item = entry.item
  if item.source != :guessed { return none }
  deal = try item.deal
  parts = lunch.parts_of(deal)
  is_undivided = parts.all(part => part.eaters == entry.eaters and part.mark is none)
  if is_undivided or parts.all(part => part.is_claimed_back()) { return none }

  id = "price/{item.name}"
  Question {
    id,
    topic: :price,
    text: "What does {item.name} cost on its own? That decides how {lunch.deals[deal].name} is divided.",
    choices: [choice("Just estimate it", :settle(id))],
    blank: :separate_price(item.name),
    item: item.key,
  }
}
