// Asks about a total that doesn't add up, and says what was left out from under it.
import ../lunch/answers { Answers, GapAnswer }
import ../lunch/decisions { Decision }
import ../lunch/keys { Settled }
import ../lunch/lunch { Lunch }
import ./question { Question, check_paste_or, choice }

pub fn about_gap(lunch: Lunch, answers: Answers) -> Question? {
  amount = lunch.receipt.gap()
  if amount == 0 or answers.gap?.amount == amount { return none }
  accept = Decision.explain_gap(GapAnswer { amount, is_disputed: false })
  dispute = Decision.explain_gap(GapAnswer { amount, is_disputed: true })
  sharing = if amount > 0 { "Share it as a fee" } else { "Share it as a discount" }
  var choices = check_paste_or(sharing, accept)
  if amount > 0 { choices.push(choice("Claim it back", dispute)) }

  direction = if amount > 0 { "more" } else { "less" }
  text =
    "The total is {lunch.show(amount.abs())} {direction} than the lines that were read add up to."
  Question { id: "gap", topic: :gap, text, choices }
}

pub fn about_left_out(lunch: Lunch) -> Question? {
  food = try lunch.receipt.left_out
  settled = Settled.left_out(food)
  Question {
    id: settled.id(),
    topic: :left_out,
    text: "Food after the total was left out, starting with {food}. A lunch has one receipt.",
    choices: check_paste_or("Leave it out", :settle(settled)),
  }
}

pub fn about_refunds(lunch: Lunch) -> Question? {
  refunds = lunch.receipt.refunds
  if refunds.is_empty() { return none }
  (names, verb) = (refunds.join(" and "), if refunds.size == 1 { "was" } else { "were" })
  settled = Settled.refunds(names)
  Question {
    id: settled.id(),
    topic: :refund,
    text: "{names} {verb} left out, along with any total after it. If it was for a dish that never arrived, mark that dish.",
    choices: check_paste_or("Leave it out", :settle(settled)),
  }
}
