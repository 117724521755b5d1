// A question for the payer, and the answers that it offers.
import ../lunch/answers { PartToPrice }
import ../lunch/decisions { Decision }
import ../lunch/items { Item }
import ../lunch/keys { Key }
import ../lunch/lunch { Lunch }
import ../rules/money

// Some answers need more room than a button, and so open something else.
pub type Outcome = decide(Decision) | open_item(Key) | open_deal(Key) | open_paste
pub data Choice { label: Text, outcome: Outcome }

// An amount that can be typed as the answer.
pub type Blank = separate_price(PartToPrice) | limit(decisions.Target)

// The topics are grouped by the file that asks about them.
pub table Topic | title: Str {
  // total.stet
  left_out      | "A second receipt?"
  refund        | "A refund"
  gap           | "Doesn't add up"

  // mended_names.stet
  lost_name     | "Who is that now?"
  moved_mark    | "Whose mark?"

  // lost_answers.stet
  lost_mark     | "Which line?"
  lost_answer   | "Which line?"

  // who_had_which.stet
  helping       | "Who had which?"
  shortage      | "Who had it?"

  // complaints.stet
  complaint     | "Never arrived?"

  // toppings.stet
  topping       | "Did it come?"

  // requests.stet
  guess         | "Same dish?"
  substitute    | "Substitution"
  unlisted      | "Not on the receipt"

  // eaters.stet
  leftover      | "Leftover"
  sharers       | "Shared dish"
  namesakes     | "Which one?"

  // deals.stet
  offer         | "Meal deal"
  price         | "Deal price"
  overcharge    | "Dearer than its parts"
}

// `item` is the one that the question is about, if any. An `id` is only saved if it's a
// `Settled`'s.
pub data Question {
  key id: Text,
  topic: Topic,
  text: Text,
  choices: List<Choice>,
  blank: Blank? = none,
  item: Key? = none,
}

pub fn choice(take label: Text, take decision: Decision) -> Choice {
  Choice { label, outcome: :decide(decision) }
}

// The choices for something that may only have been pasted wrongly.
pub fn check_paste_or(label: Str, decision: Decision) -> List<Choice> {
  [Choice { label: "Check what I pasted", outcome: :open_paste }, choice(label, decision)]
}

// An estimate isn't quoted as if it were a price.
pub fn with_price(lunch: Lunch, item: Item) -> Text {
  if item.source == :guessed { item.name } else { "{item.name} ({lunch.show(item.price)})" }
}

pub fn Blank.filled(self, amount: money.Cents) -> Decision {
  match self {
    :separate_price(part) => :price(part, amount)
    :limit(target) => :mark(target, :substitute(amount))
  }
}
