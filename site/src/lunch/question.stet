// A question for the payer, and the answers that it offers.
import ../rules/money
import ./answers { PartToPrice }
import ./decisions { Decision }
import ./keys { Key }

// Some answers need more room than a button, and so open something else.
pub type Outcome = decide(Decision) | open_item(Key) | open_deal(Key) | open_paste
pub data Choice { label: Text, outcome: Outcome }

// An amount that can be typed as the answer.
pub type Blank = separate_price(PartToPrice) | limit(decisions.Target)

pub table Topic | title: Str {
  lost_name     | "Who is that now?"
  moved_mark    | "Whose mark?"
  lost_mark     | "Which line?"
  lost_answer   | "Which line?"
  helping       | "Who had which?"
  shortage      | "Who had it?"
  complaint     | "Never arrived?"
  topping       | "Did it come?"
  guess         | "Same dish?"
  substitute    | "Substitution"
  unlisted      | "Not on the receipt"
  leftover      | "Leftover"
  sharers       | "Shared dish"
  namesakes     | "Which one?"
  offer         | "Meal deal"
  price         | "Deal price"
  overcharge    | "Dearer than its parts"
  left_out      | "A second receipt?"
  refund        | "A refund"
  gap           | "Doesn't add up"
}

// `item` is the one that the question is about, if any.
pub data Question {
  key id: Text,
  topic: Topic,
  text: Text,
  choices: List<Choice>,
  blank: Blank? = none,
  item: Key? = none,
}

pub fn choice(take label: Text, take decision: Decision) -> Choice {
  Choice { label, outcome: :decide(decision) }
}

pub fn Blank.filled(self, amount: money.Cents) -> Decision {
  match self {
    :separate_price(part) => :price(part, amount)
    :limit(target) => :mark(target, :substitute(amount))
  }
}
