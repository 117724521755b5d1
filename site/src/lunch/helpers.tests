// What the tests of a lunch share, for reading its figures and questions and giving answers.
import ../questions/in_order { open_questions }
import ../questions/question { Choice, Question, Topic }
import ../reading/chat { read_chat }
import ../reading/receipt_reader { read_receipt }
import ../rules/money { Cents }
import ./answers { Answers }
import ./decisions { Decision, Target }
import ./items { Basket, itemize }
import ./keys { Key }
import ./lunch { Entry, Lunch, work_out }
import ./saved { Saved }
import ./separate_prices { PriceSource }

// When someone speaks, in a generated chat.
pub type Turn = Int where 0 <= it <= 9

pub fn lunch_of(said: Str, printed: Str, answers: Answers = Answers {}) -> Lunch {
  work_out(read_chat(said), read_receipt(printed), answers)
}

pub fn basket_of(printed: Str, said: Str = "", answers: Answers = Answers {}) -> Basket {
  itemize(read_receipt(printed), read_chat(said).requests, answers)
}

pub fn priced(basket: Basket) -> List<Text> {
  basket.items.map(item => "{item.name} {item.price} {word_for(item.source)}")
}

table word_for(source: PriceSource) -> Str {
  :printed     => "printed"
  :elsewhere   => "elsewhere"
  :typed(_, _) => "typed"
  :guessed     => "guessed"
}

pub fn owed(lunch: Lunch) -> List<Text> {
  lunch.people.map(person => "{person} {lunch.ledger.share_of(person).total()}")
    + ["refund {lunch.ledger.refund().total()}"]
}

pub fn shares_with_no_questions(said: Str, printed: Str) -> List<Text> {
  saved = Saved { chat: said, receipt: printed }
  expect questions_of(saved).map(question => question.text) == []
  owed(saved.lunch()).sorted()
}

pub fn questions_of(saved: Saved) -> List<Question> {
  open_questions(saved.lunch(), saved.answers_now())
}

pub fn topics_of(saved: Saved) -> List<Topic> { questions_of(saved).map(it => it.topic) }

pub fn labels_of(saved: Saved) -> List<Text> { choices_of(saved).map(it => it.label) }

fn choices_of(saved: Saved, about: Key? = none) -> List<Choice> {
  questions_of(saved).filter(it => about is none or it.item == about).flat_map(it => it.choices)
}

pub fn decide(edit saved: Saved, decision: Decision) {
  shown = saved.lunch()
  saved.decide(decision, shown)
}

// Returns false if no question, or none `about` that item, offers this answer.
pub fn try_to_choose(edit saved: Saved, label: Str, about: Key? = none) -> Bool {
  offered = choices_of(saved, about: about)
  some(:decide(decision)) = offered.first_where(it => it.label == label)?.outcome else return false
  decide(edit saved, decision)
  true
}

pub fn choose(edit saved: Saved, label: Str) {
  if not try_to_choose(edit saved, label) { panic("no question offers {label}") }
}

// Counts round all that the questions offer. It's none if that choice only opens something.
pub fn nth_choice(saved: Saved, count: Size) -> Decision? {
  offered = choices_of(saved)
  if offered.get(count % max(1, offered.size))?.outcome is some(:decide(it)) { it } else { none }
}

// Types an amount into the first question that takes one.
pub fn fill_blank(edit saved: Saved, amount: Cents) {
  blanks = questions_of(saved).filter_map(question => question.blank)
  decide(edit saved, blanks[0].filled(amount))
}

pub fn line_where(saved: Saved, is_it: fn(Entry) -> Bool) -> Target {
  lunch = saved.lunch()
  lunch.target(lunch.entries.first_where(is_it) else panic("there's no such line"))
}

pub fn line_named(saved: Saved, name: Str) -> Target {
  line_where(saved, entry => entry.item.name == name)
}

// Marks the first of someone's lines, as its button on the receipt does.
pub fn mark_missing(edit saved: Saved, person: Str) {
  line = line_where(saved, entry => entry.eaters.has(person))
  decide(edit saved, :mark(line, :missing))
}

// Types a price for the first part of this name, or for a later one.
pub fn type_price(edit saved: Saved, name: Str, cents: Cents?, skipping: Size = 0) {
  item = saved.lunch().entries.filter(entry => entry.item.name == name)[skipping].item
  decide(edit saved, :price(item.to_price(), cents))
}
