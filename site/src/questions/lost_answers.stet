// Tells the payer of each answer that's on no line, since the paste has changed.
import ../lunch/answers { Answers }
import ../lunch/decisions { Target }
import ../lunch/keys { Key, Settled }
import ../lunch/lunch { Lunch }
import ../lunch/typed_prices
import ./question { Question, check_paste_or }

pub fn about_lost_answers(lunch: Lunch, answers: Answers) -> List<Question> {
  var asked = lost_marks(lunch, answers).map(key => about_lost_mark(key, answers))
  for key in answered_lines(answers) {
    if answers.marks.get(key) == :missing or has_line(lunch, key) { continue }
    asked.push(about_lost_answer(:lost_answer(key), said_of(key, answers)))
  }

  for key in answers.dishes {
    if lunch.lines.has(key) { continue }
    asked.push(about_lost_answer(:lost_dish(key), "{answers.name_of(key)} was one dish"))
  }

  priced = lunch.entries.filter(it => it.item.source is :typed(_, _)).map(it => it.item.to_price())
  for (name, price) in typed_prices.unused(answers, priced) {
    asked.push(about_lost_price(lunch, name, price))
  }

  asked
}

fn has_line(lunch: Lunch, key: Key) -> Bool { lunch.entries.any(entry => entry.item.key == key) }

// The marks of "never arrived" that are on no line.
fn lost_marks(lunch: Lunch, answers: Answers) -> List<Key> {
  claim every key, mark in answers.marks {
    mark != :missing or result.has(key) or lunch.entries.any(entry => entry.item.key == key)
  }

  answers.marks.keys()
    .filter(key => answers.marks.get(key) == :missing and not has_line(lunch, key))
}

// The lines that the payer has marked, shared out or chosen a request for.
fn answered_lines(answers: Answers) -> List<Key> {
  var keys = Set.of(answers.marks.keys() + answers.eaters.keys())
  for request, pin in answers.pins {
    if pin is some(item) and answers.has_settled(:confirmed(request, item)) { _ = keys.add(item) }
  }

  keys.keys()
}

fn said_of(key: Key, answers: Answers) -> Text {
  name = answers.name_of(key)
  if answers.marks.get(key) is some(mark) {
    return if mark == :unordered { "nobody ordered {name}" } else { "{name} was a substitute" }
  }

  if answers.eaters.get(key) is some(people) and not people.is_empty() {
    return "{name} was for {people.join(" and ")}"
  }

  "{name} was someone's order"
}

fn about_lost_mark(key: Key, answers: Answers) -> Question {
  Question {
    id: "lost/{key}",
    topic: :lost_mark,
    text: "{answers.name_of(key)} was marked as never arrived, but that line has changed or gone. If it's still on the receipt, mark it again.",
    choices: check_paste_or("Forget the old mark", :mark(Target { item: key, pin: none }, none)),
  }
}

fn about_lost_price(lunch: Lunch, name: Str, price: Size) -> Question {
  about_lost_answer(:lost_price(name, price), "{name} costs {lunch.show(price)}")
}

fn about_lost_answer(settled: Settled, said: Str) -> Question {
  Question {
    id: settled.id(),
    topic: :lost_answer,
    text: "You said that {said}, but that line has changed or gone. If it's still on the receipt, say so again.",
    choices: check_paste_or("Forget the old answer", :settle(settled)),
  }
}
