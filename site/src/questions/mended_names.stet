// Asks who someone is now, and whose a mark is, after a change to the chat.
import ../lunch/answers { Answers }
import ../lunch/lunch { Entry, Lunch }
import ../lunch/mark_owners
import ../lunch/speakers { lost_names }
import ../rules/charges { Person }
import ./question { Choice, Question, choice }

pub fn about_people(lunch: Lunch, answers: Answers) -> List<Question> {
  lost = lost_names(answers, lunch.chat.people)
  var asked = lost.map(name => about_lost_name(lunch, answers, name))
  strayed = mark_owners.strayed(lunch, answers)
  for entry in lunch.entries {
    if not strayed.has(entry.item.key) or entry.eaters.is_empty() { continue }
    owners = answers.owners.get(entry.item.key) else continue
    if not owners.any(it => lost.has(it)) { asked.push(about_moved_mark(lunch, entry, owners)) }
  }

  asked
}

fn about_lost_name(lunch: Lunch, answers: Answers, name: Person) -> Question {
  var said = List<Text>()
  if answers.payer == name { said.push("paid the restaurant") }
  if answers.repaid.has(name) {
    said.push("had paid back {lunch.show(answers.repaid_by(name))}")
  }

  for key, owners in answers.owners {
    how = if answers.marks.get(key) == :missing { "never arrived" } else { "a substitute" }
    if owners.has(name) { said.push("had {answers.name_of(key)} marked as {how}") }
  }

  if said.is_empty() { said.push("is in one of your answers") }
  Question {
    id: "lost name/{name}",
    topic: :lost_name,
    text: "{name} is no longer in the chat, but {said.join(" and ")}. Who is {name} now?",
    choices: lunch.chat.people.map(person => choice(person, :rename(name, person)))
      + [choice("Forget it", :forget_name(name))],
  }
}

fn about_moved_mark(lunch: Lunch, entry: Entry, owners: [Person]) -> Question {
  proved require lunch.entries.has(entry)

  (item, target, eaters) = (entry.item, lunch.target(entry), entry.eaters.join(" and "))
  Question {
    id: "moved/{item.key}",
    topic: :moved_mark,
    text: "{item.name} was for {owners.join(" and ")} when it was marked, but is now for {eaters}. Is that right?",
    choices: [
      choice("Yes, it's for {eaters}", :mark(target, entry.mark)),
      Choice { label: "Say whose it is…", outcome: :open_item(item.key) },
      choice("Forget the old mark", :mark(target, none)),
    ],
    item: item.key,
  }
}
