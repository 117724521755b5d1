// Notes whom the answers are about, and asks if a change to the chat has parted them.
import ../rules/charges { Person }
import ./answers { Answers, Key }
import ./decisions { Decision }
import ./lunch { Entry, Lunch }
import ./question { Choice, Question, choice }
import ./renaming { lost_names }

// Ties the answers to the chat of the lunch that this decision was made about.
pub fn note_speakers(edit answers: Answers, shown: Lunch, decision: Decision) {
  var departed = Map<Person, List<Person>>()
  for name in lost_names(answers, shown.chat.people) {
    is_typed_as_guest =
      decision is :share(_, people) and people.has(name) and not shown.people.has(name)
    if is_typed_as_guest { continue }
    var ticked = copy (answers.departed.get(name) else [])
    if decision is :record_repayment(person, some(_)) { ticked.push(person) }
    departed[name] = ticked
  }

  (answers.speakers, answers.departed) = (shown.chat.people, departed)
}

// The marked lines that the chat no longer gives to the people whose they were.
pub fn strayed_marks(lunch: Lunch, answers: Answers) -> List<Key> {
  lost = lost_names(answers, lunch.chat.people)
  answers.owners.keys().filter(key => {
    owners = answers.owners.get(key) else return false
    entry = lunch.entries.first_where(it => it.item.key == key) else return true
    owners.any(it => lost.has(it)) or not owners.any(it => entry.eaters.has(it))
  })
}

// Notes whose each marked line is, apart from those that have `strayed`.
pub fn note_owners(edit answers: Answers, lunch: Lunch, strayed: [Key]) {
  var owners = answers.owners.filter((key, _) => strayed.has(key) and answers.marks.has(key))
  for entry in lunch.entries {
    key = entry.item.key
    eaters = answers.eaters.get(key) else entry.eaters
    if eaters.is_empty() or strayed.has(key) { continue }
    if answers.marks.get(key) is some(:missing | :substitute(_)) { owners[key] = eaters }
  }

  answers.owners = owners
}

// A marked line that was for an old name is for its new one, even where the chat doesn't say so.
pub fn hand_over_marks(edit answers: Answers, lunch: Lunch, person: Person, lines: [Key]) {
  for entry in lunch.entries {
    if not lines.has(entry.item.key) or entry.eaters.has(person) { continue }
    answers.eaters[entry.item.key] = answers.owners.get(entry.item.key) else continue
  }
}

pub fn about_people(lunch: Lunch, answers: Answers) -> List<Question> {
  lost = lost_names(answers, lunch.chat.people)
  var asked = lost.map(name => about_lost_name(lunch, answers, name))
  strayed = strayed_marks(lunch, answers)
  for entry in lunch.entries {
    if not strayed.has(entry.item.key) or entry.eaters.is_empty() { continue }
    owners = answers.owners.get(entry.item.key) else continue
    if not owners.any(it => lost.has(it)) { asked.push(about_moved_mark(lunch, entry, owners)) }
  }

  asked
}

fn about_lost_name(lunch: Lunch, answers: Answers, name: Person) -> Question {
  var said = List<Text>()
  if answers.payer == name { said.push("paid the restaurant") }
  if answers.repaid.has(name) {
    said.push("had paid back {lunch.show(answers.repaid_by(name))}")
  }

  for key, owners in answers.owners {
    how = if answers.marks.get(key) == :missing { "never arrived" } else { "a substitute" }
    if owners.has(name) { said.push("had {answers.name_of(key)} marked as {how}") }
  }

  if said.is_empty() { said.push("is in one of your answers") }
  Question {
    id: "lost name/{name}",
    topic: :lost_name,
    text: "{name} is no longer in the chat, but {said.join(" and ")}. Who is {name} now?",
    choices: lunch.chat.people.map(person => choice(person, :rename(name, person)))
      + [choice("Forget it", :forget_name(name))],
  }
}

fn about_moved_mark(lunch: Lunch, entry: Entry, owners: [Person]) -> Question {
  proved require lunch.entries.has(entry)

  (item, target, eaters) = (entry.item, lunch.target(entry), entry.eaters.join(" and "))
  Question {
    id: "moved/{item.key}",
    topic: :moved_mark,
    text: "{item.name} was for {owners.join(" and ")} when it was marked, but is now for {eaters}. Is that right?",
    choices: [
      choice("Yes, it's for {eaters}", :mark(target, entry.mark)),
      Choice { label: "Say whose it is…", outcome: :open_item(item.key) },
      choice("Forget the old mark", :mark(target, none)),
    ],
    item: item.key,
  }
}
