// Notes whose each marked line is, so that no mark passes to someone else unnoticed.
import ../rules/charges { Person }
import ./answers { Answers }
import ./decisions { Decision, Target }
import ./keys { Key }
import ./lunch { Lunch }
import ./speakers { lost_names }

// The marked lines that the chat no longer gives to the people whose they were.
pub fn strayed(lunch: Lunch, answers: Answers) -> List<Key> {
  lost = lost_names(answers, lunch.chat.people)
  answers.owners.keys().filter(key => {
    owners = answers.owners.get(key) else return false
    entry = lunch.entries.first_where(it => it.item.key == key) else return true
    owners.any(it => lost.has(it)) or not owners.any(it => entry.eaters.has(it))
  })
}

// Notes whose each marked line is, apart from those that are `astray`. They keep their old
// owners until the payer has been asked about them.
pub fn note(edit answers: Answers, lunch: Lunch, astray: [Key]) {
  var owners = answers.owners.filter((key, _) => astray.has(key) and answers.marks.has(key))
  for entry in lunch.entries {
    key = entry.item.key
    eaters = answers.eaters.get(key) else entry.eaters
    if eaters.is_empty() or astray.has(key) { continue }
    if answers.marks.get(key) is some(:missing | :substitute(_)) { owners[key] = eaters }
  }

  answers.owners = owners
}

pub fn is_only_for(answers: Answers, item: Key, name: Person) -> Bool {
  answers.owners.get(item) is some([owner]) and owner == name
}

// A marked line that was for an old name is for its new one, even where the chat doesn't say so.
// These decisions see to that, given the answers `before` the renaming and `after` it.
pub fn follow_renaming(
  name: Person,
  person: Person,
  before: Answers,
  after: Answers,
  lunch: Lunch,
) -> List<Decision> {
  lunch.entries.filter_map(entry => {
    item = entry.item.key
    if not (try before.owners.get(item)).has(name) or entry.eaters.has(person) { return none }
    Decision.share(Target { item, pin: none }, try after.owners.get(item))
  })
}
