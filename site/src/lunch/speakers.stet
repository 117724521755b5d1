// Notes who was in the chat at each answer, and finds the names that have left it since.
// renaming.stet has what the payer can then do about one.
import ../rules/charges { Person }
import ./answers { Answers }
import ./decisions { Decision }
import ./keys
import ./lunch { Lunch }

// Ties the answers to the chat of the lunch that this decision was made about. A name that has left
// it is kept for as long as an answer is about it, unless the payer now types it as a guest's.
pub fn note(edit answers: Answers, shown: Lunch, decision: Decision) {
  var departed = Map<Person, List<Person>>()
  for name in lost_names(answers, shown.chat.people) {
    is_typed_as_guest =
      decision is :share(_, people) and people.has(name) and not shown.people.has(name)
    if is_typed_as_guest { continue }
    var ticked = copy (answers.departed.get(name) else [])
    if decision is :record_repayment(person, some(_)) { ticked.push(person) }
    departed[name] = ticked
  }

  (answers.speakers, answers.departed) = (shown.chat.people, departed)
}

// The names that some answer is about, and that were in the chat but aren't among these people. A
// guest's never was in the chat.
pub fn lost_names(answers: Answers, people: [Person]) -> List<Person> {
  claim every name in answers.names_known() {
    if not people.has(name) and (answers.repaid.has(name) or answers.payer == name) {
      result.has(name)
    }
  }

  answers.names_known().filter(name => not people.has(name) and is_about(answers, name))
}

fn is_about(answers: Answers, name: Person) -> Bool {
  known = answers.names_known()
  answers.payer == name
    or answers.repaid.has(name)
    or answers.owners.any((_, people) => people.has(name))
    or answers.eaters.any((_, people) => people.has(name))
    or answers.pins.any((request, _) => keys.is_by(request, name, known))
    or answers.settled.any(id => keys.settles_for(id, name, known))
}
