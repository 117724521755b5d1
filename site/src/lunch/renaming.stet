// Moves what the payer has said about someone to their new name, or forgets it.
import unicode
import ../rules/charges { Person }
import ../rules/money { as_sum }
import ./answers { Answers }
import ./keys { Key, KeyMaker }
import ./mark_owners { is_only_for }

// Names that differ only in capitals are one person's, who's spelled as the chat now has them.
pub fn respell(edit answers: Answers, people: [Person]) {
  for name in answers.names_known().filter(name => not people.has(name)) {
    if people.first_where(it => unicode.name_key(it) == unicode.name_key(name)) is some(person) {
      rename(edit answers, name, person)
    }
  }
}

pub fn rename(edit answers: Answers, name: Person, person: Person) {
  claim identical(answers.marks, old answers.marks) and identical(answers.lines, old answers.lines)
  claim answers.payer == if old answers.payer == name { some(person) } else { old answers.payer }

  // Nothing that anyone has paid back is lost.
  claim answers.repaid_by(person) >= old answers.repaid_by(name)
  claim every other: Text {
    other == name or answers.repaid_by(other) >= old answers.repaid_by(other)
  }

  if answers.payer == name { answers.payer = person }
  move_tick(edit answers, name, person)
  move_requests(edit answers, name, person)
  for _, edit people in answers.eaters { people = renamed(people, name, person) }
  for _, edit people in answers.owners { people = renamed(people, name, person) }
  _ = answers.departed.swap_remove(name)
  for _, edit people in answers.departed { people = renamed(people, name, person) }
  answers.speakers = answers.speakers.map(people => renamed(people, name, person))
}

fn renamed(people: [Person], name: Person, person: Person) -> List<Person> {
  Set.of(people.map(it => if it == name { copy person } else { copy it })).keys()
}

// Two ticks are two payments, unless the new name was ticked after the old one had gone.
fn move_tick(edit answers: Answers, name: Person, person: Person) {
  (earlier, later) = (answers.repaid_by(name), answers.repaid_by(person))
  if answers.repaid.swap_remove(name) is none { return }
  is_repeat = answers.departed.get(name) is some(ticked) and ticked.has(person)
  answers.repaid[person] = if is_repeat { max(earlier, later) } else { as_sum(earlier + later) }
}

// If both names have answers about one dish, the old name's are about the later helpings.
fn move_requests(edit answers: Answers, name: Person, person: Person) {
  known = answers.names_known()
  never_charged = answers.settled.filter_map(id => keys.never_charged_in(id))
  var taken = Set.of(answers.pins.keys() + never_charged), numbers = KeyMaker()
  for request in taken.keys().filter(request => keys.is_by(request, name, known)) {
    var moved = keys.with_speaker(request, name, person)
    while not taken.add(moved) { moved = numbers.renumber(moved) }
    if answers.pins.swap_remove(request) is some(item) { answers.pins[moved] = item }
    for edit id in answers.settled { id = keys.with_request(id, request, moved) else continue }
  }

  for edit id in answers.settled {
    id = keys.with_complainer(id, name, person, known) else continue
  }
}

// A mark goes too, unless its line was also someone else's.
pub fn forget(edit answers: Answers, name: Person) {
  claim identical(answers.lines, old answers.lines)
  claim every item, mark in old answers.marks {
    answers.marks.get(item) == mark or is_only_for(old answers, item, name)
  }

  (was, known) = (copy answers, answers.names_known())
  if answers.payer == name { answers.payer = none }
  _ = answers.repaid.swap_remove(name)
  answers.marks.retain((item, _) => not is_only_for(was, item, name))
  leave_out(edit answers.eaters, name)
  leave_out(edit answers.owners, name)
  answers.pins.retain((request, _) => not keys.is_by(request, name, known))
  answers.settled.retain(id => not keys.settles_for(id, name, known))
  _ = answers.departed.swap_remove(name)
}

fn leave_out(edit lines: Map<Key, List<Person>>, name: Person) {
  lines.retain((_, people) => people != [name])
  for _, edit people in lines { people.retain(person => person != name) }
}
