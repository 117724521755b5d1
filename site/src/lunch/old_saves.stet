// Brings an earlier version's answers up to date. They don't say who was in the chat, or whose each
// marked line was, and the oldest don't say how their lines read. All of that can be worked out for
// as long as the texts that they were given about are still there.
import ./answers { Answers }
import ./lunch { Lunch, stand_in }
import ./mark_owners
import ./saved { Saved }

pub fn is_old(saved: Saved) -> Bool { saved.answers.speakers is none and saved.has_answers() }

// The answers as they're read, whichever version saved them. Opening a lunch writes nothing.
pub fn answers_in(saved: Saved) -> Answers {
  var answers = copy saved.answers
  if not is_old(saved) { return answers }

  // A tick or a payer that the lunch lacked at the latest answer had lost its name by then.
  then = saved.as_last_answered().lunch_with(answers)
  ticked = answers.repaid.keys()
  for name in ticked + [answers.payer else stand_in] {
    if name != stand_in and not then.people.has(name) { answers.departed[name] = ticked }
  }

  answers.speakers = then.chat.people
  mark_owners.note(edit answers, then, [])
  answers
}

// What to save in their place before those texts are lost, given how they were read and `shown`.
pub fn to_save(take answers: Answers, shown: Lunch) -> Answers {
  if answers.lines.is_empty() { answers.remember(shown.lines) }
  answers
}
