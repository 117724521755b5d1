// What the browser keeps of a lunch: the two texts, and the answers that were given about them.
import json { Json }
import ../reading/chat { read_chat }
import ../reading/receipt_reader { read_receipt }
import ../rules/charges { Person }
import ./answers { Answers }
import ./decisions { Decision }
import ./lunch { Lunch, work_out }
import ./mark_owners
import ./old_saves
import ./regrouping
import ./renaming
import ./speakers

pub data Texts { chat: Text, receipt: Text }

// `answered_for` has the texts as they were at the latest answer, if either has been edited since.
// `corrects` is the id of the kept lunch that this was reopened from.
pub data Saved {
  chat: Text = "",
  receipt: Text = "",
  answers: Answers = Answers {},
  answered_for: Texts? = none,
  corrects: Text? = none,
}

pub Saved is Json

pub fn Saved.has_answers(self) -> Bool { not @answers.say_the_same(Answers {}) }

fn Saved.texts_answered(self) -> Texts {
  @answered_for else Texts { chat: @chat, receipt: @receipt }
}

pub fn Saved.have_both_changed(self) -> Bool {
  claim result == (@texts_answered().chat != @chat and @texts_answered().receipt != @receipt)

  @answered_for is some(then) and then.chat != @chat and then.receipt != @receipt
}

// The payer has to say, before the answers are used or a kept lunch is replaced.
pub fn Saved.may_be_new_lunch(self) -> Bool {
  @have_both_changed() and (@has_answers() or @corrects is not none)
}

// The lunch that the answers are about, before anything was pasted over it.
pub fn Saved.as_last_answered(self) -> Saved {
  claim Texts { chat: result.chat, receipt: result.receipt } == @texts_answered()
  claim identical(result.answers, @answers) and result.corrects == @corrects
  claim not result.may_be_new_lunch()

  Texts { chat, receipt } = @texts_answered()
  Saved { ..copy self, chat, receipt, answered_for: none }
}

pub fn Saved.set_chat(edit self, text: Str) {
  claim @chat == text and @receipt == old @receipt and @texts_answered() == old @texts_answered()

  @answered_for = @texts_answered()
  @chat = text
}

pub fn Saved.set_receipt(edit self, text: Str) {
  claim @receipt == text and @chat == old @chat and @texts_answered() == old @texts_answered()

  @answered_for = @texts_answered()
  @receipt = text
}

// Another window may have pasted a new lunch just before this answer, which mustn't settle that.
// `shown` is the lunch as the payer saw it.
pub fn Saved.decide(edit self, decision: Decision, shown: Lunch) {
  claim if old @may_be_new_lunch() { identical(self, old self) }

  if @may_be_new_lunch() { return }
  before = @answers_among(shown.chat.people)
  @answers = before

  // What the paste has done is judged first, so that it isn't confused with what the decision does.
  // A decision about a mark that has strayed says whose it is.
  astray = mark_owners.strayed(shown, before).filter(item => item != decision.item())
  speakers.note(edit @answers, shown, decision)

  decisions.apply(edit @answers, decision, shown.lines)
  @apply_follow_ups(decision, before)

  // The marks' owners are noted last, as the decision has left them. Pairing a large lunch again is
  // slow, and most answers have no need of it.
  if @answers.marks.is_empty() or not decision.may_move_lines(before) {
    mark_owners.note(edit @answers, shown, astray)
  } else {
    mark_owners.note(edit @answers, @lunch_with(@answers), astray)
  }

  if not @answers.say_the_same(before) { @answered_for = none }
}

// Regrouping a line or renaming someone calls for more decisions, which keep the marks where they
// belong. Those are made for the payer, once the lunch has been paired again.
fn Saved.apply_follow_ups(edit self, decision: Decision, before: Answers) {
  if decision is not :call_one_dish(_, _) | :rename(_, _) { return }
  after = @lunch_with(@answers)
  follow_ups: List<Decision> = match decision {
    :call_one_dish(line, _) => regrouping.move_marks(line, @lunch_with(before), after)
    :rename(name, person) => mark_owners.follow_renaming(name, person, before, @answers, after)
    else => []
  }

  for follow_up in follow_ups { decisions.apply(edit @answers, follow_up, after.lines) }
}

// The answers, with each name spelled as it is among the people who are now in the chat.
pub fn Saved.answers_among(self, people: [Person]) -> Answers {
  var answers = old_saves.answers_in(self)
  renaming.respell(edit answers, people)
  answers
}

pub fn Saved.answers_now(self) -> Answers { @answers_among(read_chat(@chat).people) }

pub fn Saved.lunch(self) -> Lunch { @lunch_with(@answers_now()) }

pub fn Saved.lunch_with(self, answers: Answers) -> Lunch {
  work_out(read_chat(@chat), read_receipt(@receipt), answers)
}

pub fn Saved.say_which_lunch(edit self, is_new: Bool) {
  claim @chat == old @chat and @receipt == old @receipt and not @may_be_new_lunch()
  claim identical(@answers, if is_new { Answers {} } else { old @answers })
  claim @corrects == if is_new { none } else { old @corrects }

  if is_new { (@answers, @corrects) = (Answers {}, none) }
  @answered_for = none
}
