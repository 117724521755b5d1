// What the browser keeps of a lunch: the two texts, and the answers that were given about them.
import json { Json }
import ../reading/chat { read_chat }
import ../reading/receipt_reader { read_receipt }
import ./answers { Answers, Key }
import ./decisions { Decision }
import ./looks { Look }
import ./lunch { Lunch, work_out }
import ./regrouping { move_marks }

pub data Texts { chat: Text, receipt: Text }

// `answered_for` has the texts as they were at the latest answer, if either has been edited since.
// `corrects` is the id of the kept lunch that this was reopened from.
pub data Saved {
  chat: Text = "",
  receipt: Text = "",
  answers: Answers = Answers {},
  answered_for: Texts? = none,
  corrects: Text? = none,
}

pub Saved is Json

pub fn Saved.has_answers(self) -> Bool { not @answers.say_the_same(Answers {}) }

fn Saved.texts_answered(self) -> Texts {
  @answered_for else Texts { chat: @chat, receipt: @receipt }
}

pub fn Saved.have_both_changed(self) -> Bool {
  claim result == (@texts_answered().chat != @chat and @texts_answered().receipt != @receipt)

  @answered_for is some(then) and then.chat != @chat and then.receipt != @receipt
}

// The payer has to say, before the answers are used or a kept lunch is replaced.
pub fn Saved.may_be_new_lunch(self) -> Bool {
  @have_both_changed() and (@has_answers() or @corrects is not none)
}

// The lunch that the answers are about, before anything was pasted over it.
pub fn Saved.as_last_answered(self) -> Saved {
  claim Texts { chat: result.chat, receipt: result.receipt } == @texts_answered()
  claim identical(result.answers, @answers) and result.corrects == @corrects
  claim not result.may_be_new_lunch()

  Texts { chat, receipt } = @texts_answered()
  Saved { ..copy self, chat, receipt, answered_for: none }
}

pub fn Saved.set_chat(edit self, text: Str) {
  claim @chat == text and @receipt == old @receipt and @texts_answered() == old @texts_answered()

  @answered_for = @texts_answered()
  @chat = text
}

pub fn Saved.set_receipt(edit self, text: Str) {
  claim @receipt == text and @chat == old @chat and @texts_answered() == old @texts_answered()

  @answered_for = @texts_answered()
  @receipt = text
}

// Another tab may have pasted a new lunch just before this answer, which mustn't settle that.
pub fn Saved.decide(edit self, decision: Decision, lines: Map<Key, Look>) {
  claim if old @may_be_new_lunch() { identical(self, old self) }

  if @may_be_new_lunch() { return }
  before = copy @answers
  decisions.apply(edit @answers, decision, lines)
  if decision is :call_one_dish(line, _) {
    (was, now) = (@lunch_with(before), @lunch_with(@answers))
    move_marks(edit @answers, line, was, now)
  }

  if not @answers.say_the_same(before) { @answered_for = none }
}

pub fn Saved.lunch(self) -> Lunch { @lunch_with(@answers) }

fn Saved.lunch_with(self, answers: Answers) -> Lunch {
  work_out(read_chat(@chat), read_receipt(@receipt), answers)
}

pub fn Saved.say_which_lunch(edit self, is_new: Bool) {
  claim @chat == old @chat and @receipt == old @receipt and not @may_be_new_lunch()
  claim identical(@answers, if is_new { Answers {} } else { old @answers })
  claim @corrects == if is_new { none } else { old @corrects }

  if is_new { (@answers, @corrects) = (Answers {}, none) }
  @answered_for = none
}
