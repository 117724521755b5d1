// What's been pasted and answered, which is saved in the browser, and all that follows from it.
import storage
import extra/undo
import ../lunch/answers { Answers }
import ../lunch/decisions { Decision }
import ../lunch/example
import ../lunch/lunch { work_out }
import ../lunch/questions { open_questions }
import ../lunch/saved { Saved }
import ../reading/chat { read_chat }
import ../reading/receipt_reader { read_receipt }
import ./opened

pub table Step | title: Str {
  paste        | "Paste"
  untangle     | "Untangle"
  settle_up    | "Settle up"
  tab          | "The tab"
}

pub fn Step.needs_food(self) -> Bool { self is :untangle | :settle_up }

// Undo takes back answers. The two text boxes have the browser's own.
var history = undo.History<Answers>.new()

live store = storage.slot("lunch", Saved {}, on.outside_change: drop_work_in_hand())

// Another tab has made a change, which an undo or an open dialog here could trample.
fn drop_work_in_hand() {
  @history.clear()
  opened.close()
}

pub live in_hand = @store.value
pub live chat_text = @store.value.chat
pub live receipt_text = @store.value.receipt
pub live is_blank = @chat_text.is_blank() and @receipt_text.is_blank()

pub live orders = read_chat(@chat_text)
pub live receipt = read_receipt(@receipt_text)

pub live answered = @store.value.answers
pub live today = work_out(@orders, @receipt, @answered)
pub live to_ask = open_questions(@today, @answered)
pub live has_answers = @store.value.has_answers()
pub live may_be_new_lunch = @store.value.may_be_new_lunch()
pub live can_undo = @history.can_undo()
pub live can_redo = @history.can_redo()
pub live has_food = not @receipt.purchases.is_empty()

var chosen_step: Step = if @has_food { :untangle } else { :paste }

// Another tab may take the receipt away while this one is showing it.
pub live step: Step = if @has_food or not @chosen_step.needs_food() { @chosen_step } else { :paste }

pub fn go_to(next: Step) {
  @chosen_step = next
  Window.scroll_to("top")
}

pub fn set_chat(text: Str) {
  tie_old_answers()
  @store.change(saved => saved.set_chat(text))
}

pub fn set_receipt(text: Str) {
  @chosen_step = :paste
  tie_old_answers()
  @store.change(saved => saved.set_receipt(text))
}

// Answers that an earlier version saved don't say how their lines read, so that's noted before
// the paste changes.
fn tie_old_answers() {
  if not @has_answers or not @answered.lines.is_empty() { return }
  lines = copy @today.lines
  @store.change(saved => saved.answers.remember(lines))
}

pub fn load_example() {
  @history.clear()
  @store.set(Saved { chat: example.chat, receipt: example.receipt })
  go_to(:untangle)
}

pub fn put_away() {
  @history.clear()
  @store.set(Saved {})
}

pub fn forget_answers() {
  @history.record(copy @answered)
  @store.change(saved => saved.answers = Answers {})
}

pub fn say_which_lunch(is_new: Bool) {
  if is_new { @history.clear() }
  @store.change(saved => saved.say_which_lunch(is_new))
}

pub fn decide(decision: Decision) {
  // The answers that undo could bring back were about another lunch.
  if @store.value.have_both_changed() { @history.clear() }
  (before, lines) = (copy @answered, copy @today.lines)
  @store.change(saved => saved.decide(decision, lines))
  if not @answered.say_the_same(before) { @history.record(before) }
}

pub fn undo_answer() {
  var earlier = copy @answered
  if @history.undo(edit earlier) { @store.change(saved => saved.answers = copy earlier) }
}

pub fn redo_answer() {
  var later = copy @answered
  if @history.redo(edit later) { @store.change(saved => saved.answers = copy later) }
}
