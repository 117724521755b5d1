// What's been pasted and answered, which is saved in the browser, and all that follows from it.
import storage
import extra/undo
import ../lunch/answers { Answers }
import ../lunch/decisions { Decision }
import ../lunch/example
import ../lunch/lunch { work_out }
import ../lunch/old_saves
import ../lunch/saved { Saved }
import ../questions/in_order { open_questions }
import ../reading/chat { read_chat }
import ../reading/receipt_reader { read_receipt }
import ../tab/kept { Kept, LunchId }
import ../tab/reopened { Reopened }
import ./opened

pub table Step | title: Str {
  paste        | "Paste"
  untangle     | "Untangle"
  settle_up    | "Settle up"
  tab          | "The tab"
}

pub fn Step.needs_food(self) -> Bool { self is :untangle | :settle_up }

// Undo takes back answers. The two text boxes have the browser's own.
var history = undo.History<Answers>.new()

live store = storage.slot("lunch", Saved {}, on.outside_change: drop_work_in_hand())
live reopened = storage.slot("reopened", Reopened {}, on.outside_change: drop_work_in_hand())

// Every change to a lunch goes to the one that the page is showing.
fn change(make_change: pure fn(edit Saved)) {
  if not @is_reopened { return @store.change(make_change) }
  @reopened.change(it => if edit it.lunches.last() is some(saved) { make_change(edit saved) })
}

// This is for a change that may lose the texts which the answers were given about.
fn change_texts(make_change: pure fn(edit Saved)) {
  if old_saves.is_old(@in_hand) { set_answers(old_saves.to_save(@answered, @today)) }
  change(make_change)
}

fn set_answers(take given: Answers) { change(saved => saved.answers = copy given) }

// Another window has made a change, which an undo or an open dialog here could trample.
fn drop_work_in_hand() {
  @history.clear()
  opened.close()
}

pub live in_hand: Saved = @reopened.value.lunches.last() else @store.value
pub live is_reopened = not @reopened.value.lunches.is_empty()
pub live being_corrected = @reopened.value.lunches.filter_map(saved => saved.corrects)

pub live has_lunch_aside = @reopened.value.lunches.size > 1
  or (@is_reopened and not (@store.value.chat.is_blank() and @store.value.receipt.is_blank()))

pub live chat_text = @in_hand.chat
pub live receipt_text = @in_hand.receipt
pub live is_blank = @chat_text.is_blank() and @receipt_text.is_blank()

pub live orders = read_chat(@chat_text)
pub live receipt = read_receipt(@receipt_text)

pub live answered = @in_hand.answers_among(@orders.people)
pub live today = work_out(@orders, @receipt, @answered)
pub live to_ask = open_questions(@today, @answered)
pub live has_answers = @in_hand.has_answers()
pub live may_be_new_lunch = @in_hand.may_be_new_lunch()
pub live can_undo = @history.can_undo()
pub live can_redo = @history.can_redo()
pub live has_food = not @receipt.purchases.is_empty()

var chosen_step: Step = if @has_food { :untangle } else { :paste }

// Another window may take the receipt away while this one is showing it.
pub live step: Step = if @has_food or not @chosen_step.needs_food() { @chosen_step } else { :paste }

pub fn go_to(next: Step) {
  @chosen_step = next
  Window.scroll_to("top")
}

pub fn set_chat(text: Str) { change_texts(saved => saved.set_chat(text)) }

pub fn set_receipt(text: Str) {
  @chosen_step = :paste
  change_texts(saved => saved.set_receipt(text))
}

pub fn load_example() {
  @history.clear()
  change(saved => saved = Saved { chat: example.chat, receipt: example.receipt })
  go_to(:untangle)
}

// This brings back any lunch that was set aside.
pub fn put_away() {
  @history.clear()
  if @is_reopened { @reopened.change(it => _ = it.lunches.pop()) } else { @store.set(Saved {}) }
}

pub fn reopen(lunch: Kept) {
  if @in_hand.corrects != lunch.id { @history.clear() }
  @reopened.change(it => it.open(lunch))
  go_to(:untangle)
}

pub fn abandon(id: LunchId) {
  if not @being_corrected.has(id) { return }
  if @in_hand.corrects == id { @history.clear() }
  @reopened.change(it => it.abandon(id))
}

pub fn forget_answers() {
  @history.record(copy @answered)
  set_answers(Answers {})
}

pub fn say_which_lunch(is_new: Bool) {
  if not is_new { return change_texts(saved => saved.say_which_lunch(false)) }
  @history.clear()
  change(saved => saved.say_which_lunch(true))
}

pub fn decide(decision: Decision) {
  // The answers that undo could bring back were about another lunch.
  if @in_hand.have_both_changed() { @history.clear() }
  (before, shown) = (copy @answered, copy @today)
  change(saved => saved.decide(decision, shown))
  if not @answered.say_the_same(before) { @history.record(before) }
}

pub fn undo_answer() {
  var earlier = copy @answered
  if @history.undo(edit earlier) { set_answers(earlier) }
}

pub fn redo_answer() {
  var later = copy @answered
  if @history.redo(edit later) { set_answers(later) }
}
