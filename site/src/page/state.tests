import random
import test_tabs { BrowserTab, css, open_tab }
import ../helpers { open_lunch, try_to_press }

with test_tabs

// Bo has the soup and Cy has the tea on every day, so any answer about those could carry over.
type Day = Int where 0 <= it <= 2

fn chat_on(day: Day) -> Text { "Ann: {["pho", "udon", "wrap"][day]}\nBo: soup\nCy: tea" }

fn receipt_on(day: Day) -> Text { "PHO 1{day}.00\nSOUP 5.00\nTEA 3.00" }

type Event = paste(chat: Day, receipt: Day) | mark | tick | undo | redo | forget | reload | yes | no

// The days of the two texts, now and at the latest answer. `lunch` goes up with each new lunch.
data Diary {
  now: (Day, Day) = (0, 0),
  answered: (Day, Day) = (0, 0),
  lunch: Int = 0,
  marked_at: Int? = none,
  ticked_at: Int? = none,
}

fn Diary.have_both_changed(self) -> Bool { @now.0 != @answered.0 and @now.1 != @answered.1 }

fn Diary.answer(edit self) {
  if @have_both_changed() { @lunch += 1 }
  @answered = @now
}

fn Diary.follow(edit self, event: Event, tab: BrowserTab) {
  match event {
    :paste(chat, receipt) => {
      tab.click("Paste")
      tab.type("The chat", chat_on(chat))
      tab.type("The receipt", receipt_on(receipt))
      @now = (chat, receipt)
    }
    :mark => if try_to_press(tab, ["Untangle", "Never arrived: SOUP for Bo"]) {
      @answer()
      @marked_at = @lunch
    }
    :tick => if try_to_press(tab, ["Settle up", "Cy has paid"]) {
      @answer()
      @ticked_at = @lunch
    }
    :undo => _ = try_to_press(tab, ["Untangle", "Undo"])
    :redo => _ = try_to_press(tab, ["Untangle", "Redo"])
    :forget => _ = try_to_press(tab, ["Paste", "Forget them"])
    :reload => tab.reload()
    :yes => if try_to_press(tab, ["Untangle", "Yes, it's a new lunch"]) { @answer() }
    :no => if try_to_press(tab, ["Settle up", "No, it's the same lunch"]) { @answered = @now }
  }
}

fn expect_no_stale_answers(events: [Event]) {
  tab = open_lunch(chat_on(0), receipt_on(0))
  var diary = Diary {}
  for event in events {
    diary.follow(event, tab)
    expect tab.is_enabled("Untangle")
    tab.click("Paste")
    is_answered = tab.is_visible("Forget them")
    tab.click("Settle up")
    is_asking = tab.is_visible("Is this a new lunch?")
    expect is_asking == (is_answered and diary.have_both_changed())
    expect is_asking == (tab.count(css(".share")) == 0)
    if is_asking { continue }
    if tab.texts(css(".tally .refund dd")) != ["$0.00"] { expect diary.marked_at == diary.lunch }
    if tab.is_checked("Cy has paid") { expect diary.ticked_at == diary.lunch }
  }
}

// A step takes a tenth of a second on the page, so this draws a few long runs, and not hundreds.
test "no run of pastes, undos and reloads takes an answer to another lunch unasked" {
  set_time_limit(300s)
  var dice = random.new(each(1, 2, 3, 4))
  others: List<Event> = [:mark, :tick, :undo, :undo, :redo, :forget, :reload, :yes, :no]
  expect_no_stale_answers(List.filled_by(50, _ => {
    if dice.below(4) == 0 {
      :paste(dice.below(3), dice.below(3))
    } else {
      others[dice.below(others.size)]
    }
  }))
}

test "undo and redo don't get round the question, or ask it again after a no" {
  next = Event.paste(1, 1)
  runs: List<List<Event>> = [
    [:mark, :forget, next, :undo],
    [:mark, :undo, next, :redo],
    [:mark, :forget, next, :tick, :undo, :undo],
    [:mark, next, :yes, :undo],
    [:mark, :tick, next, :no, :undo, :paste(1, 2), :paste(2, 2)],
  ]

  expect_no_stale_answers(each(runs))
}

test "a lunch that another window pastes over this one is asked about here too" {
  tab = open_lunch(chat_on(0), receipt_on(0))
  tab.click("Never arrived: SOUP for Bo")
  other = open_tab("/")
  other.click("Paste")
  other.type("The chat", chat_on(1))
  other.type("The receipt", receipt_on(1))
  expect tab.is_visible("Is this a new lunch?")
}
