// Asks for a lunch's name, and about anything that's doubtful, before it goes on the tab.
import page
import unicode
import widgets/dialog
import widgets/toasts
import ../lunch/saved { Saved }
import ../questions/in_order { open_questions }
import ../rules/money { Currency }
import ../tab/kept { Kept }
import ./correction
import ./opened { KeptFrom }
import ./state
import ./tab_state

pub view KeepDialog() {
  if opened.current is some(:keep(from)) {
    source = if from == :which_lunch { state.in_hand.as_last_answered() } else { state.in_hand }
    <Keeping source={source} from={from}/>
  }
}

view Keeping(source: Saved, from: KeptFrom) {
  var id = source.corrects else page.uuid()
  var name = correction.corrected_name else ""
  var has_failed = false
  live unnamed = Kept(@id, "", source)
  live doubts = doubts_about(@unnamed, open_questions(source.lunch(), source.answers_now()).size)

  fn keep() {
    lunch = Kept(@id, unicode.trim(@name), source)
    if not tab_state.keep(lunch) {
      @has_failed = true
      return
    }

    toasts.show("{lunch.name} is on the tab.", kind: :success)
    opened.close()
    if from == :which_lunch { return state.say_which_lunch(true) }
    state.put_away()
    state.go_to(if from == :settle_up { :tab } else { :paste })
  }

  <dialog.Dialog class="editor worded" aria-labelledby="keep-title" on.close={opened.close()}>
    if tab_state.tab.clash_with(@unnamed) is some(other) {
      <h2 id="keep-title">"This lunch can't go on the tab"</h2>
      <p role="alert">
        "Its receipt is in {Currency.assumed(@unnamed.sign).symbol}, and the one for {other.name} "
        "is in {Currency.assumed(other.sign).symbol}. The tab can't add up two currencies."
      </p>
      <footer><button type="button" on.click={opened.close()}>"Close"</button></footer>
    } else {
      <h2 id="keep-title">
        if correction.corrected_name is some(corrected) {
          "Put {corrected} back on the tab?"
        } else if from == :which_lunch {
          "Put the old lunch on the tab?"
        } else {
          "Put this lunch on the tab?"
        }
      </h2>
      <form on.submit={keep()}>
        <p class="muted">
          "{@unnamed.payer} paid {(@unnamed.sign else tab_state.currency).show(@unnamed.total)}."
          if correction.corrected_name is not none { " This replaces its old figures." }
        </p>
        for doubt in @doubts { <p class="doubt">{doubt}</p> }
        <label>
          "Name of the lunch"
          <input autofocus autocomplete="off" placeholder="Monday's pho" value={edit @name}/>
        </label>
        if @has_failed {
          <p role="alert" class="danger">
            "The browser wouldn't save the tab, so the lunch is still in hand. Its storage may be full."
          </p>
        }
        <footer>
          <button type="button" on.click={opened.close()}>"Cancel"</button>
          <button class="primary" disabled={unicode.trim(@name).is_empty()}>
            if @doubts.is_empty() { "Keep it" } else { "Keep it anyway" }
          </button>
        </footer>
      </form>
    }
  </dialog.Dialog>
}

fn doubts_about(lunch: Kept, questions: Size) -> List<Text> {
  var doubts = List<Text>()
  if questions > 0 {
    doubts.push("{questions.with_noun("question is", "questions are")} still open.")
  }

  if tab_state.tab.twin_of(lunch) is some(twin) {
    doubts.push("This receipt is on the tab already, as {twin.name}.")
  }

  doubts
}
