// The button that starts a new lunch, and its question about the one in hand.
import icons { Icon }
import widgets/dialog
import ./correction
import ./opened
import ./state

pub type Reply = cancel | keep | clear

var reply: Reply = :cancel

// A change from another window closes the question, which counts as canceling.
pub fn ask() -> Reply {
  @reply = :cancel
  opened.open(:new_lunch)
  await until opened.current != :new_lunch
  @reply
}

fn answer(given: Reply) {
  @reply = given
  opened.close()
}

action start_over() {
  skip if running

  match await ask() {
    :cancel => {}
    // Nothing has shares to keep until the payer has said which lunch the answers are about.
    :keep if state.may_be_new_lunch => state.go_to(:settle_up)
    :keep => opened.open(:keep(:new_lunch))
    :clear => {
      state.put_away()
      state.go_to(:paste)
    }
  }
}

pub view NewLunch() {
  <button class="ghost" aria-label="New lunch" on.click={start_over()}>
    <Icon name={icons.plus}/><span class="wide-only">"New lunch"</span>
  </button>
  if opened.current == :new_lunch {
    <dialog.AlertDialog class="confirm" aria-labelledby="new-title" on.close={answer(:cancel)}>
      <h2 id="new-title">"Start a new lunch?"</h2>
      <p>
        "The chat, the receipt and your answers will be cleared."
        if correction.corrected_name is some(name) {
          " {name} stays on the tab as it was, unless you keep this in its place."
        } else if state.has_food {
          " To carry over what's owed, keep this lunch on the tab."
        }
        if state.has_lunch_aside { " The lunch that was set aside then comes back." }
      </p>
      <div class="confirm-buttons">
        <button type="button" autofocus on.click={answer(:cancel)}>"Cancel"</button>
        if state.has_food {
          <button type="button" on.click={answer(:keep)}>"Keep it on the tab"</button>
        }
        <button type="button" class="danger" on.click={answer(:clear)}>"Clear it"</button>
      </div>
    </dialog.AlertDialog>
  }
}
