// Says, above every step, that the lunch on the page was reopened from the tab.
import widgets/dialog
import ../tab/kept { LunchId }
import ./opened
import ./state
import ./tab_state

// The name of the kept lunch that the one in hand would replace.
pub live corrected_name: Text? = if state.in_hand.corrects is none {
  none
} else {
  tab_state.tab.lunch(state.in_hand.corrects)?.name
}

pub view Correction() {
  action ask_to_abandon(id: LunchId, name: Text) {
    skip if running

    title = "Abandon the correction?"
    detail = "{name} stays on the tab as it was."
    if await dialog.confirm(title, detail: detail, accept: "Abandon it", is_destructive: true) {
      state.abandon(id)
      state.go_to(:tab)
    }
  }

  if state.in_hand.corrects is some(id) and @corrected_name is some(name) {
    <div class="correction" role="status">
      <p>
        "You're correcting " <b>{name}</b> ". The tab has its old figures until you put it back."
        if state.has_lunch_aside { " Your other lunch is set aside until then." }
      </p>
      <div class="row">
        <button class="small" on.click={ask_to_abandon(id, name)}>"Abandon"</button>
        <button
          class="small primary"
          disabled={not state.has_food or state.may_be_new_lunch}
          on.click={opened.open(:keep(:settle_up))}
        >
          "Put it back"
        </button>
      </div>
    </div>
  } else if state.has_lunch_aside {
    <div class="correction" role="status">
      <p>"Your other lunch is set aside, until you put this one on the tab or clear it."</p>
    </div>
  }
}
