// The refunds that restaurants still owe, and the dialog for saying how much of one came.
import widgets/dialog
import ../tab/kept { Kept, LunchId }
import ./amount_form { AmountForm }
import ./letter { CopyButton, Items, Letter, Note, Sheet }
import ./tab_state

// More than this would push the rest of the tab out of sight.
const most_at_first = 4

var open_for: LunchId? = none

pub fn open_refund(take id: LunchId) { @open_for = id }

pub view Refunds() {
  var shows_all = false
  live awaited = tab_state.tab.lunches.filter(lunch => lunch.is_awaited()).reversed()

  if @awaited.is_empty() {
    <Note title="Refunds">"No refunds are awaited."</Note>
  } else {
    <Sheet title="Refunds">
      <Items>
        for lunch in @awaited.first_items(if @shows_all { @awaited.size } else { most_at_first }) {
          <Awaited lunch={lunch}/>
        }
      </Items>
      if @awaited.size > most_at_first {
        <button class="link" on.click={@shows_all = not @shows_all}>
          if @shows_all { "Show fewer refunds" } else { "Show all {@awaited.size} refunds" }
        </button>
      }
    </Sheet>
  }
  if tab_state.tab.lunch(@open_for) is some(lunch) {
    <RefundDialog lunch={lunch}/>
  }
}

view Awaited(lunch: Kept) {
  <li class="awaited">
    <span class="words">
      "{lunch.payer} awaits " <b>{tab_state.show(lunch.refund)}</b> " for {lunch.name}"
    </span>
    <span class="buttons">
      <button
        class="small"
        aria-label="Say what came for {lunch.name}"
        on.click={open_refund(lunch.id)}
      >
        "What came?"
      </button>
      if lunch.request is some(text) {
        <CopyButton noun="the request for {lunch.name}" text={text}/>
      }
    </span>
  </li>
}

view RefundDialog(lunch: Kept) {
  fn note(came: Size?) {
    tab_state.note_refund(lunch.id, came)
    @open_for = none
  }

  <dialog.Dialog class="editor worded" aria-labelledby="refund-title" on.close={@open_for = none}>
    <h2 id="refund-title">"How much came for {lunch.name}?"</h2>
    <p>
      "{lunch.payer} claimed {tab_state.show(lunch.refund)}."
      if lunch.came is some(came) { " You said that {tab_state.show(came)} came." }
      " Whatever came, it changes nobody's balance."
    </p>
    <div class="row">
      <AmountForm
        label="Amount that came"
        currency={tab_state.currency}
        button="Save"
        on.enter={note(value)}
      />
      <button type="button" class="small" on.click={note(0)}>"Nothing came"</button>
    </div>
    if lunch.request is some(text) {
      <Letter title="Refund request" noun="the refund request" text={text}/>
    }
    <footer>
      if lunch.came is not none {
        <button type="button" on.click={note(none)}>"Take that back"</button>
      }
      <button type="button" on.click={@open_for = none}>"Close"</button>
    </footer>
  </dialog.Dialog>
}
