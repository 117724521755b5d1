// The last step: what each person owes, and the two messages to send.
import icons { Icon }
import ../lunch/cards { cards_of }
import ../lunch/lunch { Lunch, stand_in }
import ../lunch/statements
import ./correction
import ./letter { Hint, Letter, Note, Sheet }
import ./opened
import ./people { hue_of }
import ./share_cards { ShareCards }
import ./state
import ./tally { Tally }

pub view SettleUp() {
  <div class="settle">
    if not state.to_ask.is_empty() {
      <p class="draft" role="status">
        <span>
          "These figures may change, with {state.to_ask.size.with_noun("question", "questions")} still open."
        </span>
        <button class="small" on.click={state.go_to(:untangle)}>"Answer now"</button>
      </p>
    }
    <div class="summary">
      <Tally lunch={state.today}/>
      <Settings lunch={state.today}/>
    </div>
    <Proportions lunch={state.today}/>
    <section aria-label="Shares"><ShareCards lunch={state.today}/></section>
    <div class="letters">
      if correction.corrected_name is none { <Keep/> }
      if statements.refund_request(state.today) is some(text) {
        <Letter title="Refund request" noun="the refund request" text={text}/>
      } else {
        <Note title="Refund request">
          "There's nothing to claim. If something never arrived, mark it on the receipt."
        </Note>
      }
      <Letter title="For the chat" noun="the message" text={statements.group_message(state.today)}/>
    </div>
  </div>
}

view Keep() {
  <Sheet title="The tab">
    view button() {
      <button class="small primary" on.click={opened.open(:keep(:settle_up))}>
        <Icon name={icons.notebook_pen}/>"Put it on the tab"
      </button>
    }
    <Hint>"Carry what's still owed over to the next lunch, and clear the page."</Hint>
  </Sheet>
}

view Settings(lunch: Lunch) {
  <div class="settings">
    <label>
      "Who paid"
      <select value={lunch.payer} on.change={state.decide(:choose_payer(value))}>
        for person in lunch.people { <option value={person}>{person}</option> }
        if not lunch.people.has(stand_in) { <option value={stand_in}>"Someone else"</option> }
      </select>
    </label>
    <label>
      "Fees and tip"
      <select
        value={if state.answered.splits_fees_evenly { "evenly" } else { "by food" }}
        on.change={state.decide(:split_fees(value == "evenly"))}
      >
        <option value="by food">"By what each ate"</option>
        <option value="evenly">"Split evenly"</option>
      </select>
    </label>
  </div>
}

// The receipt as one bar, cut into the shares and the refund.
view Proportions(lunch: Lunch) {
  refund = lunch.ledger.refund().total()

  <div class="proportions" aria-hidden="true">
    for card in cards_of(lunch) {
      (person, owed) = (card.person, card.owed)
      if owed == 0 { continue }
      <span
        class="tinted"
        style.--hue={hue_of(person, lunch.people)}
        style.flex-grow={owed}
        data-tip="{person}: {lunch.show(owed)}"
      >
        {person}
      </span>
    }
    if refund > 0 {
      <span class="refund" style.flex-grow={refund} data-tip="Refund: {lunch.show(refund)}">
        "Refund"
      </span>
    }
  </div>
}
