// A card for each person, with what they owe and why.
import ../lunch/cards { Card, cards_of }
import ../lunch/lunch { Lunch }
import ../lunch/statements
import ./people { Face, hue_of }
import ./state

pub view ShareCards(lunch: Lunch) {
  <div class="cards">
    for card in cards_of(lunch) { <ShareCard lunch={lunch} card={card}/> }
  </div>
}

view ShareCard(lunch: Lunch, card: Card) {
  person = card.person

  <article class="share tinted" aria-label={person} style.--hue={hue_of(person, lunch.people)}>
    <header>
      <Face person={person}/>
      <h3>{person}</h3>
      <b class="owed">{lunch.show(card.owed)}</b>
    </header>
    <dl>
      for at, line in card.lines key at {
        <div class.saving={line.amount < 0}>
          <dt>
            {line.label} if not line.detail.is_empty() { " " <small>"({line.detail})"</small> }
          </dt>
          <dd>{lunch.show(line.amount)}</dd>
        </div>
      }
    </dl>
    for at, note in statements.not_charged(lunch, person) key at {
      <p class="spared">"No charge: {note}"</p>
    }
    <footer>
      if person == lunch.payer {
        "Paid the restaurant"
      } else {
        <Repayment lunch={lunch} person={person} owed={card.owed}/>
      }
    </footer>
  </article>
}

// The amount is kept with the tick, so that a share which changes afterward isn't shown as paid.
view Repayment(lunch: Lunch, person: Str, owed: Size) {
  live repaid = state.answered.repaid_by(person)

  if owed == 0 and @repaid == 0 {
    "Nothing to pay"
  } else {
    <label>
      <input
        type="checkbox"
        aria-label="{person} has paid"
        checked={@repaid == owed}
        on.change={state.decide(:record_repayment(person, if checked { owed } else { none }))}
      />
      if @repaid == 0 or @repaid == owed {
        "Paid back"
      } else if @repaid < owed {
        <span class="warning">
          "Paid {lunch.show(@repaid)}, so {lunch.show(owed - @repaid)} to go"
        </span>
      } else {
        <span class="warning">
          "Paid {lunch.show(@repaid)}, so is due {lunch.show(@repaid - owed)}"
        </span>
      }
    </label>
  }
}
