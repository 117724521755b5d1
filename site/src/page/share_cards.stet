// A card for each person, with what they owe and why.
import ../lunch/cards { Card, cards_of }
import ../lunch/lunch { Lunch }
import ../lunch/statements
import ./person_card { CardLine, Cards, PersonCard }
import ./state

pub view ShareCards(lunch: Lunch) {
  <Cards>
    for card in cards_of(lunch) { <ShareCard lunch={lunch} card={card}/> }
  </Cards>
}

view ShareCard(lunch: Lunch, card: Card) {
  person = card.person
  lines = card.lines.map(line => CardLine {
    label: line.label,
    detail: line.detail,
    figure: lunch.show(line.amount),
    is_credit: line.amount < 0,
  })

  <PersonCard
    person={person}
    people={lunch.people}
    figure={lunch.show(card.owed)}
    lines={lines}
    notes={statements.not_charged(lunch, person).map(note => "No charge: {note}")}
  >
    if person == lunch.payer {
      "Paid the restaurant"
    } else {
      <Repayment lunch={lunch} person={person} owed={card.owed}/>
    }
  </PersonCard>
}

// The amount is kept with the tick, so that a share which changes afterward isn't shown as paid.
view Repayment(lunch: Lunch, person: Str, owed: Size) {
  live repaid = state.answered.repaid_by(person)

  if owed == 0 and @repaid == 0 {
    "Nothing to pay"
  } else {
    <label>
      <input
        type="checkbox"
        aria-label="{person} has paid"
        checked={@repaid == owed}
        on.change={state.decide(:record_repayment(person, if checked { owed } else { none }))}
      />
      if @repaid == 0 or @repaid == owed {
        "Paid back"
      } else if @repaid < owed {
        <span class="warning">
          "Paid {lunch.show(@repaid)}, so {lunch.show(owed - @repaid)} to go"
        </span>
      } else {
        <span class="warning">
          "Paid {lunch.show(@repaid)}, so is due {lunch.show(@repaid - owed)}"
        </span>
      }
    </label>
  }
}
