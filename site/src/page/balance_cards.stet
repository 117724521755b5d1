// A card for each person on the tab, with their balance and what makes it up.
import unicode
import ../tab/balances { Balance, Entry }
import ./person_card { CardLine, Cards, PersonCard }
import ./tab_state

pub view BalanceCards() {
  <Cards>
    for balance in tab_state.balances { <BalanceCard balance={balance}/> }
  </Cards>
}

view BalanceCard(balance: Balance) {
  <PersonCard
    person={balance.name}
    people={tab_state.people}
    standing={standing(balance.amount)}
    figure={tab_state.show(balance.amount.abs())}
    lines={balance.entries.reversed().map(entry => line_for(entry, balance.name))}
  >
    {balance.entries.count(entry => entry.cause is :lunch(_)).with_noun("lunch", "lunches")}
  </PersonCard>
}

fn standing(amount: Int) -> Str {
  if amount > 0 { "is owed" } else if amount < 0 { "owes" } else { "even" }
}

fn line_for(entry: Entry, name: Str) -> CardLine {
  is_credit = entry.amount > 0
  (label, verb) = match entry.cause {
    :lunch(lunch) => (lunch, standing(entry.amount))
    :payment(other) if is_credit => ("Payment to {other}", "paid")
    :payment(other) => ("Payment from {other}", "got")
  }

  detail = if unicode.equals_no_case(entry.person, name) { "" } else { "as {entry.person}" }
  CardLine { label, detail, figure: "{verb} {tab_state.show(entry.amount.abs())}", is_credit }
}
