// A card for each person on the tab, with their balance and what makes it up.
import ../tab/balances { Balance, Entry }
import ./person_card { CardLine, Cards, PersonCard }
import ./tab_state

pub view BalanceCards() {
  <Cards>
    for balance in tab_state.balances { <BalanceCard balance={balance}/> }
  </Cards>
}

view BalanceCard(balance: Balance) {
  <PersonCard
    person={balance.name}
    people={tab_state.people}
    standing={standing(balance.amount)}
    figure={tab_state.show(balance.amount.abs())}
    lines={balance.entries.reversed().map(entry => line_for(entry))}
  >
    {balance.entries.size.with_noun("lunch", "lunches")}
  </PersonCard>
}

fn standing(amount: Int) -> Str {
  if amount > 0 { "is owed" } else if amount < 0 { "owes" } else { "even" }
}

fn line_for(entry: Entry) -> CardLine {
  :lunch(name) = entry.cause
  figure = "{standing(entry.amount)} {tab_state.show(entry.amount.abs())}"
  CardLine { label: name, detail: "", figure, is_credit: entry.amount > 0 }
}
