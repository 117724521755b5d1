// A card for each person on the tab, with their balance and what makes it up.
import unicode
import ../rules/money { Net }
import ../tab/balances { Balance, Entry }
import ../tab/digest { digest }
import ./person_card { CardLine, Cards, PersonCard }
import ./tab_state

const lunches_at_first = 3
const payments_at_first = 1

pub view BalanceCards() {
  <Cards>
    for balance in tab_state.balances { <BalanceCard balance={balance}/> }
  </Cards>
}

view BalanceCard(balance: Balance) {
  var shows_all = false
  live all = balance.entries
  live lunches = @all.filter(entry => entry.cause is :lunch(_))
  live payments = @all.filter(entry => entry.cause is :payment(_))
  live lines = lunch_lines(
    @lunches,
    balance.name,
    if @shows_all { @all.size } else { lunches_at_first },
  ) + payment_lines(@payments, balance.name, if @shows_all { @all.size } else { payments_at_first })

  // The view outlasts its card, so someone who's brought back has the lines that they had.
  if not balance.has_card() { return }

  <PersonCard
    person={balance.name}
    people={tab_state.people}
    standing={standing(balance.amount)}
    figure={tab_state.show(balance.amount.abs())}
    lines={@lines}
    notes={
      if balance.has_left { ["Has left, but keeps this card until they're even."] } else { [] }
    }
  >
    <span>
      {@lunches.size.with_noun("lunch", "lunches")}
      if not @payments.is_empty() { ", {@payments.size.with_noun("payment", "payments")}" }
    </span>
    <div class="links">
      if @shows_all or @lines.size < @all.size {
        words = if @shows_all { "Show fewer" } else { "Show all" }
        <button
          class="link"
          aria-label="{words} for {balance.name}"
          on.click={@shows_all = not @shows_all}
        >
          {words}
        </button>
      }
      if not balance.has_left {
        <button
          class="link"
          aria-label="Mark as left: {balance.name}"
          on.click={tab_state.mark_left(balance.name)}
        >
          "Mark as left"
        </button>
      }
    </div>
  </PersonCard>
}

fn standing(amount: Int) -> Str {
  if amount > 0 { "is owed" } else if amount < 0 { "owes" } else { "even" }
}

fn direction(amount: Int) -> Str {
  if amount > 0 { "paid" } else if amount < 0 { "got" } else { "even" }
}

fn lunch_lines(entries: [Entry], name: Str, most: Size) -> List<CardLine> {
  short = digest(entries, most)
  lines = short.latest.map(entry => line_for(entry, name))
  if short.earlier == 0 { return lines }
  lines + [line("{short.earlier} earlier lunches", standing(short.rest), short.rest)]
}

fn payment_lines(entries: [Entry], name: Str, most: Size) -> List<CardLine> {
  short = digest(entries, most)
  lines = short.latest.map(entry => line_for(entry, name))
  if short.earlier == 0 { return lines }
  lines + [line("{short.earlier} earlier payments", direction(short.rest), short.rest)]
}

fn line_for(entry: Entry, name: Str) -> CardLine {
  amount = entry.amount
  detail = if unicode.equals_no_case(entry.person, name) { "" } else { "as {entry.person}" }
  match entry.cause {
    :lunch(lunch) => line(lunch, standing(amount), amount, detail: detail)
    :payment(other) => {
      label = if amount > 0 { "Payment to {other}" } else { "Payment from {other}" }
      line(label, direction(amount), amount, detail: detail)
    }
  }
}

fn line(label: Str, verb: Str, amount: Net, detail: Str = "") -> CardLine {
  CardLine { label, detail, figure: "{verb} {tab_state.show(amount.abs())}", is_credit: amount > 0 }
}
