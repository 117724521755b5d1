// What each person is owed or owes, over everything on the tab.
import ../rules/charges { Person }
import ../rules/money { plus }
import ./kept { Kept }
import ./names { Names, PersonKey, is_main_name }
import ./tab { Payment, Tab }

pub type Cause = lunch(name: Text) | payment(other: Person)

// An `amount` is what someone is owed, and so is negative if they owe it.
pub data Entry { person: Person, cause: Cause, amount: Int }
pub data Balance { key who: PersonKey, name: Person, amount: Int, entries: List<Entry> }

// Everyone but a lunch's payer owes the payer their share, less what their card showed as paid.
spec fn owed_for(lunch: Kept, names: Names, who: PersonKey) -> Int {
  lunch.shares.sum(share => {
    debt = if share.person == lunch.payer { 0 } else { share.owed - share.repaid }
    (if names.who(lunch.payer) == who { debt } else { 0 })
      - (if names.who(share.person) == who { debt } else { 0 })
  })
}

// What someone has paid to others, less what they've got from them.
pub spec fn paid_by(payments: [Payment], names: Names, who: PersonKey) -> Int {
  payments.sum(payment => {
    (if names.who(payment.from) == who { payment.amount } else { 0 })
      - (if names.who(payment.to) == who { payment.amount } else { 0 })
  })
}

pub spec fn owed_to(tab: Tab, who: PersonKey) -> Int {
  tab.lunches.sum(lunch => owed_for(lunch, tab.names(), who))
    + paid_by(tab.payments, tab.names(), who)
}

spec fn part_of(entries: [Entry], names: Names, who: PersonKey) -> Int {
  entries.sum(entry => if names.who(entry.person) == who { entry.amount } else { 0 })
}

// There's one for each person, in the order that they first appear.
pub fn balances_of(tab: Tab) -> List<Balance> {
  claim result.sum(balance => balance.amount) == 0
  claim every later in 0..result.size {
    every earlier in 0..later { result[earlier].who != result[later].who }
  }

  claim every balance in result {
    balance.who == tab.names().who(balance.name)
      and balance.amount == owed_to(tab, balance.who)
      and balance.amount == balance.entries.sum(entry => entry.amount)
  }

  claim every who: PersonKey { owed_to(tab, who) == 0 or result.any(it => it.who == who) }

  names = tab.names()
  entries = entries_of(tab)
  var balances = Map<PersonKey, Balance>()
  for entry in entries {
    who = names.who(entry.person)
    edit balance =
      balances.get_or_insert(who, Balance { who, name: entry.person, amount: 0, entries: [] })
    is_better_name = entry.person != balance.name
      and is_main_name(entry.person, who)
      and not is_main_name(balance.name, who)
    if is_better_name { balance.name = entry.person }
    balance.amount = plus(balance.amount, entry.amount)
    balance.entries.push(entry)
  }

  balances.values()
}

fn entries_of(tab: Tab) -> List<Entry> {
  claim result.sum(entry => entry.amount) == 0
  claim every who: PersonKey { part_of(result, tab.names(), who) == owed_to(tab, who) }

  var entries = List<Entry>()
  for lunch in tab.lunches { entries.append(entries_for(lunch)) }
  for payment in tab.payments {
    entries.push(Entry {
      person: payment.from,
      cause: :payment(payment.to),
      amount: payment.amount,
    })

    entries.push(Entry {
      person: payment.to,
      cause: :payment(payment.from),
      amount: -payment.amount,
    })
  }

  entries
}

fn entries_for(lunch: Kept) -> List<Entry> {
  claim result.sum(entry => entry.amount) == 0
  claim every names: Names, who: PersonKey {
    part_of(result, names, who) == owed_for(lunch, names, who)
  }

  var entries = List<Entry>(), lent = 0
  for share in lunch.shares {
    if share.person == lunch.payer { continue }
    debt = Int(share.owed) - share.repaid
    entries.push(Entry { person: share.person, cause: :lunch(lunch.name), amount: -debt })
    lent = plus(lent, debt)
  }

  [Entry { person: lunch.payer, cause: :lunch(lunch.name), amount: lent }] + entries
}
