// What each person is owed or owes, over everything on the tab.
import ../rules/charges { Person }
import ../rules/money { Net, plus }
import ./kept { Kept, KeptShare }
import ./names { Names, PersonKey, is_main_name }
import ./tab { Payment, Tab }

pub type Cause = lunch(name: Text) | payment(other: Person)

// An `amount` is what someone is owed, and so is negative if they owe it.
pub data Entry { person: Person, cause: Cause, amount: Net }

pub data Balance {
  key who: PersonKey,
  name: Person,
  amount: Net,
  entries: List<Entry>,
  has_left: Bool,
}

// Someone who has left keeps their card until they're even, or the cards wouldn't add up to zero.
pub fn Balance.has_card(self) -> Bool { not @has_left or @amount != 0 }

// Everyone but a lunch's payer owes the payer their share, less what their card showed as paid.
spec fn owed_for(lunch: Kept, names: Names, who: PersonKey) -> Int {
  lunch.shares.sum(share => owed_over(share, lunch.payer, names, who))
}

spec fn owed_over(share: KeptShare, payer: Person, names: Names, who: PersonKey) -> Int {
  debt = if share.person == payer { 0 } else { share.owed - share.repaid }
  (if names.owner(payer) == who { debt } else { 0 })
    - (if names.owner(share.person) == who { debt } else { 0 })
}

// What someone has paid to others, less what they've got from them.
pub spec fn paid_by(payments: [Payment], names: Names, who: PersonKey) -> Int {
  payments.sum(payment => {
    (if names.owner(payment.from) == who { payment.amount } else { 0 })
      - (if names.owner(payment.to) == who { payment.amount } else { 0 })
  })
}

pub spec fn owed_to(tab: Tab, names: Names, who: PersonKey) -> Int {
  tab.lunches.sum(lunch => owed_for(lunch, names, who)) + paid_by(tab.payments, names, who)
}

spec fn part_of(entries: [Entry], names: Names, who: PersonKey) -> Int {
  entries.sum(entry => if names.owner(entry.person) == who { entry.amount } else { 0 })
}

// There's one for each person, in the order that they first appear.
pub fn balances_of(tab: Tab) -> List<Balance> {
  claim result.sum(balance => balance.amount) == 0
  claim every later in 0..result.size {
    every earlier in 0..later { result[earlier].who != result[later].who }
  }

  claim every balance in result {
    balance.who == tab.names().owner(balance.name)
      and balance.amount == owed_to(tab, tab.names(), balance.who)
      and balance.amount == balance.entries.sum(entry => entry.amount)
  }

  claim every who: PersonKey {
    owed_to(tab, tab.names(), who) == 0 or result.any(it => it.who == who)
  }

  claim every balance in result { balance.has_left == tab.has_left(balance.who) }

  names = tab.names()
  leavers = tab.who_has_left()
  entries = entries_of(tab)
  var balances = Map<PersonKey, Balance>()
  for at, entry in entries {
    invariant balances.values().sum(it => Int(it.amount)) == entries[..at].sum(it => Int(it.amount))
    invariant every key, it in balances {
      it.who == key
        and names.owner(it.name) == key
        and it.has_left == leavers.has(key)
        and it.amount == it.entries.sum(one => Int(one.amount))
    }

    invariant every key: PersonKey {
      part_of(entries[..at], names, key) == (balances.get(key)?.amount else 0)
    }

    who = names.who(entry.person)
    edit balance = balances.get_or_insert(who, Balance {
      who,
      name: entry.person,
      amount: 0,
      entries: [],
      has_left: leavers.has(who),
    })

    is_better_name = entry.person != balance.name
      and is_main_name(entry.person, who)
      and not is_main_name(balance.name, who)
    if is_better_name { balance.name = entry.person }
    balance.amount = plus(balance.amount, entry.amount)
    balance.entries.push(entry)
  }

  balances.values()
}

// Leaving hides nobody's money, and takes away nobody else's card.
pub proof fn cards_show_every_debt(tab: Tab) {
  spec all = balances_of(tab)
  claim all.filter(it => it.has_card()).sum(it => it.amount) == 0
  claim every it in all { it.has_card() or owed_to(tab, tab.names(), it.who) == 0 }
  claim every it in all {
    it.has_card() == not (tab.has_left(it.who) and it.amount == 0)
  }
}

fn entries_of(tab: Tab) -> List<Entry> {
  claim result.sum(entry => entry.amount) == 0
  claim every names: Names, who: PersonKey {
    part_of(result, names, who) == owed_to(tab, names, who)
  }

  var entries = List<Entry>()
  for at, lunch in tab.lunches {
    invariant every names: Names, who: PersonKey {
      part_of(entries, names, who) == tab.lunches[..at].sum(it => owed_for(it, names, who))
    }

    entries.append(entries_for(lunch))
  }

  for at, payment in tab.payments {
    invariant every names: Names, who: PersonKey {
      part_of(entries, names, who)
        == tab.lunches.sum(it => owed_for(it, names, who)) + paid_by(tab.payments[..at], names, who)
    }

    entries.push(Entry {
      person: payment.from,
      cause: :payment(payment.to),
      amount: payment.amount,
    })

    entries.push(Entry {
      person: payment.to,
      cause: :payment(payment.from),
      amount: -payment.amount,
    })
  }

  entries
}

fn entries_for(lunch: Kept) -> List<Entry> {
  claim result.sum(entry => entry.amount) == 0
  claim every names: Names, who: PersonKey {
    part_of(result, names, who) == owed_for(lunch, names, who)
  }

  // The payer's entry comes first.
  var entries: List<Entry> = [Entry { person: lunch.payer, cause: :lunch(lunch.name), amount: 0 }]
  for at, share in lunch.shares {
    invariant every names: Names, who: PersonKey {
      part_of(entries, names, who)
        == lunch.shares[..at].sum(it => owed_over(it, lunch.payer, names, who))
    }

    if share.person == lunch.payer { continue }
    debt = Int(share.owed) - share.repaid
    entries[0].amount = plus(entries[0].amount, debt)
    entries.push(Entry { person: share.person, cause: :lunch(lunch.name), amount: -debt })
  }

  entries
}
