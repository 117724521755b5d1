// The payments that would clear the tab, and the message that asks for them.
import extra/text_order
import ../rules/money { Currency }
import ./balances { Balance, balances_of, owed_to, paid_by }
import ./names { PersonKey }
import ./tab { Payment, Tab }

// Whoever owes most pays whoever is owed most, and so on with what's left.
pub fn payments_to_clear(tab: Tab) -> List<Payment> {
  spec names = tab.names()

  // Making them leaves every balance at zero.
  claim every who: PersonKey { owed_to(tab, names, who) + paid_by(result, names, who) == 0 }

  // Nobody is asked to pay unless they owe, or is paid unless they're owed.
  claim every payment in result {
    owed_to(tab, names, names.owner(payment.from))
      < 0
      < owed_to(tab, names, names.owner(payment.to))
  }

  balances = balances_of(tab)
  alphabetical = balances.map(balance => text_order.sort_key(balance.name))
  positions = List.filled_by(balances.size, at => at)
  var left = balances.map(balance => balance.amount), payments = List<Payment>()
  while left.any(amount => amount < 0) {
    invariant left.size == balances.size and left.sum(it => Int(it)) == 0

    // What's left of a balance is what the payments so far leave of it, and never crosses zero.
    invariant every at, it in balances {
      left[at] == it.amount + paid_by(payments, names, it.who)
        and (it.amount <= left[at] <= 0 or 0 <= left[at] <= it.amount)
    }

    invariant every who: PersonKey {
      paid_by(payments, names, who) == 0 or balances.any(it => it.who == who)
    }

    debtor = positions.min_by(at => (left[at], alphabetical[at][..])) else never
    creditor = positions.min_by(at => (-left[at], alphabetical[at][..])) else never

    // What's left adds up to zero, so while someone owes, someone else is owed.
    prove left.any(it => it > 0)
    prove left[debtor] < 0 < left[creditor]
    amount = min(-left[debtor], left[creditor])
    payments.push(Payment { from: balances[debtor].name, to: balances[creditor].name, amount })
    left[debtor] += amount
    left[creditor] -= amount
  }

  payments
}

pub fn describe(payment: Payment, currency: Currency) -> Text {
  "{payment.from} pays {payment.to} {currency.show(payment.amount)}"
}

pub fn clearing_message(payments: [Payment], currency: Currency) -> Text {
  claim every payment in payments { result.contains("\n{describe(payment, currency)}") }

  var text = "These payments would clear our lunch tab:\n"
  for payment in payments { text.add("\n{describe(payment, currency)}") }
  text
}
