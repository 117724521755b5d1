// The running tab, as the browser saves it.
import json { Json }
import ../rules/charges { Person }
import ../rules/money { Currency, Net }
import ./kept { Kept, LunchId }
import ./names { Alias, Names, PersonKey }

pub data Payment { from: Person, to: Person, amount: Size } where amount > 0
pub type Refusal = not_above_zero | not_on_the_tab | same_person

// `lunches` is in the order that they were first kept. `paid_in` is the sign that the tab had at
// the latest payment, which may outlast the lunches that printed it. `leavers` has those who have
// left, each under the name that it was said of.
pub type Tab {
  pub readonly lunches: List<Kept> = [],
  pub readonly payments: List<Payment> = [],
  pub readonly aliases: List<Alias> = [],
  paid_in: Currency? = none,
  pub readonly leavers: List<Person> = [],
}
  // No lunch is on it twice.
  // allow(slow-guard): a browser's storage holds only a thousand lunches or so.
  claim every later in 0..@lunches.size {
    every earlier in 0..later { @lunches[earlier].id != @lunches[later].id }
  }
  // No two receipts print different currency signs.
  // allow(slow-guard): as above.
  claim every one in @lunches {
    every other in @lunches { not signs_differ(one.sign, other.sign) }
  }

pub Tab is Json

pub fn Tab.new() -> Tab { Tab {} }

pub fn Tab.names(self) -> Names { Names(@aliases) }

fn signs_differ(one: Currency?, other: Currency?) -> Bool {
  one is not none and other is not none and one != other
}

fn Tab.sign(self) -> Currency? {
  if @lunches.first_where(lunch => lunch.sign is not none) is some(lunch) { return lunch.sign }
  if @payments.is_empty() { none } else { @paid_in }
}

pub fn Tab.currency(self) -> Currency { Currency.assumed(@sign()) }

pub fn Tab.has_person(self, name: Str) -> Bool {
  names = @names()
  who = names.who(name)
  @lunches.any(lunch => is_in(lunch, names, who))
    or @payments.any(payment => names.who(payment.from) == who or names.who(payment.to) == who)
}

fn is_in(lunch: Kept, names: Names, who: PersonKey) -> Bool {
  names.who(lunch.payer) == who or lunch.shares.any(it => names.who(it.person) == who)
}

pub spec fn Tab.has_left(self, who: PersonKey) -> Bool {
  @leavers.any(name => @names().owner(name) == who)
}

pub fn Tab.who_has_left(self) -> Set<PersonKey> {
  claim every who: PersonKey { result.has(who) == @has_left(who) }

  names = @names()
  Set.of(@leavers.map(name => names.who(name)))
}

pub fn Tab.lunch(self, id: LunchId?) -> read Kept? { @lunches.first_where(lunch => lunch.id == id) }

// Another kept lunch, whose currency sign rules this one out.
pub fn Tab.clash_with(self, lunch: Kept) -> read Kept? {
  @lunches.first_where(other => other.id != lunch.id and signs_differ(other.sign, lunch.sign))
}

// Another kept lunch that has the same receipt.
pub fn Tab.twin_of(self, lunch: Kept) -> read Kept? {
  @lunches.last_where(
    other => other.id != lunch.id and other.receipt.trim() == lunch.receipt.trim()
  )
}

// It takes the place of any lunch that has its id, and keeps what came of that one's refund.
// A new lunch brings back those in it who had left. Returns false if its currency is refused.
pub fn Tab.put(edit self, lunch: Kept) -> Bool {
  spec was = old @lunches
  claim result == was.all(
    it => it.id == lunch.id or it.sign is none or lunch.sign is none or it.sign == lunch.sign
  )
  claim if not result { identical(self, old self) }
  claim identical(self, Tab { ..old self, lunches: @lunches, leavers: @leavers })
  claim if result and was.all(it => it.id != lunch.id) { identical(@lunches, was + [lunch]) }
  claim every at, it in was {
    if result and it.id == lunch.id {
      identical(@lunches, was.with_item_at(at, lunch.with_came(it.came)))
    }
  }

  // Only a new lunch brings anyone back, and then just its payer and those with a share of it.
  claim if was.any(it => it.id == lunch.id) { @leavers == old @leavers }
  claim every who: PersonKey {
    if result and was.all(it => it.id != lunch.id) {
      @has_left(who)
        == ((old self).has_left(who)
          and @names().owner(lunch.payer) != who
          and lunch.shares.all(it => @names().owner(it.person) != who))
    }
  }

  if @clash_with(lunch) is not none { return false }
  match @lunches.find_where(it => it.id == lunch.id) {
    some(at) => @lunches[at] = lunch.with_came(@lunches[at].came)
    none => {
      names = @names()
      @leavers.retain(name => not is_in(lunch, names, names.who(name)))
      @lunches.push(lunch)
    }
  }

  true
}

pub fn Tab.remove_lunch(edit self, id: LunchId) {
  claim identical(self, Tab { ..old self, lunches: @lunches })
  claim identical(@lunches, (old @lunches).filter(lunch => lunch.id != id))

  @lunches.retain(lunch => lunch.id != id)
}

pub fn Tab.note_refund(edit self, id: LunchId, came: Size?) {
  claim identical(self, Tab { ..old self, lunches: @lunches })
    and @lunches.size == old @lunches.size
  claim every at, was in old @lunches {
    identical(@lunches[at], if was.id == id { was.with_came(came) } else { was })
  }

  at = @lunches.find_where(lunch => lunch.id == id) else return
  @lunches[at] = @lunches[at].with_came(came)
}

// It's none for two different people who are on the tab.
fn Tab.objection_to(self, one: Str, other: Str) -> Refusal? {
  if not @has_person(one) or not @has_person(other) { return :not_on_the_tab }
  if @names().who(one) == @names().who(other) { :same_person } else { none }
}

// Returns why not, if it isn't recorded.
pub fn Tab.record(edit self, from: Str, to: Str, amount: Net) -> Refusal? {
  spec was = old self
  claim (result is none)
    == (amount > 0
      and was.has_person(from)
      and was.has_person(to)
      and was.names().who(from) != was.names().who(to))
  claim if result is none {
    identical(self, Tab { ..was, payments: @payments, paid_in: @paid_in })
      and @payments == was.payments + [Payment { from, to, amount }]
  } else {
    identical(self, was)
  }

  if @objection_to(from, to) is some(refusal) { return refusal }
  if amount <= 0 { return :not_above_zero }
  @paid_in = @sign()
  @payments.push(Payment { from, to, amount })
  none
}

// Nothing is removed if another window has just moved that payment.
pub fn Tab.remove_payment(edit self, at: Size, payment: Payment) {
  claim identical(self, Tab { ..old self, payments: @payments })
  claim @payments
    == if (old @payments).get(at) == payment { (old @payments).without(at) } else { old @payments }

  if @payments.get(at) == payment { _ = @payments.remove(at) }
}

// Says that two names are one person's. Returns why not, if it's refused.
pub fn Tab.join(edit self, alias: Alias) -> Refusal? {
  claim identical(self, Tab { ..old self, aliases: @aliases })
  claim @aliases == if result is none { old @aliases + [alias] } else { old @aliases }

  refusal = @objection_to(alias.name, alias.same_as)
  if refusal is none { @aliases.push(alias) }
  refusal
}

pub fn Tab.part(edit self, alias: Alias) {
  claim identical(self, Tab { ..old self, aliases: @aliases })
  claim @aliases == (old @aliases).filter(other => other != alias)

  @aliases.retain(other => other != alias)
}

pub fn Tab.mark_left(edit self, name: Str) {
  claim identical(self, Tab { ..old self, leavers: @leavers })
  claim every who: PersonKey {
    @has_left(who) == ((old self).has_left(who) or who == @names().owner(name))
  }

  @leavers.push(name)
}

pub fn Tab.bring_back(edit self, name: Str) {
  claim identical(self, Tab { ..old self, leavers: @leavers })
  claim every who: PersonKey {
    @has_left(who) == ((old self).has_left(who) and who != @names().owner(name))
  }

  names = @names()
  @leavers.retain(other => names.who(other) != names.who(name))
}

// Saying that someone has left, and then bringing them straight back, leaves the tab as it was.
pub proof fn leaving_is_undone(tab: Tab, name: Str) {
  require not tab.has_left(tab.names().owner(name))
  claim identical(after_leaving_and_return(tab, name), tab)
}

fn after_leaving_and_return(take tab: Tab, name: Str) -> Tab {
  tab.mark_left(name)
  tab.bring_back(name)
  tab
}
