// The running tab, which is saved in the browser apart from the lunch in hand.
import storage
import extra/text_order
import ../tab/balances { balances_of }
import ../tab/clearing { payments_to_clear }
import ../tab/kept { Kept, LunchId }
import ../tab/names { Alias }
import ../tab/tab { Payment, Refusal, Tab }

live store = storage.slot("tab", Tab())

pub live tab = @store.value
pub live is_unreadable = @store.is_unreadable
pub live currency = @tab.currency()
pub live balances = balances_of(@tab).sorted_by(balance => text_order.sort_key(balance.name))
pub live people = @balances.map(balance => balance.name)
pub live with_cards = @balances.filter(it => it.has_card()).map(it => it.name)
pub live still_here = @balances.filter(it => not it.has_left).map(it => it.name)
pub live leavers = @balances.filter(it => it.has_left).map(it => it.name)
pub live suggested = payments_to_clear(@tab)

pub fn show(cents: Int) -> Text { @currency.show(cents) }

// Returns whether the lunch is safely saved. If it isn't, the tab is as it was.
pub fn keep(lunch: Kept) -> Bool {
  before = copy @tab
  if not @store.change(it => it.put(lunch)) { return false }
  if not @store.has_failed { return true }
  @store.change(it => it = copy before)
  false
}

pub fn remove_lunch(id: LunchId) { @store.change(it => it.remove_lunch(id)) }

pub fn record(from: Str, to: Str, amount: Size) -> Refusal? {
  @store.change(it => it.record(from, to, amount))
}

pub fn remove_payment(at: Size, payment: Payment) {
  @store.change(it => it.remove_payment(at, payment))
}

pub fn join(alias: Alias) -> Refusal? { @store.change(it => it.join(alias)) }

pub fn part(alias: Alias) { @store.change(it => it.part(alias)) }

pub fn mark_left(name: Str) { @store.change(it => it.mark_left(name)) }

pub fn bring_back(name: Str) { @store.change(it => it.bring_back(name)) }

pub fn note_refund(id: LunchId, came: Size?) { @store.change(it => it.note_refund(id, came)) }
