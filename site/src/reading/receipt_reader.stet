// Reads a pasted receipt, a row at a time.
import ../rules/money { Cents, Currency, as_sum }
import ./footer { FooterRow, add_footer }
import ./labels
import ./likeness
import ./receipt { Adjustment, Offer, Option, Part, Purchase, Receipt }
import ./rows { Amount, Row }
import ./second_receipt
import ./vocabulary
import ./words { has_any, mentions_deal, words_of }

// `open` is the latest purchase's row, for as long as other rows may belong to it. `late` has the
// figures that came after the total.
type Reader {
  receipt: Receipt,
  open: Row? = none,
  has_nested: Bool = false,
  is_totaled: Bool = false,
  late: List<FooterRow> = [],
}
  claim @open is none or @receipt.purchases.size > 0

pub fn read_receipt(text: Str) -> Receipt {
  all = rows.read_rows(text)
  (receipt, more) = read_first(all, Currency.used_in(text))
  food = more else return receipt
  end = second_receipt.start_of(all, food)
  own_text = text.lines().first_items(all[end].line).join("\n")
  Receipt { ..read_first(all[..end], Currency.used_in(own_text)).0, left_out: all[food].name }
}

// Reads as far as any food after the total, and gives that row's position too. If the total is on
// top, that's food which comes once the lines have reached it, and which spoils their sum.
pub fn read_first(all: [Row], sign: Currency? = none) -> (Receipt, Size?) {
  claim if result.1 is some(at) { at < all.size }

  var reader = Reader { receipt: Receipt { sign } }
  var after_total: Size? = none, beyond_total: Size? = none, total_at = 0
  for at, row in all {
    invariant if beyond_total is some(beyond) { beyond < at }

    if not reader.is_totaled { total_at = at }
    if is_refund(row, all[..at]) and reader.is_under_total() {
      reader.receipt.refunds.push(row.name)
      continue
    }

    if reader.is_totaled and second_receipt.is_food(row, all[total_at..at], reader.receipt) {
      after_total = at
      break
    }

    if beyond_total is none and reader.is_beyond_total(row) { beyond_total = at }
    reader.add(row)
  }

  add_footer(edit reader.receipt, reader.late)
  note_included_tax(edit reader.receipt)
  more = if reader.receipt.gap() == 0 { after_total } else { beyond_total else after_total }
  (reader.receipt, more)
}

fn Reader.is_beyond_total(self, row: Row) -> Bool {
  @receipt.printed_total is not none
    and not (@is_totaled or @receipt.purchases.is_empty() or @is_nested(row))
    and row.label() == :food
    and @has_reached_total()
}

fn Reader.has_reached_total(self) -> Bool {
  @receipt.gap() == 0 or @receipt.gap() == -@receipt.sum_of(:tax)
}

// If the total is on top, a row among the lines that make it up isn't under it.
fn Reader.is_under_total(self) -> Bool {
  @receipt.printed_total is not none
    and (@is_totaled or @receipt.purchases.is_empty() or @has_reached_total())
}

// A refund says that it is one, or is a sum taken off under a heading that does.
fn is_refund(row: Row, above: [Row]) -> Bool {
  amount = row.amount else return false
  if amount.cents == 0 { return false }
  if labels.is_refund(row.name) { return true }
  amount.sign == :minus
    and above.last_where(it => it.amount?.sign != :minus) is some(heading)
    and heading.amount is none
    and labels.is_refund(heading.name)
}

fn Reader.add(edit self, row: Row) {
  if row.name.is_empty() {
    @open = none
    return
  }

  amount = row.amount else return @add_unpriced(row)
  label = labels.label_of(row.name, amount.sign == :minus)
  if label is not :food | :discount { @open = none }
  match label {
    :food if not @is_totaled => @add_food(row, amount)
    :discount => @add_discount(row, amount.cents)
    :tax => @add_adjustment(Adjustment { name: row.name, kind: :tax, amount: amount.cents })
    :fee | :tip => @add_adjustment(Adjustment {
      name: row.name,
      kind: :fee,
      amount: amount.cents,
      is_on_food: labels.is_on_food(row.name),
    })
    :total => @add_total(amount.cents)
    :food | :remark => if @is_totaled and labels.is_figure_paid(row.name) {
      @add_late_figure(:paid(amount.cents))
    }
  }
}

fn Reader.add_unpriced(edit self, row: Row) {
  if @receipt.purchases.is_empty() { add_heading(edit @receipt, row.name) }
  if @takes_part(row) {
    @add_part(row)
  } else if @is_nested(row) {
    @last_purchase().options.push(option_in(row))
  } else {
    @open = none
  }
}

fn add_heading(edit receipt: Receipt, name: Str) {
  if shop_named_in(name) is some(shop) {
    receipt.shop = shop
  } else if has_any(words_of(name), ["check", "invoice", "order", "receipt", "ticket"]) {
    numbers = name.words().list().filter(word => word.bytes.any(byte => byte.is_digit()))
    if receipt.reference is none and numbers.first() is some(number) { receipt.reference = number }
  } else if receipt.shop is none and not has_any(words_of(name), ["thank", "thanks"]) {
    receipt.shop = name.trim_chars(ascii_set(" *=-"))
  }
}

fn shop_named_in(heading: Str) -> Str? {
  for lead in ["receipt for ", "order from ", "welcome to "] {
    if heading.lower_ascii().find_bytes(lead) is some(at) { return heading[at + lead.size..] }
  }

  none
}

fn Reader.add_food(edit self, row: Row, amount: Amount) {
  if @takes_part(row) {
    @add_part(row)
  } else if @is_nested(row) and (row.is_added or labels.is_option(row.name) or amount.cents == 0) {
    edit purchase = @last_purchase()
    purchase.amount = as_sum(purchase.amount + amount.cents)
    purchase.options.push(option_in(row))
  } else {
    purchase = Purchase {
      name: row.name,
      quantity: row.quantity else 1,
      amount: amount.cents,
      indent: row.indent,
    }

    @receipt.purchases.push(purchase)
    (@open, @has_nested) = (row, false)
  }
}

fn option_in(row: Row) -> Option {
  Option { name: row.name, count: row.quantity, cost: row.amount?.cents else row.included }
}

fn Reader.last_purchase(self) -> edit Purchase {
  require @receipt.purchases.size > 0

  @receipt.purchases[@receipt.purchases.size - 1]
}

fn Reader.is_nested(self, row: Row) -> Bool {
  @open is some(parent) and rows.is_indented(row.indent, parent.indent)
}

// Pasting can lose the indents, so unpriced rows straight after a deal are its parts too.
fn Reader.takes_part(self, row: Row) -> Bool {
  parent = @open else return false
  if @is_nested(row) {
    return mentions_deal(parent.name) or has_any(words_of(parent.name), vocabulary.deal_trimmings)
  }

  is_free = row.amount is none or row.amount?.cents == 0 or row.amount?.sign == :aside
  mentions_deal(parent.name) and is_free and not @has_nested
}

fn Reader.add_part(edit self, row: Row) {
  require @open is not none

  @has_nested = @has_nested or @is_nested(row)
  edit purchase = @last_purchase()
  if not labels.is_option(row.name) {
    purchase.parts.push(Part {
      name: row.name,
      quantity: row.quantity else 1,
      is_counted: row.quantity is not none,
      amount: row.amount,
      indent: row.indent,
    })

    return
  }

  purchase.amount = as_sum(purchase.amount + (row.amount?.cents else 0))
  if edit purchase.parts.last() is some(part) {
    part.options.push(option_in(row))
  } else {
    purchase.options.push(option_in(row))
  }
}

fn Reader.add_discount(edit self, row: Row, saving: Cents) {
  if @is_totaled {
    return @add_adjustment(Adjustment { name: row.name, kind: :discount, amount: saving })
  }

  if @discounted_purchase(row, saving) is some(at) {
    mark_down(edit @receipt, at, saving, row.name)
  } else if labels.is_multibuy(row.name) {
    @receipt.offers.push(Offer { name: row.name, saving, after: @receipt.purchases.size })
  } else if edit @receipt.adjustments.last_where(it => is_waived(it, row.name, saving))
      is some(fee) {
    fee.amount -= saving
    fee.name = "{fee.name}, less {row.name}"
  } else {
    @add_adjustment(Adjustment { name: row.name, kind: :discount, amount: saving })
  }

  @open = none
}

// Free delivery comes off that fee, and not off the food, where it would shrink a refund.
fn is_waived(adjustment: Adjustment, discount: Str, saving: Cents) -> Bool {
  adjustment.kind == :fee
    and saving <= adjustment.amount
    and likeness.compare(discount, adjustment.name).score > 0
}

// A discount is on one purchase if it names it, or is printed under it.
fn Reader.discounted_purchase(self, row: Row, saving: Cents) -> Int? {
  claim if result is some(at) {
    0 <= at < @receipt.purchases.size and saving <= @receipt.purchases[at].amount
  }

  at = if @is_nested(row) and (not labels.is_multibuy(row.name) or @has_nested) {
    @receipt.purchases.size - 1
  } else {
    if labels.is_multibuy(row.name) { return none }
    try @purchase_named(row.name, saving)
  }

  if saving <= @receipt.purchases[at].amount { at } else { none }
}

// Among lines of one name, a void's amount says which it's for.
fn Reader.purchase_named(self, discount: Str, saving: Cents) -> Int? {
  voided = @receipt.purchases.find_last_where(
    it => items_voided(it, discount, saving) > 0 and likeness.compare(discount, it.name).is_close
  )
  voided else @receipt.purchases.find_last_where(it => likeness.compare(discount, it.name).is_close)
}

// It's 0 unless the discount is a void, for the exact price of some of the items.
fn items_voided(purchase: Purchase, discount: Str, saving: Cents) -> Int {
  if not words_of(discount).has("void") { return 0 }
  for count in reverse 1..=purchase.quantity {
    if saving * purchase.quantity == purchase.amount * count { return count }
  }

  0
}

fn mark_down(edit receipt: Receipt, at: Int, saving: Cents, reason: Str) {
  require 0 <= at < receipt.purchases.size and saving <= receipt.purchases[at].amount

  edit purchase = receipt.purchases[at]
  voided = items_voided(purchase, reason, saving)
  if voided == purchase.quantity {
    _ = receipt.purchases.remove(at)
    for edit offer in receipt.offers {
      if offer.after > at { offer.after -= 1 }
    }

    return
  }

  if voided > 0 {
    purchase.quantity -= voided
  } else {
    purchase.markdowns.push("{Currency.assumed(receipt.sign).show(saving)} off")
    purchase.taken_off = as_sum(purchase.taken_off + saving)
  }

  purchase.amount -= saving
}

fn Reader.add_adjustment(edit self, take adjustment: Adjustment) {
  if adjustment.amount == 0 { return }
  if @is_totaled {
    @late.push(:adjustment(adjustment))
  } else {
    @receipt.adjustments.push(adjustment)
  }
}

// Some apps print the total first, and then the food follows it. That total stands if it's right,
// or if the one below is a balance of nothing or comes after a refund.
fn Reader.add_total(edit self, total: Cents) {
  if @is_totaled { return @add_late_figure(:total(total)) }
  @is_totaled = not @receipt.purchases.is_empty()
  stands =
    @is_totaled and @receipt.printed_total is not none and (total == 0 or @receipt.gap() == 0)
  if not stands and @receipt.refunds.is_empty() { @receipt.printed_total = total }
}

// A figure that comes after a refund has that taken off it.
fn Reader.add_late_figure(edit self, take figure: FooterRow) {
  if @receipt.refunds.is_empty() { @late.push(figure) }
}

// Where prices include VAT, the receipt shows it without adding it.
fn note_included_tax(edit receipt: Receipt) {
  adds_up_without = receipt.printed_total == receipt.sum_of_lines() - receipt.sum_of(:tax)
  for edit adjustment in receipt.adjustments {
    is_included = adds_up_without or labels.says_included(adjustment.name)
    if adjustment.kind == :tax and is_included { adjustment.kind = :included_tax }
  }
}
