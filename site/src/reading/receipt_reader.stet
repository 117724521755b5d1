// Reads a pasted receipt's lines, a row at a time. footer.stet decides what's under their total.
import ../rules/money { Cents, Currency, as_sum }
import ./footer
import ./labels { Label }
import ./likeness
import ./receipt { Adjustment, Offer, Option, Part, Purchase, Receipt, adjustment_in }
import ./rows { Amount, Row }
import ./second_receipt
import ./vocabulary
import ./words { has_any, mentions_deal, words_of }

// `open` is the latest purchase's row, for as long as other rows may belong to it.
type Reader { receipt: Receipt, open: Row? = none, has_nested: Bool = false }
  claim @open is none or @receipt.purchases.size > 0

pub fn read_receipt(text: Str) -> Receipt {
  all = rows.read_rows(text)
  (receipt, more) = read_first(all, Currency.used_in(text))
  food = more else return receipt
  end = second_receipt.start_of(all, food)
  own_text = text.lines().first_items(all[end].line).join("\n")
  Receipt { ..read_first(all[..end], Currency.used_in(own_text)).0, left_out: all[food].name }
}

// Reads as far as any food after the total, and gives that row's position too. If the total is on
// top, that's food which comes once the lines have reached it, and which spoils their sum.
pub fn read_first(all: [Row], sign: Currency? = none) -> (Receipt, Size?) {
  claim if result.1 is some(at) { at < all.size }

  var reader = Reader { receipt: Receipt { sign } }
  var food_in_footer: Size? = none, food_past_lines: Size? = none
  for at, row in all {
    invariant if food_past_lines is some(past) { past < at }

    if footer.is_refund(row, all[..at]) and footer.place_of_next(reader.receipt) != :among_lines {
      reader.receipt.refunds.push(row.name)
      continue
    }

    label = row.label()
    if label == :total and row.amount is some(total) {
      footer.note_total(edit reader.receipt, total.cents)
      if not reader.receipt.purchases.is_empty() {
        food_in_footer = footer.read_from(edit reader.receipt, all, at)
        break
      }
    } else if label == :food and food_past_lines is none and not reader.is_nested(row) {
      if footer.place_of_next(reader.receipt) == :past_lines { food_past_lines = at }
    }

    reader.add(row, label)
  }

  note_included_tax(edit reader.receipt)
  more = if reader.receipt.gap() == 0 {
    food_in_footer
  } else {
    food_past_lines else food_in_footer
  }

  (reader.receipt, more)
}

fn Reader.add(edit self, row: Row, label: Label?) {
  if row.name.is_empty() {
    @open = none
    return
  }

  amount = row.amount else return @add_unpriced(row)
  match label {
    some(:food) => @add_food(row, amount)
    some(:discount) => @add_discount(row, amount.cents)
    else => {
      @open = none
      @add_adjustment(row, label)
    }
  }
}

fn Reader.add_unpriced(edit self, row: Row) {
  if @receipt.purchases.is_empty() { add_heading(edit @receipt, row.name) }
  if @takes_part(row) {
    @add_part(row)
  } else if @is_nested(row) {
    @last_purchase().options.push(option_in(row))
  } else {
    @open = none
  }
}

fn add_heading(edit receipt: Receipt, name: Str) {
  if shop_named_in(name) is some(shop) {
    receipt.shop = shop
  } else if has_any(words_of(name), ["check", "invoice", "order", "receipt", "ticket"]) {
    numbers = name.words().list().filter(word => word.bytes.any(byte => byte.is_digit()))
    if receipt.reference is none and numbers.first() is some(number) { receipt.reference = number }
  } else if receipt.shop is none and not has_any(words_of(name), ["thank", "thanks"]) {
    receipt.shop = name.trim_chars(ascii_set(" *=-"))
  }
}

fn shop_named_in(heading: Str) -> Str? {
  for lead in ["receipt for ", "order from ", "welcome to "] {
    if heading.lower_ascii().find_bytes(lead) is some(at) { return heading[at + lead.size..] }
  }

  none
}

fn Reader.add_food(edit self, row: Row, amount: Amount) {
  if @takes_part(row) {
    @add_part(row)
  } else if @is_nested(row) and (row.is_added or labels.is_option(row.name) or amount.cents == 0) {
    edit purchase = @last_purchase()
    purchase.amount = as_sum(purchase.amount + amount.cents)
    purchase.options.push(option_in(row))
  } else {
    purchase = Purchase {
      name: row.name,
      quantity: row.quantity else 1,
      amount: amount.cents,
      indent: row.indent,
    }

    @receipt.purchases.push(purchase)
    (@open, @has_nested) = (row, false)
  }
}

fn option_in(row: Row) -> Option {
  Option { name: row.name, count: row.quantity, cost: row.amount?.cents else row.included }
}

fn Reader.last_purchase(self) -> edit Purchase {
  require @receipt.purchases.size > 0

  @receipt.purchases[@receipt.purchases.size - 1]
}

fn Reader.is_nested(self, row: Row) -> Bool {
  @open is some(parent) and rows.is_indented(row.indent, parent.indent)
}

// Pasting can lose the indents, so unpriced rows straight after a deal are its parts too.
fn Reader.takes_part(self, row: Row) -> Bool {
  parent = @open else return false
  if @is_nested(row) {
    return mentions_deal(parent.name) or has_any(words_of(parent.name), vocabulary.deal_trimmings)
  }

  is_free = row.amount is none or row.amount?.cents == 0 or row.amount?.sign == :aside
  mentions_deal(parent.name) and is_free and not @has_nested
}

fn Reader.add_part(edit self, row: Row) {
  require @open is not none

  @has_nested = @has_nested or @is_nested(row)
  edit purchase = @last_purchase()
  if not labels.is_option(row.name) {
    purchase.parts.push(Part {
      name: row.name,
      quantity: row.quantity else 1,
      is_counted: row.quantity is not none,
      amount: row.amount,
      indent: row.indent,
    })

    return
  }

  purchase.amount = as_sum(purchase.amount + (row.amount?.cents else 0))
  if edit purchase.parts.last() is some(part) {
    part.options.push(option_in(row))
  } else {
    purchase.options.push(option_in(row))
  }
}

fn Reader.add_discount(edit self, row: Row, saving: Cents) {
  if @discounted_purchase(row, saving) is some(at) {
    mark_down(edit @receipt, at, saving, row.name)
  } else if labels.is_multibuy(row.name) {
    @receipt.offers.push(Offer { name: row.name, saving, after: @receipt.purchases.size })
  } else if edit @receipt.adjustments.last_where(it => is_waived(it, row.name, saving))
      is some(fee) {
    fee.amount -= saving
    fee.name = "{fee.name}, less {row.name}"
  } else {
    @add_adjustment(row, :discount)
  }

  @open = none
}

// Free delivery comes off that fee, and not off the food, where it would shrink a refund.
fn is_waived(adjustment: Adjustment, discount: Str, saving: Cents) -> Bool {
  adjustment.kind == :fee
    and saving <= adjustment.amount
    and likeness.compare(discount, adjustment.name).score > 0
}

// A discount is on one purchase if it names it, or is printed under it.
fn Reader.discounted_purchase(self, row: Row, saving: Cents) -> Int? {
  claim if result is some(at) {
    0 <= at < @receipt.purchases.size and saving <= @receipt.purchases[at].amount
  }

  at = if @is_nested(row) and (not labels.is_multibuy(row.name) or @has_nested) {
    @receipt.purchases.size - 1
  } else {
    if labels.is_multibuy(row.name) { return none }
    try @purchase_named(row.name, saving)
  }

  if saving <= @receipt.purchases[at].amount { at } else { none }
}

// Among lines of one name, a void's amount says which it's for.
fn Reader.purchase_named(self, discount: Str, saving: Cents) -> Int? {
  voided = @receipt.purchases.find_last_where(
    it => items_voided(it, discount, saving) > 0 and likeness.compare(discount, it.name).is_close
  )
  voided else @receipt.purchases.find_last_where(it => likeness.compare(discount, it.name).is_close)
}

// It's 0 unless the discount is a void, for the exact price of some of the items.
fn items_voided(purchase: Purchase, discount: Str, saving: Cents) -> Int {
  if not words_of(discount).has("void") { return 0 }
  for count in reverse 1..=purchase.quantity {
    if saving * purchase.quantity == purchase.amount * count { return count }
  }

  0
}

fn mark_down(edit receipt: Receipt, at: Int, saving: Cents, reason: Str) {
  require 0 <= at < receipt.purchases.size and saving <= receipt.purchases[at].amount

  edit purchase = receipt.purchases[at]
  voided = items_voided(purchase, reason, saving)
  if voided == purchase.quantity {
    _ = receipt.purchases.remove(at)
    for edit offer in receipt.offers {
      if offer.after > at { offer.after -= 1 }
    }

    return
  }

  if voided > 0 {
    purchase.quantity -= voided
  } else {
    purchase.markdowns.push("{Currency.assumed(receipt.sign).show(saving)} off")
    purchase.taken_off = as_sum(purchase.taken_off + saving)
  }

  purchase.amount -= saving
}

fn Reader.add_adjustment(edit self, row: Row, label: Label?) {
  @receipt.adjustments.push(adjustment_in(row, label) else return)
}

// Where prices include VAT, the receipt shows it without adding it.
fn note_included_tax(edit receipt: Receipt) {
  adds_up_without = receipt.printed_total == receipt.sum_of_lines() - receipt.sum_of(:tax)
  for edit adjustment in receipt.adjustments {
    is_included = adds_up_without or labels.says_included(adjustment.name)
    if adjustment.kind == :tax and is_included { adjustment.kind = :included_tax }
  }
}
