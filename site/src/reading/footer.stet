// Decides what's under a receipt's total, and works out from that what was paid. The footer is all
// that follows the first total to be printed below some food. An app may print one on top as well.
import ../rules/money { Cents, as_sum }
import ./labels
import ./receipt { Adjustment, Receipt, adjustment_in }
import ./rows { Row, after_last_price }
import ./words { dish_words, mentions_deal, mentions_food }

// Where a row that's above the footer stands. Under a total that's on top, it may be before the
// lines that make that up, or past them. A refund in either place is left out.
pub type Place = before_lines | among_lines | past_lines

// `receipt` has what's been read so far. Its lines may reach the total without their tax, if that's
// in the prices.
pub fn place_of_next(receipt: Receipt) -> Place {
  if receipt.printed_total is none { return :among_lines }
  if receipt.purchases.is_empty() { return :before_lines }
  gap = receipt.gap()
  if gap == 0 or gap == -receipt.sum_of(:tax) { :past_lines } else { :among_lines }
}

// A total that's on top stands if it's right, or if the one below the food is a balance of nothing
// or comes after a refund.
pub fn note_total(edit receipt: Receipt, total: Cents) {
  is_second = receipt.printed_total is not none and not receipt.purchases.is_empty()
  stands = is_second and (total == 0 or receipt.gap() == 0)
  if not stands and receipt.refunds.is_empty() { receipt.printed_total = total }
}

// A figure that's `paid` isn't called a total, and may be only part of the bill.
type FooterRow = adjustment(Adjustment) | total(Cents) | paid(Cents)

// Reads the rows after the total that's at `total_at`. If it comes to a second receipt's food, it
// stops and returns that row's position.
pub fn read_from(edit receipt: Receipt, all: [Row], total_at: Size) -> Size? {
  require total_at < all.size
  claim if result is some(at) { at < all.size }

  var footer = List<FooterRow>(), more_food: Size? = none
  for at in total_at + 1..all.size {
    (row, label) = (all[at], all[at].label())
    amount = row.amount else continue
    if is_refund(row, all[..at]) {
      receipt.refunds.push(row.name)
    } else if label == :food and is_more_food(row, all[total_at..at], receipt) {
      more_food = at
      break
    } else if adjustment_in(row, label) is some(adjustment) {
      footer.push(:adjustment(adjustment))
    } else if not receipt.refunds.is_empty() {
      // A figure that comes after a refund has that taken off it.
      continue
    } else if label == :total {
      footer.push(:total(amount.cents))
    } else if label is some(:food | :remark) and labels.is_figure_paid(row.name) {
      footer.push(:paid(amount.cents))
    }
  }

  add_footer(edit receipt, footer)
  more_food
}

// A refund says that it is one, or is a sum taken off under a heading that does.
pub fn is_refund(row: Row, above: [Row]) -> Bool {
  amount = row.amount else return false
  if amount.cents == 0 { return false }
  if labels.is_refund(row.name) { return true }
  amount.sign == :minus
    and above.last_where(it => it.amount?.sign != :minus) is some(heading)
    and heading.amount is none
    and labels.is_refund(heading.name)
}

// Tells a second receipt's food from a card slip's row or a suggested tip, which are labeled as
// food too. `between` has the rows from this receipt's total down to this one.
fn is_more_food(row: Row, between: [Row], receipt: Receipt) -> Bool {
  before_fees = receipt.total() - receipt.sum_of(:fee)
  figures: List<Int> = [0, receipt.total(), before_fees, before_fees - receipt.sum_of(:tax)]
  is_repeated = figures.any(figure => row.amount?.cents == figure)
  is_known = mentions_food(row.name) or mentions_deal(row.name)
  if labels.is_about_payment(row.name) {
    if is_repeated or not is_known { return false }
    adjustments = between.filter_map(it => adjustment_in(it, it.label()))
    return added_by(adjustments) != (row.amount?.cents else 0) - receipt.total()
  }

  if is_known { return true }

  // "18% = 3.96" is a suggested tip, but "2% MILK 3.96" isn't.
  if row.name.cut_last('%').1 is some(rest)
      and dish_words(rest).all(word => word.parse_digits(10) is not none) {
    return false
  }

  not is_repeated or is_under_heading(between)
}

// A shop's name starts a receipt, but "VISA ****4417" starts a slip.
fn is_under_heading(above: [Row]) -> Bool {
  last =
    above.find_last_where(row => row.amount is none and not row.name.is_empty()) else return false
  not above[after_last_price(above[..last])..].any(row => labels.is_about_payment(row.name))
}

// A second total replaces the first only if the rows between them explain it. So a "balance due"
// of nothing doesn't.
fn add_footer(edit receipt: Receipt, footer: [FooterRow]) {
  var pending = List<Adjustment>(), is_restated = false
  for row in without_suggestions(footer, receipt.total()) {
    match row {
      :adjustment(adjustment) => if not repeats_tip(adjustment, pending) {
        pending.push(adjustment)
        is_restated = false
      }
      :total(total) => {
        lead_to(edit receipt, edit pending, total)
        if receipt.total() == total { is_restated = true }
      }
      :paid(figure) => if not pending.any(is_part_payment) {
        lead_to(edit receipt, edit pending, figure)
      }
    }
  }

  // Several tips are only suggestions.
  if pending.filter(is_tip) is [tip] { add_tip(edit receipt, tip, is_restated) }
}

// Makes a figure the total, if the pending rows lead exactly to it. A tax among them may only be
// saying how much is in the prices.
fn lead_to(edit receipt: Receipt, edit pending: List<Adjustment>, figure: Cents) {
  (rise, untaxed) = (figure - receipt.total(), pending.filter(it => it.kind != :tax))
  if added_by(pending) == rise {
    receipt.adjustments.extend(pending)
  } else if not untaxed.is_empty() and added_by(untaxed) == rise {
    receipt.adjustments.extend(untaxed)
  } else {
    return
  }

  pending.clear()
  receipt.printed_total = figure
}

fn added_by(adjustments: [Adjustment]) -> Int {
  adjustments.sum(it => if it.kind == :discount { -it.amount } else { Int(it.amount) })
}

fn is_part_payment(adjustment: Adjustment) -> Bool {
  adjustment.kind == :discount and labels.is_part_payment(adjustment.name)
}

// A till may suggest several percentages as the tip, each with the total that it would make.
fn without_suggestions(footer: [FooterRow], bill: Size) -> List<FooterRow> {
  var rest = List<FooterRow>(), suggested = Set<Cents>()
  for row in footer {
    if row is :total(total) | :paid(total)
        and rest.last() is some(:adjustment(it))
        and is_tip(it)
        and it.name.has('%')
        and (row is :total(_) or total == bill + it.amount) {
      _ = suggested.add(total)
      _ = rest.pop()
    } else {
      rest.push(row)
    }
  }

  if suggested.size > 1 { rest } else { footer }
}

// A tip was paid on top of the total, unless the total has it already. `is_restated` says that the
// same total was printed again after it.
fn add_tip(edit receipt: Receipt, tip: Adjustment, is_restated: Bool) {
  if receipt.gap() != tip.amount {
    if is_restated or repeats_tip(tip, receipt.adjustments) or labels.says_included(tip.name) {
      return
    }

    receipt.printed_total = as_sum(receipt.total() + tip.amount)
  }

  receipt.adjustments.push(tip)
}

// A card slip prints the tip again.
fn repeats_tip(adjustment: Adjustment, earlier: [Adjustment]) -> Bool {
  is_tip(adjustment) and earlier.any(it => is_tip(it) and it.amount == adjustment.amount)
}

fn is_tip(adjustment: Adjustment) -> Bool {
  adjustment.kind == :fee and labels.label_of(adjustment.name, false) == :tip
}
