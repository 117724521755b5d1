// Works out what was paid, from the rows that a till prints under its total.
import ../rules/money { Cents, as_sum }
import ./labels
import ./receipt { Adjustment, Receipt }

// A figure that's `paid` isn't called a total, and may be only part of the bill.
pub type FooterRow = adjustment(Adjustment) | total(Cents) | paid(Cents)

// A second total replaces the first only if the rows between them explain it. So a "balance due"
// of nothing doesn't.
pub fn add_footer(edit receipt: Receipt, footer: [FooterRow]) {
  var pending = List<Adjustment>(), is_restated = false
  for row in without_suggestions(footer, receipt.total()) {
    match row {
      :adjustment(adjustment) => if not repeats_tip(adjustment, pending) {
        pending.push(adjustment)
        is_restated = false
      }
      :total(total) => {
        lead_to(edit receipt, edit pending, total)
        if receipt.total() == total { is_restated = true }
      }
      :paid(figure) => if not pending.any(is_part_payment) {
        lead_to(edit receipt, edit pending, figure)
      }
    }
  }

  // Several tips are only suggestions.
  if pending.filter(is_tip) is [tip] { add_tip(edit receipt, tip, is_restated) }
}

// Makes a figure the total, if the pending rows lead exactly to it. A tax among them may only be
// saying how much is in the prices.
fn lead_to(edit receipt: Receipt, edit pending: List<Adjustment>, figure: Cents) {
  (rise, untaxed) = (figure - receipt.total(), pending.filter(it => it.kind != :tax))
  if added_by(pending) == rise {
    receipt.adjustments.extend(pending)
  } else if not untaxed.is_empty() and added_by(untaxed) == rise {
    receipt.adjustments.extend(untaxed)
  } else {
    return
  }

  pending.clear()
  receipt.printed_total = figure
}

fn added_by(adjustments: [Adjustment]) -> Int {
  adjustments.sum(it => if it.kind == :discount { -it.amount } else { Int(it.amount) })
}

fn is_part_payment(adjustment: Adjustment) -> Bool {
  adjustment.kind == :discount and labels.is_part_payment(adjustment.name)
}

// A till may suggest several percentages as the tip, each with the total that it would make.
fn without_suggestions(footer: [FooterRow], bill: Size) -> List<FooterRow> {
  var rest = List<FooterRow>(), suggested = Set<Cents>()
  for row in footer {
    if row is :total(total) | :paid(total)
        and rest.last() is some(:adjustment(it))
        and is_tip(it)
        and it.name.has('%')
        and (row is :total(_) or total == bill + it.amount) {
      _ = suggested.add(total)
      _ = rest.pop()
    } else {
      rest.push(row)
    }
  }

  if suggested.size > 1 { rest } else { footer }
}

// A tip was paid on top of the total, unless the total has it already. `is_restated` says that the
// same total was printed again after it.
fn add_tip(edit receipt: Receipt, tip: Adjustment, is_restated: Bool) {
  if receipt.gap() != tip.amount {
    if is_restated or repeats_tip(tip, receipt.adjustments) or labels.says_included(tip.name) {
      return
    }

    receipt.printed_total = as_sum(receipt.total() + tip.amount)
  }

  receipt.adjustments.push(tip)
}

// A card slip prints the tip again.
fn repeats_tip(adjustment: Adjustment, earlier: [Adjustment]) -> Bool {
  is_tip(adjustment) and earlier.any(it => is_tip(it) and it.amount == adjustment.amount)
}

fn is_tip(adjustment: Adjustment) -> Bool {
  adjustment.kind == :fee and labels.label_of(adjustment.name, false) == :tip
}
