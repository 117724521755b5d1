// Tells a second receipt from the card slip or the tip that may be under the first one's total.
import ./labels
import ./receipt { Receipt }
import ./receipt_reader { read_first }
import ./rows { Row }
import ./words { dish_words, mentions_deal, mentions_food }

// Whether a row is food. `between` has the rows from this receipt's total down to it.
pub fn is_food(row: Row, between: [Row], receipt: Receipt) -> Bool {
  if row.label() != :food { return false }
  before_fees = receipt.total() - receipt.sum_of(:fee)
  figures: List<Int> = [0, receipt.total(), before_fees, before_fees - receipt.sum_of(:tax)]
  is_repeated = figures.any(figure => row.amount?.cents == figure)
  is_known = mentions_food(row.name) or mentions_deal(row.name)
  if labels.is_about_payment(row.name) {
    return is_known
      and not is_repeated
      and row.amount?.cents != receipt.total() + between.sum(added_by)
  }

  if is_known { return true }

  // "18% = 3.96" is a suggested tip, but "2% MILK 3.96" isn't.
  if row.name.cut_last('%').1 is some(rest)
      and dish_words(rest).all(word => word.parse_digits(10) is not none) {
    return false
  }

  not is_repeated or is_under_heading(between)
}

fn added_by(row: Row) -> Int {
  cents = row.amount?.cents else 0
  match row.label() {
    some(:tax | :fee | :tip) => cents
    some(:discount) => -cents
    else => 0
  }
}

// A shop's name starts a receipt, but "VISA ****4417" starts a slip.
fn is_under_heading(above: [Row]) -> Bool {
  last =
    above.find_last_where(row => row.amount is none and not row.name.is_empty()) else return false
  not above[after_last_price(above[..last])..].any(row => labels.is_about_payment(row.name))
}

fn after_last_price(rows: [Row]) -> Size {
  claim result <= rows.size

  (rows.find_last_where(row => row.label() is not none) else -1) + 1
}

// The first row of the receipt that has this food.
pub fn start_of(rows: [Row], food: Size) -> Size {
  require food < rows.size
  claim result <= food

  after_last_price(rows[..first_price(rows, food) else food])
}

// It may have its total or a fee above its food, so this goes up until it adds up. The first
// receipt keeps its own total.
fn first_price(rows: [Row], food: Size) -> Size? {
  require food < rows.size
  claim if result is some(at) { at <= food }

  first_total = try rows[..food].find_where(row => row.label() == :total)
  for start in reverse first_total + 1..=food {
    if rows[start].label() is none { continue }
    second = read_first(rows[start..]).0
    if second.purchases.first()?.name != rows[food].name { return none }
    if second.printed_total is some(total) and second.gap() == 0 {
      above = top_total(rows[..start], total) else start
      return if above > first_total { above } else { start }
    }
  }

  none
}

// An app prints its total at both ends. But one that comes straight after a tip or a fee is theirs,
// unless an earlier total included that.
fn top_total(above: [Row], total: Size) -> Size? {
  claim if result is some(at) { at < above.size }

  at = try above.find_last_where(row => row.label() is not none)
  before = try above[..at].last_where(row => not row.name.is_empty())
  is_repeat = above[at].label() == :total and above[at].amount?.cents == total
  is_apart = before.label() is none | some(:total | :remark) or labels.says_included(before.name)
  if is_repeat and is_apart { at } else { none }
}
