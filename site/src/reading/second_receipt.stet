// Finds where a second receipt starts, which may be some way above its first food.
import ./labels
import ./receipt_reader { read_first }
import ./rows { Row, after_last_price }

// The first row of the receipt that has this food.
pub fn start_of(rows: [Row], food: Size) -> Size {
  require food < rows.size
  claim result <= food

  after_last_price(rows[..first_price(rows, food) else food])
}

// It may have its total or a fee above its food, so this goes up until it adds up. The first
// receipt keeps its own total.
fn first_price(rows: [Row], food: Size) -> Size? {
  require food < rows.size
  claim if result is some(at) { at <= food }

  first_total = try rows[..food].find_where(row => row.label() == :total)
  for start in reverse first_total + 1..=food {
    if rows[start].label() is none { continue }
    second = read_first(rows[start..]).0
    if second.purchases.first()?.name != rows[food].name { return none }
    if second.printed_total is some(total) and second.gap() == 0 {
      above = top_total(rows[..start], total) else start
      return if above > first_total { above } else { start }
    }
  }

  none
}

// An app prints its total at both ends. But one that comes straight after a tip or a fee is theirs,
// unless an earlier total included that.
fn top_total(above: [Row], total: Size) -> Size? {
  claim if result is some(at) { at < above.size }

  at = try above.find_last_where(row => row.label() is not none)
  before = try above[..at].last_where(row => not row.name.is_empty())
  is_repeat = above[at].label() == :total and above[at].amount?.cents == total
  is_apart = before.label() is none | some(:total | :remark) or labels.says_included(before.name)
  if is_repeat and is_apart { at } else { none }
}
