// The separate prices that the payer has typed. An earlier version saved them by a part's name
// alone. Nothing says which part such a price was for, so it's never brought up to date, and
// this is the only file that has to know of both kinds.
import ../reading/receipt { Purchase }
import ../rules/money { Cents }
import ./answers { Answers, PartToPrice, TypedPrice }

// A price is for the part that it was typed for, and for others just like it that print none.
fn is_for(typed: TypedPrice, part: PartToPrice) -> Bool {
  is_alike = part.name == typed.part.name and part.options == typed.part.options
  part.key == typed.part.key or (is_alike and not part.has_printed_price)
}

// The latest price that's for this part of one of the `purchases`.
pub fn find(answers: Answers, part: PartToPrice, purchases: [Purchase]) -> Cents? {
  // A price that's typed for one part never replaces another part's printed price.
  claim if part.has_printed_price and result is some(cents) {
    answers.typed_prices.any(it => it.part.key == part.key and it.cents == cents)
      or (answers.prices.get(part.name) == cents and times_listed(part.name, purchases) == 1)
  }

  if answers.typed_prices.last_where(it => is_for(it, part)) is some(typed) { return typed.cents }
  cents = try answers.prices.get(part.name)
  if part.has_printed_price and times_listed(part.name, purchases) != 1 { none } else { cents }
}

fn times_listed(name: Str, purchases: [Purchase]) -> Size {
  purchases.flat_map(purchase => purchase.parts).count(part => part.name == name)
}

pub fn set(edit answers: Answers, part: PartToPrice, cents: Cents) {
  answers.typed_prices.retain(it => it.part.key != part.key)
  answers.typed_prices.push(TypedPrice { part, cents })
}

// Takes back every price that's for this part, so that no earlier one takes the latest's place.
pub fn clear(edit answers: Answers, part: PartToPrice) {
  answers.typed_prices.retain(it => not is_for(it, part))
  _ = answers.prices.swap_remove(part.name)
}

// Each price that's for none of the `priced` parts, with the name that it was typed under.
pub fn unused(answers: Answers, priced: [PartToPrice]) -> List<(Text, Cents)> {
  by_part = answers.typed_prices.filter(typed => not priced.any(part => is_for(typed, part)))
  by_name = answers.prices.filter((name, _) => not priced.any(part => part.name == name))
  by_part.map(it => (copy it.part.name, it.cents))
    + by_name.map((name, cents) => (copy name, cents))
}
