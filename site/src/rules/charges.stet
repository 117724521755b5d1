// Cuts one charge on the receipt, which is a single dish or a meal deal, into the portions that
// people pay for and the portions that the restaurant is asked to refund.
import ./money { Cents, add_up }
import ./spread { spread }

// People are known by their names.
pub type Person = Text
pub type Eaters = List<Person> where it.size > 0

// `limit` is the most that the eaters pay between them. It's for a substitute that costs more than
// what they asked for.
pub type Fate = eaten(eaters: Eaters, limit: Cents?) | missing | unordered

// `item` says which of the receipt's items this is, and `price` is what it costs on its own.
pub data Dish { item: Size, price: Size, fate: Fate }
pub data Charge { dishes: List<Dish>, amount: Size }

// A portion that has no eater is claimed back. `separate` is its part of the dish's own price, and
// `paid` is what's left of that after any deal.
pub type Portion {
  pub readonly dish: Dish,
  pub readonly eater: Person?,
  pub readonly separate: Size,
  pub readonly paid: Size,
}
  // A deal never makes anyone's food cost more than its separate price.
  claim @paid <= @separate <= @dish.price
  // Only someone who ate a dish pays for it, so nobody pays for one that never came.
  claim is_due(@dish, @eater, @separate)

// An eater is due an even part of what's owed for the dish, and the restaurant is due the rest.
spec fn is_due(dish: Dish, eater: Person?, amount: Int) -> Bool {
  :eaten(eaters, limit) = dish.fate else return eater is none and amount == dish.price
  owed = if limit is some(most) and most < dish.price { most } else { dish.price }
  person = eater else return amount == dish.price - owed
  eaters.has(person) and spread.is_fair(amount, owed, 1, eaters.size)
}

pub fn Charge.separate_price(self) -> Size { add_up(@dishes, dish => dish.price) }

pub fn Charge.saving(self) -> Size { max(0, @separate_price() - @amount) }

// A deal that costs more than its parts is the restaurant's mistake, so the excess is claimed back.
pub fn Charge.overcharge(self) -> Size { max(0, @amount - @separate_price()) }

// How much of an item's own price these portions cover.
pub spec fn covered(portions: [Portion], item: Int) -> Int {
  portions.sum(portion => if portion.dish.item == item { Int(portion.separate) } else { 0 })
}

// An item's own price, as many times as it's among these dishes.
pub spec fn listed(dishes: [Dish], item: Int) -> Int {
  dishes.sum(dish => if dish.item == item { Int(dish.price) } else { 0 })
}

// A portion is of one of the charge's dishes, and has its part of the saving to within a cent.
pub spec fn is_cut_from(portion: Portion, charge: Charge) -> Bool {
  separate = charge.dishes.sum(dish => Int(dish.price))
  saving = max(0, separate - charge.amount)
  charge.dishes.has(portion.dish)
    and spread.is_fair(portion.separate - portion.paid, saving, portion.separate, separate)
}

// Spreads the saving over the portions, in proportion to their separate prices.
pub fn Charge.portions(self) -> List<Portion> {
  claim result.sum(portion => Int(portion.paid)) + @overcharge() == @amount
  claim result.sum(portion => Int(portion.separate)) == @separate_price()
  claim every item: Size { covered(result, item) == listed(@dishes, item) }
  claim every portion in result { is_cut_from(portion, self) }

  at_full_price = @portions_at_full_price()
  savings = spread(@saving(), at_full_price.map(portion => portion.separate))
  var portions = List<Portion>()
  for at, portion in at_full_price {
    invariant portions.sum(it => Int(it.separate))
      == at_full_price[..at].sum(it => Int(it.separate))

    // All that's taken off the separate prices is the saving.
    invariant portions.sum(it => Int(it.paid))
      == portions.sum(it => Int(it.separate)) - savings[..at].sum()
    invariant every item: Size {
      covered(portions, item) == covered(at_full_price[..at], item)
    }

    portions.push(Portion { ..portion, paid: portion.separate - savings[at] })
  }

  portions
}

fn Charge.portions_at_full_price(self) -> List<Portion> {
  claim result.sum(portion => Int(portion.separate)) == @dishes.sum(dish => Int(dish.price))
  claim every item: Size { covered(result, item) == listed(@dishes, item) }
  claim every portion in result { @dishes.has(portion.dish) }

  var portions = List<Portion>()
  for at, dish in @dishes {
    invariant every item: Size { covered(portions, item) == listed(@dishes[..at], item) }

    portions.append(dish.portions())
  }

  portions
}

// What the eaters of a dish owe between them, before any deal.
fn Dish.owed(self) -> Size {
  match @fate {
    :eaten(_, limit) => min(@price, limit else @price)
    :missing | :unordered => 0
  }
}

// Divides a dish evenly among its eaters. Whatever they don't owe is a portion to claim back.
fn Dish.portions(self) -> List<Portion> {
  claim result.sum(portion => Int(portion.separate)) == @price
  claim every item: Size {
    covered(result, item) == if item == @item { Int(@price) } else { 0 }
  }

  claim every portion in result { portion.dish == self }
  claim if @fate is :eaten(eaters, _) {
    result.size >= eaters.size and every at, eater in eaters { result[at].eater == eater }
  }

  :eaten(eaters, _) = @fate else return [@portion(none, @price)]
  parts = spread(@owed(), List.filled(eaters.size, 1))
  var portions = List<Portion>()
  for at, eater in eaters { portions.push(@portion(eater, parts[at])) }
  if @owed() < @price { portions.push(@portion(none, @price - @owed())) }
  portions
}

fn Dish.portion(self, take eater: Person?, price: Size) -> Portion {
  proved require price <= @price and is_due(self, eater, price)

  Portion { dish: self, eater, separate: price, paid: price }
}
