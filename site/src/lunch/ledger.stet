// Settles a receipt whose items have all been given a fate. The brief's three rules are claims on
// the Ledger, so the page can't show figures that break them.
import ../reading/receipt { Receipt, food_on }
import ../rules/bill { Extras }
import ../rules/charges { Charge, Dish, Eaters, Fate, Person, Portion, covered }
import ../rules/money { add_up, as_sum }
import ../rules/settle { Share, food_cost, total_cost }
import ../rules/spread
import ./answers { Answers, Mark }
import ./billing { bill_for, is_priced_right }
import ./items { Basket, cost_of, price_in }

// `charges` has one for each of the basket's deals, in order, and then the single items. The first
// of the `shares` is the refund.
pub type Ledger {
  pub readonly total: Size,
  pub readonly marks: List<Mark?>,
  pub readonly charges: List<Charge>,
  pub readonly extras: Extras,
  pub readonly shares: List<Share>,
}
  claim settle.are_sorted_out(@shares)
  // Everyone's shares plus the refund being claimed equal the receipt to the cent.
  claim @shares.sum(total_cost) == @total
  claim every share in @shares { total_cost(share) >= 0 }
  claim every charge in @charges {
    every dish in charge.dishes { dish.item < @marks.size }
  }
  // Nobody pays for an item that's marked as never delivered.
  claim every share in @shares[1..] {
    every portion in share.portions {
      portion.dish.item < @marks.size and @marks[portion.dish.item] != :missing
    }
  }
  // Nothing is claimed back for an item that has no mark.
  claim every portion in @shares[0].portions {
    portion.dish.item < @marks.size
      and (@marks[portion.dish.item] is not none or portion.separate == 0)
  }
  // A meal deal never makes someone's food cost more than its separate price.
  claim every share in @shares[1..] {
    food_cost(share) <= share.portions.sum(portion => Int(portion.separate))
  }

// `eaters` has the people who pay for each of the basket's items, if it was delivered.
pub fn Ledger.new(receipt: Receipt, basket: Basket, eaters: [Eaters], answers: Answers) -> Ledger {
  require eaters.size == basket.items.size
  proved require cost_of(basket) == food_on(receipt)
  claim result.total == receipt.total() and result.charges.size >= basket.deals.size
  claim result.marks == basket.items.map(item => answers.marks.get(item.key))
  claim settle.are_extras_fair(result.shares, result.extras, answers.splits_fees_evenly)

  // No food turns into a fee. All that's added to it is what the receipt adds.
  claim result.extras.tax + result.extras.fees + result.extras.excess
    <= receipt.sum_of(:tax) + receipt.sum_of(:fee) + max(0, receipt.gap())

  // Unless a discount is more than the food, the tax and the fees are just as they're printed.
  claim if receipt.gap() == 0 and result.extras.discount < result.shares.sum(food_cost) {
    result.extras.tax == receipt.sum_of(:tax)
      and result.extras.fees == receipt.sum_of(:fee)
      and result.extras.service == receipt.service()
  }

  // Each item is charged exactly once, between those who ate it and the refund.
  claim every at, item in basket.items { settle.covered_by(result.shares, at) == item.price }

  // The refund has the whole of an item that never came, or that nobody ordered.
  claim every at, item in basket.items {
    if result.marks[at] is some(:missing | :unordered) {
      covered(result.shares[0].portions, at) == item.price
    }
  }

  claim every share in result.shares[1..] {
    share.person is some(person) and any people in eaters { people.has(person) }
  }

  // Each portion is of one of the basket's items, and comes to what was paid for that much of it.
  claim every share in result.shares {
    every portion in share.portions {
      is_as_answered(portion.dish, basket, result.marks, eaters)
        and is_what_was_paid(portion, basket)
    }
  }

  marks: List<Mark?> = basket.items.map(item => answers.marks.get(item.key))
  var dishes = List<Dish>()
  for at, item in basket.items {
    invariant every dish in dishes { is_as_answered(dish, basket, marks, eaters) }

    dishes.push(Dish { item: at, price: item.price, fate: fate_of(marks[at], eaters[at]) })
  }

  paid = bill_for(receipt, basket, dishes, answers)
  shares = settle.settle(paid)
  proof portions_are_as_paid(basket, marks, eaters, paid.charges, shares)
  prove every at, item in basket.items {
    if marks[at] is some(:missing | :unordered) { covered(shares[0].portions, at) == item.price }
  } by {
    refund_covers(shares, at)
  }

  Ledger { total: receipt.total(), marks, charges: paid.charges, extras: paid.extras(), shares }
}

// A dish is one of the basket's items, at its price, with the eaters and the mark that it was
// given.
spec fn is_as_answered(dish: Dish, basket: Basket, marks: [Mark?], eaters: [Eaters]) -> Bool {
  at = dish.item
  if at >= basket.items.size or at >= marks.size or at >= eaters.size { return false }
  dish.price == basket.items[at].price and match dish.fate {
    :missing => marks[at] == :missing
    :unordered => marks[at] == :unordered
    :eaten(people, limit) => people == eaters[at]
      and (marks[at] == :substitute(limit) or (marks[at] is none and limit is none))
  }
}

// That's its separate price, less its part of what its deal saved.
spec fn is_what_was_paid(portion: Portion, basket: Basket) -> Bool {
  item = basket.items.get(portion.dish.item) else return false
  at = item.deal else return portion.paid == portion.separate
  separate = price_in(basket.items, at)
  deal = basket.deals.get(at) else return false
  saving = match deal.terms {
    :bundle(amount) => max(0, separate - amount)
    :offer(offer) => min(separate, Int(offer.saving))
  }

  spread.is_fair(portion.separate - portion.paid, saving, portion.separate, separate)
}

proof fn portions_are_as_paid(
  basket: Basket,
  marks: [Mark?],
  eaters: [Eaters],
  charged: [Charge],
  shares: [Share],
) {
  require every share in shares { settle.is_from(share, charged) }
  require every charge in charged { is_priced_right(basket, charge) }
  require every charge in charged {
    every dish in charge.dishes { is_as_answered(dish, basket, marks, eaters) }
  }

  claim every share in shares {
    every portion in share.portions {
      is_as_answered(portion.dish, basket, marks, eaters) and is_what_was_paid(portion, basket)
    }
  }
}

// If nobody has any of an item, the refund has all that's covered of it.
proof fn refund_covers(shares: [Share], item: Size) {
  require shares.size > 0
  require every share in shares[1..] {
    every portion in share.portions { portion.dish.item != item }
  }

  claim covered(shares[0].portions, item) == settle.covered_by(shares, item)
}

fn fate_of(mark: Mark?, eaters: Eaters) -> Fate {
  match mark {
    none => :eaten(eaters, none)
    some(:substitute(limit)) => :eaten(eaters, limit)
    some(:missing) => :missing
    some(:unordered) => :unordered
  }
}

pub fn Ledger.refund(self) -> read Share {
  claim result == @shares[0] and result.person is none

  @shares[0]
}

// What all of the people owe between them.
pub fn Ledger.owed_in_all(self) -> Int {
  claim result == @shares[1..].sum(total_cost)

  @total - @refund().total()
}

// Someone who ate nothing has no share, and so owes nothing.
pub fn Ledger.share_of(self, person: Person) -> Share {
  claim result.person == person and total_cost(result) == owed_by(@shares, person)
  claim if @shares.any(share => share.person == person) {
    @shares.has(result)
  } else {
    total_cost(result) == 0
  }

  @shares.first_where(share => share.person == person) else Share { person }
}

pub spec fn owed_by(shares: [Share], person: Person) -> Int {
  shares.sum(share => if share.person == person { total_cost(share) } else { 0 })
}

// What an item costs after its deal, whoever bears that.
pub fn Ledger.paid_for(self, item: Size) -> Size {
  var paid: Size = 0
  for share in @shares {
    paid =
      as_sum(paid + add_up(share.portions, it => if it.dish.item == item { it.paid } else { 0 }))
  }

  paid
}
