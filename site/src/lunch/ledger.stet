// Settles a receipt whose items have all been given a fate. The brief's three rules are claims on
// the Ledger, so the page can't show figures that break them.
import ../reading/receipt { Receipt, food_on }
import ../rules/bill { Bill, Extras }
import ../rules/charges { Charge, Dish, Eaters, Fate, Person, listed }
import ../rules/money { add_up, as_sum }
import ../rules/settle { Share, food_cost, total_cost }
import ./answers { Answers, Mark }
import ./items { Basket, cost_of, cost_of_deals, price_in }

// `charges` has one for each of the basket's deals, in order, and then the single items. The first
// of the `shares` is the refund.
pub type Ledger {
  pub readonly total: Size,
  pub readonly marks: List<Mark?>,
  pub readonly charges: List<Charge>,
  pub readonly extras: Extras,
  pub readonly shares: List<Share>,
}
  claim settle.are_sorted_out(@shares)
  // Everyone's shares plus the refund being claimed equal the receipt to the cent.
  claim @shares.sum(total_cost) == @total
  // Nobody pays for an item that's marked as never delivered.
  claim every share in @shares[1..] {
    every portion in share.portions {
      portion.dish.item < @marks.size and @marks[portion.dish.item] != :missing
    }
  }
  // A meal deal never makes someone's food cost more than its separate price.
  claim every share in @shares[1..] {
    food_cost(share) <= share.portions.sum(portion => Int(portion.separate))
  }

// `eaters` has the people who pay for each of the basket's items, if it was delivered.
pub fn Ledger.new(receipt: Receipt, basket: Basket, eaters: [Eaters], answers: Answers) -> Ledger {
  require eaters.size == basket.items.size
  proved require cost_of(basket) == food_on(receipt)
  claim result.total == receipt.total()
  claim result.marks == basket.items.map(item => answers.marks.get(item.key))
  claim settle.are_extras_fair(result.shares, result.extras, answers.splits_fees_evenly)

  // No food turns into a fee. All that's added to it is what the receipt adds.
  claim result.extras.tax + result.extras.fees + result.extras.excess
    <= receipt.sum_of(:tax) + receipt.sum_of(:fee) + max(0, receipt.gap())

  // Unless a discount is more than the food, the tax and the fees are just as they're printed.
  claim if receipt.gap() == 0 and result.extras.discount < result.shares.sum(food_cost) {
    result.extras.tax == receipt.sum_of(:tax) and result.extras.fees == receipt.sum_of(:fee)
  }

  // Each item is charged exactly once, between those who ate it and the refund.
  claim every at, item in basket.items { settle.covered_by(result.shares, at) == item.price }

  // Each portion is of one of the basket's items, at that item's price.
  claim every share in result.shares {
    every portion in share.portions {
      portion.dish.item < basket.items.size
        and portion.dish.price == basket.items[portion.dish.item].price
    }
  }

  marks: List<Mark?> = basket.items.map(item => answers.marks.get(item.key))
  var dishes = List<Dish>()
  for at, item in basket.items {
    dishes.push(Dish { item: at, price: item.price, fate: fate_of(marks[at], eaters[at]) })
  }

  charged = charges_for(basket, dishes)
  gap = receipt.gap()
  paid = Bill {
    charges: charged,
    total: receipt.total(),
    tax: receipt.sum_of(:tax),
    fees: receipt.sum_of(:fee),
    discount: as_sum(receipt.sum_of(:discount) + unspent_savings(basket, charged)),
    splits_fees_evenly: answers.splits_fees_evenly,
    disputes_excess: answers.gap is some(answer) and answer.amount == gap and answer.is_disputed,
  }

  Ledger {
    total: receipt.total(),
    marks,
    charges: charged,
    extras: paid.extras(),
    shares: settle.settle(paid),
  }
}

fn fate_of(mark: Mark?, eaters: Eaters) -> Fate {
  match mark {
    none => :eaten(eaters, none)
    some(:substitute(limit)) => :eaten(eaters, limit)
    some(:missing) => :missing
    some(:unordered) => :unordered
  }
}

fn charges_for(basket: Basket, dishes: [Dish]) -> List<Charge> {
  proved require are_dishes_of(basket, dishes)
  claim are_deals_first(basket, result)
  claim result.sum(it => Int(it.amount))
    == result[..basket.deals.size].sum(it => Int(it.amount)) + price_in(basket.items, none)
  claim every at, dish in dishes { settle.listed_in(result, at) == dish.price }
  claim every charge in result {
    every dish in charge.dishes { dishes.has(dish) }
  }

  var charged = List<Charge>()
  for at, deal in basket.deals {
    invariant charged.size == at
      and every done in 0..at { is_charge_for(basket, done, charged[done]) }
    invariant every index, item in basket.items {
      settle.listed_in(charged, index)
        == if item.deal is some(its) and its < at { Int(item.price) } else { 0 }
    }

    parts = dishes_in(basket, dishes, at)
    amount = match deal.terms {
      :bundle(price) => price
      :offer(offer) => max(0, add_up(parts, dish => dish.price) - offer.saving)
    }

    charged.push(Charge { dishes: parts, amount })
  }

  singles = dishes_in(basket, dishes, none)
  spec in_deals = charged
  for at, dish in singles {
    invariant charged.size >= in_deals.size and identical(charged[..in_deals.size], in_deals)
    invariant charged.sum(it => Int(it.amount))
      == in_deals.sum(it => Int(it.amount)) + singles[..at].sum(it => Int(it.price))
    invariant every item: Size {
      settle.listed_in(charged, item)
        == settle.listed_in(in_deals, item) + listed(singles[..at], item)
    }

    charged.push(Charge { dishes: [dish], amount: dish.price })
  }

  charged
}

spec fn are_deals_first(basket: Basket, charged: [Charge]) -> Bool {
  charged.size >= basket.deals.size
    and every at in 0..basket.deals.size { is_charge_for(basket, at, charged[at]) }
}

spec fn is_charge_for(basket: Basket, deal: Size, charge: Charge) -> Bool {
  separate = price_in(basket.items, deal)
  deal < basket.deals.size
    and charge.dishes.sum(dish => Int(dish.price)) == separate
    and charge.amount == match basket.deals[deal].terms {
      :bundle(amount) => Int(amount)
      :offer(offer) => max(0, separate - offer.saving)
    }
}

spec fn are_dishes_of(basket: Basket, dishes: [Dish]) -> Bool {
  dishes.size == basket.items.size
    and every at, dish in dishes { dish.item == at and dish.price == basket.items[at].price }
}

fn dishes_in(basket: Basket, dishes: [Dish], deal: Size?) -> List<Dish> {
  proved require are_dishes_of(basket, dishes)
  claim result.sum(dish => Int(dish.price)) == price_in(basket.items, deal)
  claim every dish in result { dishes.has(dish) and basket.items[dish.item].deal == deal }
  claim every at, item in basket.items {
    listed(result, at) == if item.deal == deal { Int(item.price) } else { 0 }
  }

  var found = List<Dish>()
  for done, dish in dishes {
    invariant found.sum(it => Int(it.price)) == price_in(basket.items[..done], deal)
    invariant every at, item in basket.items {
      listed(found, at) == if at < done and item.deal == deal { Int(item.price) } else { 0 }
    }

    if basket.items[done].deal == deal { found.push(dish) }
  }

  found
}

// Whatever an offer saves beyond the price of its items comes off the whole order.
fn unspent_savings(basket: Basket, charged: [Charge]) -> Size {
  proved require are_deals_first(basket, charged)
  claim charged[..basket.deals.size].sum(it => Int(it.amount)) - result
    == cost_of_deals(basket.items, basket.deals)

  var unspent: Size = 0
  for at, deal in basket.deals {
    invariant charged[..at].sum(it => Int(it.amount)) - unspent
      == cost_of_deals(basket.items, basket.deals[..at])

    if deal.terms is :offer(offer) {
      unspent = as_sum(unspent + offer.saving - charged[at].saving())
    }
  }

  unspent
}

pub fn Ledger.refund(self) -> read Share { @shares[0] }

// Someone who ate nothing has no share, and so owes nothing.
pub fn Ledger.share_of(self, person: Person) -> Share {
  claim result.person == person
  claim if @shares.any(share => share.person == person) {
    @shares.has(result)
  } else {
    total_cost(result) == 0
  }

  @shares.first_where(share => share.person == person) else Share { person }
}

// What an item costs after its deal, whoever bears that.
pub fn Ledger.paid_for(self, item: Size) -> Int {
  @shares.sum(share => share.portions.sum(it => if it.dish.item == item {
    Int(it.paid)
  } else {
    0
  }))
}
