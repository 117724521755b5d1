// Puts a basket's dishes on a bill, with one charge for each deal and then one for each single
// item.
import ../reading/receipt { Receipt, food_on }
import ../rules/bill { Bill, gap_in }
import ../rules/charges { Charge, Dish, listed }
import ../rules/money { add_up, as_sum }
import ../rules/settle
import ./answers { Answers }
import ./items { Basket, cost_of, cost_of_deals, price_in }

// `dishes` has one for each of the basket's items.
pub fn bill_for(receipt: Receipt, basket: Basket, dishes: [Dish], answers: Answers) -> Bill {
  proved require are_dishes_of(basket, dishes) and cost_of(basket) == food_on(receipt)
  claim result.total == receipt.total() and gap_in(result) == receipt.gap()
  claim result.tax == receipt.sum_of(:tax) and result.fees == receipt.sum_of(:fee)
  claim result.service == receipt.service()
  claim result.splits_fees_evenly == answers.splits_fees_evenly
  claim result.disputes_excess
    == (answers.gap is some(it) and it.amount == receipt.gap() and it.is_disputed)
  claim result.charges.size >= basket.deals.size
  claim every at, dish in dishes { settle.listed_in(result.charges, at) == dish.price }
  claim every charge in result.charges {
    is_priced_right(basket, charge) and every dish in charge.dishes { dishes.has(dish) }
  }

  charged = charges_for(basket, dishes)
  gap = receipt.gap()
  Bill {
    charges: charged,
    total: receipt.total(),
    tax: receipt.sum_of(:tax),
    fees: receipt.sum_of(:fee),
    service: receipt.service(),
    discount: as_sum(receipt.sum_of(:discount) + unspent_savings(basket, charged)),
    splits_fees_evenly: answers.splits_fees_evenly,
    disputes_excess: answers.gap is some(answer) and answer.amount == gap and answer.is_disputed,
  }
}

fn charges_for(basket: Basket, dishes: [Dish]) -> List<Charge> {
  proved require are_dishes_of(basket, dishes)
  claim are_deals_first(basket, result)
  claim result.sum(it => Int(it.amount))
    == result[..basket.deals.size].sum(it => Int(it.amount)) + price_in(basket.items, none)
  claim every at, dish in dishes { settle.listed_in(result, at) == dish.price }
  claim every charge in result {
    every dish in charge.dishes { dishes.has(dish) }
  }

  claim every charge in result { is_priced_right(basket, charge) }

  var charged = List<Charge>()
  for at, deal in basket.deals {
    invariant charged.size == at
      and every done in 0..at { is_charge_for(basket, done, charged[done]) }
    invariant every index, item in basket.items {
      settle.listed_in(charged, index)
        == if item.deal is some(its) and its < at { Int(item.price) } else { 0 }
    }

    parts = dishes_in(basket, dishes, at)
    amount = match deal.terms {
      :bundle(price) => price
      :offer(offer) => max(0, add_up(parts, dish => dish.price) - offer.saving)
    }

    charged.push(Charge { dishes: parts, amount })
  }

  singles = dishes_in(basket, dishes, none)
  spec in_deals = charged
  for at, dish in singles {
    invariant charged.size >= in_deals.size and identical(charged[..in_deals.size], in_deals)
    invariant charged.sum(it => Int(it.amount))
      == in_deals.sum(it => Int(it.amount)) + singles[..at].sum(it => Int(it.price))
    invariant every item: Size {
      settle.listed_in(charged, item)
        == settle.listed_in(in_deals, item) + listed(singles[..at], item)
    }

    charged.push(Charge { dishes: [dish], amount: dish.price })
  }

  charged
}

spec fn are_deals_first(basket: Basket, charged: [Charge]) -> Bool {
  charged.size >= basket.deals.size
    and every at in 0..basket.deals.size { is_charge_for(basket, at, charged[at]) }
}

pub spec fn is_charge_for(basket: Basket, deal: Size, charge: Charge) -> Bool {
  separate = price_in(basket.items, deal)
  deal < basket.deals.size
    and charge.dishes.sum(dish => Int(dish.price)) == separate
    and charge.amount == match basket.deals[deal].terms {
      :bundle(amount) => Int(amount)
      :offer(offer) => max(0, separate - offer.saving)
    }
}

// A charge has the whole of a deal, at the deal's price, or else items at their own prices.
pub spec fn is_priced_right(basket: Basket, charge: Charge) -> Bool {
  every dish in charge.dishes {
    dish.item < basket.items.size
      and if basket.items[dish.item].deal is some(deal) {
        is_charge_for(basket, deal, charge)
      } else {
        charge.amount == charge.dishes.sum(it => Int(it.price))
      }
  }
}

pub spec fn are_dishes_of(basket: Basket, dishes: [Dish]) -> Bool {
  dishes.size == basket.items.size
    and every at, dish in dishes { dish.item == at and dish.price == basket.items[at].price }
}

fn dishes_in(basket: Basket, dishes: [Dish], deal: Size?) -> List<Dish> {
  proved require are_dishes_of(basket, dishes)
  claim result.sum(dish => Int(dish.price)) == price_in(basket.items, deal)
  claim every dish in result { dishes.has(dish) and basket.items[dish.item].deal == deal }
  claim every at, item in basket.items {
    listed(result, at) == if item.deal == deal { Int(item.price) } else { 0 }
  }

  var found = List<Dish>()
  for done, dish in dishes {
    invariant every at, item in basket.items {
      listed(found, at) == if at < done and item.deal == deal { Int(item.price) } else { 0 }
    }

    if basket.items[done].deal == deal { found.push(dish) }
  }

  found
}

// Whatever an offer saves beyond the price of its items comes off the whole order.
fn unspent_savings(basket: Basket, charged: [Charge]) -> Size {
  proved require are_deals_first(basket, charged)
  claim charged[..basket.deals.size].sum(it => Int(it.amount)) - result
    == cost_of_deals(basket.items, basket.deals)

  var unspent: Size = 0
  for at, deal in basket.deals {
    if deal.terms is :offer(offer) {
      unspent = as_sum(unspent + offer.saving - charged[at].saving())
    }
  }

  unspent
}
