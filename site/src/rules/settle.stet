// Settles a bill into what each person owes, and what the restaurant is asked to refund.
import ./bill { Bill, Extras, food_in }
import ./charges { Charge, Person, Portion, covered, is_cut_from, listed }
import ./money { add_up, as_sum }
import ./spread { spread }

// The share that has no person is the refund. Only that has an `overcharge`, which is what deals
// cost beyond their parts, `service`, which is its part of the fees that were charged on the food,
// or an `excess`, which is what the total has beyond the receipt's lines.
pub data Share {
  person: Person?,
  portions: List<Portion> = [],
  overcharge: Size = 0,
  discount: Size = 0,
  tax: Size = 0,
  fees: Size = 0,
  service: Size = 0,
  excess: Size = 0,
}

pub fn Share.food(self) -> Size {
  claim result == food_cost(self)

  as_sum(add_up(@portions, portion => portion.paid) + @overcharge)
}

pub fn Share.separate_price(self) -> Size {
  claim result == separate_cost(self)

  add_up(@portions, portion => portion.separate)
}

pub fn Share.total(self) -> Int {
  claim result == total_cost(self)

  @food() - @discount + @tax + @fees + @service + @excess
}

// The first share is the refund. Each person who ate something has one of the others.
pub fn settle(bill: Bill) -> List<Share> {
  // Everyone's shares plus the refund equal the receipt, to the cent.
  claim result.sum(total_cost) == bill.total
  claim result.sum(food_cost) == food_in(bill)
  claim are_sorted_out(result)
  claim every share in result { is_from(share, bill.charges) }
  claim every item: Size { covered_by(result, item) == listed_in(bill.charges, item) }

  // The bill never pays anyone to eat.
  claim every share in result { total_cost(share) >= 0 }

  // Someone's food is just their own portions, which cost no more than they would separately.
  claim every share in result[1..] {
    food_cost(share) <= separate_cost(share) and share.service == 0 and share.excess == 0
  }

  // Nobody pays the tax on anyone else's food, or on food that's claimed back.
  claim every share in result {
    spread.is_fair(share.tax, bill.extras().tax, food_cost(share), food_in(bill))
  }

  claim are_extras_fair(result, bill.extras(), bill.splits_fees_evenly)

  with_extras(food_shares(bill.charges), bill.extras(), bill.splits_fees_evenly)
}

pub spec fn food_cost(share: Share) -> Int {
  share.portions.sum(portion => Int(portion.paid)) + share.overcharge
}

pub spec fn separate_cost(share: Share) -> Int {
  share.portions.sum(portion => Int(portion.separate))
}

pub spec fn total_cost(share: Share) -> Int {
  food_cost(share) - share.discount + share.tax + share.fees + share.service + share.excess
}

// The refund comes first, nobody has two shares, and each portion is in its eater's share.
pub spec fn are_sorted_out(shares: [Share]) -> Bool {
  shares.size > 0
    and shares[0].person is none
    and (every later in 0..shares.size {
      every earlier in 0..later { shares[earlier].person != shares[later].person }
    })
    and (every share in shares[1..] { share.portions.size > 0 and share.overcharge == 0 })
    and (every share in shares {
      every portion in share.portions { portion.eater == share.person }
    })
}

// The tax, the discount and the fees are all handed out, and each part is within a cent of its due.
pub spec fn are_extras_fair(shares: [Share], extras: Extras, splits_fees_evenly: Bool) -> Bool {
  are_handed_out(shares, extras)
    and follow_the_food(shares, extras)
    and are_fees_fair(shares, extras.fees - shares[0].service, splits_fees_evenly)
}

pub spec fn are_handed_out(shares: [Share], extras: Extras) -> Bool {
  shares.size > 0
    and shares.sum(share => Int(share.tax)) == extras.tax
    and shares.sum(share => Int(share.discount)) == extras.discount
    and shares.sum(share => Int(share.fees)) + shares[0].service == extras.fees
    and shares[0].excess == extras.excess
}

pub spec fn follow_the_food(shares: [Share], extras: Extras) -> Bool {
  refund = shares.first() else return false
  food = shares.sum(food_cost)
  spread.is_fair(refund.service, extras.service, food_cost(refund), food)
    and every share in shares {
      spread.is_fair(share.tax, extras.tax, food_cost(share), food)
        and spread.is_fair(share.discount, extras.discount, food_cost(share), food)
    }
}

// These are the fees that are left once the refund has its service. It has none of them if anyone
// ate.
pub spec fn are_fees_fair(shares: [Share], fees: Int, are_even: Bool) -> Bool {
  if shares.size <= 1 { return true }
  eaten = shares.sum(food_cost) - food_cost(shares[0])
  shares[0].fees == 0 and every at in 1..shares.size {
    if are_even or eaten == 0 {
      spread.is_fair(shares[at].fees, fees, 1, shares.size - 1)
    } else {
      spread.is_fair(shares[at].fees, fees, food_cost(shares[at]), eaten)
    }
  }
}

pub spec fn covered_by(shares: [Share], item: Int) -> Int {
  shares.sum(share => covered(share.portions, item))
}

pub spec fn listed_in(charges: [Charge], item: Int) -> Int {
  charges.sum(charge => listed(charge.dishes, item))
}

pub spec fn is_from(share: Share, charges: [Charge]) -> Bool {
  every portion in share.portions {
    any charge in charges { is_cut_from(portion, charge) }
  }
}

fn food_shares(charges: [Charge]) -> List<Share> {
  claim result.sum(food_cost) == charges.sum(charge => Int(charge.amount))
  claim are_sorted_out(result)
  claim every share in result { is_from(share, charges) }
  claim every item: Size { covered_by(result, item) == listed_in(charges, item) }

  var shares: List<Share> = [Share { person: none }]
  for at, charge in charges {
    invariant shares.sum(food_cost) == charges[..at].sum(it => Int(it.amount))
    invariant are_sorted_out(shares) and every share in shares { is_from(share, charges) }
    invariant every item: Size { covered_by(shares, item) == listed_in(charges[..at], item) }

    shares[0].overcharge = as_sum(shares[0].overcharge + charge.overcharge())
    spec before = shares.sum(food_cost)
    portions = charge.portions()
    for done, portion in portions {
      invariant shares.sum(food_cost) == before + portions[..done].sum(it => Int(it.paid))
      invariant are_sorted_out(shares) and every share in shares { is_from(share, charges) }
      invariant every item: Size {
        covered_by(shares, item) == listed_in(charges[..at], item) + covered(portions[..done], item)
      }

      hand_out(edit shares, portion)
    }
  }

  shares
}

fn hand_out(edit shares: List<Share>, portion: Portion) {
  claim shares.sum(food_cost) == (old shares).sum(food_cost) + portion.paid
  claim every item: Size {
    covered_by(shares, item) == covered_by(old shares, item) + covered([portion], item)
  }

  if shares.find_where(share => share.person == portion.eater) is some(at) {
    shares[at].portions.push(portion)
  } else {
    shares.push(Share { person: portion.eater, portions: [portion] })
  }
}

// The discount and the tax follow the food, so the refund has its part of both, and of the service.
fn with_extras(shares: [Share], extras: Extras, splits_fees_evenly: Bool) -> List<Share> {
  proved require shares.size > 0 and extras.discount <= shares.sum(food_cost)
  proved require (extras.tax == 0 and extras.service == 0) or shares.sum(food_cost) > 0
  proved require extras.service <= extras.fees
  claim result.sum(total_cost)
    == shares.sum(food_cost) - extras.discount + extras.tax + extras.fees + extras.excess
  claim have_same_food(shares, result)
  claim every share in result { share.discount <= food_cost(share) }
  claim every share in result[1..] { share.service == 0 and share.excess == 0 }
  claim are_handed_out(result, extras) and follow_the_food(result, extras)
  claim are_fees_fair(result, extras.fees - result[0].service, splits_fees_evenly)

  foods = shares.map(share => share.food())
  prove foods.sum() == shares.sum(food_cost)
  discounts = spread(extras.discount, foods)
  taxes = spread(extras.tax, foods)
  service = spread(extras.service, foods)[0]
  fees = spread(extras.fees - service, fee_weights(foods, splits_fees_evenly))
  full = with_parts(shares, discounts, taxes, fees, service, extras.excess)

  prove every at in 0..full.size { food_cost(full[at]) == foods[at] }
  full
}

fn with_parts(
  shares: [Share],
  discounts: [Size],
  taxes: [Size],
  fees: [Size],
  service: Size,
  excess: Size,
) -> List<Share> {
  proved require 0 < shares.size and shares.size == discounts.size == taxes.size == fees.size
  claim have_same_food(shares, result)
  claim every at, share in result {
    share.discount == discounts[at]
      and share.tax == taxes[at]
      and share.fees == fees[at]
      and share.service == (if at == 0 { service } else { 0 })
      and share.excess == if at == 0 { excess } else { 0 }
  }

  claim result.sum(share => Int(share.discount)) == discounts.sum()
  claim result.sum(share => Int(share.tax)) == taxes.sum()
  claim result.sum(share => Int(share.fees)) == fees.sum()
  claim result.sum(total_cost)
    == shares.sum(food_cost) - discounts.sum() + taxes.sum() + fees.sum() + service + excess

  var full = List<Share>()
  for at, share in shares {
    invariant full.sum(total_cost)
      == shares[..at].sum(food_cost)
        - discounts[..at].sum()
        + taxes[..at].sum()
        + fees[..at].sum()
        + (if at == 0 { 0 } else { service + excess })
    invariant every item: Size { covered_by(full, item) == covered_by(shares[..at], item) }
    invariant full.sum(food_cost) == shares[..at].sum(food_cost)
    invariant full.sum(it => Int(it.tax)) == taxes[..at].sum()
    invariant full.sum(it => Int(it.discount)) == discounts[..at].sum()
    invariant full.sum(it => Int(it.fees)) == fees[..at].sum()

    full.push(Share {
      ..share,
      discount: discounts[at],
      tax: taxes[at],
      fees: fees[at],
      service: if at == 0 { service } else { 0 },
      excess: if at == 0 { excess } else { 0 },
    })
  }

  full
}

spec fn have_same_food(before: [Share], after: [Share]) -> Bool {
  after.size == before.size
    and after.sum(food_cost) == before.sum(food_cost)
    and (every item: Size { covered_by(after, item) == covered_by(before, item) })
    and every at, share in before {
      after[at].person == share.person
        and identical(after[at].portions, share.portions)
        and after[at].overcharge == share.overcharge
    }
}

// The other fees and the tip fall on the people who ate. They're claimed back only if nobody did.
fn fee_weights(foods: [Size], splits_evenly: Bool) -> List<Size> {
  proved require foods.size > 0
  claim result.size == foods.size and result.sum() > 0
  claim (result[0] == 0) == (foods.size > 1)
  claim if foods.size > 1 and (splits_evenly or foods.sum() == foods[0]) {
    result.sum() == foods.size - 1 and every i in 1..foods.size { result[i] == 1 }
  }

  claim if not splits_evenly and foods.sum() != foods[0] {
    result.sum() == foods.sum() - foods[0] and every i in 1..foods.size { result[i] == foods[i] }
  }

  if foods.size == 1 { return [1] }
  if splits_evenly or foods[1..].all(food => food == 0) {
    return [0] + List.filled(foods.size - 1, 1)
  }

  [0] + foods[1..]
}
