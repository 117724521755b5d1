// What the restaurant charged, and how its figures are squared with the total that was paid.
import ./charges { Charge }
import ./money { add_up }

// `fees` covers delivery, service and the tip, and `service` is the part of that which was charged
// on the food. `discount` is off the whole order. `total` is what was paid, even if the other
// figures don't add up to it.
pub data Bill {
  charges: List<Charge>,
  total: Size,
  tax: Size = 0,
  fees: Size = 0,
  service: Size = 0,
  discount: Size = 0,
  splits_fees_evenly: Bool = false,
  disputes_excess: Bool = false,
}

// What's added to the food or taken off it, in all. `excess` is the part of the total that no line
// explains, if that's being claimed back. `service` is part of `fees`.
pub data Extras { discount: Size, tax: Size, fees: Size, service: Size, excess: Size }

pub spec fn food_in(bill: Bill) -> Int { bill.charges.sum(charge => Int(charge.amount)) }

// How much more the total is than the lines add up to. It's negative if the total is less.
pub spec fn gap_in(bill: Bill) -> Int {
  bill.total - (food_in(bill) + bill.tax + bill.fees - bill.discount)
}

// A total that's too low counts as a discount, and one that's too high as a fee, unless it's
// disputed. A discount comes off the food first, then the fees, and then the tax. No more than
// the total can be claimed back.
pub fn Bill.extras(self) -> Extras {
  claim food_in(self) - result.discount + result.tax + result.fees + result.excess == @total
  claim result.discount <= food_in(self) and (food_in(self) > 0 or result.tax == 0)
  claim result.excess == (if @disputes_excess { min(@total, max(0, gap_in(self))) } else { 0 })
  claim if gap_in(self) == 0 and @discount <= food_in(self) and food_in(self) > 0 {
    result.discount == @discount and result.tax == @tax and result.fees == @fees
  }

  claim if 0 < food_in(self) and @discount + max(0, -gap_in(self)) <= food_in(self) {
    result.discount == @discount + max(0, -gap_in(self))
      and result.tax == @tax
      and result.fees + result.excess == @fees + max(0, gap_in(self))
  }

  claim result.service == if food_in(self) == 0 { 0 } else { min(@service, result.fees) }
  claim result.discount == min(food_in(self), @discount + max(0, -gap_in(self)))

  // Nothing is added to the food but the tax, the fees and what the total has beyond its lines.
  claim result.tax + result.fees + result.excess <= @tax + @fees + max(0, gap_in(self))

  food = add_up(@charges, charge => charge.amount)
  gap = @total - (food + @tax + @fees - @discount)
  excess = if @disputes_excess { min(@total, max(0, gap)) } else { 0 }
  discount = @discount + max(0, -gap)
  fees = @fees + max(0, gap) - excess
  off_food = min(discount, food)
  off_fees = min(discount - off_food, fees)
  tax = @tax - (discount - off_food - off_fees)

  // Tax is shared by the cost of the food, so if that was free, it's shared as a fee is.
  if food == 0 {
    return Extras { discount: 0, tax: 0, fees: fees - off_fees + tax, service: 0, excess }
  }

  Extras {
    discount: off_food,
    tax,
    fees: fees - off_fees,
    service: min(@service, fees - off_fees),
    excess,
  }
}
