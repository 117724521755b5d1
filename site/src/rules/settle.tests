import ./charges { Dish, Fate }

fn single(price: Int, fate: Fate) -> Charge {
  Charge { dishes: [Dish { item: 0, price, fate }], amount: price }
}

fn eaten_by(person: Str, price: Int) -> Charge { single(price, :eaten([person], none)) }

fn totals(bill: Bill) -> List<Text> {
  settle(bill).map(share => "{share.person else "refund"} {share.total()}")
}

test "a missing dish is refunded with its tax, and its owner pays no fees" {
  charges: List<Charge> = [eaten_by("Ann", 1500), single(500, :missing), eaten_by("Bo", 500)]
  bill = Bill { charges, tax: 250, fees: 400, total: 3150 }
  expect totals(bill) == ["refund 550", "Ann 1950", "Bo 650"]
  expect totals(Bill { ..bill, splits_fees_evenly: true }) == ["refund 550", "Ann 1850", "Bo 750"]
}

test "a discount on the order lowers the refund too" {
  charges: List<Charge> = [eaten_by("Ann", 1500), single(500, :missing)]
  expect totals(Bill { charges, discount: 200, total: 1800 }) == ["refund 450", "Ann 1350"]
}

test "a discount that's larger than the food comes off the fees" {
  bill = Bill { charges: [eaten_by("Ann", 800)], tax: 50, fees: 500, discount: 1000, total: 350 }
  expect settle(bill).map(share => (share.discount, share.tax, share.fees))
    == [(0, 0, 0), (800, 50, 300)]
}

test "if nothing arrives, everything is claimed back" {
  expect totals(Bill { charges: [single(500, :missing)], tax: 50, fees: 300, total: 850 })
    == ["refund 850"]
}

test "the fees on free food are split evenly" {
  charges: List<Charge> = [eaten_by("Ann", 0), eaten_by("Bo", 0)]
  expect totals(Bill { charges, fees: 300, total: 300 }) == ["refund 0", "Ann 150", "Bo 150"]
}

test "a total that the lines don't explain is shared, or claimed back if it's disputed" {
  bill = Bill { charges: [eaten_by("Ann", 1500), eaten_by("Bo", 500)], total: 2400 }
  expect totals(bill) == ["refund 0", "Ann 1800", "Bo 600"]
  expect totals(Bill { ..bill, disputes_excess: true }) == ["refund 400", "Ann 1500", "Bo 500"]
  expect totals(Bill { ..bill, total: 1600 }) == ["refund 0", "Ann 1200", "Bo 400"]
}

test "the refund has its part of a service charge, and all of it if nothing arrives" {
  bill = Bill {
    charges: [eaten_by("Ann", 1500), single(500, :missing)],
    fees: 700,
    service: 400,
    total: 2700,
  }

  expect totals(bill) == ["refund 600", "Ann 2100"]
  expect settle(Bill { ..bill, charges: [single(2000, :missing)] }).map(it => (it.service, it.fees))
    == [(400, 300)]

  // A discount has taken the food, and all but 1.00 of the fees.
  expect totals(Bill { ..bill, discount: 2600, total: 100 }) == ["refund 25", "Ann 75"]
}
