fn eaten(item: Size, price: Cents, eaters: Eaters, limit: Cents? = none) -> Dish {
  Dish { item, price, fate: :eaten(eaters, limit) }
}

fn who_pays(charge: Charge) -> List<(Person?, Size)> {
  charge.portions().map(portion => (portion.eater, portion.paid))
}

test "a deal's saving goes to the people whose items formed it, by price" {
  deal = Charge { dishes: [eaten(0, 1000, ["Ann"]), eaten(1, 500, ["Bo"])], amount: 1200 }
  expect who_pays(deal) == [("Ann", 800), ("Bo", 400)]
}

test "a shared dish is split evenly, to the cent" {
  rolls = Charge { dishes: [eaten(0, 1000, ["Ann", "Bo", "Cy"])], amount: 1000 }
  expect who_pays(rolls) == [("Ann", 333), ("Bo", 333), ("Cy", 334)]
}

test "a missing part of a deal is claimed at what was paid, and the others keep their saving" {
  soup = Dish { item: 1, price: 500, fate: :missing }
  expect who_pays(Charge { dishes: [eaten(0, 1000, ["Ann"]), soup], amount: 1200 })
    == [("Ann", 800), (none, 400)]
}

test "a deal that costs more than its parts leaves everyone at the separate price" {
  deal = Charge { dishes: [eaten(0, 1000, ["Ann"]), eaten(1, 500, ["Bo"])], amount: 1650 }
  expect who_pays(deal) == [("Ann", 1000), ("Bo", 500)]
  expect deal.overcharge() == 150
}

test "a dearer substitute costs what was asked for, and a cheaper one costs its own price" {
  expect who_pays(Charge { dishes: [eaten(0, 1300, ["Ann"], limit: 1100)], amount: 1300 })
    == [("Ann", 1100), (none, 200)]
  expect who_pays(Charge { dishes: [eaten(0, 900, ["Ann"], limit: 1100)], amount: 900 })
    == [("Ann", 900)]
}
