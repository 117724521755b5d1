test "every small bill is squared with its total, disputed or not" {
  for code in 0..4.pow(5) {
    [food, total, tax, fees, discount] =
      [0, 1, 2, 3, 4].map(at => Size(code / 4.pow(at) % 4)) else panic("there are five figures")
    for disputes_excess in [false, true] {
      charged = [Charge { dishes: [], amount: food }]
      extras = Bill { charges: charged, total, tax, fees, discount, disputes_excess }.extras()
      expect food - extras.discount + extras.tax + extras.fees + extras.excess == total
    }
  }
}
