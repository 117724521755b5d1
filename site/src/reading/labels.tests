fn expect_label(label: Label, names: [Str]) {
  for name in names { expect (name, label_of(name, false)) == (name, label) }
}

test "a row is labeled by its words" {
  expect_label(:food, ["PHO TAI", "TRI TIP", "TOTAL GREEK YOGURT", "MEATBALL SUB", "XLB"])
  expect_label(:remark, [
    "Subtotal", "SUB-TOTAL", "VISA ****4417", "Total savings", "Suggested tip",
  ])
  expect_label(:total, ["TOTAL", "Amount due", "Total incl. VAT", "Balance"])
  expect_label(:tax, ["TAX 8.875%", "Total tax", "VAT"])
  expect_label(:fee, ["Delivery", "SVC CHG", "Card fee"])
  expect_label(:tip, ["Driver tip", "Gratuity 18%"])
  expect_label(:discount, ["PROMO SAVE5", "MEAL DEAL SAVING", "VOID PHO"])
}
