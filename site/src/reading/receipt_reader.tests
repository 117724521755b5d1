import ./receipt { AdjustmentKind }

fn bought(text: Str) -> List<Text> {
  read_receipt(text).purchases.map(purchase => {
    remarks = purchase.options.map(option => option.name) + purchase.markdowns
    details = purchase.parts.map(part => " [{part.name}]") + remarks.map(note => " ({note})")
    "{purchase.quantity} {purchase.name} {purchase.amount}{details.join("")}"
  })
}

test "a whole receipt is read" {
  receipt = read_receipt("""
    *** PHO REAL ***
    Order #4417   12:31 PM
    2 PHO TAI       25.00
    1 COKE           2.50
    SUBTOTAL        27.50
    PROMO            3.00
    TAX              2.00
    DELIVERY         4.00
    TOTAL           30.50
    VISA            30.50
    BALANCE DUE      0.00
    """)
  expect (receipt.shop, receipt.reference) == ("PHO REAL", "#4417")
  expect receipt.purchases.map(it => it.amount) == [2500, 250]
  expect [AdjustmentKind.discount, :tax, :fee].map(kind => receipt.sum_of(kind)) == [300, 200, 400]
  expect receipt.total() == 3050 and receipt.sum_of_lines() == 3050
}

test "a deal has the rows under it as its parts, with or without their indents" {
  for text in [
    "COMBO A 12.00\n   BANH MI\n     NO CHILI\n   TEA (4.00)\nSOUP 5.00\nThank you",
    "COMBO A 12.00\n- BANH MI\n- TEA 0.00\nThank you\nSOUP 5.00",
    "COMBO A 12.00\nBANH MI\nTEA 0.00\nSOUP 5.00",
  ] {
    expect bought(text) == ["1 COMBO A 1200 [BANH MI] [TEA]", "1 SOUP 500"]
  }
}

test "options belong to their dish" {
  expect bought("PHO 12.00\n  + BRISKET 2.00\n  NO ONION\nTEA 3.00")
    == ["1 PHO 1400 (BRISKET) (NO ONION)", "1 TEA 300"]
}

test "a paste that lost only its first indent is still a list of dishes" {
  expect bought("PHO 12.00\n    TEA 3.00") == ["1 PHO 1200", "1 TEA 300"]
}

test "a discount on one dish stays with it, and a void removes it" {
  expect bought("PHO 12.00\n  COUPON -2.00\nTEA 3.00") == ["1 PHO 1000 ($2.00 off)", "1 TEA 300"]
  expect bought("PHO 12.00\n2 TEA 6.00\nVOID PHO -12.00\nVOID TEA -3.00") == ["1 TEA 300"]
}

test "a deal's saving on a row of its own is an offer" {
  receipt = read_receipt("WRAP £3.50\nCOKE £1.80\nMEAL DEAL -£1.30\nTOTAL £4.00")
  expect receipt.offers == [Offer { name: "MEAL DEAL", saving: 130, after: 2 }]
  expect receipt.currency() == :pound and receipt.sum_of_lines() == 400
}

test "a tip under the total is added once, and suggested tips aren't" {
  start = "PHO 20.00\nTOTAL 20.00\n"
  for rest in ["TIP 3.00", "TIP 3.00\nTOTAL 23.00", "TIP 3.00\nTOTAL PAID 23.00\nVISA 23.00"] {
    receipt = read_receipt(start + rest)
    expect (receipt.total(), receipt.sum_of(:fee)) == (2300, 300)
  }

  expect read_receipt(start + "TIP 15% 3.00\nTIP 20% 4.00").total() == 2000
}

test "free delivery comes off the fee, and not off the food" {
  receipt = read_receipt("PHO 9.00\nDelivery Fee 2.00\nService Fee 1.00\nDelivery Discount -2.00")
  expect receipt.adjustments.map(it => (it.kind, it.amount)) == [(:fee, 0), (:fee, 100)]
}

test "VAT that's in the prices isn't added again" {
  expect read_receipt("PIE 12.00\nVAT 20% 2.00\nTOTAL 12.00").sum_of_lines() == 1200
  expect read_receipt("PIE 12.00\nTOTAL 12.00\nVAT 20% 2.00").sum_of_lines() == 1200
}

test "a delivery app's email is read" {
  receipt = read_receipt(
    "Total $17.00\nThanks, Ann\nHere's your receipt for Thai Basil.\n1\nPad Thai\nShrimp $3.00\n$16.00\nTax\n$1.00"
  )
  expect receipt.shop == "Thai Basil" and receipt.gap() == 0 and receipt.purchases.size == 1
}

test "the total may come first, or not at all" {
  expect read_receipt("Total $14.00\n1 Pho $12.00\nDelivery Fee $1.00").total() == 1400
  expect read_receipt("1 Pho $12.00\nDelivery Fee $1.00").total() == 1300
}

test "no text makes the reader panic" (text: Text) { _ = read_receipt(text) }

test "the total isn't changed by what's printed around it" {
  for text in [
    "PHO 20.00\nTIP 3.00\nTOTAL 23.00\nVISA ****4417\nAMOUNT 20.00\nTIP 3.00\nTOTAL 23.00",
    "PHO 20.00\nTOTAL 23.00\nIncludes tip 3.00",
    "PHO 23.00\nTOTAL 23.00\nTIP 15% 3.45\nTOTAL 26.45\nTIP 20% 4.60\nTOTAL 27.60",
    "Total $23.00\nPHO 20.00\nTAX 3.00\nBalance due 0.00",
    "PHO 20.00\nTotal sales tax 3.00\nTOTAL 23.00",
    "PHO 20.00\nTAX 3.00\nTotal charge 23.00",
    "PHO 20.00\nTIP 3.00\nTotal + tip 23.00",
  ] {
    receipt = read_receipt(text)
    expect (text, receipt.total(), receipt.gap()) == (text, 2300, 0)
  }
}

type Sum = Int where 100 <= it <= 5000
type TipPlace = nowhere | above_total | below_total | before_new_total

// None of these changes what was paid.
type Footer = card_slip | balance | cash | suggestions | suggestions_with_totals | tip_included

data Till { food: Sum, tax: Sum, tip: Sum, tip_place: TipPlace, has_total_on_top: Bool }

fn Till.tipped(self) -> Size {
  if @tip_place == :nowhere { 0 } else { @tip }
}

fn Till.paid(self) -> Size { @food + @tax + @tipped() }

fn priced(name: Str, cents: Size) -> Text { "{name} {money.plain(cents)}\n" }

fn Till.footer(self, footer: Footer) -> Text {
  (tip, bill) = (priced("TIP", @tipped()), @food + @tax)
  match footer {
    :card_slip => "VISA ****4417\n" + priced("AMOUNT", bill) + tip + priced("TOTAL", @paid())
    :balance => "BALANCE DUE 0.00\n"
    :cash => priced("CASH", @paid() + 500) + "CHANGE 5.00\n"
    :tip_included => priced("Includes tip", @tipped())
    :suggestions => "TIP 15% 0.15\nTIP 20% 0.20\n"
    :suggestions_with_totals => [15, 20, 25]
      .map(cents => priced("TIP {cents}%", cents) + priced("TOTAL", bill + cents))
      .join("")
  }
}

fn Till.printed(self, dish: Str, tax: Str = "TAX") -> Text {
  (tip, total) = (priced("TIP", @tip), priced("TOTAL", @paid()))
  untipped = priced("TOTAL", @food + @tax)
  top = if @has_total_on_top { copy total } else { "" }
  top + priced(dish, @food) + priced(tax, @tax) + match @tip_place {
    :nowhere => copy total
    :above_total => tip + total
    :below_total => untipped + tip
    :before_new_total => untipped + tip + total
  }
}

test "however a till lays out its tip and its footer, the total is what was paid" (
  till: Till,
  footer: Footer,
) {
  // A tip with no total after it can't be told from the suggestions that follow.
  if till.tip_place == :below_total and footer is :suggestions | :suggestions_with_totals { return }

  for tax in ["TAX", "Total tax", "Total sales tax 8%"] {
    receipt = read_receipt(till.printed("PHO", tax: tax) + till.footer(footer))
    expect (receipt.total(), receipt.sum_of(:fee), receipt.gap()) == (till.paid(), till.tipped(), 0)
  }
}

fn figures_of(text: Str) -> (Size, List<Purchase>, List<Adjustment>, Currency?) {
  receipt = read_receipt(text)
  (receipt.total(), receipt.purchases, receipt.adjustments, receipt.sign)
}

test "nothing on a second receipt changes any figure" (
  first: Till,
  footer: Footer?,
  second: Till,
  its_footer: Footer,
) {
  alone = "PHO REAL £\n" + first.printed("PHO") + (footer.map(it => first.footer(it)) else "")

  // The page doesn't know that a cortado is a drink.
  for (heading, dish) in [("BEAN CAFE\n", "LATTE"), ("", "LATTE"), ("BEAN CAFE\n", "CORTADO")] {
    more = heading + second.printed("{dish} $") + second.footer(its_footer)

    // With no heading, a total that's straight under the first's tip reads as the first's own.
    is_joined = heading.is_empty()
      and second.has_total_on_top
      and alone.lines().last()?.starts_with("TIP") == true
    own = if is_joined { alone + priced("TOTAL", second.paid()) } else { copy alone }
    expect (more, figures_of(alone + more)) == (more, figures_of(own))
    expect read_receipt(alone + more).left_out == dish and read_receipt(alone).left_out is none
  }
}

test "a second receipt is left out from wherever it starts" {
  for (first, second) in [
    ("PHO 20.00\nTOTAL 20.00\n", "BEAN CAFE\nTotal 6.00\nTip 1.00\nLATTE 5.00"),
    ("PHO 20.00\nTOTAL 20.00\nTIP 3.00\n", "TIP 1.00\nLATTE 5.00\nTOTAL 6.00"),
    ("PHO 20.00\nTOTAL 20.00\nTIP 3.00\n", "LATTE 5.00\nTIP 1.00"),
    ("PHO 20.00\nTOTAL 20.00\n", "LATTE 20.00\nTIP 3.00\nTOTAL 23.00\nTEA 2.00\nTOTAL 2.00"),
    (
      "PHO 20.00\nTIP 3.00\nTOTAL 23.00\nIncludes tip 3.00\n",
      "Total 26.00\nLATTE 26.00\nTotal 26.00",
    ),
    ("Total 23.00\nPHO 20.00\nTAX 3.00\n", "LATTE 5.00\nTIP 1.00\nTOTAL 6.00"),
    ("Total 23.00\nPHO 20.00\nTAX 3.00\n", "Total 6.00\nLATTE 5.00\nTIP 1.00"),
    ("Total 20.00\nPHO 20.00\nVAT 3.33\n", "Total 6.00\nLATTE 5.00\nTIP 1.00"),
    ("COMBO 9.00\n  1x PHO\n  1x TEA\nTOTAL 9.00\n", "LATTE\n$5.00\nTotal\n$5.00"),
  ] {
    expect (first, read_receipt(first + second))
      == (first, Receipt { ..read_receipt(first), left_out: "LATTE" })
  }
}

test "a card slip's rows aren't food, and neither is a dish that a later discount pays for" {
  for row in [
    "SALE 22.00", "Base amt 20.00", "VISA CHIP 22.00", "SWISH 22.00", "CREDIT 10.00", "18% 3.96",
    "18% = 3.96", "Good (18%) 3.96",
  ] {
    receipt = read_receipt("PHO 20.00\nTAX 2.00\nTOTAL 22.00\n{row}\nTIP 3.00")
    expect (row, receipt.total(), receipt.left_out) == (row, 2500, none)
  }

  expect bought("Total 20.00\nPHO 20.00\nTEA 3.00\nPROMO -3.00") == ["1 PHO 2000", "1 TEA 300"]
}

test "a void takes off the items that it's for, and leaves the others' prices" {
  expect bought("PHO 9.00\nPHO 12.00\nVOID PHO -9.00") == ["1 PHO 1200"]
  expect bought("PHO 12.00\nPHO 9.00\nVOID PHO -12.00") == ["1 PHO 900"]
  expect bought("3 TACO 12.00\n2 VOID TACO -8.00") == ["1 TACO 400"]
}

type Count = Int where 1 <= it <= 4
type Place = Int where 0 <= it <= 2

test "a receipt with a void reads as if those items were never rung up" (
  counts: [Count; 3],
  place: Place,
  voided: Count,
) {
  // No number of one of these costs the same as some of another.
  prices = [701, 1103, 503]
  taken = min(voided, counts[place])
  var with_void = "", without = ""
  for at, count in counts {
    with_void.add(priced("{count} PHO", count * prices[at]))
    left = if at == place { count - taken } else { Int(count) }
    if left > 0 { without.add(priced("{left} PHO", left * prices[at])) }
  }

  with_void.add("VOID PHO -{money.plain(taken * prices[place])}")
  expect read_receipt(with_void) == read_receipt(without)
}

test "a receipt has a sign only if it prints one itself" {
  expect read_receipt("PHO $12.00\nTOTAL $12.00").sign == :dollar
  expect read_receipt("PHO 12.00\nTOTAL 12.00").sign is none
  expect read_receipt("PHO 12.00\nTOTAL 12.00\nTEA £3.00\nTOTAL £3.00").sign is none
}
