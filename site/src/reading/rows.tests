fn described(text: Str) -> List<Text> {
  read_rows(text).map(row => {
    amount = if row.amount is some(it) { "{it.sign.name} {it.cents}" } else { "unpriced" }
    "{row.quantity else 0}|{row.name}|{amount}"
  })
}

test "a quantity and a price are found however the till lays them out" {
  for text in [
    "2 PHO TAI      25.00",
    "2x PHO TAI $25.00 T",
    "2 × PHO TAI\t25,00 €",
    "PHO TAI x2 - $25",
    "2 PHO TAI.......25.00",
    "2 PHO TAI @ 12.50   25.00A",
    "2 PHO TAI 2 @ 12.50 25.00",
    "PHO TAI 25.00\n  2 @ 12.50",
    "PHO TAI\n  2 @ 12.50   25.00",
    "2\nPHO TAI\n$25.00",
  ] {
    expect described(text) == ["2|PHO TAI|plain 2500"]
  }
}

test "a lone price goes to the dish, and not to its options" {
  expect described("1x Pho\nNo onions\n$13.00") == ["1|Pho|plain 1300", "0|No onions|unpriced"]
  expect described("1\nPho\nBrisket $3.00\n$16.00") == ["1|Pho|plain 1600", "0|Brisket|unpriced"]
  expect described("1x Combo\n1x Tea\n$12.00\n1x Pho\n$9.00")
    == ["1|Combo|plain 1200", "1|Tea|unpriced", "1|Pho|plain 900"]
  expect described("12 Main St\nPho\n$9.00") == ["12|Main St|unpriced", "0|Pho|plain 900"]
  expect described("1x Napkins\nTax\n$1.00") == ["1|Napkins|unpriced", "0|Tax|plain 100"]
}

test "an amount keeps its sign" {
  for text in ["PROMO -2.50", "PROMO 2.50-", "PROMO −$2.50", "PROMO $-2.50"] {
    expect described(text) == ["0|PROMO|minus 250"]
  }

  expect described("TEA (4.50)\nTEA (reg 4.50)") == ["0|TEA|aside 450", "0|TEA|aside 450"]
}

test "other numbers aren't prices or quantities" {
  expect described("Order #4417\n6 PC WINGS 7.00\n1042 TEA 3.00\nTAX 8.25% 1.00") == [
    "0|Order #4417|unpriced",
    "0|6 PC WINGS|plain 700",
    "0|1042 TEA|plain 300",
    "0|TAX 8.25%|plain 100",
  ]
}

test "a bullet indents a row" {
  expect read_rows("PHO 9.00\n+ EXTRA BEEF 2.00\n   -NO ONION").map(row => (row.name, row.indent))
    == [("PHO", 0), ("EXTRA BEEF", 2), ("NO ONION", 5)]
}

test "no text makes the reader panic" (text: Text) { _ = read_rows(text) }

type Name = soup | combo | wings
type UnitPrice = Int where 1 <= it <= 200_000

table printed_name(name: Name) -> Str {
  :soup  => "WONTON SOUP"
  :combo => "COMBO 2"
  :wings => "6 PC WINGS"
}

// N stands for the number, and U for the unit price.
const with_unit_price = [
  "N @ U", "N x U", "N × $U", "N U", "Nx U", "N @U", "N@U", "NxU", "N @ U ea", "N @ U €", "(N @ U)",
]

const with_times_sign = ["xN", "x N", "X N", "× N", "x N U", "× N @ U"]

test "a number after the name is a quantity just if a sign or the sum says so" (
  name: Name,
  number: Quantity,
  unit: UnitPrice,
  is_exact: Bool,
) {
  amount = number * unit + (if is_exact { 0 } else { 1 })
  for layout in with_unit_price[..] + with_times_sign {
    middle = layout.replace("N", "{number}").replace("U", money.plain(unit))
    line = "{printed_name(name)} {middle} {money.plain(amount)}"
    if is_exact or with_times_sign.has(layout) {
      expect (line, described(line)) == (line, ["{number}|{printed_name(name)}|plain {amount}"])
    } else {
      row = read_row(line)
      expect row.quantity is none and row.amount?.cents == amount
      expect row.name.replace("(", "").starts_with("{printed_name(name)} {number}")
    }
  }
}
