expect Currency.dollar.show(123_405) == "$1,234.05"
expect Currency.pound.show(-7) == "−£0.07"
expect Currency.used_in("SUPPE 4,50 €") == :euro
expect Currency.used_in("SOUP 4.50") is none
expect Currency.assumed(none) == :dollar

test "amounts are read as people and tills write them" {
  for text in ["12.50", "$12.5", "12,50 €", " £12.50 "] { expect read_amount(text) == 1250 }
  for text in ["1,250.00", "1.250,00", "1,250", "1250"] { expect read_amount(text) == 125_000 }
  expect read_amount(".75") == 75
}

test "anything else isn't an amount" {
  for text in ["", ".", "$", "soup", "-1.00", "1.2.3", "08.01.27", "1000000.00", "1.é", ",125"] {
    expect read_amount(text) is none
  }
}

test "an amount reads back as it was written" (cents: Cents, currency: Currency) {
  expect read_amount(plain(cents)) == cents
  expect read_amount(currency.show(cents)) == cents
}

test "no text makes the reader panic" (text: Text) { _ = read_amount(text) }

type Whole = Int where 0 <= it <= 999

test "three digits after the only point are thousands on a receipt, but can't be typed" (
  units: Whole,
  rest: Whole,
  currency: Currency,
) {
  figure = "{units}.{rest.zero_pad(3)}"
  for text in [figure, "{currency.symbol}{figure}", " {figure} {currency.symbol}"] {
    expect read_typed(text) is none and read_amount(text) == (units * 1000 + rest) * 100
    expect read_typed(text.replace(".", ",")) == read_amount(text)
  }
}

test "an amount can be typed as the page writes it" (cents: Cents, currency: Currency) {
  expect read_typed(plain(cents)) == cents and read_typed(currency.show(cents)) == cents
}
