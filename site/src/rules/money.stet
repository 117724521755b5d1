// Amounts of money, which are whole numbers of cents everywhere in the page.

// A longer number on a receipt is a barcode or a misprint, and not the price of a lunch.
pub type Cents = Int where 0 <= it <= 99_999_999

// A sum of amounts has to fit in a Size, which is some 700 million times the highest price.
pub fn as_sum(cents: Int) -> Size {
  proved require cents >= 0
  claim result == cents

  Size.of(cents) else panic("no receipt adds up to more than 2^56 cents")
}

// A sum that may be negative, as a balance may.
pub type Net = Int where -(1 << 56) <= it <= 1 << 56

pub fn plus(one: Net, other: Net) -> Net {
  claim result == one + other

  sum = one + other
  if sum < 0 { -as_sum(-sum) } else { as_sum(sum) }
}

pub inline fn add_up<T>(things: [T], amount: fn(T) -> Size) -> Size {
  claim result == things.sum(it => Int(amount(it)))

  var total: Size = 0
  for thing in things { total = as_sum(total + amount(thing)) }
  total
}

pub table Currency | symbol: Str {
  dollar           | "$"
  pound            | "£"
  euro             | "€"
  rupee            | "₹"
}

// The first currency whose symbol is in the text.
pub fn Currency.used_in(text: Str) -> Currency? {
  Currency.all.first_where(currency => text.contains(currency.symbol))
}

// Dollars are assumed where no sign was printed.
pub fn Currency.assumed(sign: Currency?) -> Currency { sign else :dollar }

pub fn Currency.show(self, cents: Int) -> Text {
  sign = if cents < 0 { "−" } else { "" }
  "{sign}{@symbol}{(cents / 100).abs().with_commas()}.{(cents % 100).abs().zero_pad(2)}"
}

// Writes an amount as someone would type it, such as "1250.00".
pub fn plain(cents: Size) -> Text { "{cents / 100}.{(cents % 100).zero_pad(2)}" }

pub fn without_symbols(text: Str) -> Text {
  var rest: Text = text
  for currency in Currency.all { rest = rest.replace(currency.symbol, "") }
  rest
}

// Reads an amount on a receipt, where "1.250" is a whole number.
pub fn read_amount(text: Str) -> Cents? {
  read_typed(text) else Cents.of((try read_units(without_symbols(text).trim())) * 100)
}

// Reads "12.50", "$12.5", "12,50 €", "1,250.00" or "12". "3.333" is as likely to be a third of ten
// as to be thousands, so it's refused.
pub fn read_typed(text: Str) -> Cents? {
  bare = without_symbols(text)
  digits = bare.trim()
  mark = digits.bytes.find_last_where(c => c is '.' | ',')
  if mark is some(at) and digits.size - at <= 3 {
    fraction = try Cents.of(try digits[at + 1..].pad_end(2, '0').parse_digits(10))
    units = if at == 0 and digits.size > 1 { 0 } else { try read_units(digits[..at]) }
    return Cents.of(units * 100 + fraction)
  }

  if digits.bytes.count(c => c == '.') == 1 and not digits.has(',') { return none }
  Cents.of((try read_units(digits)) * 100)
}

// Reads a whole number, whose thousands may be marked with commas or points.
fn read_units(text: Str) -> Cents? {
  groups = text.split_in(ascii_set(".,"))
  if groups.size > 1 and (groups[0].is_empty() or groups[1..].any(group => group.size != 3)) {
    return none
  }

  Cents.of(try text.replace(",", "").replace(".", "").parse_digits(10))
}
