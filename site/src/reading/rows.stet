// Takes each printed row of a receipt apart into a quantity, a name and an amount.
import unicode
import ../rules/money { Cents }
import ./labels { Label }
import ./words { words_of }

pub type Quantity = Int where 1 <= it <= 99

// An amount is an `aside` if it's in brackets, as a deal's part shows its own price.
pub type Sign = plain | plus | minus | aside
pub data Amount { cents: Cents, sign: Sign }

// A bullet counts toward `indent`, since it also puts a row under the one above. A row `is_counted`
// if its quantity is plainly that, as in "2x", and couldn't be the number in a street address.
// `included` is what an option adds to the price of its dish, if that price already covers it.
// `line` is where its name is, among the text's lines.
pub data Row {
  name: Text,
  quantity: Quantity?,
  amount: Amount?,
  indent: Size,
  is_added: Bool,
  is_counted: Bool,
  included: Cents = 0,
  line: Size = 0,
}

// One space may only be lining up the quantities.
pub fn is_indented(indent: Size, under: Size) -> Bool { indent >= under + 2 }

const bullets = ["-", "+", "*", ">", "•", "·", "–"]
const times_signs = ["x", "X", "×"]

pub fn read_rows(text: Str) -> List<Row> {
  var rows = List<Row>()
  for at, line in text.lines() { add_row(edit rows, Row { ..read_row(line), line: at }) }
  rows
}

// Delivery apps put the quantity, the name and the price on rows of their own.
fn add_row(edit rows: List<Row>, take row: Row) {
  if row.name.is_empty() and row.amount is not none and unpriced_row(rows) is some(at) {
    give_price(edit rows[at..], row)
  } else if edit rows.last() is some(last) and last.is_only_quantity() {
    last = Row { ..row, quantity: last.quantity, is_counted: true }
  } else if row.name.is_empty() and row.amount is not none and edit rows.last() is some(last) {
    // A row such as "2 @ 6.50" only explains the one above.
    last.quantity = row.quantity else last.quantity
  } else {
    rows.push(row)
  }
}

// It's none if the row has no name or no price.
pub fn Row.label(self) -> Label? {
  amount = try @amount
  if @name.is_empty() { none } else { labels.label_of(@name, amount.sign == :minus) }
}

// The position of the row after the last one that has a name and a price.
pub fn after_last_price(rows: [Row]) -> Size {
  claim result <= rows.size

  (rows.find_last_where(row => row.label() is not none) else -1) + 1
}

fn Row.is_only_quantity(self) -> Bool {
  @name.is_empty() and @amount is none and @quantity is not none
}

// The row that a lone price belongs to. That's the dish, even if its options come in between,
// but not if a total does.
fn unpriced_row(rows: [Row]) -> Int? {
  claim if result is some(at) { 0 <= at < rows.size }

  last = try rows.find_last_where(row => not row.name.is_empty())
  start = (rows.find_last_where(row => row.is_counted and row.amount is not none) else -1) + 1
  is_food = labels.label_of(rows[last].name, false) == :food
  if is_food
      and rows[start..].find_where(row => row.is_counted) is some(dish)
      and not rows[start + dish..].any(row => row.label() == :total) {
    return start + dish
  }

  if rows[last].amount is none { last } else { none }
}

// The first of these rows gets the price, which already covers the options that follow it.
fn give_price(edit rows: [Row], price: Row) {
  require rows.size > 0

  rows[0].amount = price.amount
  rows[0].quantity = price.quantity else rows[0].quantity
  (indent, quantity) = (rows[0].indent.plus_capped(2), rows[0].quantity else 1)
  for edit option in rows[1..] {
    is_on_some = option.quantity is some(count) and count < quantity
    if is_on_some { option.included = option.amount?.cents else 0 }
    (option.amount, option.indent, option.is_counted) = (none, indent, false)
  }
}

fn read_row(line: Str) -> Row {
  spaced = tidy(line)
  var words: List<Text> = spaced.words().list().map(word => Text(word))
  indent = spaced.size - spaced.trim_start().size
  bullet = take_bullet(edit words)
  multiplier = take_multiplier(edit words)
  amount = take_amount(edit words)
  is_counted = words.first_items(2).any(word => has_times_sign(word))
  quantity = multiplier else take_quantity(edit words)
  name = words.join(" ").trim_end_chars(ascii_set(" .:-"))
  Row {
    name: if words_of(name).is_empty() { "" } else { name },
    quantity,
    amount,
    indent: if bullet is none { indent } else { indent + 2 },
    is_added: bullet == "+",
    is_counted: is_counted and quantity is not none,
  }
}

// Turns tabs and dotted leaders into spaces.
fn tidy(line: Str) -> Text {
  undotted = line.split_text("..").map(part => Text(part.trim_prefix("."))).join(" ")
  undotted.replace("\t", "    ").replace("\u{a0}", " ").replace("−", "-")
}

fn take_bullet(edit words: List<Text>) -> Str? {
  first = copy (try words.first())
  bullet = try bullets.first_where(mark => first.starts_with(mark))
  if read_price(first) is not none { return none }
  if first == bullet { _ = words.remove(0) } else { words[0] = first[bullet.size..] }
  bullet
}

// Takes the "2 @ 6.50" out of "SOUP 2 @ 6.50 13.00", if it multiplies to the row's amount.
fn take_multiplier(edit words: List<Text>) -> Quantity? {
  end = try words.find_last_where(word => read_price(word) is not none)
  amount = try read_price(words[end])
  name = try words.find_where(word => read_quantity(word) is none and not times_signs.has(word))
  for start in reverse name + 1..end {
    (quantity, unit_price) = read_multiplication(words[start..end].join(" ")) else continue
    if quantity * unit_price != amount.cents { return none }
    words.remove_range(if times_signs.has(words[start - 1]) { start - 1 } else { start }, end)

    // Some tills print the quantity in front as well.
    if read_quantity(words[0]) == quantity { _ = take_quantity(edit words) }
    return quantity
  }

  none
}

// Reads "2 @ 6.50", "2x6.50" or "2 6.50 ea".
fn read_multiplication(text: Str) -> (Quantity, Cents)? {
  var spaced = text.replace("@", " ").replace("(", " ")
  for sign in times_signs { spaced = spaced.replace(sign, " ") }
  figures = spaced.words().list().filter(word => {
    not is_price_prefix(word) and word.lower_ascii() is not "ea" | "each"
  })

  [number, price] = figures else return none
  (try read_quantity(number), (try read_price(price)).cents)
}

// Takes the last price off the row, with any tax code after it and any unit price before it.
fn take_amount(edit words: List<Text>) -> Amount? {
  at = try words.find_last_where(word => read_price(word) is not none)
  if not words[at + 1..].all(is_price_suffix) { return none }
  var amount = try read_price(words[at])
  words.truncate(at)
  while words.last() is some(word) and (is_price_prefix(word) or read_price(word) is not none) {
    if word.starts_with("(") and read_price(word) is none { amount.sign = :aside }
    _ = words.pop()
  }

  amount
}

fn is_price_suffix(word: Text) -> Bool {
  word.char_count() == 1 or word.lower_ascii() is "tx" | "usd" | "eur" | "gbp" | "ea" | "each"
}

fn is_price_prefix(word: Str) -> Bool {
  bare = money.without_symbols(word).lower_ascii()
  bare is "" | "-" | "@" | "(" | "(reg" | "(reg." | "(was" | "usd" | "eur" | "gbp"
}

// A number is only a price if it has cents or a currency's symbol, unlike a table's or an order's.
fn read_price(word: Str) -> Amount? {
  bare = money.without_symbols(word)
  digits = bare.trim_chars(ascii_set("()+-@*")).trim_end_chars(ascii_set("ABFNT"))
  has_cents = digits.size >= 3 and digits[digits.size - 3] is '.' | ','
  if not has_cents and bare == word { return none }
  sign: Sign = if bare.has('-') {
    :minus
  } else if bare.has(')') or bare.has('@') {
    :aside
  } else if bare.has('+') {
    :plus
  } else {
    :plain
  }

  Amount { cents: try money.read_amount(digits), sign }
}

// Takes "2", "2x" or "2 x" off the front, or "x2" or "x 2" off the end.
fn take_quantity(edit words: List<Text>) -> Quantity? {
  last = try words.last()
  if words.size > 1
      and last.bytes.first() is not some('0'..='9')
      and read_quantity(last) is some(quantity) {
    _ = words.pop()
    return quantity
  }

  if words.size > 2
      and times_signs.has(words[words.size - 2])
      and read_quantity(last) is some(quantity) {
    words.truncate(words.size - 2)
    return quantity
  }

  quantity = try read_quantity(try words.first())
  next = unicode.lower(words.get(1) else "")
  if next is "pc" | "pcs" | "piece" | "oz" | "inch" | "for" { return none }
  words.remove_range(0, if times_signs.has(next) { 2 } else { 1 })
  quantity
}

pub fn has_times_sign(word: Str) -> Bool {
  times_signs.has(word) or (read_quantity(word) is not none and word.parse_digits(10) is none)
}

// Reads "2", "2x" or "x2".
pub fn read_quantity(word: Str) -> Quantity? {
  var digits = word
  for sign in times_signs { digits = digits.trim_prefix(sign).trim_suffix(sign) }
  Quantity.of(try digits.parse_digits(10))
}
