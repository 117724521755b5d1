// What a receipt says was bought, and what was added to that or taken off.
import ../rules/money { Cents, Currency, add_up, as_sum }
import ./labels { Label }
import ./rows { Amount, Quantity, Row }

// A size, a filling or an extra that's printed under a dish. `cost` is for all of its `count`.
pub data Option { name: Text, count: Quantity? = none, cost: Size = 0 }

// How many of a line's items have this option.
pub fn Option.reach(self, quantity: Size) -> Size { min(@count else quantity, quantity) }

// Something that's listed under a meal deal. `amount` is for all of its `quantity`, which
// `is_counted` if it was printed.
pub data Part {
  name: Text,
  quantity: Quantity = 1,
  is_counted: Bool = false,
  amount: Amount? = none,
  indent: Size = 0,
  options: List<Option> = [],
}

// `amount` is for all of its `quantity`, with its options, and after what markdowns have
// `taken_off` it.
pub data Purchase {
  name: Text,
  quantity: Quantity,
  amount: Size,
  taken_off: Size = 0,
  indent: Size = 0,
  options: List<Option> = [],
  markdowns: List<Text> = [],
  parts: List<Part> = [],
}

// A price beside a deal's part is either what that costs on its own, or an upcharge such as 0.50
// for a large drink. If there's no sign to say which, upcharges are small next to the deal's price.
fn Purchase.is_upcharge(self, amount: Amount) -> Bool {
  beside_parts = @parts.sum(part => Int(part.amount?.cents else 0))
  amount.sign == :plus or (amount.sign == :plain and beside_parts * 2 < @amount)
}

// What the receipt says that one of this part costs on its own.
pub fn Purchase.listed_price(self, part: Part) -> Cents? {
  amount = try part.amount
  if amount.cents == 0 or @is_upcharge(amount) { none } else { amount.cents / part.quantity }
}

pub fn Purchase.charged(self) -> Size {
  claim result == charged_for(self)

  as_sum(@amount + add_up(@parts, part => @upcharge_on(part)))
}

fn Purchase.upcharge_on(self, part: Part) -> Size {
  if part.amount is some(amount) and @is_upcharge(amount) { amount.cents } else { 0 }
}

// The same line, with its parts as options.
pub fn Purchase.as_one_dish(self) -> Purchase {
  claim result.parts.is_empty() and result.amount == charged_for(self)

  under = @parts.flat_map(part => {
    count: Quantity? = if part.is_counted { part.quantity } else { none }
    [Option { name: part.name, count, cost: @upcharge_on(part) }] + part.options
  })

  Purchase { ..copy self, amount: @charged(), options: @options + under, parts: [] }
}

pub spec fn charged_for(purchase: Purchase) -> Int {
  purchase.amount + purchase.parts.sum(part => Int(purchase.upcharge_on(part)))
}

// A saving on some items that were each rung up at full price. The till doesn't say which, but it
// printed this after that many purchases.
pub data Offer { name: Text, saving: Cents, after: Size }

pub type AdjustmentKind = discount | tax | included_tax | fee

// A row that adds to the whole order or takes off it. A fee `is_on_food` if it's a percentage of
// that, as a service charge is.
pub data Adjustment { name: Text, kind: AdjustmentKind, amount: Cents, is_on_food: Bool = false }

// It's none unless a row with this label is a tax, a fee, a tip or a discount, and isn't zero.
pub fn adjustment_in(row: Row, label: Label?) -> Adjustment? {
  amount = (try row.amount).cents
  if amount == 0 { return none }
  match label {
    some(:discount) => Adjustment { name: row.name, kind: :discount, amount }
    some(:tax) => Adjustment { name: row.name, kind: :tax, amount }
    some(:fee | :tip) => Adjustment {
      name: row.name,
      kind: :fee,
      amount,
      is_on_food: labels.is_on_food(row.name),
    }
    else => none
  }
}

// `left_out` names the first food on a second receipt, if one was pasted under this. `refunds`
// names those that are printed under the total, which are left out too.
pub data Receipt {
  shop: Text? = none,
  reference: Text? = none,
  sign: Currency? = none,
  purchases: List<Purchase> = [],
  offers: List<Offer> = [],
  adjustments: List<Adjustment> = [],
  printed_total: Size? = none,
  left_out: Text? = none,
  refunds: List<Text> = [],
}

pub fn Receipt.currency(self) -> Currency { Currency.assumed(@sign) }

pub fn Receipt.sum_of(self, kind: AdjustmentKind) -> Size {
  add_up(@adjustments, it => if it.kind == kind { it.amount } else { 0 })
}

// The part of the fees that was charged on the food.
pub fn Receipt.service(self) -> Size {
  add_up(@adjustments, it => if it.kind == :fee and it.is_on_food { it.amount } else { 0 })
}

// What the food comes to, after its offers.
pub spec fn food_on(receipt: Receipt) -> Int {
  receipt.purchases.sum(charged_for) - receipt.offers.sum(offer => Int(offer.saving))
}

pub fn Receipt.sum_of_lines(self) -> Int {
  claim result == food_on(self) - @sum_of(:discount) + @sum_of(:tax) + @sum_of(:fee)

  amounts = @purchases.map(it => it.charged())
  food = add_up(amounts, amount => amount) - add_up(@offers, it => it.saving)
  food - @sum_of(:discount) + @sum_of(:tax) + @sum_of(:fee)
}

pub fn Receipt.total(self) -> Size {
  claim if @printed_total is some(printed) { result == printed }

  @printed_total else as_sum(max(0, @sum_of_lines()))
}

// How much more the total is than the lines add up to. It's negative if the total is less.
pub fn Receipt.gap(self) -> Int { @total() - @sum_of_lines() }
