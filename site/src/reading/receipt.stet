// What a receipt says was bought, and what was added to that or taken off.
import ../rules/money { Cents, Currency }
import ./rows { Amount, Quantity }

// Something that's listed under a meal deal. `amount` is for all of its `quantity`.
pub data Part { name: Text, quantity: Quantity, amount: Amount?, notes: List<Text> = [] }

// `amount` is for all of its `quantity`, and `options` is how much of that is for options.
pub data Purchase {
  name: Text,
  quantity: Quantity,
  amount: Size,
  options: Size = 0,
  notes: List<Text> = [],
  parts: List<Part> = [],
}

// A saving on some items that were each rung up at full price. The till doesn't say which, but it
// printed this after that many purchases.
pub data Offer { name: Text, saving: Cents, after: Size }

pub type ExtraKind = discount | tax | included_tax | fee
pub data Extra { name: Text, kind: ExtraKind, amount: Cents }

pub data Receipt {
  shop: Text? = none,
  reference: Text? = none,
  currency: Currency = :dollar,
  purchases: List<Purchase> = [],
  offers: List<Offer> = [],
  extras: List<Extra> = [],
  printed_total: Size? = none,
}

pub fn Receipt.sum_of(self, kind: ExtraKind) -> Size {
  @extras.filter(extra => extra.kind == kind).sum(extra => Int(extra.amount))
}

pub fn Receipt.sum_of_lines(self) -> Int {
  food = @purchases.sum(it => Int(it.amount)) - @offers.sum(it => Int(it.saving))
  food - @sum_of(:discount) + @sum_of(:tax) + @sum_of(:fee)
}

pub fn Receipt.total(self) -> Size { @printed_total else max(0, @sum_of_lines()) }
