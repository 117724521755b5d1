import ../rules/money { plain }
import ./helpers { decide }
import ./saved { Saved }
import ./statements { group_message, refund_request }

const dishes = ["pho", "wrap", "salad", "curry", "soup", "fries", "coffee", "brownie"]

// A dish costs a whole number of dimes, so that a deal's saving divides exactly.
type Dimes = Int where 10 <= it <= 300
type Surcharge = Int where 0 <= it <= 3000
type Guest = Int where 0 <= it <= 3
data Helping { dimes: Dimes, eater: Guest, is_missing: Bool }

// Two dishes, which may have been sold together for some tenths of their separate price.
type Tenths = Int where 5 <= it <= 12
data Order { helpings: [Helping; 2], deal: Tenths? }
type Orders = List<Order> where 1 <= it.size <= 4
type Coupon = Int where 0 <= it <= 99

// A fee or a gratuity with a percentage was charged on the food, unless it's called a tip.
table Fee       | label: Str                                   | is_on_food: Bool {
  service       | "SERVICE 20%"                                | true
  gratuity      | "18% Gratuity"                               | true
  surcharge     | "Card surcharge (2.5%)"                      | true
  in_words      | "SERVICE CHARGE 10 PERCENT"                  | true
  flat          | "SERVICE FEE"                                | false
  flat_gratuity | "GRATUITY"                                   | false
  tip           | "TIP 20%"                                    | false
  both_words    | "Tip/gratuity 18%"                           | false
  half_off      | "DELIVERY 1.00\nDELIVERY 50% OFF -1.00\nBAG" | false
}

data Meal {
  orders: Orders,
  tax: Surcharge,
  tip: Surcharge,
  fee: (Fee, Surcharge),
  coupon: Coupon,
  is_even: Bool,
}

fn Order.price(self) -> Int { @helpings.sum(it => Int(it.dimes)) * (@deal else 10) }

fn Meal.food(self) -> Int { @orders.sum(order => order.price()) }

fn Meal.total(self) -> Int { @food() - @coupon + @tax + @tip + @fee.1 }

fn Meal.as_saved(self) -> Saved {
  var said = "", printed = ""
  for guest in 0..4 { said.add("Guest{guest}: hello\n") }
  for at, order in @orders {
    if order.deal is not none { printed.add("COMBO {plain(order.price())}\n") }
    for index, helping in order.helpings {
      (dish, price) = (dishes[2 * at + index], plain(helping.dimes * 10))
      said.add("Guest{helping.eater}: {dish}\n")
      printed.add(if order.deal is none { "{dish} {price}\n" } else { "  {dish} ({price})\n" })
    }
  }

  printed.add("{@fee.0.label} {plain(@fee.1)}\n")
  printed.add(
    "PROMO -{plain(@coupon)}\nTAX {plain(@tax)}\nTIP {plain(@tip)}\nTOTAL {plain(@total())}"
  )
  var saved = Saved { chat: said, receipt: printed }
  decide(edit saved, :split_fees(@is_even))
  for at, helping in @orders.flat_map(order => order.helpings.list()) {
    lunch = saved.lunch()
    if helping.is_missing {
      decide(edit saved, :mark(lunch.target(lunch.entries[at]), :missing))
    }
  }

  saved
}

// What each guest owes by the README's rules, with no rounding.
fn Meal.exact_shares(self) -> List<F64> {
  var eaten = List.filled(4, 0.0)
  for order in @orders {
    for it in order.helpings {
      if not it.is_missing {
        eaten[it.eater] += F64(it.dimes * min(10, order.deal else 10))
      }
    }
  }

  // What's claimed back takes its part of a charge on the food, and the rest is shared as a tip is.
  fees = F64(@tip) + F64(@fee.1) * if @fee.0.is_on_food { eaten.sum() / F64(@food()) } else { 1.0 }
  eaten.map(food => {
    if food == 0.0 { return 0.0 }
    of_tip = if @is_even { 1.0 / F64(eaten.count(it => it > 0.0)) } else { food / eaten.sum() }
    food + food * F64(@tax - @coupon) / F64(@food()) + of_tip * fees
  })
}

// The amounts in a message, in order.
fn amounts_in(text: Str) -> List<Int> {
  figures = text.words().list().filter(word => word.starts_with("$"))
  figures.map(
    word => Int(money.read_amount(word.trim_suffix(".")) else panic("{word} is no amount"))
  )
}

test "from the paste to the message, each share is what a plain model gives" (meal: Meal) {
  set_time_limit(120s)
  lunch = meal.as_saved().lunch()
  cards = cards_of(lunch)
  expect cards.map(card => card.person) == ["Guest0", "Guest1", "Guest2", "Guest3"]
  for guest, exact in meal.exact_shares() {
    if exact == 0.0 {
      expect cards[guest].owed == 0 and cards[guest].lines.is_empty()
    }

    // The coupon, the tax and the tip are each rounded to a cent, and so is the service claimed.
    expect (F64(cards[guest].owed) - exact).abs() < if meal.fee.0.is_on_food { 4.0 } else { 3.0 }
  }

  // Guest0 paid, so their share comes after the others'.
  owed = cards.map(card => Int(card.owed))
  refund = meal.total() - owed.sum()
  expect amounts_in(group_message(lunch))
    == [meal.total()] + owed[1..].filter(it => it > 0) + [owed[0]] + [refund].filter(it => it > 0)
  expect amounts_in(refund_request(lunch) else "$0.00").last() == refund
}
