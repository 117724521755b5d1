import ../rules/money { plain }
import ./questions { Session }
import ./statements { group_message, refund_request }

const dishes = ["pho", "wrap", "salad", "curry", "soup", "fries", "coffee", "brownie"]

// A dish costs a whole number of dimes, so that a deal's saving divides exactly.
type Dimes = Int where 10 <= it <= 300
type Extra = Int where 0 <= it <= 3000
type Guest = Int where 0 <= it <= 3
data Helping { dimes: Dimes, eater: Guest, is_missing: Bool }

// Two dishes, which may have been sold together for some tenths of their separate price.
type Tenths = Int where 5 <= it <= 12
data Order { helpings: [Helping; 2], deal: Tenths? }
type Orders = List<Order> where 1 <= it.size <= 4
type Coupon = Int where 0 <= it <= 99
data Meal { orders: Orders, tax: Extra, tip: Extra, coupon: Coupon, is_even: Bool }

fn Order.price(self) -> Int { @helpings.sum(it => Int(it.dimes)) * (@deal else 10) }

fn Meal.food(self) -> Int { @orders.sum(order => order.price()) }

fn Meal.total(self) -> Int { @food() - @coupon + @tax + @tip }

fn Meal.session(self) -> Session {
  var said = "", printed = ""
  for guest in 0..4 { said.add("Guest{guest}: hello\n") }
  for at, order in @orders {
    if order.deal is not none { printed.add("COMBO {plain(order.price())}\n") }
    for index, helping in order.helpings {
      (dish, price) = (dishes[2 * at + index], plain(helping.dimes * 10))
      said.add("Guest{helping.eater}: {dish}\n")
      printed.add(if order.deal is none { "{dish} {price}\n" } else { "  {dish} ({price})\n" })
    }
  }

  printed.add(
    "PROMO -{plain(@coupon)}\nTAX {plain(@tax)}\nTIP {plain(@tip)}\nTOTAL {plain(@total())}"
  )
  var session = Session { said, printed }
  session.decide(:split_fees(@is_even))
  for at, helping in @orders.flat_map(order => order.helpings.list()) {
    lunch = session.lunch()
    if helping.is_missing {
      session.decide(:mark(lunch.target(lunch.entries[at]), :missing))
    }
  }

  session
}

// What each guest owes by the README's rules, with no rounding.
fn Meal.exact_shares(self) -> List<F64> {
  var eaten = List.filled(4, 0.0)
  for order in @orders {
    for it in order.helpings {
      if not it.is_missing {
        eaten[it.eater] += F64(it.dimes * min(10, order.deal else 10))
      }
    }
  }

  eaten.map(food => {
    if food == 0.0 { return 0.0 }
    of_tip = if @is_even { 1.0 / F64(eaten.count(it => it > 0.0)) } else { food / eaten.sum() }
    food + food * F64(@tax - @coupon) / F64(@food()) + of_tip * F64(@tip)
  })
}

// The amounts in a message, in order.
fn amounts_in(text: Str) -> List<Int> {
  figures = text.words().list().filter(word => word.starts_with("$"))
  figures.map(
    word => Int(money.read_amount(word.trim_suffix(".")) else panic("{word} is no amount"))
  )
}

test "from the paste to the message, each share is what a plain model gives" (meal: Meal) {
  set_time_limit(120s)
  lunch = meal.session().lunch()
  cards = cards_of(lunch)
  expect cards.map(card => card.person) == ["Guest0", "Guest1", "Guest2", "Guest3"]
  for guest, exact in meal.exact_shares() {
    if exact == 0.0 {
      expect cards[guest].owed == 0 and cards[guest].lines.is_empty()
    }

    // The coupon, the tax and the tip are each rounded to a cent.
    expect (F64(cards[guest].owed) - exact).abs() < 3.0
  }

  // Guest0 paid, so their share comes after the others'.
  owed = cards.map(card => Int(card.owed))
  refund = meal.total() - owed.sum()
  expect amounts_in(group_message(lunch))
    == [meal.total()] + owed[1..].filter(it => it > 0) + [owed[0]] + [refund].filter(it => it > 0)
  expect amounts_in(refund_request(lunch) else "$0.00").last() == refund
}
