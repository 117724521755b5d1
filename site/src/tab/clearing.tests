import ../lunch/answers { Answers }
import ./names { Alias }
import ./samples { Sample, amounts, monday, tab_of, thursday }

fn suggested(tab: Tab) -> List<Text> {
  payments_to_clear(tab).map(payment => describe(payment, tab.currency()))
}

expect suggested(Tab()).is_empty()

test "recording the suggested payments leaves everyone at zero" {
  var tab = tab_of([monday.kept(), thursday.kept()])
  expect suggested(tab) == ["Di pays Bo $14.00", "Cy pays Bo $3.30", "Ann pays Bo $0.20"]
  for payment in payments_to_clear(tab) {
    expect tab.record(payment.from, payment.to, payment.amount) is none
  }

  expect amounts(tab) == ["Ann 0", "Bo 0", "Cy 0", "Di 0"] and suggested(tab).is_empty()
}

test "who is owed most is found afresh after each payment" {
  var tab = tab_of([monday.kept(), thursday.kept()])
  expect tab.record("Cy", "Bo", 660) is none and tab.record("Di", "Bo", 0) == :not_above_zero
  expect tab.record("Bo", "Ann", 330) is none
  expect amounts(tab) == ["Ann -350", "Bo 1420", "Cy 330", "Di -1400"]
  expect suggested(tab) == ["Di pays Bo $14.00", "Ann pays Cy $3.30", "Ann pays Bo $0.20"]
}

test "ties go alphabetically, whatever the capitals and accents" {
  teas = Sample {
    name: "Teas",
    chat: "Di: tea\nZoe: tea\nÉmile: tea\nbo: tea",
    receipt: "4 TEA 12.00",
  }

  var tab = tab_of([teas.kept()])
  expect suggested(tab) == ["bo pays Di $3.00", "Émile pays Di $3.00", "Zoe pays Di $3.00"]
  for person in ["Zoe", "Émile", "bo"] { expect tab.record(person, "Di", 400) is none }
  expect suggested(tab) == ["Di pays bo $1.00", "Di pays Émile $1.00", "Di pays Zoe $1.00"]
}

// The rest of this file is a plain model of the tab, written from the rules in README.md.
const spellings: List<Text> = ["Ann", "ANN", "Bo", "Cy", "Cy Young", "Di"]
const dishes: List<Text> = ["pho", "soup", "tea"]

type Spelling = Int where 0 <= it <= 5
type Few = Int where 0 <= it <= 3

// Prices and payments are a few whole dollars, so that ties are common.
data Order { who: Spelling, dollars: Few, repaid: Few, is_missing: Bool }

type Event =
  | keep(id: Few, orders: (Order, Order, Order))
  | remove(id: Few)
  | pay(from: Spelling, to: Spelling, dollars: Few)
  | unpay(at: Few)
  | join(Spelling, Spelling)
  | part(at: Few)
  | refund(id: Few, dollars: Few)
  | leave(Spelling)
  | come_back(Spelling)

// Each debt is from its first name to its second, in lower case.
data Model {
  lunches: Map<Int, List<(Text, Text, Int)>> = Map(),
  payments: List<(Text, Text, Int)> = [],
  joined: List<(Text, Text)> = [],
  gone: List<Text> = [],
}

fn Model.debts(self) -> List<(Text, Text, Int)> {
  @lunches.values().flat_map(debts => debts) + @payments.map(it => (it.1, it.0, it.2))
}

fn Model.are_one(self, one: Str, other: Str) -> Bool {
  var reached = Set.of([one.lower_ascii()])
  for _ in spellings {
    for (first, second) in @joined {
      if reached.has(first) { _ = reached.add(second) }
      if reached.has(second) { _ = reached.add(first) }
    }
  }

  reached.has(other.lower_ascii())
}

fn Model.is_on_tab(self, name: Str) -> Bool {
  @debts().any(debt => @are_one(name, debt.0) or @are_one(name, debt.1))
}

fn Model.are_two(self, one: Str, other: Str) -> Bool {
  @is_on_tab(one) and @is_on_tab(other) and not @are_one(one, other)
}

fn Model.balance(self, name: Str) -> Int {
  @debts().sum(debt => if @are_one(name, debt.1) { debt.2 } else { 0 })
    - @debts().sum(debt => if @are_one(name, debt.0) { debt.2 } else { 0 })
}

fn Model.has_left(self, name: Str) -> Bool { @gone.any(it => @are_one(it, name)) }

fn Model.come_back(edit self, name: Str) { @gone = @gone.filter(it => not @are_one(it, name)) }

fn Model.keep(edit self, edit tab: Tab, id: Int, orders: [Order]) {
  var chat = "", receipt = "", answers = Answers {}, debts = List<(Text, Text, Int)>()
  var seen = Set<Text>()
  payer = spellings[orders[0].who].lower_ascii()
  for at, order in orders {
    (name, dish) = (spellings[order.who], dishes[at].upper_ascii())
    price = (order.dollars + 1) * 100
    chat.add("{name}: {dishes[at]}\n")
    receipt.add("{dish} {price / 100}.00\n")
    if order.is_missing { answers.marks["{dish}#1"] = :missing }
    repaid = if seen.add(name.lower_ascii()) { order.repaid * 100 } else { 0 }
    if repaid > 0 { answers.repaid[name] = repaid }
    debts.push((name.lower_ascii(), payer, (if order.is_missing { 0 } else { price }) - repaid))
  }

  expect tab.put(Sample { name: "{id}", chat, receipt }.kept(answers))
  if not @lunches.has(id) {
    for order in orders { @come_back(spellings[order.who]) }
  }

  @lunches[id] = debts
}

fn Model.follow(edit self, edit tab: Tab, event: Event) {
  match event {
    :keep(id, (first, second, third)) => @keep(edit tab, id, [first, second, third])
    :remove(id) => {
      tab.remove_lunch("{id}")
      _ = @lunches.swap_remove(id)
    }
    :pay(from, to, dollars) => {
      (one, other) = (spellings[from], spellings[to])
      is_taken = dollars > 0 and @are_two(one, other)
      expect (tab.record(one, other, dollars * 100) is none) == is_taken
      if is_taken {
        @payments.push((one.lower_ascii(), other.lower_ascii(), dollars * 100))
      }
    }
    :unpay(at) => if at < @payments.size {
      tab.remove_payment(at, copy tab.payments[at])
      _ = @payments.remove(at)
    }
    :join(first, second) => {
      (name, same_as) = (spellings[first], spellings[second])
      is_taken = @are_two(name, same_as)
      expect (tab.join(Alias { name, same_as }) is none) == is_taken
      if is_taken { @joined.push((name.lower_ascii(), same_as.lower_ascii())) }
    }
    :part(at) => if at < @joined.size {
      tab.part(copy tab.aliases[at])
      _ = @joined.remove(at)
    }
    :refund(id, dollars) => tab.note_refund("{id}", dollars * 100)
    :leave(who) => if @is_on_tab(spellings[who]) {
      tab.mark_left(spellings[who])
      @gone.push(spellings[who])
    }
    :come_back(who) => {
      tab.bring_back(spellings[who])
      @come_back(spellings[who])
    }
  }
}

fn Model.suggested(self, people: [Text]) -> List<Payment> {
  var left = people.map(name => (@balance(name), name)), payments = List<Payment>()
  while left.any(it => it.0 != 0) {
    left.sort_by(it => (-it.0, it.1.lower_ascii()))
    (owed, to) = left.remove(0)
    left.sort_by(it => (it.0, it.1.lower_ascii()))
    (owing, from) = left.remove(0)
    amount = min(owed, -owing)
    payments.push(Payment { from, to, amount })
    left.extend([(owed - amount, to), (owing + amount, from)])
  }

  payments
}

type Events = List<Event> where it.size <= 30

test "the tab agrees with a plain model" (first: (Order, Order, Order), events: Events) {
  set_time_limit(120s)
  var tab = Tab(), model = Model {}
  model.follow(edit tab, :keep(0, first))
  for event in events {
    model.follow(edit tab, event)
    all = balances_of(tab)
    for name in spellings {
      expect all.filter(it => model.are_one(it.name, name)).map(it => it.amount)
        == if model.is_on_tab(name) { [model.balance(name)] } else { [] }
    }

    for it in all {
      expect it.has_left == model.has_left(it.name)
      expect it.has_card() == (not model.has_left(it.name) or model.balance(it.name) != 0)
    }

    expect payments_to_clear(tab) == model.suggested(all.map(it => it.name))
  }

  for payment in payments_to_clear(tab) {
    expect tab.record(payment.from, payment.to, payment.amount) is none
  }

  expect balances_of(tab).all(balance => balance.amount == 0)
}
