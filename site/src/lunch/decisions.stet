// The things that the payer can decide, and how each one changes their answers.
import ../rules/charges { Person }
import ../rules/money { Cents }
import ./answers { Answers, GapAnswer, Mark, PartToPrice }
import ./keys { Key, Settled }
import ./looks { Look }
import ./mark_owners { is_only_for }
import ./renaming
import ./typed_prices

// An item, with the pair that makes it someone's. Deciding about the item pins that pair, so that a
// soup which is marked as missing can't later turn into someone else's.
pub data Target { item: Key, pin: Pin? }
pub data Pin { request: Key, item: Key }

pub type Decision =
  | pair(request: Key, item: Key, mark: Mark?)
  | confirm(request: Key, item: Key)
  | unpair(request: Key)
  | mark(Target, Mark?)
  | share(Target, List<Person>)
  | price(PartToPrice, Cents?)
  | add_part(deal: Key, request: Key, dish: Text)
  | remove_parts(deal: Key)
  | call_one_dish(line: Key, is_one_dish: Bool)
  | form_offer(offer: Key, members: List<Key>)
  | settle(Settled)
  | explain_gap(GapAnswer)
  | choose_payer(Person)
  | split_fees(evenly: Bool)
  | record_repayment(Person, amount: Int?)
  | rename(name: Person, person: Person)
  | forget_name(Person)

// The item that it's about, if it says whose that is or what became of it.
pub fn Decision.item(self) -> Key? {
  match self {
    :pair(_, item, _) | :confirm(_, item) => item
    :mark(target, _) | :share(target, _) => target.item
    else => none
  }
}

// Whether it can give any line to another request.
pub fn Decision.may_move_lines(self, answers: Answers) -> Bool {
  match self {
    :mark(target, mark) => mark == :unordered or answers.marks.get(target.item) == :unordered
    :settle(_) | :explain_gap(_) | :choose_payer(_) | :split_fees(_) | :record_repayment(_, _) =>
      false
    :share(_, _) | :price(_, _) => false
    else => true
  }
}

// `lines` has the receipt's lines as the payer sees them. An answer is tied to how they read.
pub fn apply(edit answers: Answers, decision: Decision, lines: Map<Key, Look>) {
  claim identical(answers.lines, lines)

  // An item that's marked as never delivered stays so until the payer marks it as something else,
  // or forgets the only person whose it was.
  claim every item, mark in old answers.marks {
    if mark == :missing and not is_remarking(decision, item, old answers) {
      answers.marks.get(item) == :missing
    }
  }

  claim if decision is :mark(target, mark) { answers.marks.get(target.item) == mark }

  answers.remember(lines)
  match decision {
    :pair(request, item, mark) => pair(edit answers, request, item, mark)
    :confirm(request, item) => {
      mark = copy answers.marks.get(item)
      pair(edit answers, request, item, mark)
      answers.settled.push(Settled.confirmed(request, item).id())
    }
    :unpair(request) => answers.pins[request] = none
    :mark(target, mark) => {
      pin(edit answers, target.pin)
      put(edit answers.marks, target.item, mark)
    }
    :share(target, people) => {
      pin(edit answers, target.pin)
      answers.eaters[target.item] = people
    }
    :price(part, some(cents)) => typed_prices.set(edit answers, part, cents)
    :price(part, none) => typed_prices.clear(edit answers, part)
    :add_part(deal, request, dish) => {
      _ = answers.pins.swap_remove(request)
      answers.parts.get_or_insert(deal, []).push(dish)
    }
    :remove_parts(deal) => _ = answers.parts.swap_remove(deal)
    :call_one_dish(line, is_one_dish) => {
      answers.dishes.retain(key => key != line)
      if is_one_dish { answers.dishes.push(line) }
    }
    :form_offer(offer, members) => answers.members[offer] = members
    :settle(answer) => answers.settled.push(answer.id())
    :explain_gap(gap) => answers.gap = gap
    :choose_payer(person) => answers.payer = person
    :split_fees(evenly) => answers.splits_fees_evenly = evenly
    :record_repayment(person, amount) => put(edit answers.repaid, person, amount)
    :rename(name, person) => renaming.rename(edit answers, name, person)
    :forget_name(name) => renaming.forget(edit answers, name)
  }
}

spec fn is_remarking(decision: Decision, item: Key, answers: Answers) -> Bool {
  (decision is :mark(target, _) and target.item == item)
    or (decision is :forget_name(name) and is_only_for(answers, item, name))
}

// A new pair replaces whatever was said about whose the item is, but not that it never came.
fn pair(edit answers: Answers, request: Key, item: Key, mark: Mark?) {
  pin(edit answers, Pin { request, item })
  _ = answers.eaters.swap_remove(item)
  if answers.marks.get(item) != :missing { put(edit answers.marks, item, mark) }
}

fn pin(edit answers: Answers, found: Pin?) {
  Pin { request, item } = found else return
  answers.pins.retain((_, pinned) => pinned != item)
  answers.pins[request] = some(copy item)
}

fn put<V>(edit map: Map<Text, V>, key: Str, take value: V?) {
  match take value {
    some(it) => map[key] = it
    none => _ = map.swap_remove(key)
  }
}
