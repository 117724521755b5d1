// What the payer has told the page. Answers are filed under keys, which stay with their lines when
// the chat or the receipt is changed.
import json { Json }
import ../rules/charges { Person }
import ../rules/money { Cents }
import ./keys { Key, KeyMaker, Settled, SettledId }
import ./looks { Look, recognize }

// With a `limit`, whatever a substitute costs beyond that is claimed back.
pub type Mark = substitute(limit: Cents?) | missing | unordered

// What to do about a total that's `amount` more than the receipt's lines.
pub data GapAnswer { amount: Int, is_disputed: Bool }

// One of a deal's parts, as far as it decides which typed prices are for it.
pub data PartToPrice { key: Key, name: Text, options: List<Text>, has_printed_price: Bool }

pub data TypedPrice { part: PartToPrice, cents: Cents }

pub data Answers {
  payer: Person? = none,
  // The item that each request came as. It's none for a request that isn't on the receipt.
  pins: Map<Key, Key?> = Map(),
  eaters: Map<Key, List<Person>> = Map(),
  marks: Map<Key, Mark> = Map(),
  // The separate prices that were typed for deals' parts, with the latest last.
  typed_prices: List<TypedPrice> = [],
  // Those that an earlier version saved, by the parts' names alone. Only typed_prices.stet
  // reads either kind.
  prices: Map<Text, Cents> = Map(),
  // The dishes in each deal whose parts the receipt doesn't list.
  parts: Map<Key, List<Text>> = Map(),
  // The lines that read as deals, but are each one dish with options.
  dishes: List<Key> = [],
  // The items that formed each offer.
  members: Map<Key, List<Key>> = Map(),
  // The answers that only have to be remembered. keys.stet lists their kinds.
  settled: List<SettledId> = [],
  gap: GapAnswer? = none,
  splits_fees_evenly: Bool = false,
  // How much each person has paid back.
  repaid: Map<Person, Int> = Map(),
  // How each line read when the latest answer was given, in the receipt's order.
  lines: Map<Key, Look> = Map(),
  // The names of the lines that had gone by then. Their keys are never used again.
  gone: Map<Key, Text> = Map(),
  // Who was in the chat at the latest answer. An earlier version's save doesn't say.
  speakers: List<Person>? = none,
  // The names that had left the chat by then, each with those who've been ticked as paid since.
  departed: Map<Person, List<Person>> = Map(),
  // Whose each marked line is meant to be.
  owners: Map<Key, List<Person>> = Map(),
}

pub Answers is Json

// Whether these are the same answers, however their lines read and whoever was in the chat.
pub fn Answers.say_the_same(self, other: Answers) -> Bool {
  self == Answers {
    ..copy other,
    lines: @lines,
    gone: @gone,
    speakers: @speakers,
    departed: @departed,
  }
}

// The names from the chat that an answer may be about.
pub fn Answers.names_known(self) -> List<Person> { (@speakers else []) + @departed.keys() }

pub fn Answers.has_settled(self, answer: Settled) -> Bool { answer.is_among(@settled) }

// What a line is called, or was.
pub fn Answers.name_of(self, key: Key) -> Text {
  @lines.get(key)?.name else (@gone.get(key) else "Something")
}

// A save that's been edited by hand may have a number that's no amount.
pub fn Answers.repaid_by(self, person: Str) -> Size { Size.of(@repaid.get(person) else 0) else 0 }

// Ties the answers to the lines as they read now.
pub fn Answers.remember(edit self, lines: Map<Key, Look>) {
  claim identical(self, Answers { ..old self, lines, gone: @gone })

  for key, look in @lines {
    if not lines.has(key) { @gone[key] = look.name }
  }

  @lines = lines
}

// Hands out the keys of the receipt's lines. `given` has those that it has handed out so far.
pub type KeyBook { answers: read Answers, maker: KeyMaker, pub readonly given: Map<Key, Look> }

pub fn KeyBook.new(answers: Answers) -> KeyBook {
  KeyBook { answers, maker: KeyMaker(), given: Map() }
}

// These are all of the receipt's own lines, or all that are listed under one deal. Each that's
// recognized gets the key that it had, and the others get keys that no answer is filed under.
pub fn KeyBook.keys_for(edit self, lines: [Look]) -> List<Key> {
  claim result.size == lines.size
  claim every at, key in result {
    if @answers.lines.get(key) is some(look) {
      look.name == lines[at].name
    } else {
      not @answers.gone.has(key)
    }
  }

  // A line's key never passes to one that reads differently, unless the line has changed or gone,
  // or has the key of a twin that read the same.
  claim every at, key in result {
    every other, line in lines {
      if @answers.lines.get(key) == line and lines[at] != line {
        other != at and result[other] != key and @answers.lines.get(result[other]) == line
      }
    }
  }

  deal = lines.first()?.deal
  known = @answers.lines.filter((_, look) => look.deal == deal)
  var keys = List<Key>()
  before = known.values()
  found = recognize(before, lines)
  for at, was in found {
    invariant keys.size == at and identical(@answers, old @answers)
    invariant every done in 0..at {
      if found[done] is some(position) {
        keys[done] == known.key_at(position)
      } else {
        not @answers.lines.has(keys[done]) and not @answers.gone.has(keys[done])
      }
    }

    key = if was is some(position) { copy known.key_at(position) } else { @new_key(lines[at]) }
    @given[key] = lines[at]
    keys.push(key)
  }

  keys
}

fn KeyBook.new_key(edit self, look: Look) -> Key {
  claim not @answers.lines.has(result) and not @answers.gone.has(result)

  loop {
    key = @maker.for_line(look.name, look.deal)
    if not @answers.lines.has(key) and not @answers.gone.has(key) { return key }
  }
}
