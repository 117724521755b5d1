// What the payer has told the page. Answers are filed under keys that are made from names, and not
// positions, so they still apply after a typo in the chat or the receipt has been mended.
import json { Json }
import ../rules/charges { Person }
import ../rules/money { Cents }

pub type Key = Text

// With a `limit`, whatever a substitute costs beyond that is claimed back.
pub type Mark = substitute(limit: Cents?) | missing | unordered

// What to do about a total that's `amount` more than the receipt's lines.
pub data GapAnswer { amount: Int, is_disputed: Bool }

pub data Answers {
  payer: Person? = none,
  // The item that each request came as. It's none for a request that isn't on the receipt.
  pins: Map<Key, Key?> = Map(),
  eaters: Map<Key, List<Person>> = Map(),
  marks: Map<Key, Mark> = Map(),
  // The separate prices of things that were only sold in a deal, by their names.
  prices: Map<Text, Cents> = Map(),
  // The dishes in each deal whose parts the receipt doesn't list.
  parts: Map<Key, List<Text>> = Map(),
  // The items that formed each offer.
  members: Map<Key, List<Key>> = Map(),
  // The questions that were answered by leaving things as they were, and each `confirmation`.
  settled: List<Key> = [],
  gap: GapAnswer? = none,
  splits_fees_evenly: Bool = false,
  // How much each person has paid back.
  repaid: Map<Person, Int> = Map(),
}

pub Answers is Json

// Records that the payer chose this very item for the request. A pin doesn't show that, since
// marking an item pins it to whichever request it happened to have.
pub fn confirmation(request: Str, item: Str) -> Key { "had/{request}/{item}" }

// Hands out keys. Things that have the same name are numbered in the order that they come.
pub type KeyMaker { counts: Map<Text, Int> }

pub fn KeyMaker.new() -> KeyMaker { KeyMaker { counts: Map() } }

pub fn KeyMaker.next(edit self, name: Str) -> Key {
  edit count = @counts.get_or_insert(name, 0)
  count += 1
  "{name}#{count}"
}
