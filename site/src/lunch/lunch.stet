// Puts the chat, the receipt and the payer's answers together. All that the page shows comes from a
// Lunch, which is worked out afresh after each change.
import ../reading/chat { Chat, Request }
import ../reading/receipt { Receipt }
import ../reading/words { dish_words }
import ../rules/charges { Eaters, Person, Portion }
import ../rules/settle { Share }
import ./answers { Answers, Mark }
import ./decisions { Pin, Target }
import ./helpings
import ./item_options
import ./items { Basket, Deal, Item }
import ./keys { Key }
import ./ledger { Ledger }
import ./looks { Look }
import ./pairing { Pair, is_within }
import ./ties { pairs_with_ties }
import ./units { Wishes }

// What the payer is called if they aren't in the chat.
pub const stand_in = "Me"

// An item, and what became of it. It has no `eaters` if nobody is known to have asked for it.
pub data Entry { item: Item, pair: Pair?, eaters: List<Person>, mark: Mark? }

// `people` has everyone in the chat, and anyone else whom the payer has named.
pub type Lunch {
  pub readonly chat: Chat,
  pub readonly receipt: Receipt,
  pub readonly request_keys: List<Key>,
  pub readonly people: List<Person>,
  pub readonly payer: Person,
  pub readonly entries: List<Entry>,
  pub readonly deals: List<Deal>,
  pub readonly lines: Map<Key, Look>,
  pub readonly ledger: Ledger,
}
  // The payer and everyone who has a share are among the people, once each.
  claim are_distinct(@people) and @people.has(@payer)
  claim every share in @ledger.shares[1..] { share.person is some(person) and @people.has(person) }
  // The marks that the page shows are the ones that the ledger goes by.
  claim @ledger.marks == @entries.map(entry => entry.mark)
  // Each line is charged once at the price that it shows, and only to the people that it shows. A
  // leftover is the payer's.
  claim every at, entry in @entries { settle.covered_by(@ledger.shares, at) == entry.item.price }
  claim every share in @ledger.shares[1..] {
    every portion in share.portions { is_theirs(@entries, portion, @payer) }
  }
  // Every position that it holds is in range.
  claim @request_keys.size == @chat.requests.size and @ledger.charges.size >= @deals.size
  claim every entry in @entries {
    is_within(entry.pair, @chat.requests.size, @entries.size)
      and entry.item.purchase < @receipt.purchases.size
      and if entry.item.deal is some(deal) { deal < @deals.size }
  }

pub spec fn are_distinct(people: [Person]) -> Bool {
  every later in 0..people.size {
    every earlier in 0..later { people[earlier] != people[later] }
  }
}

pub spec fn is_theirs(entries: [Entry], portion: Portion, payer: Person) -> Bool {
  entry = entries.get(portion.dish.item) else return false
  person = portion.eater else return false
  if entry.eaters.is_empty() { person == payer } else { entry.eaters.has(person) }
}

pub spec fn is_about(lunch: Lunch, share: Share) -> Bool {
  every portion in share.portions { portion.dish.item < lunch.entries.size }
}

pub fn work_out(take chat: Chat, take receipt: Receipt, answers: Answers) -> Lunch {
  claim result.ledger.total == (old receipt).total()
  claim every entry in result.entries { entry.mark == answers.marks.get(entry.item.key) }

  may_combine = receipt.purchases.any(
    it => item_options.may_combine(it)
      or (not answers.dishes.is_empty() and item_options.may_combine(it.as_one_dish()))
  )
  wishes = if may_combine { wishes_for(receipt, chat.requests, answers) } else { Map() }

  basket = items.itemize(receipt, chat.requests, answers, wishes)
  helpings.note_toppings(edit chat.requests, basket.items)
  pairs = pairs_with_ties(pairing.pair_up(chat.requests, basket, answers), answers)
  given = basket.items.flat_map(item => answers.eaters.get(item.key) else [])
  diners = diners_in(chat, pairs, given)
  entries = List.filled_by(basket.items.size, at => {
    item = basket.items[at]
    asked_for = pairs[at].map(pair => eaters_of(chat.requests[pair.request], diners)) else []
    Entry {
      item,
      pair: pairs[at],
      eaters: answers.eaters.get(item.key) else asked_for,
      mark: answers.marks.get(item.key),
    }
  })

  people = people_in(chat, entries, answers)
  payer = copy (people.first_where(person => person == answers.payer) else people[0])

  // The payer is out of pocket for a leftover until they say whose it is.
  eaters: List<Eaters> =
    entries.map(entry => if entry.eaters.is_empty() { [payer] } else { entry.eaters })
  ledger = Ledger(receipt, basket, eaters, answers)
  request_keys = pairing.request_keys(chat.requests)
  Lunch {
    chat,
    receipt,
    request_keys,
    people,
    payer,
    entries,
    deals: basket.deals,
    lines: basket.lines,
    ledger,
  }
}

fn people_in(chat: Chat, entries: [Entry], answers: Answers) -> List<Person> {
  claim result.size > 0 and are_distinct(result)
  claim every entry in entries {
    every person in entry.eaters { result.has(person) }
  }

  var people = Set.of(chat.people + entries.flat_map(entry => entry.eaters))
  if people.is_empty() or answers.payer == stand_in { _ = people.add(stand_in) }
  people.keys()
}

// A trial pairing shows which options belong together. It leaves out the order of speaking and the
// payer's answers, so that neither changes what's on an item, apart from which lines are one dish.
fn wishes_for(receipt: Receipt, take requests: List<Request>, answers: Answers) -> Wishes {
  only_dishes = Answers { dishes: answers.dishes, lines: answers.lines, gone: answers.gone }
  basket = items.itemize(receipt, requests, only_dishes)
  helpings.note_toppings(edit requests, basket.items)
  by_name = requests.sorted_by(request => (request.speaker[..], request.dish[..]))
  var wishes: Wishes = Map()
  for at, pair in pairing.pair_up(by_name, basket, Answers {}).pairs() {
    item = basket.items[at]
    wish = pair.map(it => helpings.asked_terms(by_name[it.request], dish_words(item.name)))
    wishes.get_or_insert(item.purchase, []).push(wish else [])
  }

  wishes
}

// Until the payer says, a dish for everyone is shared by whoever ordered something or was `given` a
// line, and not by someone who may only have said that they'd brought lunch.
fn diners_in(chat: Chat, pairs: [Pair?], given: [Person]) -> List<Person> {
  var diners = Set.of(given)
  for at, request in chat.requests {
    if request.is_optional and not pairs.any(pair => pair?.request == at) { continue }
    for person in eaters_of(request, [request.speaker]) { _ = diners.add(person) }
  }

  chat.people.filter(person => diners.has(person))
}

fn eaters_of(request: Request, everyone: [Person]) -> List<Person> {
  match request.company {
    :named(people) => people
    :everyone | :whoever => everyone
  }
}

pub fn Lunch.everyone(self) -> List<Person> {
  if @chat.people.is_empty() { @people } else { @chat.people }
}

// The people who have any line but this one. A dish that was only offered round counts just for
// whoever offered it.
pub fn Lunch.with_another_dish(self, entry: Entry, answers: Answers) -> List<Person> {
  var fed = Set<Person>()
  for other in @entries {
    if other.item.key == entry.item.key { continue }
    if @request_for(other) is some(request)
        and request.company is not :named(_)
        and not answers.eaters.has(other.item.key) {
      _ = fed.add(request.speaker)
    } else {
      for person in other.eaters { _ = fed.add(person) }
    }
  }

  @people.filter(person => fed.has(person))
}

pub fn Lunch.request_for(self, entry: Entry) -> read Request? {
  proved require @entries.has(entry)

  @chat.requests[(try entry.pair).request]
}

pub fn Lunch.is_paired(self, request: Size) -> Bool {
  @entries.any(entry => entry.pair?.request == request)
}

pub fn Lunch.parts_of(self, deal: Size) -> List<Entry> {
  @entries.filter(entry => entry.item.deal == deal)
}

// One estimate makes every part's figure uncertain, since the saving is spread over them all.
pub fn Lunch.has_estimates(self, deal: Size) -> Bool {
  @entries.any(entry => entry.item.deal == deal and entry.item.source == :guessed)
}

pub fn Lunch.bundle_of(self, entry: Entry) -> read Deal? {
  proved require @entries.has(entry)

  deal = @deals[try entry.item.deal]
  if deal.terms is :bundle(_) { deal } else { none }
}

// Whether the till printed parts under an entry's line, which may only be a dish's options.
pub fn Lunch.lists_parts(self, entry: Entry) -> Bool {
  proved require @entries.has(entry)

  not @receipt.purchases[entry.item.purchase].parts.is_empty()
}

// A request for a whole deal is pinned to the item that it named, and the deal's other parts follow
// that. A guess about that item is left open.
pub fn Lunch.target(self, entry: Entry) -> Target {
  proved require @entries.has(entry)

  Target { item: entry.item.key, pin: @pin_for(entry) }
}

fn Lunch.pin_for(self, entry: Entry) -> Pin? {
  proved require @entries.has(entry)

  pair = try entry.pair
  request = @request_keys[pair.request]
  if pair.basis != :with_deal { return Pin { request, item: entry.item.key } }
  named =
    try @entries.find_where(it => it.pair?.request == pair.request and it.pair?.basis == :sure)
  Pin { request, item: @entries[named].item.key }
}

// The key of the request that named this very item.
pub fn Lunch.request_key(self, entry: Entry) -> Key? {
  proved require @entries.has(entry)

  pair = try entry.pair
  if pair.basis == :with_deal { none } else { @request_keys[pair.request] }
}

pub fn Lunch.show(self, cents: Int) -> Text { @receipt.currency().show(cents) }

pub fn Entry.is_claimed_back(self) -> Bool { @mark is some(:missing | :unordered) }

pub fn Entry.is_leftover(self) -> Bool { @eaters.is_empty() and not @is_claimed_back() }

pub fn Entry.is_toss_up(self) -> Bool {
  @pair is some(pair) and not (pair.toss_up.is_empty() and pair.contenders.is_empty())
}
