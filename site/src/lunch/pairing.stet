// Pairs the chat's requests with the receipt's items.
import graph
import ../reading/chat { Request }
import ../reading/likeness { Likeness }
import ../reading/options { Agreement, Term }
import ../reading/words { dish_words, mentions_deal }
import ../rules/charges { Person }
import ./answers { Answers }
import ./bundles { without_deal_words }
import ./helpings { asked_terms, printed_terms, printed_with_deal }
import ./items { Basket }
import ./keys { Key, KeyMaker, could_be_by }
import ./swaps { Worth, is_table }

// The payer is asked about a guess. An item that's paired `with_deal` came in a deal that was asked
// for as a whole.
pub type Basis = sure | guess | with_deal

// `request` is a position in the chat's requests. If only the order of speaking gave it an item at
// this price, `toss_up` has the items whose requests suit this one as well, including itself. If
// there are too few to go round, `contenders` has the requests that suit it as well, with those
// that have no item first. ties.stet finds both.
pub data Pair { request: Size, basis: Basis, toss_up: List<Size> = [], contenders: List<Size> = [] }

// Names that are less alike than this aren't even worth a guess.
const least_score = 40

// Ties are broken by position, among this many requests and items.
const tie_range = 200

pub fn request_keys(requests: [Request]) -> List<Key> {
  claim result.size == requests.size

  var maker = KeyMaker()
  requests.map(request => maker.for_request(request.speaker, request.dish))
}

// `scores` compares the names and `agreements` the options, each with a row for each request.
// `holders` has the request that each item has gone to. An item is `fixed` once the payer has
// decided about it. `deal_askers` has, for each deal, the people who asked for it as a whole.
pub type Board {
  pub readonly requests: [Request],
  pub readonly basket: read Basket,
  scores: List<List<Likeness>>,
  agreements: List<List<Agreement>>,
  pub readonly holders: List<Size?>,
  pub readonly fixed: List<Bool>,
  deal_askers: List<List<Person>>,
}
  claim is_table(@scores, @requests.size, @basket.items.size)
  claim is_table(@agreements, @requests.size, @basket.items.size)
  claim @holders.size == @basket.items.size and @fixed.size == @basket.items.size
  claim every holder in @holders {
    if holder is some(request) { request < @requests.size }
  }
  claim @deal_askers.size == @basket.deals.size

// Whether a pair's positions are among this many requests and items.
pub spec fn is_within(found: Pair?, requests: Int, items: Int) -> Bool {
  pair = found else return true
  pair.request < requests
    and (every item in pair.toss_up { item < items })
    and every request in pair.contenders { request < requests }
}

pub fn pair_up(requests: [Request], basket: Basket, answers: Answers) -> Board {
  claim result.requests.size == requests.size and result.basket.items.size == basket.items.size

  scores = score_all(requests, basket)
  var board = Board {
    requests,
    basket,
    agreements: compare_options(requests, basket, scores),
    deal_askers: List.filled_by(
      basket.deals.size,
      deal => askers_of(deal, requests, basket, scores),
    ),
    scores,
    holders: basket.items.map(_ => none),
    fixed: basket.items.map(item => answers.marks.get(item.key) == :unordered),
  }

  free = board.apply_pins(answers)
  board.assign(free)
  board.keep_deals_together()
  board
}

// Gives each item its request, if it has one. Only a request for a whole deal gets several items.
pub fn Board.pairs(self) -> List<Pair?> {
  claim result.size == @basket.items.size
  claim every pair in result { is_within(pair, @requests.size, @basket.items.size) }

  List.filled_by(@basket.items.size, item => @pair_of(item))
}

// Lines of one name get one score, so that only their options tell them apart.
fn score_all(requests: [Request], basket: Basket) -> List<List<Likeness>> {
  claim is_table(result, requests.size, basket.items.size)

  billed = basket.items.group_by(item => item.name).map((name, lines) => {
    option_words = Set.of(lines.flat_map(printed_terms).map(term => term.word)).keys()
    (copy name, dish_words(name), option_words)
  })

  requests.map(request => {
    asked = dish_words(request.dish)
    by_name = Map.of(billed, ((name, name_words, option_words)) => {
      (copy name, likeness.compare_with_options(asked, name_words, option_words))
    })

    var row = basket.items.map(item => by_name[item.name])
    if mentions_deal(request.dish) { favor_deals(edit row, request.dish, basket) }
    row
  })
}

// "The pho combo" is the pho that's in a deal, and "combo A" is the first item in that deal. A
// line of several deals has that many of its first item.
fn favor_deals(edit row: List<Likeness>, dish: Str, basket: Basket) {
  require row.size == basket.items.size
  claim row.size == basket.items.size

  for at, item in basket.items {
    deal = item.deal else continue
    by_item = likeness.compare(without_deal_words(dish), item.name)
    if by_item.score > row[at].score { row[at] = by_item }
    first = basket.items.find_where(other => other.deal == deal) else continue
    is_lead = at - first < basket.deals[deal].quantity and item.name == basket.items[first].name
    if not is_lead { continue }
    by_deal = likeness.compare(dish, basket.deals[deal].name)
    if by_deal.score > row[at].score { row[at] = by_deal }
  }
}

fn compare_options(
  requests: [Request],
  basket: Basket,
  scores: [List<Likeness>],
) -> List<List<Agreement>> {
  proved require is_table(scores, requests.size, basket.items.size)
  claim is_table(result, requests.size, basket.items.size)

  names = basket.items.map(item => dish_words(item.name))
  alone = basket.items.map(printed_terms)
  with_deal = basket.items.map(item => printed_with_deal(basket, item))
  List.filled_by(requests.size, request => {
    printed = if mentions_deal(requests[request].dish) { with_deal } else { alone }
    var asked = Map<List<Text>, List<Term>>()
    List.filled_by(names.size, item => {
      if printed[item].is_empty() or scores[request][item].score < least_score { return 0 }
      name = names[item]
      if not asked.has(name) { asked[name] = asked_terms(requests[request], name) }
      options.agreement(asked[name], printed[item])
    })
  })
}

fn askers_of(
  deal: Size,
  requests: [Request],
  basket: Basket,
  scores: [List<Likeness>],
) -> List<Person> {
  proved require is_table(scores, requests.size, basket.items.size)

  var askers = List<Person>()
  for at, request in requests {
    if not mentions_deal(request.dish) { continue }
    for index, item in basket.items {
      if item.deal == deal and scores[at][index].is_close { askers.push(request.speaker) }
    }
  }

  askers
}

// The fries in a meal that someone asked for as a whole are unlikely to be anyone else's.
fn Board.is_spoken_for(self, request: Size, item: Size) -> Bool {
  proved require request < @requests.size and item < @basket.items.size

  askers = @deal_askers[@basket.items[item].deal else return false]
  not askers.is_empty() and not askers.has(@requests[request].speaker)
}

// Returns the requests that the payer has left to the page.
fn Board.apply_pins(edit self, answers: Answers) -> List<Size> {
  claim every request in result { request < @requests.size }
  claim @requests.size == old @requests.size and @basket.items.size == old @basket.items.size

  keys = request_keys(@requests)
  var free = List<Size>()
  for request, key in keys {
    pin = answers.pins.get(key)
    if pin == some(none) { continue }
    if pin is some(some(wanted))
        and @basket.items.find_where(it => it.key == wanted) is some(item)
        and not @fixed[item] {
      (@holders[item], @fixed[item]) = (request, true)
    } else {
      free.push(request)
    }
  }

  // A request that's reworded has a new key, so its old pin goes to whichever took its place.
  for key, pin in answers.pins {
    if keys.has(key) { continue }
    item = @basket.items.find_where(it => it.key == pin) else continue
    if @fixed[item] { continue }
    at = free.find_where(request => @is_rewording(request, key, item)) else continue
    (@holders[item], @fixed[item]) = (free.remove(at), true)
  }

  free
}

// Whether a request is by the speaker of an old one, and suits that one's item as well as any.
fn Board.is_rewording(self, request: Size, old_key: Key, item: Size) -> Bool {
  proved require request < @requests.size and item < @basket.items.size

  scores = @scores[request]
  could_be_by(old_key, @requests[request].speaker)
    and scores[item].is_close
    and scores.all(other => other.score <= scores[item].score)
}

// Finds the pairs that are best overall, so that a vague request can't take an exact one's line.
fn Board.assign(edit self, requests: [Size]) {
  proved require every request in requests { request < @requests.size }
  claim @requests.size == old @requests.size and @basket.items.size == old @basket.items.size

  var open = List<Size>()
  for item, is_fixed in @fixed {
    if not is_fixed { open.push(item) }
  }

  var gains = List<u32>()
  for row, request in requests {
    invariant gains.size == row * open.size

    gains.append(open.map(item => @gain(request, item)))
  }

  most = gains.max() else return
  (rows, columns) = (as_count(requests.size), as_count(open.size))
  chosen = graph.min_cost_assignment(rows, columns, gains.map(gain => most - gain))
  for row, request in requests {
    item = copy (open.get(Int(chosen[row] else continue))
      else panic("a row is given one of the columns"))
    if @gain(request, item) > 0 { @holders[item] = request }
  }
}

fn as_count(size: Size) -> graph.Count {
  graph.Count.of(size) else panic("no lunch has a billion dishes")
}

// The last term hands out items that suit equally well in the order that they were asked for.
fn Board.gain(self, request: Size, item: Size) -> u32 {
  proved require request < @requests.size and item < @basket.items.size

  worth = @worth(request, item)
  if worth == 0 { return 0 }
  u32(worth * tie_range * tie_range + max(0, tie_range - request) * max(0, tie_range - item))
}

pub fn Board.worth(self, request: Size, item: Size) -> Worth {
  proved require request < @requests.size and item < @basket.items.size

  @fit(request, item, is_optional: @requests[request].is_optional)
}

// How well an item suits a request, going by their words alone. Squaring keeps two poor pairs from
// outweighing a good one. Each option counts a little against its item, so that a plain request
// gets the plain line, and no number of them outweighs the name.
pub fn Board.fit(self, request: Size, item: Size, is_optional: Bool = false) -> Worth {
  proved require request < @requests.size and item < @basket.items.size

  Likeness { score, is_close } = @scores[request][item]
  if score < least_score { return 0 }
  var merit = Int(score)
  if is_close { merit += 50 }
  if is_optional { merit -= 15 }
  if @is_spoken_for(request, item) { merit -= 20 }
  by_name = merit * merit
  by_options = @agreements[request][item] - @basket.items[item].notes.size
  by_name + by_options.clamp(-by_name / 2, by_name / 2)
}

// Of two identical teas, the one in a deal goes to whoever has the rest of that deal.
fn Board.keep_deals_together(edit self) {
  claim @requests.size == old @requests.size and @basket.items.size == old @basket.items.size

  for one, item in @basket.items {
    if item.deal is none or @fixed[one] { continue }
    for other, twin in @basket.items {
      if twin.name != item.name or twin.deal == item.deal or @fixed[other] { continue }
      if @would_lose_options(one, other) { continue }
      kept = @deal_mates(@holders[one], one) + @deal_mates(@holders[other], other)
      swapped = @deal_mates(@holders[one], other) + @deal_mates(@holders[other], one)
      if swapped > kept { @holders.swap(one, other) }
    }
  }
}

// Whether swapping these two items would take options from whoever asked for them.
fn Board.would_lose_options(self, one: Size, other: Size) -> Bool {
  proved require one < @basket.items.size and other < @basket.items.size

  kept = @agreement(@holders[one], one) + @agreement(@holders[other], other)
  @agreement(@holders[one], other) + @agreement(@holders[other], one) < kept
}

fn Board.agreement(self, request: Size?, item: Size) -> Agreement {
  proved require (request is none or @holders.has(request)) and item < @basket.items.size

  @agreements[request else return 0][item]
}

// How many other dishes in this item's deal have gone to the person who made the request.
fn Board.deal_mates(self, request: Size?, item: Size) -> Int {
  proved require (request is none or @holders.has(request)) and item < @basket.items.size

  speaker = @requests[request else return 0].speaker
  (deal, name) = (@basket.items[item].deal else return 0, @basket.items[item].name)
  var mates = 0
  for at, other in @basket.items {
    if other.deal != deal or other.name == name { continue }
    if @holders[at] is some(holder) and @requests[holder].speaker == speaker { mates += 1 }
  }

  mates
}

fn Board.pair_of(self, item: Size) -> Pair? {
  proved require item < @basket.items.size
  claim is_within(result, @requests.size, @basket.items.size)

  request = @holders[item] else return @whole_deal_pair(item)
  is_sure = @fixed[item]
    or (@scores[request][item].is_close
      and not @has_rival(request, item)
      and not @is_more_than_asked(request, item))
  Pair { request, basis: if is_sure { :sure } else { :guess } }
}

// A BURGER COMBO that lists no parts is more than a burger, and CHEESE FRIES are more than the
// cheese in "burger with cheese".
fn Board.is_more_than_asked(self, request: Size, item: Size) -> Bool {
  proved require request < @requests.size and item < @basket.items.size

  (asked, line) = (@requests[request], @basket.items[item])
  if asked.is_side and not likeness.names_all_of(asked.dish, line.name) { return true }
  is_part = line.deal is some(deal) and @basket.deals[deal].terms is :bundle(_)
  mentions_deal(line.name) and not is_part and not mentions_deal(asked.dish)
}

// A request for "pho" fits both PHO TAI and PHO GA, unless someone else clearly asked for one.
fn Board.has_rival(self, request: Size, item: Size) -> Bool {
  proved require request < @requests.size and item < @basket.items.size

  score = @scores[request][item].score
  for at, other in @basket.items {
    if @fixed[at] or @is_spoken_for(request, at) or other.name == @basket.items[item].name {
      continue
    }

    claimed = if @holders[at] is some(holder) { @scores[holder][at].score } else { 0 }
    if @scores[request][at].score == score and claimed <= score { return true }
  }

  false
}

// Someone who asked for a deal gets the parts of it that nobody else asked for. Several people
// on one line of deals get like parts each, and any that can't be dealt out so are leftovers.
fn Board.whole_deal_pair(self, item: Size) -> Pair? {
  proved require item < @basket.items.size
  claim is_within(result, @requests.size, @basket.items.size)

  if @fixed[item] { return none }
  deal = try @basket.items[item].deal
  part = @basket.items[item]
  var askers = List<Size>(), served = List<Person>(), spare = List<Size>()
  for at, other in @basket.items {
    if other.deal != deal { continue }
    if @holders[at] is some(request) {
      if mentions_deal(@requests[request].dish) { askers.push(request) }
      if other.name == part.name { served.push(@requests[request].speaker) }
    } else if other.name == part.name and not @fixed[at] {
      spare.push(at)
    }
  }

  first = copy (try askers.first())
  is_one_party = askers.all(it => @requests[it].company == @requests[first].company)
  if is_one_party or @basket.deals[deal].quantity == 1 {
    return Pair { request: first, basis: :with_deal }
  }

  for person in served {
    invariant every asker in askers { asker < @requests.size }

    if askers.find_where(it => @requests[it].speaker == person) is some(at) {
      _ = askers.remove(at)
    }
  }

  are_alike = spare.all(at => @basket.items[at].menu_price == part.menu_price)
  if askers.is_empty() or spare.size % askers.size != 0 or not are_alike { return none }
  Pair { request: askers[(try spare.find(item)) % askers.size], basis: :with_deal }
}
