// Finds the pairs that only the order of speaking decided. It's a toss-up if lines at different
// prices suit their requests just as well another way round, and a shortage if someone went
// without.
import ./answers { Answers }
import ./helpings { Helping, differ_in_price, party_of }
import ./pairing { Board, Pair, is_within, request_keys }
import ./swaps { Worth, is_table }

// The board's pairs, with each one's `toss_up` and `contenders`.
pub fn pairs_with_ties(board: Board, answers: Answers) -> List<Pair?> {
  claim result.size == board.basket.items.size
  claim every pair in result {
    is_within(pair, board.requests.size, board.basket.items.size)
  }

  var pairs = board.pairs()
  undecided = find_undecided(board, answers)
  note_toss_ups(board, edit pairs, undecided)
  note_shortages(board, edit pairs, undecided, find_unserved(board, answers))
  pairs
}

// An item and the request that it has gone to, as positions on the board.
data Held { item: Size, request: Size, helping: Helping, price: Size }

fn note_toss_ups(board: Board, edit pairs: [Pair?], undecided: [Held]) {
  proved require pairs.size == board.basket.items.size
    and every held in undecided { is_on_board(board, held) }
  proved require are_within(board, pairs)
  claim are_within(board, pairs)

  held = contested(board, undecided)
  for at, takers in swaps.takers(worths_among(board, held)) {
    invariant are_within(board, pairs)

    rivals = takers.map(taker => held[taker])
    if has_stake(board, held[at], rivals) and edit pairs[held[at].item] is some(pair) {
      pair.toss_up = rivals.map(rival => rival.item)
    }
  }
}

fn contested(board: Board, undecided: [Held]) -> List<Held> {
  proved require every held in undecided { is_on_board(board, held) }
  claim every held in result { is_on_board(board, held) }

  undecided.filter(one => undecided.any(it => are_unequal_rivals(board, one, it)))
}

// Whether someone else's share would change if one of these rivals had the line.
fn has_stake(board: Board, held: Held, rivals: [Held]) -> Bool {
  proved require is_on_board(board, held) and every rival in rivals { is_on_board(board, rival) }

  rivals.any(
    rival => rival.helping.party != held.helping.party and are_unequal_rivals(board, held, rival)
  )
}

// Whether two lines differ in price, and either have one name or could go to one request.
fn are_unequal_rivals(board: Board, one: Held, other: Held) -> Bool {
  proved require is_on_board(board, one) and is_on_board(board, other)

  differ_in_price(board.basket, one.helping, other.helping)
    or (one.price != other.price
      and (board.worth(one.request, other.item) > 0 or board.worth(other.request, one.item) > 0))
}

spec fn are_within(board: Board, pairs: [Pair?]) -> Bool {
  every pair in pairs {
    is_within(pair, board.requests.size, board.basket.items.size)
  }
}

spec fn is_on_board(board: Board, held: Held) -> Bool {
  held.item < board.basket.items.size
    and held.request < board.requests.size
    and board.basket.has_deal_of(held.helping.item)
}

fn worths_among(board: Board, held: [Held]) -> List<List<Worth>> {
  proved require every one in held {
    one.item < board.basket.items.size and one.request < board.requests.size
  }

  claim is_table(result, held.size, held.size)

  held.map(holder => held.map(line => board.worth(holder.request, line.item)))
}

// The items that have a request, but of which the payer hasn't said whose they are.
fn find_undecided(board: Board, answers: Answers) -> List<Held> {
  claim every held in result { is_on_board(board, held) }

  keys = request_keys(board.requests)
  var found = List<Held>()
  for at, item in board.basket.items {
    request = board.holders[at] else continue
    is_decided = (board.fixed[at] and answers.has_settled(:confirmed(keys[request], item.key)))
      or answers.eaters.has(item.key)
      or answers.marks.get(item.key) is some(:substitute(_))
    if not is_decided {
      helping = Helping(item, board.requests[request])
      found.push(Held { item: at, request, helping, price: helping.price(board.basket) })
    }
  }

  found
}

// The requests that have no item, unless the payer has said that that's right.
fn find_unserved(board: Board, answers: Answers) -> List<Size> {
  claim every request in result { request < board.requests.size }

  var found = List<Size>()
  for request, key in request_keys(board.requests) {
    is_settled = answers.pins.get(key) == some(none) or answers.has_settled(:never_charged(key))
    if not is_settled and not board.holders.has(request) { found.push(request) }
  }

  found
}

fn note_shortages(board: Board, edit pairs: [Pair?], undecided: [Held], unserved: [Size]) {
  proved require pairs.size == board.basket.items.size
    and every held in undecided { is_on_board(board, held) }
  proved require every request in unserved { request < board.requests.size }
  proved require are_within(board, pairs)
  claim are_within(board, pairs)

  for held in undecided {
    invariant are_within(board, pairs)

    if edit pairs[held.item] is some(pair) {
      pair.contenders = contenders_for(board, held, undecided, unserved)
    }
  }
}

// It's empty unless someone else went without, whose request suits this line just as well.
fn contenders_for(board: Board, held: Held, undecided: [Held], unserved: [Size]) -> List<Size> {
  proved require is_on_board(board, held) and every other in undecided { is_on_board(board, other) }
  proved require every request in unserved { request < board.requests.size }
  claim every request in result { request < board.requests.size }

  fit = board.fit(held.request, held.item)
  if fit == 0 { return [] }
  waiting = unserved.filter(
    it => board.fit(it, held.item) == fit
      and (board.requests[held.request].is_optional or is_meant(board, it))
  )
  if waiting.all(it => party_of(board.requests[it]) == held.helping.party) { return [] }
  served = undecided.filter(
    it => board.fit(it.request, held.item) == fit and board.fit(it.request, it.item) <= fit
  )
  waiting + served.map(it => it.request)
}

// All but the first of "4 tacos" are optional, since they may be one line. But if one of those has
// a line, the till counts them too.
fn is_meant(board: Board, request: Size) -> Bool {
  proved require request < board.requests.size

  asked = board.requests[request]
  not asked.is_optional
    or board.holders.any(holder => holder is some(at) and board.requests[at] == asked)
}
