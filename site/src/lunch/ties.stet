// Finds the pairs that were only a toss-up.

// Request i holds line i, and `worths[i][j]` is how well line j suits it, or 0 if it doesn't at
// all. For each line, this lists the requests that could have it without the pairs getting worse
// overall. That may take a ring of several swaps.
pub fn takers(worths: [List<Int>]) -> List<List<Size>> {
  seats = List.filled_by(worths.size, at => Size(at))
  losses: List<List<Int?>> = seats.map(from => {
    worths[from].map(worth => if worth > 0 { worths[from][from] - worth } else { none })
  })

  chained = cheapest_chains(copy losses)
  seats.map(line => seats.filter(taker => {
    if taker == line { return true }
    losses[taker][line] is some(there) and chained[line][taker] is some(back) and there + back <= 0
  }))
}

// This is Floyd and Warshall's algorithm. The payer's answers can leave a ring that gains, and no
// chain goes round one of those.
fn cheapest_chains(take losses: List<List<Int?>>) -> List<List<Int?>> {
  for via in 0..losses.size {
    if losses[via][via] is some(ring) and ring < 0 { continue }
    onward = copy losses[via]
    for edit row in losses {
      first = copy (row[via] else continue)
      for to, next in onward {
        total = first + (next else continue)
        row[to] = min(total, row[to] else total)
      }
    }
  }

  losses
}
