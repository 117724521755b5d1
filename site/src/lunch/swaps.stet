// Finds the requests that could swap lines at no loss.

// How well a line suits a request. It's 0 if it doesn't at all.
pub type Worth = Int where 0 <= it <= 33_750

pub spec fn is_table<T>(rows: [List<T>], height: Int, width: Int) -> Bool {
  rows.size == height and every row in rows { row.size == width }
}

// Request i holds line i, and `worths[i][j]` is how well line j suits it. For each line, this lists
// the requests that could have it without the pairs getting worse overall. That may take a ring of
// several swaps.
pub fn takers(worths: [List<Worth>]) -> List<List<Size>> {
  proved require is_table(worths, worths.size, worths.size)
  claim result.size == worths.size
  claim every rivals in result {
    every taker in rivals { taker < worths.size }
  }

  seats = List.filled_by(worths.size, at => Size(at))
  losses: List<List<Int?>> = seats.map(from => {
    held = worths[from][from]
    worths[from].map(worth => if worth > 0 { held - worth } else { none })
  })

  chained = cheapest_chains(copy losses)
  seats.map(line => seats.filter(taker => {
    if taker == line { return true }
    losses[taker][line] is some(there) and chained[line][taker] is some(back) and back <= -there
  }))
}

// This is Floyd and Warshall's algorithm. The payer's answers can leave a ring that gains, and no
// chain goes round one of those.
fn cheapest_chains(take losses: List<List<Int?>>) -> List<List<Int?>> {
  proved require is_table(losses, losses.size, losses.size)
  claim is_table(result, old losses.size, old losses.size)

  size = losses.size
  for via in 0..size {
    if losses[via][via] is some(ring) and ring < 0 { continue }
    onward = copy losses[via]
    for edit row in losses {
      first = copy (row[via] else continue)
      for to, next in onward {
        total = first.checked_add(next else continue) else panic("a chain has each line once")
        row[to] = min(total, row[to] else total)
      }
    }
  }

  losses
}
