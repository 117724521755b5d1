// Recognizes the receipt's lines after the paste has changed, so that each can keep its answers.

// How a helping, a deal or an offer reads. `details` has what's printed under it, and `deal` is the
// key of the deal that it's listed under.
pub data Look { name: Text, price: Size, details: List<Text> = [], deal: Text? = none }

// For each line as it is `now`, this gives its position `before`. It's none for a new line, and for
// one that can't be told from a new one.
pub fn recognize(before: [Look], now: [Look]) -> List<Size?> {
  claim are_paired(before, now, result)
  claim keeps_unchanged(before, now, result)
  claim if before == now {
    every at in 0..now.size { result[at] == at }
  }

  var found = around_the_edit(before, now)
  pair_unchanged(edit found, before, now)

  // What's left has been mended, and most likely in its price.
  for by_details in [true, false] {
    for was, look in before {
      if not found.has(was) { pair_mended(edit found, before, now, look, by_details) }
    }
  }

  found
}

// A line is only ever taken for one of the same name, and no two are taken for the same one.
pub spec fn are_paired(before: [Look], now: [Look], found: [Size?]) -> Bool {
  found.size == now.size
    and (every at in 0..now.size {
      if found[at] is some(was) { was < before.size and before[was].name == now[at].name }
    })
    and (every later in 0..now.size {
      every earlier in 0..later { found[later] is none or found[earlier] != found[later] }
    })
}

// A line that still reads as it did is taken for itself, unless it has a twin that reads the same.
pub spec fn keeps_unchanged(before: [Look], now: [Look], found: [Size?]) -> Bool {
  every at in 0..now.size {
    every was in 0..before.size {
      if before[was] == now[at] {
        (found[at] is some(twin) and before[twin] == now[at])
          or any twin in 0..now.size { found[twin] == was and now[twin] == now[at] }
      }
    }
  }
}

// The lines above the first change and below the last are where they were, even if they have twins.
fn around_the_edit(before: [Look], now: [Look]) -> List<Size?> {
  claim are_paired(before, now, result) and are_exact(before, now, result)
  claim if before == now {
    every at in 0..now.size { result[at] == at }
  }

  above = now.common_prefix(before).size
  below = now[above..].common_suffix(before[above..]).size
  List.filled_by(now.size, at => {
    if at < above { return Size(at) }
    if at >= now.size - below { Size(at + before.size - now.size) } else { none }
  })
}

fn pair_unchanged(edit found: [Size?], before: [Look], now: [Look]) {
  proved require are_paired(before, now, found) and are_exact(before, now, found)
  claim are_paired(before, now, found) and adds_to(old found, found)
  claim keeps_unchanged(before, now, found)

  for at, look in now {
    invariant are_paired(before, now, found) and are_exact(before, now, found)

    if found[at] is none { found[at] = free_twin(found, before, look) }
  }
}

fn free_twin(found: [Size?], before: [Look], look: Look) -> Size? {
  for was, earlier in before {
    if earlier == look and not found.has(was) { return was }
  }

  none
}

// Pairs off the remaining lines that are like this one, in order. If some were added or
// taken out, that would be a guess, unless there are only more and they're all alike.
fn pair_mended(edit found: [Size?], before: [Look], now: [Look], like: Look, by_details: Bool) {
  proved require are_paired(before, now, found)
  claim are_paired(before, now, found) and adds_to(old found, found)

  var olds = List<Size>(), news = List<Size>()
  for at, look in now {
    invariant every it in news { it < at and now[it].name == like.name and found[it] is none }

    if found[at] is none and look.is_like(like, by_details) { news.push(at) }
  }

  if news.is_empty() { return }
  for was, look in before {
    invariant every it in olds {
      it < was and before[it].name == like.name and not found.has(it)
    }

    invariant every later in 0..olds.size {
      every earlier in 0..later { olds[earlier] < olds[later] }
    }

    if look.is_like(like, by_details) and not found.has(was) { olds.push(was) }
  }

  are_alike = news.all(at => now[at] == now[news[0]])
  if olds.size > news.size or (olds.size < news.size and not are_alike) { return }
  for rank, was in olds {
    invariant every later in rank..olds.size { not found.has(olds[later]) }

    found[news[rank]] = was
  }
}

fn Look.is_like(self, other: Look, by_details: Bool) -> Bool {
  @name == other.name and (not by_details or @details == other.details)
}

spec fn are_exact(before: [Look], now: [Look], found: [Size?]) -> Bool {
  found.size == now.size and every at in 0..now.size {
    if found[at] is some(was) { was < before.size and before[was] == now[at] }
  }
}

spec fn adds_to(earlier: [Size?], later: [Size?]) -> Bool {
  later.size == earlier.size
    and every at in 0..earlier.size { earlier[at] is none or later[at] == earlier[at] }
}
