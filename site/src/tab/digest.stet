// Shortens the list of what makes up a balance, so that a card stays small after years of lunches.
import ../rules/money { Net, plus }
import ./balances { Entry }

// `latest` has the latest first. The `earlier` entries that it leaves out come to `rest`.
pub data Digest { latest: List<Entry>, earlier: Size, rest: Net }

pub fn digest(entries: [Entry], most: Size) -> Digest {
  claim result.latest.sum(it => it.amount) + result.rest == entries.sum(it => it.amount)
  claim result.latest.size + result.earlier == entries.size

  // The line for the rest would take the room of the last one.
  earlier = if entries.size <= most + 1 { 0 } else { entries.size - most }
  var rest: Net = 0
  for entry in entries[..earlier] { rest = plus(rest, entry.amount) }
  Digest { latest: entries[earlier..].reversed(), earlier, rest }
}
