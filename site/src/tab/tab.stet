// The running tab, as the browser saves it.
import json { Json }
import ../rules/money { Currency }
import ./kept { Kept, LunchId }
import ./names { Names }

// `lunches` is in the order that they were first kept.
pub type Tab { pub readonly lunches: List<Kept> = [] }
  // No lunch is on it twice.
  // allow(slow-guard): a browser's storage holds only a thousand lunches or so.
  claim every later in 0..@lunches.size {
    every earlier in 0..later { @lunches[earlier].id != @lunches[later].id }
  }
  // No two receipts print different currency signs.
  // allow(slow-guard): as above.
  claim every one in @lunches {
    every other in @lunches { not signs_differ(one.sign, other.sign) }
  }

pub Tab is Json

pub fn Tab.new() -> Tab { Tab {} }

pub fn Tab.names(self) -> Names { Names() }

fn signs_differ(one: Currency?, other: Currency?) -> Bool {
  one is not none and other is not none and one != other
}

pub fn Tab.currency(self) -> Currency {
  Currency.assumed(@lunches.first_where(lunch => lunch.sign is not none)?.sign)
}

// Another kept lunch, whose currency sign rules this one out.
pub fn Tab.clash_with(self, lunch: Kept) -> read Kept? {
  @lunches.first_where(other => other.id != lunch.id and signs_differ(other.sign, lunch.sign))
}

// Another kept lunch that has the same receipt.
pub fn Tab.twin_of(self, lunch: Kept) -> read Kept? {
  @lunches.last_where(
    other => other.id != lunch.id and other.receipt.trim() == lunch.receipt.trim()
  )
}

// It takes the place of any lunch that has its id. Returns false if its currency is refused.
pub fn Tab.put(edit self, lunch: Kept) -> Bool {
  spec was = old @lunches
  claim result == was.all(
    it => it.id == lunch.id or it.sign is none or lunch.sign is none or it.sign == lunch.sign
  )
  claim if not result { identical(self, old self) }
  claim identical(self, Tab { ..old self, lunches: @lunches })
  claim if result and was.all(it => it.id != lunch.id) { identical(@lunches, was + [lunch]) }
  claim every at, it in was {
    if result and it.id == lunch.id { identical(@lunches, was.with_item_at(at, lunch)) }
  }

  if @clash_with(lunch) is not none { return false }
  match @lunches.find_where(it => it.id == lunch.id) {
    some(at) => @lunches[at] = lunch
    none => @lunches.push(lunch)
  }

  true
}

pub fn Tab.remove_lunch(edit self, id: LunchId) {
  claim identical(self, Tab { ..old self, lunches: @lunches })
  claim identical(@lunches, (old @lunches).filter(lunch => lunch.id != id))

  @lunches.retain(lunch => lunch.id != id)
}
