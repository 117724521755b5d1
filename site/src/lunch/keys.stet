// The forms of the texts that answers are filed under. They're saved, so none of them may change,
// and no other file puts one together or takes one apart.
import unicode
import ../rules/charges { Person }

// A request's key is "SPEAKER/DISH#N", a line's is "NAME#N", and a part's is "LINE'S KEY/NAME#N".
pub type Key = Text

// Hands out keys. Things that have the same name are numbered in the order that they come.
pub type KeyMaker { counts: Map<Text, Int> }

pub fn KeyMaker.new() -> KeyMaker { KeyMaker { counts: Map() } }

pub fn KeyMaker.for_request(edit self, speaker: Str, dish: Str) -> Key { @next("{speaker}/{dish}") }

pub fn KeyMaker.for_line(edit self, name: Str, deal: Key?) -> Key {
  if deal is some(above) { @next("{above}/{name}") } else { @next(name) }
}

pub fn KeyMaker.renumber(edit self, key: Key) -> Key { @next(key.cut_last('#').0) }

fn KeyMaker.next(edit self, name: Str) -> Key {
  edit count = @counts.get_or_insert(name, 0)
  count += 1
  "{name}#{count}"
}

// A name may have a slash in it, so a request of Bo/Cy's could also be Bo's. That's near enough
// where its dish has to fit as well, as it does when a request is reworded.
pub fn could_be_by(request: Str, name: Person) -> Bool { request.starts_with("{name}/") }

// Of the `known` names that a request could be by, the longest is taken for its speaker's.
pub fn is_by(request: Str, name: Person, known: [Person]) -> Bool {
  could_be_by(request, name)
    and not known.any(it => it.size > name.size and could_be_by(request, it))
}

// The key that a request by `name` would have if `person` had made it.
pub fn with_speaker(request: Key, name: Person, person: Person) -> Key {
  "{person}{request.trim_prefix(name)}"
}

// An answer that changes no figure, and only has to be remembered so that it isn't asked for again.
pub type Settled =
  // The payer chose this very item for the request. A pin doesn't show that, since marking an item
  // pins it to whichever request it happened to have.
  | confirmed(request: Key, item: Key)
  | never_charged(request: Key)
  | turned_up(speaker: Person, complaint: Text)
  // The rest each leave things as they were, and are named for their questions.
  | came(item: Key)
  | substitute(item: Key)
  | price(part: Text)
  | overcharge(deal: Key, amount: Size)
  | left_out(food: Text)
  | refunds(names: Text)
  | lost_answer(item: Key)
  | lost_dish(line: Key)
  | lost_price(part: Text, cents: Size)

// How a `Settled` is saved. It's also the id of the question that it settles.
pub type SettledId = Text

const never_charged_tag = "unlisted/"
const complaint_tag = "complaint/"

fn confirmed_tag(request: Key) -> Text { "had/{request}/" }

pub fn Settled.id(self) -> SettledId {
  match self {
    :confirmed(request, item) => confirmed_tag(request) + item
    :never_charged(request) => never_charged_tag + request
    :turned_up(speaker, complaint) => "{complaint_tag}{speaker}/{complaint}"
    :came(item) => "came/{item}"
    :substitute(item) => "substitute/{item}"
    :price(part) => "price/{part}"
    :overcharge(deal, amount) => "overcharge/{deal}/{amount}"
    :left_out(food) => "left out/{food}"
    :refunds(names) => "refund/{names}"
    :lost_answer(item) => "lost answer/{item}"
    :lost_dish(line) => "lost dish/{line}"
    :lost_price(part, cents) => "lost price/{part}/{cents}"
  }
}

// A complaint may mention someone whose capitals have been mended since it was settled.
pub fn Settled.is_among(self, ids: [SettledId]) -> Bool {
  id = @id()
  if self is :turned_up(_, _) { ids.any(it => unicode.equals_no_case(it, id)) } else { ids.has(id) }
}

// The request that an id says was never charged, if it says that.
pub fn never_charged_in(id: SettledId) -> Key? { Key(try id.strip_prefix(never_charged_tag)) }

// What follows a complaint's tag begins with its speaker, just as a request's key does.
fn complaint_by(id: SettledId, name: Person, known: [Person]) -> Key? {
  complaint = try id.strip_prefix(complaint_tag)
  if is_by(complaint, name, known) { Key(complaint) } else { none }
}

// Whether an id settles a request or a complaint of this person's. A confirmation doesn't count,
// since it means nothing without its request's pin.
pub fn settles_for(id: SettledId, name: Person, known: [Person]) -> Bool {
  (never_charged_in(id) is some(request) and is_by(request, name, known))
    or complaint_by(id, name, known) is not none
}

// What an id becomes when a request's key is `moved`. It's none if it isn't about that request.
pub fn with_request(id: SettledId, request: Key, moved: Key) -> SettledId? {
  if never_charged_in(id) == request { return Settled.never_charged(moved).id() }
  Settled.confirmed(moved, try id.strip_prefix(confirmed_tag(request))).id()
}

// What an id becomes when `name` is renamed. It's none if it isn't about a complaint of theirs.
pub fn with_complainer(id: SettledId, name: Person, person: Person, known: [Person]) -> SettledId? {
  complaint_tag + with_speaker(try complaint_by(id, name, known), name, person)
}
