// Reads a pasted chat into what each person asked for.
import ../rules/charges { Eaters, Person }
import ./clauses { Clause }
import ./likeness
import ./messages { Message }
import ./names { namesakes_in }
import ./rows { Quantity }
import ./words { has_any, has_phrase, mentions_deal, mentions_food, words_of }

// A dish that's offered round without saying to whom is shared with `whoever`.
pub type Company = named(Eaters) | everyone | whoever

// One helping of a dish. An optional request may be a topping or small talk, so it's no surprise if
// it isn't on the receipt. A side is whatever came after "with". A helping `is_counted_out` once
// it's been said whose it is among those that were ordered together, as by "one for Bo".
pub data Request {
  speaker: Person,
  dish: Text,
  company: Company,
  notes: List<Text> = [],
  is_optional: Bool = false,
  is_side: Bool = false,
  is_counted_out: Bool = false,
}

// A message such as "my soup never came".
pub data Complaint { speaker: Person, text: Text }

pub data Chat {
  people: List<Person> = [],
  requests: List<Request> = [],
  complaints: List<Complaint> = [],
}

const complaining = [
  "did not get", "didnt get", "forgot my", "missing", "never got", "no sign of", "they forgot",
  "they left out", "wheres my", "where is my",
]

// A denial and then an arrival is a complaint too, as in "hasn't arrived".
const denials = [
  "arent", "did not", "didnt", "has not", "hasnt", "have not", "havent", "isnt", "never", "was not",
  "wasnt", "werent",
]

const arrivals = [
  "arrive", "arrived", "came", "come", "delivered", "receive", "received", "show", "showed",
  "shown", "turn up", "turned up",
]

const announcing = ["lunch from", "order from", "ordering from"]
const sharing = ["between", "halves", "share", "shared", "sharing", "split", "splitting"]
const for_everyone = ["everybody", "everyone", "the table", "the team", "all of us", "us all"]
const adding = ["also", "and", "another", "more", "plus", "too"]
const copying = ["ditto", "me too", "same", "having"]
const canceling = ["cancel", "drop", "forget", "nevermind", "nvm", "scrap", "scratch", "skip"]
const reminding = ["dont cancel", "dont forget", "not forget"]
const changing = ["change", "instead", "make it", "make mine", "make that", "switch"]

// These say that a replacement is the speaker's own.
const owning = ["change my", "ill have", "ill take", "instead of my", "mine", "switch my"]

// "Six wings" may be one line on the receipt, so from this many on, only the first is expected.
const many = 4

data Count { helpings: Quantity, eaters: Eaters, is_each: Bool }

// What a message has said about whom its latest dish is for. It starts afresh with each message,
// and with each dish.
data Whom {
  // The names that came before any dish, as Bo does in "Bo and I will split the wings".
  carried: List<Person> = [],
  // Whether it has said whom the dish is for. If so, a name by itself adds to them, as Cy does in
  // "wings for Bo and Cy".
  is_said: Bool = false,
  // Whether the dish is only for whoever had the one that it replaced, which "for Cy" overrules.
  is_inherited: Bool = false,
  // The latest count of its helpings, such as "one for Bo".
  counted: Count? = none,
}

// `latest` has the positions of the requests that the speaker's last dish made.
type Reader { chat: Chat, speaker: Person = "", latest: List<Size> = [], whom: Whom = Whom {} }
  claim every at in @latest { at < @chat.requests.size }

pub fn read_chat(text: Str) -> Chat {
  said = messages.read_messages(text)
  people = Set.of(said.map(message => message.speaker)).keys()
  var reader = Reader { chat: Chat { people } }
  for message in said { reader.add_message(message) }
  reader.chat
}

fn Reader.add_message(edit self, message: Message) {
  if message.speaker != @speaker { @latest = [] }
  (@speaker, @whom) = (message.speaker, Whom {})
  said = clauses.read_clauses(message.text, @chat.people)
  if complains(message.text) or said.any(misses_food) {
    @chat.complaints.push(Complaint { speaker: @speaker, text: message.text })
    return
  }

  for clause in said {
    // One Dee who mentions "Dee" means the other.
    means_other = namesakes_in(clause.named).has(@speaker)
    named = clause.named.filter(person => not (means_other and person == @speaker))
    @add_clause(Clause { ..clause, named })
  }
}

// This reads the whole message, since the "not" in "did not come" starts a new clause.
fn complains(message: Str) -> Bool {
  said = words_of(message)
  denied = denials.filter(denial => has_phrase(said, denial))
  complaining.any(phrase => has_phrase(said, phrase))
    or denied.any(denial => arrivals.any(verb => has_phrase(said, "{denial} {verb}")))
}

// "The soup isn't here" is a complaint, but "Bo isn't here" is not.
fn misses_food(clause: Clause) -> Bool {
  is_absent = (clause.says(denials) and clause.says(["got", "here", "in the bag"]))
    or (clause.says(["no"]) and clause.says(["in the bag"]))
  is_absent and mentions_food(clause.dish)
}

fn Reader.add_clause(edit self, clause: Clause) {
  if clause.says(announcing) or clause.says(reminding) { return }
  if clause.says(canceling) and not clause.dish.is_empty() {
    return @cancel(clause.dish, clause.count())
  }

  if clause.says(canceling) and clause.says(["my order", "mine"]) { return @cancel_order() }
  if clause.says(changing) { return @change(clause) }
  if clause.handout is some(helpings) and not clause.says(canceling) {
    return @add_count(clause, helpings)
  }

  if clause.dish.is_empty() { return @add_aside(clause) }
  if clause.role != :dish { @add_note(clause.text) }
  if clause.role != :remark { @add_dish(clause) }
}

fn Reader.add_note(edit self, note: Str) {
  for at in @latest { @chat.requests[at].notes.push(note) }
}

fn Reader.add_dish(edit self, clause: Clause) {
  company = @company_in(clause)
  @whom = Whom { is_said: company != :named([@speaker]) or clause.says(["for me"]) }
  if clause.role == :dish { @latest = [] }
  if @is_already_shared(clause.dish, company) { return }

  quantity = clause.quantity else 1
  is_expected = clause.role == :dish and (mentions_food(clause.dish) or mentions_deal(clause.dish))
  is_side = clause.role == :side
  for helping in 0..quantity {
    if clause.role == :dish { @latest.push(@chat.requests.size) }
    is_optional = not is_expected or (helping > 0 and quantity >= many)
    @chat.requests.push(Request {
      speaker: @speaker,
      dish: clause.dish,
      company,
      is_optional,
      is_side,
    })
  }
}

fn Reader.company_in(self, clause: Clause) -> Company {
  named = @whom.carried + clause.named
  if clause.says(for_everyone) and clause.says(["for", "with", "between"]) { return :everyone }
  if clause.says(sharing)
      or (clause.says(["with"]) and clause.role == :dish and not clause.named.is_empty()) {
    return if named.is_empty() { :whoever } else { :named(joined([@speaker], named)) }
  }

  :named(if is_for_another(clause) { clause.named } else { [@speaker] })
}

fn is_for_another(clause: Clause) -> Bool {
  clause.named.any(person => words_of(person).first() is some(name) and clause.says(["for {name}"]))
}

fn is_for_someone(clause: Clause) -> Bool {
  is_for_another(clause) or clause.says(["for me", "for myself"])
}

fn joined(some_people: [Person], others: [Person]) -> List<Person> {
  Set.of(some_people + others).keys()
}

// Two people who split a dish may each mention it.
fn Reader.is_already_shared(self, dish: Str, company: Company) -> Bool {
  :named(eaters) = company else return false
  eaters.size > 1 and @chat.requests.any(request => {
    request.speaker != @speaker
      and request.company is :named(others)
      and others.sorted() == eaters.sorted()
      and likeness.compare(dish, request.dish).is_close
  })
}

// A clause with no dish of its own may copy someone's order, or say who the last dish is for.
fn Reader.add_aside(edit self, clause: Clause) {
  is_copying = clause.says(copying) and (not clause.says(["having"]) or not clause.named.is_empty())
  if is_copying {
    // If it's not clear whose order is meant, the copy is left to be asked about as a leftover.
    if namesakes_in(clause.named).is_empty() { @copy_order(clause.named.first()) }
  } else if clause.says(sharing)
      or (clause.says(for_everyone) and clause.says(["for"]))
      or (@whom.is_inherited and is_for_someone(clause)) {
    company = @company_in(clause)
    for at in @latest { @chat.requests[at].company = company }
    (@whom.is_said, @whom.is_inherited) = (true, false)
  } else if @whom.is_said
      and clause.words.size <= 3
      and not clause.says(["thanks", "thank", "thx", "ty"]) {
    @add_eaters(if clause.says(["me"]) { [@speaker] } else { clause.named })
  } else if clause.quantity is some(quantity) {
    @add_helpings(quantity)
  } else {
    @whom.carried.extend(clause.named)
  }
}

// After "one for Bo", these people share Bo's helping, and after "one each for Bo" they get one.
fn Reader.add_eaters(edit self, people: [Person]) {
  if people.is_empty() { return }
  if @whom.counted is some(count) and count.is_each {
    return @count_out(Count { ..count, eaters: people })
  }

  for at in @latest {
    if edit @chat.requests[at].company is :named(eaters)
        and (@whom.counted is none
          or @whom.counted is some(count) and has_any(eaters, count.eaters)) {
      eaters = joined(eaters, people)
    }
  }
}

fn Reader.add_count(edit self, clause: Clause, helpings: Quantity) {
  if @whom.counted is none {
    is_more = @whom.is_said or (@latest.size == 1 and clause.says(adding))
    if is_more {
      for at in @latest { @chat.requests[at].is_counted_out = true }
    } else if @latest.size <= 1 and @last_of_several() is some(at) {
      @latest = @helpings_of(at)
    }
  }

  eaters: Eaters = if clause.named.is_empty() { [@speaker] } else { clause.named }
  @count_out(Count { helpings, eaters, is_each: clause.says(["each"]) })
}

// A helping of the last dish of which the speaker asked for several.
fn Reader.last_of_several(self) -> Int? {
  claim if result is some(at) { 0 <= at < @chat.requests.size }

  own = @chat.requests.filter(it => it.speaker == @speaker)
  @chat.requests.find_last_where(it => own.count(other => other.is_helping_of(it)) > 1)
}

// Gives away the speaker's last helpings of the latest dish, and orders more if those run out.
fn Reader.count_out(edit self, take count: Count) {
  dish = copy @chat.requests[@latest.first() else return]
  for helping in 0..count.helpings {
    given = Request {
      ..copy dish,
      company: :named(count.eaters),
      is_optional: dish.is_optional or (helping > 0 and count.helpings >= many),
      is_counted_out: true,
    }

    if @latest.last_where(at => @chat.requests[at].is_spare()) is some(at) {
      @chat.requests[at] = given
    } else {
      @latest.push(@chat.requests.size)
      @chat.requests.push(given)
    }
  }

  (@whom.counted, @whom.is_said) = (count, true)
}

fn Request.is_spare(self) -> Bool { not @is_counted_out and @company == :named([@speaker]) }

// Copies what someone asked for themselves. With no name, that's whoever ordered last. What the
// speaker has already counts toward it, or two who kept agreeing would double their orders.
fn Reader.copy_order(edit self, person: read Person?) {
  orderers = @chat.requests.filter(it => not it.is_optional).map(it => it.speaker)
  model = copy (person else (orderers.last_where(name => name != @speaker) else return))
  @latest = []
  var has_already = @own_order(@speaker).map(request => request.dish)
  for request in @own_order(model) {
    if has_already.find(request.dish) is some(at) {
      _ = has_already.remove(at)
      continue
    }

    if @latest.is_empty() { @latest.push(@chat.requests.size) }
    @chat.requests.push(Request { ..request, speaker: @speaker, company: :named([@speaker]) })
  }
}

fn Reader.own_order(self, person: Person) -> List<Request> {
  @chat.requests.filter(it => it.speaker == person and it.company == :named([person]))
}

// Handles "make that a chicken pho", "tea instead of the coke", "make it two" and "make it spicy".
fn Reader.change(edit self, clause: Clause) {
  (wanted, unwanted) = clause.dish.cut_text(" instead of ")
  if unwanted is some(old_dish) and @own_request_like(old_dish) is some(at) {
    return @replace(at, Clause { ..clause, role: :dish, dish: wanted })
  }

  last = @chat.requests.find_last_where(it => it.speaker == @speaker and not it.is_optional)
  if unwanted is none and mentions_food(wanted) {
    at = @own_request_like(wanted)
      else (last else return @add_dish(Clause { ..clause, role: :dish }))
    quantity = clause.count() else Quantity.of(@helpings_of(at).size)
    return @replace(at, Clause { ..clause, role: :dish, quantity })
  }

  if (copy @latest.first() else last) is some(at) { @latest = @helpings_of(at) }
  count = if clause.dish.is_empty() { clause.count() } else { clause.quantity }
  if count is some(quantity) { @set_quantity(quantity) }
  if not clause.dish.is_empty() { @add_note(clause.dish) }
}

// The new helpings are for whoever the old ones were for, unless the clause says otherwise. If
// there are fewer, those that were counted out to someone are the ones that stay.
fn Reader.replace(edit self, request: Int, clause: Clause) {
  require 0 <= request < @chat.requests.size

  ordered_for = @chat.requests[request].ordered_for()
  replaced = @remove_helpings(request, if clause.says(["one"]) { 1 } else { none })
  @add_dish(clause)
  if @whom.is_said or is_for_someone(clause) or clause.says(owning) { return }

  kept = replaced.last_items(@latest.size)
  for rank, at in @latest {
    edit helping = @chat.requests[at]
    helping.company = kept.get(rank)?.company else ordered_for
    helping.is_counted_out = kept.get(rank)?.is_counted_out else false
  }

  @whom.is_inherited = true
}

// The positions of all the helpings of this request's dish that its speaker wants for its eaters.
fn Reader.helpings_of(self, request: Int) -> List<Size> {
  require 0 <= request < @chat.requests.size
  claim every at in result { at < @chat.requests.size }

  List
    .filled_by(@chat.requests.size, at => Size(at))
    .filter(at => @chat.requests[at].is_helping_of(@chat.requests[request]))
}

fn Request.is_helping_of(self, other: Request) -> Bool {
  @speaker == other.speaker and @dish == other.dish and @ordered_for() == other.ordered_for()
}

fn Request.ordered_for(self) -> Company {
  if @is_counted_out { :named([@speaker]) } else { @company }
}

fn Reader.set_quantity(edit self, quantity: Quantity) {
  first = copy (@latest.first() else return)
  if @latest.size > quantity {
    _ = @remove_helpings(first, @latest.size - quantity)
  } else {
    @add_helpings(quantity)
  }
}

fn Reader.add_helpings(edit self, up_to: Quantity) {
  first = copy (@latest.first() else return)
  while @latest.size < up_to {
    @latest.push(@chat.requests.size)
    @chat.requests.push(copy @chat.requests[first])
  }
}

// "Skip the onions" cancels nothing, so it's kept as a note.
fn Reader.cancel(edit self, dish: Str, count: Int?) {
  at = @own_request_like(dish) else return @add_note("no {dish}")
  _ = @remove_helpings(at, count)
}

fn Reader.cancel_order(edit self) {
  @latest = []
  speaker = copy @speaker
  @chat.requests.retain(request => request.speaker != speaker)
}

// Takes the last `count` helpings of a request's dish off the order, or else all of them, and
// returns them. Those that were counted out to someone are the last to go.
fn Reader.remove_helpings(edit self, request: Int, count: Int?) -> List<Request> {
  require 0 <= request < @chat.requests.size

  dish = copy @chat.requests[request]
  @latest = []
  var removed = List<Request>()
  for _ in 0..(count else @chat.requests.size) {
    spare = @chat.requests.find_last_where(it => it.is_helping_of(dish) and not it.is_counted_out)
    at = spare else (@chat.requests.find_last_where(it => it.is_helping_of(dish)) else break)
    removed.push(@chat.requests.remove(at))
  }

  removed
}

fn Reader.own_request_like(self, dish: Str) -> Int? {
  scores = @chat.requests.map(request => {
    if request.speaker == @speaker { Int(likeness.compare(dish, request.dish).score) } else { 0 }
  })

  best = try scores.max()
  if best > 0 { scores.find_last(best) } else { none }
}
