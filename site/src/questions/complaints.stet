// Asks the payer about a complaint in the chat, and offers the lines that it could be about.
import ../lunch/answers { Answers }
import ../lunch/keys { Settled }
import ../lunch/lunch { Entry, Lunch, stand_in }
import ../reading/chat { Complaint, Request }
import ../reading/likeness { words_naming }
import ../reading/mentions { Mention, Subject, subject_of }
import ../reading/words { has_any, mentions_deal, words_of }
import ../rules/charges { Person }
import ./question { Question, choice }

pub fn about_complaint(lunch: Lunch, complaint: Complaint, answers: Answers) -> Question? {
  turned_up = Settled.turned_up(complaint.speaker, complaint.text)
  if answers.has_settled(turned_up) { return none }

  suspects = suspects_in(lunch, complaint)
  first = try suspects.first()
  marks = suspects.map(entry => {
    choice(
      "{title_of(entry, complaint.speaker)} never arrived",
      :mark(lunch.target(entry), :missing),
    )
  })

  Question {
    id: turned_up.id(),
    topic: :complaint,
    text: "{complaint.speaker} wrote “{complaint.text}”",
    choices: marks + [
      choice(
        if suspects.size == 1 { "It turned up" } else { "They turned up" },
        :settle(turned_up),
      ),
    ],
    item: first.item.key,
  }
}

fn title_of(entry: Entry, speaker: Person) -> Text {
  if entry.eaters.has(speaker) { return entry.item.name }
  owner = if entry.eaters.is_empty() { "The unclaimed" } else { "{entry.eaters.join(" and ")}'s" }
  "{owner} {entry.item.name}"
}

// The dishes that a complaint could be about, and that haven't been marked yet.
fn suspects_in(lunch: Lunch, complaint: Complaint) -> List<Entry> {
  claim every entry in result { lunch.entries.has(entry) }

  people = lunch.people.filter(person => person != stand_in)
  subject =
    subject_of(complaint, people, Set.of(lunch.entries.flat_map(it => names_of(lunch, it))).keys())
  found = if subject.mentions.all(mention => mention.people == [complaint.speaker]) {
    with_nobody_named(lunch, complaint, subject)
  } else {
    subject.mentions.flat_map(mention => of_mention(lunch, complaint, subject, mention))
  }

  keys = Set.of(found.map(entry => entry.item.key))
  lunch.entries.filter(entry => keys.has(entry.item.key))
}

fn of_mention(
  lunch: Lunch,
  complaint: Complaint,
  subject: Subject,
  mention: Mention,
) -> List<Entry> {
  // In "Bo's and Cy's soups", Bo's dish is only named later.
  has_own_dish = subject.mentions.size > 1
    and lunch.chat.requests.any(request => names_request(mention.words, request))
  said = if has_own_dish { mention.words } else { subject.words }
  theirs = lunch.entries.filter(entry => has_any(entry.eaters, mention.people))
  named = best_named(lunch, theirs, said)
  if not named.is_empty() { return unanswered(named) }

  // "My bad, Cy's soup is missing" blames nothing of the speaker's.
  was_never_charged =
    lunch.chat.requests.any(it => is_for(it, mention.people) and names_request(said, it))
  if was_never_charged or mention.people == [complaint.speaker] { [] } else { unmarked(theirs) }
}

fn with_nobody_named(lunch: Lunch, complaint: Complaint, subject: Subject) -> List<Entry> {
  speaker = complaint.speaker
  named = best_named(lunch, lunch.entries, subject.words)
  own = named.filter(it => it.entry.eaters.has(speaker))
  asked_for = lunch.chat.requests.filter(request => is_for(request, [speaker]))
  explained =
    own.flat_map(it => it.words) + asked_for.flat_map(it => words_naming(subject.words, it.dish))
  others =
    named.filter(it => not covers(explained, it.words) and not has_any(it.words, subject.own_words))
  if others.is_empty() or not subject.mentions.is_empty() {
    return of_speaker(lunch, complaint) + unanswered(others)
  }

  unmarked(own.map(it => it.entry)) + unanswered(others)
}

// A complaint that names none of the speaker's dishes could be about any of them.
fn of_speaker(lunch: Lunch, complaint: Complaint) -> List<Entry> {
  theirs = lunch.entries.filter(entry => entry.eaters.has(complaint.speaker))
  named = theirs.filter(entry => is_named_in(complaint, entry.item.name))
  asked_for = lunch.chat.requests.filter(request => request.speaker == complaint.speaker)
  is_vague = named.is_empty() and not asked_for.any(request => is_named_in(complaint, request.dish))
  unmarked(if is_vague { theirs } else { named })
}

fn is_named_in(complaint: Complaint, dish: Str) -> Bool {
  likeness.compare(complaint.text, dish).score > 0
}

// Leaves out each dish of which a line has been marked.
fn unmarked(entries: [Entry]) -> List<Entry> {
  marked = entries.filter(entry => entry.mark == :missing).map(entry => entry.item.name)
  entries.filter(entry => not marked.has(entry.item.name))
}

// An entry, and the complaint's words that name it.
data Named { entry: Entry, words: List<Text> }

// "The wonton soup" names WONTON SP better than MISO SOUP, but "the soup" names both.
fn best_named(lunch: Lunch, entries: [Entry], said: [Text]) -> List<Named> {
  proved require every entry in entries { lunch.entries.has(entry) }

  var named = List<Named>()
  groups = entries.group_by(entry => (entry.item.name, copy lunch.bundle_of(entry)?.name))
  prove every _, alike in groups {
    every entry in alike { entries.has(entry) }
  }

  for _, alike in groups {
    names = Set.of(alike.flat_map(entry => names_of(lunch, entry))).keys()
    words = Set.of(names.flat_map(name => words_naming(said, name))).keys().sorted()
    if not words.is_empty() {
      named.append(alike.map(entry => Named { entry, words: copy words }))
    }
  }

  named.filter(
    it => not named.any(other => other.words != it.words and covers(other.words, it.words))
  )
}

// What the receipt and the chat call an entry.
fn names_of(lunch: Lunch, entry: Entry) -> List<Text> {
  proved require lunch.entries.has(entry)

  var names: List<Text> = [entry.item.name]
  if lunch.request_for(entry) is some(request) and entry.pair?.basis != :with_deal {
    names.push(request.dish)
  }

  // The fries in a BURGER COMBO are part of "the combo", but not of "the burger".
  if lunch.bundle_of(entry) is some(deal) {
    names.push(words_of(deal.name).filter(word => word.size == 1 or mentions_deal(word)).join(" "))
  }

  names
}

// One mark answers for all the lines that the same words name, apart from the rest of its own deal.
fn unanswered(named: [Named]) -> List<Entry> {
  marked = named.filter(it => it.entry.mark == :missing)
  open = named.filter(it => not marked.any(other => {
    (item, lost) = (it.entry.item, other.entry.item)
    is_deal_mate = item.deal is not none and item.deal == lost.deal and item.name != lost.name
    other.words == it.words and not (is_deal_mate and it.words.any(word => mentions_deal(word)))
  }))

  open.map(it => it.entry).filter(entry => not entry.is_claimed_back())
}

fn covers(words: [Text], others: [Text]) -> Bool { others.all(word => words.has(word)) }

fn names_request(said: [Text], request: Request) -> Bool {
  not words_naming(said, request.dish).is_empty()
}

fn is_for(request: Request, people: [Person]) -> Bool {
  if request.company is :named(eaters) {
    has_any(eaters, people)
  } else {
    people.has(request.speaker)
  }
}
