// Works out who said what in a pasted chat. It knows "Ann: pho" and "Ann - pho", and the headings
// and timestamps that Slack, Teams, Discord and WhatsApp put in a copy.
import unicode
import ../rules/charges { Person }
import ./vocabulary
import ./words { has_any, mentions_food, words_of }

pub data Message { speaker: Person, text: Text }

// A line with no speaker goes on from the one before.
data Line { speaker: Text?, text: Text }

// These come before a colon without being anyone's name.
const captions = vocabulary.set_of(
  "also drink drinks edit fyi http https menu note order orders ps side sides update"
)

const stamp_words = vocabulary.set_of("am at pm today yesterday")

pub fn read_messages(chat: Str) -> List<Message> {
  var messages = List<Message>()
  var speaker: Person? = none
  var spellings = Map<Text, Person>()
  for line in read_lines(chat) {
    if line.speaker is some(name) {
      speaker = spellings.get_or_insert(unicode.name_key(name), name)
    }

    // A number by itself is a count of reactions.
    is_said = line.text.bytes.any(byte => not byte.is_digit())
    if is_said and speaker is some(name) {
      messages.push(Message { speaker: name, text: line.text })
    }
  }

  messages
}

fn read_lines(chat: Str) -> List<Line> {
  visible = chat.replace("\u{200e}", "").replace("\u{202a}", "").replace("\u{202c}", "")
  texts = visible.lines().map(line => unicode.words(line).join(" "))
  var lines = texts.map(text => read_line(text))

  // Slack may put a name on one line, and its time on the next.
  for at in 1..texts.size {
    is_only_time = not texts[at].is_empty() and lines[at] == Line { speaker: none, text: "" }
    if is_only_time and is_capitalized_name(texts[at - 1]) {
      lines[at - 1] = Line { speaker: texts[at - 1], text: "" }
    }
  }

  // A dash has too many other uses to mark a speaker, unless nothing else does.
  if lines.any(line => line.speaker is not none) { return lines }
  texts.map(text => spoken(text.replace(" – ", " - "), " - ") else Line { speaker: none, text })
}

fn read_line(text: Str) -> Line {
  spoken(text, ":") else stamped(text) else Line { speaker: none, text }
}

fn spoken(text: Str, mark: Str) -> Line? {
  (before, some(after)) = text.cut_text(mark) else return none
  name = before.trim_chars(ascii_set(" *@~-"))
  is_in_time = (before.bytes.last() else ' ').is_digit() and (after.get(0) else ' ').is_digit()
  if is_name(name) and not is_in_time {
    Line { speaker: name, text: after.trim_chars(ascii_set(" *")) }
  } else {
    none
  }
}

// Reads a line that has a time of day either just before the speaker's name or just after it.
fn stamped(text: Str) -> Line? {
  words = text.words().list()
  time = try words.find_where(word => is_time(word))
  start = (words[..time].find_last_where(word => not is_stamp(word)) else -1) + 1
  end = time + (words[time..].find_where(word => not is_stamp(word)) else words.size - time)
  (before, after) = (words[..start].join(" "), words[end..].join(" "))
  if before.is_empty() {
    if is_capitalized_name(after) { return Line { speaker: after, text: "" } }
    return spoken(after, ":") else Line { speaker: none, text: after }
  }

  name = before.trim_suffix(",")
  is_heading = after.is_empty() or words[end - 1].ends_with(":") or words[end - 1].ends_with("]")

  // "Back at 1:30" is something that was said, and "Ann — Today at 1:30" is a heading.
  is_sentence = words[start] == "at" or has_any(words_of(name), ["around", "by", "eta", "until"])
  if is_heading and not is_sentence and is_name(name) {
    Line { speaker: name, text: after }
  } else {
    none
  }
}

fn is_time(word: Str) -> Bool {
  (hours, some(minutes)) = word.trim_start_chars(ascii_set("[(")).cut(':') else return false
  hours.size <= 2
    and hours.parse_digits(10) is not none
    and minutes.size >= 2
    and minutes[0].is_digit()
}

// A piece of a timestamp: a time, a date, a word such as "PM", or punctuation.
fn is_stamp(word: Str) -> Bool {
  parts = words_of(word)
  is_date = parts.size == 3 and parts.all(part => part[0].is_digit())
  is_time(word) or is_date or parts.all(part => stamp_words.has(part))
}

// WhatsApp shows a phone number for someone who isn't a contact.
fn is_name(text: Str) -> Bool {
  words = words_of(text)
  1 <= words.size <= (if text.starts_with("+") { 6 } else { 4 })
    and text.char_count() <= 40
    and (text.starts_with("+") or not words[0][0].is_digit())
    and not text.bytes.any(byte => byte is ',' | '!' | '?' | ':' | '[' | '#')
    and not (captions.has(words[0]) or captions.has(words[words.size - 1]))
}

fn is_capitalized_name(text: Str) -> Bool {
  is_name(text)
    and not mentions_food(text)
    and not words_of(text).all(word => vocabulary.filler.has(word))
    and text.words().list().all(word => unicode.is_upper(word.char_list()[0]))
}
