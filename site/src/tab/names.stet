// Which of the names on the tab are one person.
import unicode
import ../rules/charges { Person }

// Two names are one person's if they have the same key.
pub type PersonKey = Text

// The payer has said that these two are one person, who goes by `same_as`.
pub data Alias { name: Person, same_as: Person }

// Each of the `renames`, in turn, gives up one key for another.
pub type Names { renames: List<Rename> }
data Rename { given_up: PersonKey, kept: PersonKey }

pub fn Names.new(aliases: [Alias]) -> Names {
  claim every alias in aliases { result.owner(alias.name) == result.owner(alias.same_as) }

  // A name that the payer has said nothing about is never taken for anyone else's.
  claim every one: Text, other: Text {
    if not is_mentioned(aliases, key_of(one)) {
      (result.owner(one) == result.owner(other)) == (key_of(one) == key_of(other))
    }
  }

  var names = Names { renames: [] }
  for alias in aliases {
    // Renaming only ever happens among the names that the payer has mentioned.
    invariant every key: PersonKey {
      if is_mentioned(aliases, key) {
        is_mentioned(aliases, renamed(key, names.renames))
      } else {
        renamed(key, names.renames) == key
      }
    }

    rename = Rename { given_up: names.who(alias.name), kept: names.who(alias.same_as) }
    names.renames.push(rename)
  }

  names
}

spec fn is_mentioned(aliases: [Alias], key: PersonKey) -> Bool {
  aliases.any(it => key_of(it.name) == key or key_of(it.same_as) == key)
}

spec fn renamed(key: PersonKey, renames: [Rename]) -> PersonKey {
  last = renames.last() else return key
  before = renamed(key, renames[..renames.size - 1])
  if before == last.given_up { last.kept } else { before }
}

// This is never none. It's optional so that claims can call it inside a sum (`stet doc
// PROVE-MORE.grows`).
fn caseless(name: Str) -> PersonKey? { unicode.name_key(name) }

spec fn key_of(name: Str) -> PersonKey { caseless(name) else "" }

pub spec fn Names.owner(self, name: Str) -> PersonKey { renamed(key_of(name), @renames) }

pub fn Names.who(self, name: Str) -> PersonKey {
  claim result == @owner(name)

  var key = caseless(name) else panic("every name has a key")
  for rename in @renames {
    if key == rename.given_up { key = rename.kept }
  }

  key
}

// Whether it's the name that its person goes by.
pub fn is_main_name(name: Str, who: PersonKey) -> Bool { unicode.name_key(name) == who }
