// Which of the names on the tab are one person.
import unicode
import ../rules/charges { Person }

// Two names are one person's if they have the same key.
pub type PersonKey = Text

// The payer has said that these two are one person, who goes by `same_as`.
pub data Alias { name: Person, same_as: Person }

// `goes_by` has only the names that were given up for another.
pub type Names { goes_by: Map<PersonKey, PersonKey> }

pub fn Names.new(aliases: [Alias]) -> Names {
  claim every alias in aliases { result.who(alias.name) == result.who(alias.same_as) }

  // A name that the payer has said nothing about is never taken for anyone else's.
  claim every one: Text, other: Text {
    if not is_mentioned(aliases, unicode.name_key(one)) {
      (result.who(one) == result.who(other)) == (unicode.name_key(one) == unicode.name_key(other))
    }
  }

  var names = Names { goes_by: Map() }
  for alias in aliases {
    (given_up, kept) = (names.who(alias.name), names.who(alias.same_as))
    for key in names.goes_by.keys() {
      if names.goes_by[key] == given_up { names.goes_by[key] = kept }
    }

    names.goes_by[given_up] = kept
  }

  names
}

spec fn is_mentioned(aliases: [Alias], key: PersonKey) -> Bool {
  aliases.any(it => unicode.name_key(it.name) == key or unicode.name_key(it.same_as) == key)
}

pub fn Names.who(self, name: Str) -> PersonKey {
  key = unicode.name_key(name)
  @goes_by.get(key) else key
}

// Whether it's the name that its person goes by.
pub fn is_main_name(name: Str, who: PersonKey) -> Bool { unicode.name_key(name) == who }
