// Which of the names on the tab are one person.
import unicode

// Two names are one person's if they have the same key.
pub type PersonKey = Text

pub type Names {}

pub fn Names.new() -> Names { Names {} }

pub fn Names.who(self, name: Str) -> PersonKey { unicode.name_key(name) }
