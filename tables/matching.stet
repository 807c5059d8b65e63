// Says which spellings are the same name: those that have the same key. README.md gives the rules.

import unicode

// A key is its own key, in either ASCII case, which the table of names relies on.
pub fn key_of(name: Str) -> Text { unicode.name_key(tidy(name)) }

// Whether a name's key would be empty.
pub fn is_blank(name: Str) -> Bool {
  name.chars.all(char => char.is_space() or is_invisible(char))
}

// Returns a spelling of the same name, with plain signs, no invisible characters, and one plain
// space between its words.
fn tidy(name: Str) -> Text {
  var text = "", is_space_due = false
  text.reserve(name.size)
  for char in name.chars {
    if is_invisible(char) { continue }
    if char.is_space() {
      is_space_due = not text.is_empty()
      continue
    }

    if replace(edit is_space_due, false) { text.push(' ') }
    if stand_in(char) is some(plain) { text.add(plain) } else { text.push_char(char) }
  }

  text
}

fn is_invisible(char: Char) -> Bool {
  char is '\u{ad}' | '\u{200b}' | '\u{200e}' | '\u{200f}' | '\u{2060}' | '\u{feff}'
}

// ŉ is here because its case folds to U+02BC and an n.
table stand_in(char: Char) -> Str? {
  '\u{2018}' or '\u{2019}' or '\u{2bc}'  => "'"
  'ŉ'                                    => "'n"
  '\u{2010}' or '\u{2011}' or '\u{2013}' => "-"
  else                                   => none
}
