// Says which spellings are the same name: those that have the same key. README.md gives the rules.

import unicode

// A key is its own key, in either ASCII case, which the table of names relies on.
pub fn key_of(name: Str) -> Text { unicode.name_key(tidy(name)) }

// Returns a spelling of the same name, with plain signs.
fn tidy(name: Str) -> Text {
  var text = ""
  text.reserve(name.size)
  for char in name.chars {
    if stand_in(char) is some(plain) { text.add(plain) } else { text.push_char(char) }
  }

  text
}

// ŉ is here because its case folds to U+02BC and an n.
table stand_in(char: Char) -> Str? {
  '\u{2018}' or '\u{2019}' or '\u{2bc}'  => "'"
  'ŉ'                                    => "'n"
  '\u{2010}' or '\u{2011}' or '\u{2013}' => "-"
  else                                   => none
}
