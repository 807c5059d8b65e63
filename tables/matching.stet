// Says which spellings are the same name: those that have the same key. README.md gives the rules.

import unicode
import ./sieve { Sieve }

const dot_above = '\u{307}'

// A key is its own key, in either ASCII case, which the table of names relies on.
pub fn key_of(name: Str) -> Text {
  key = if may_be_untidy(name) { unicode.name_key(tidy(name)) } else { unicode.name_key(name) }
  if greek_and_dots.catches(key) { without_ignored_marks(key) } else { key }
}

const greek_and_dots = Sieve(char => is_greek_letter(char) or char == dot_above)

const untidy = Sieve(char => {
  is_invisible(char) or (char.is_space() and char != ' ') or stand_in(char) is not none
})

// If not, `tidy` would only trim it.
pub fn may_be_untidy(name: Str) -> Bool { untidy.catches(name) or name.contains("  ") }

// Whether a name would show nothing. One that isn't blank never has an empty key.
pub fn is_blank(name: Str) -> Bool {
  name.chars.all(char => char.is_space() or is_invisible(char) or shows_nothing_alone(char))
}

// Returns a spelling of the same name, with plain signs and i's, no invisible characters, and one
// plain space between its words.
pub fn tidy(name: Str) -> Text {
  var text = "", is_space_due = false
  text.reserve(name.size)
  for char in name.chars {
    if is_invisible(char) { continue }
    if char.is_space() {
      is_space_due = not text.is_empty()
      continue
    }

    if replace(edit is_space_due, false) { text.push(' ') }
    if stand_in(char) is some(plain) { text.add(plain) } else { text.push_char(char) }
  }

  text
}

fn is_invisible(char: Char) -> Bool {
  char is '\u{ad}' | '\u{200b}' | '\u{2060}' | '\u{feff}' or is_direction_mark(char)
}

fn is_direction_mark(char: Char) -> Bool {
  char is '\u{61c}' | '\u{200e}' | '\u{200f}' | '\u{202a}'..='\u{202e}' | '\u{2066}'..='\u{2069}'
}

// A name can't be only these. Being here doesn't make a character one that matching ignores.
table shows_nothing_alone(char: Char) -> Bool {
  '\u{0}'..='\u{1f}'        => true  // Controls
  '\u{7f}'..='\u{9f}'       => true  // More controls
  '\u{34f}'                 => true  // The grapheme joiner
  '\u{115f}'..='\u{1160}'   => true  // Hangul fillers
  '\u{17b4}'..='\u{17b5}'   => true  // Khmer inherent vowels
  '\u{180b}'..='\u{180f}'   => true  // Mongolian selectors and separator
  '\u{200c}'..='\u{200d}'   => true  // The non-joiner and joiner
  '\u{2061}'..='\u{206f}'   => true  // Invisible operators and formatting
  '\u{2800}'                => true  // The blank in braille
  '\u{3164}'                => true  // Another Hangul filler
  '\u{fe00}'..='\u{fe0f}'   => true  // Variation selectors
  '\u{ffa0}'                => true  // The half-width Hangul filler
  '\u{fff0}'..='\u{fff8}'   => true  // Reserved for formatting
  '\u{1bca0}'..='\u{1bca3}' => true  // Shorthand formatting
  '\u{1d173}'..='\u{1d17a}' => true  // Musical formatting
  '\u{e0000}'..='\u{e0fff}' => true  // Tags, and more variation selectors
  else                      => false
}

// ŉ is here because its case folds to U+02BC and an n.
table stand_in(char: Char) -> Str? {
  '\u{2018}' or '\u{2019}' or '\u{2bc}'  => "'"
  'ŉ'                                    => "'n"
  '\u{2010}' or '\u{2011}' or '\u{2013}' => "-"
  'İ' or 'ı'                             => "i"
  else                                   => none
}

// Case has to be folded first, since that turns some other characters into Greek letters.
fn without_ignored_marks(key: Str) -> Text {
  var text = "", is_on_greek = false, is_on_i = false
  text.reserve(key.size)
  for char in unicode.nfd(key).chars {
    if (is_on_greek and is_greek_accent(char)) or (is_on_i and char == dot_above) { continue }
    if not is_mark(char) { is_on_greek = is_greek_letter(char) }
    is_on_i = char == 'i' or (is_on_i and sorts_before_dot(char))
    text.push_char(char)
  }

  unicode.nfc(text)
}

// Whether NFD puts a character between an i and its dot, as it does a mark that goes underneath.
fn sorts_before_dot(char: Char) -> Bool {
  is_mark(char) and not unicode.nfd("{dot_above}{char}").starts_with("{dot_above}")
}

pub fn is_mark(char: Char) -> Bool {
  unicode.category(char) is :nonspacing_mark | :spacing_mark | :enclosing_mark
}

fn is_greek_letter(char: Char) -> Bool {
  char >= '\u{370}' and unicode.script(char) is :greek and unicode.is_letter(char)
}

// The grave, acute, diaeresis, smooth and rough breathings, and perispomeni.
fn is_greek_accent(mark: Char) -> Bool {
  mark is '\u{300}' | '\u{301}' | '\u{308}' | '\u{313}' | '\u{314}' | '\u{342}'
}
