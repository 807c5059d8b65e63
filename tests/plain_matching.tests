// A plain version of which spellings are the same name, written from README.md's rules. It applies
// one rule at a time to the whole text, and shares no code with tables/matching.stet.

import unicode
import ../tables/matching { is_blank, key_of }

const invisible = "\u{ad}\u{200b}\u{200e}\u{200f}\u{2060}\u{feff}"
  + "\u{61c}\u{202a}\u{202b}\u{202c}\u{202d}\u{202e}\u{2066}\u{2067}\u{2068}\u{2069}"

pub fn plain_key(name: Str) -> Text {
  var text: Text = name
  for char in invisible.chars { text = text.replace("{char}", "") }

  text = unicode.nfd(unicode.name_key(unicode.words(text).join(" ")))
  for sign in "\u{2018}\u{2019}\u{2bc}".chars { text = text.replace("{sign}", "'") }
  for sign in "\u{2010}\u{2011}\u{2013}".chars { text = text.replace("{sign}", "-") }
  text = text.replace("ı", "i")
  chars = text.char_list()
  text = ""
  for at, char in chars {
    if not is_greek_accent(chars[..at], char) and not is_dot_of_i(text, char) {
      text.push_char(char)
    }
  }

  unicode.nfc(text)
}

// The first and last of each range of characters that count in a name, but can't be all of it.
const unseen = [
  (0x0, 0x1f),
  (0x7f, 0x9f),
  (0x34f, 0x34f),
  (0x115f, 0x1160),
  (0x17b4, 0x17b5),
  (0x180b, 0x180f),
  (0x200c, 0x200d),
  (0x2061, 0x206f),
  (0x2800, 0x2800),
  (0x3164, 0x3164),
  (0xfe00, 0xfe0f),
  (0xffa0, 0xffa0),
  (0xfff0, 0xfff8),
  (0x1bca0, 0x1bca3),
  (0x1d173, 0x1d17a),
  (0xe0000, 0xe0fff),
]

pub fn is_plainly_blank(name: Str) -> Bool {
  plain_key(name).chars.all(char => {
    char == ' ' or unseen.any(((first, last)) => first <= Int(char) <= last)
  })
}

fn is_greek_accent(before: [Char], char: Char) -> Bool {
  if not unicode.nfd("ὰάᾶϊἀἁ").chars.any(mark => mark == char and is_mark(mark)) { return false }
  letter = before.last_where(other => not is_mark(other)) else return false
  unicode.is_letter(letter) and unicode.script(letter) is :greek
}

// It is if the text would be the same, to Unicode, with its last i written as İ.
fn is_dot_of_i(before: Str, char: Char) -> Bool {
  if char != '\u{307}' { return false }
  (_, rest) = before.cut_last('i')
  after_i = rest else return false
  unicode.nfd("I{after_i}{char}") == unicode.nfd("İ{after_i}") and after_i.chars.all(is_mark)
}

fn is_mark(char: Char) -> Bool { unicode.category(char).label.starts_with("M") }

test "every character has the plain version's key" {
  set_time_limit(120s)

  // No character after these is a letter with a case, or has a composed form.
  for code in 0..0x30000 {
    char = Char.of(u32(code)) else continue
    for name in ["a{char}b", "{char}\u{301}", "α{char}\u{301}", "ı{char}\u{307}"] {
      expect key_of(name) == plain_key(name)
    }
  }
}

test "every character is blank as in the plain version, but none makes a name with a letter blank" {
  set_time_limit(120s)
  for code in 0..0x11_0000 {
    char = Char.of(u32(code)) else continue
    expect is_blank("{char}") == is_plainly_blank("{char}")
    if is_blank("{char}") {
      name = "{char}a{char}"
      expect not is_blank(name) and key_of(name) == plain_key(name)
    }
  }
}

// These meet each rule, and the places where one rule can feed another.
const awkward =
  "aIİıﬁ'ŉ\u{2019}\u{2013} \u{a0}\u{ad}αΐᾳ\u{b5}й\u{301}\u{304}\u{307}\u{323}\u{345}".char_list()

fn expect_sound(name: Str) {
  key = key_of(name)
  expect key == plain_key(name)
  expect key_of(key) == key and key_of(key.upper_ascii()) == key
  expect key_of(unicode.nfd(name)) == key and key_of(unicode.nfc(name)) == key
}

test "every short text of awkward characters has the plain version's key, which is its own key" {
  set_time_limit(120s)
  start = "{each(awkward)}{each(awkward)}"
  for third in awkward {
    for fourth in awkward { expect_sound("{start}{third}{fourth}") }
  }
}

test "any text has the plain version's key, which is its own key" (picks: List<u8>, text: Text) {
  expect_sound(Text.from_chars(picks.map(pick => awkward[pick % awkward.size])))
  expect_sound(text)
}
