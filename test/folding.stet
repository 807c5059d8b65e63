// Checks folding against `key_of` on every character, and on every pair of the characters
// that it folds or passes as they are, in case two of them join up.

import unicode
import ../tables/folding { fold, hash_key, word_count }
import ../tables/matching { key_of }

fn main() {
  all = List.filled_by(0x11_0000, code => Char.of(u32(code))).filter_map(char => char)
  for char in all {
    check("{char}")
    check("Street {char}\u{301}")
  }

  for first in all[..0x800] {
    for second in all[..0x800] { check("{first}{second}") }
  }
}

fn check(name: Str) {
  key = key_of(name)
  (text, hash, is_key) = folded(name)
  ensure(key_of(text) == key, name, "keeps its key")
  ensure(not is_key or unicode.trim(text).lower_ascii() == key, name, "is its key if it says so")
  ensure(text.lower_ascii() != key or hash == hash_key(key), name, "has its key's hash")
  ensure(folded(key).0 == key, name, "has a key that folding leaves alone")
}

fn folded(name: Str) -> (Text, u64, Bool) {
  var words = List.filled(word_count(name.size), u64(0)), bytes = List<u8>()
  result = fold(name, edit words)
  for word in words { bytes.put_le64(word) }
  text = bytes[..name.size].utf8() else panic("folding keeps a text valid")
  (text, result.hash, result.is_key)
}

fn ensure(holds: Bool, name: Str, rule: Str) {
  if not holds {
    panic("expected that {name.percent_encode()}, once folded, {rule}")
  }
}
