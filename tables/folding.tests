import unicode

fn folded(name: Str) -> (Text, Folded) {
  var words = List.filled(word_count(name.size), u64(0)), bytes = List<u8>()
  result = fold(name, edit words)
  for word in words { bytes.put_le64(word) }
  expect bytes[name.size..].all(byte => byte == 0)
  (bytes[..name.size].utf8() else panic("folding keeps a text valid"), result)
}

fn expect_sound(name: Str) {
  (text, result) = folded(name)
  key = key_of(name)
  expect key_of(text) == key
  if result.is_key { expect unicode.trim(text).lower_ascii() == key }
  expect folded(text.upper_ascii()).1.hash == result.hash
  expect folded(key).0 == key and folded(key).1.hash == hash_key(key)
}

test "common alphabets fold to their keys, wherever a letter falls in a word" {
  name = "x".repeat(each(0..9)) + each("ŁÓDŹ", "Hauptstraße", "ВУЛИЦЯ Ївги", "Οδός ΆΡΕΩΣ", "שדרות")
  (text, result) = folded(name)
  expect result.is_key and text.lower_ascii() == key_of(name)
}

test "white space inside a name makes it its own key only if it's one plain space" {
  space = each(" ", "  ", "\t", "\n", "\u{b}", "\u{c}", "\r", "\u{85}", "\u{a0}")
  name = "x".repeat(each(1..18)) + space + each("y", "Ünter den Linden")
  expect folded(name).1.is_key == (space == " ")
}

test "no character's key is changed by folding, with or without marks around it" {
  set_time_limit(120s)
  (before, after) =
    each(("", ""), ("Street ", "a"), ("a", "\u{301}"), ("ι\u{345}", "\u{323}\u{308}"))
  for code in 0..0x2200 {
    char = Char.of(u32(code)) else continue
    expect_sound("{before}{char}{after}")
  }
}

test "no text's key is changed by folding" (text: Text, codes: List<u16>) {
  expect_sound(text)
  expect_sound(Text.from_chars(codes.filter_map(code => Char.of(u32(code % 0x900)))))
}

test "two bytes are alike only if they're equal or one ASCII letter" {
  shift = each(0, 24, 56)
  for a in 0..256 {
    for b in 0..256 {
      is_alike = u8(a).lower_ascii() == u8(b).lower_ascii()
      expect (difference(u64(a) << shift, u64(b) << shift) == 0) == is_alike
    }
  }
}

test "every byte counts, whatever the length" {
  size = each(1..26)
  var words = [u64(0); 4]
  var hashes = Set.of([fold("a".repeat(size), edit words).hash])
  expect has_words("--------" + "A".repeat(size) + "-", 8, size, words)
  for at in 0..size {
    name = "a".repeat(at) + "b" + "a".repeat(size - at - 1)
    expect hashes.add(folded(name).1.hash)
    expect not has_words("--------" + name, 8, size, words)
  }
}

// Random hashes would leave about 1,472 of the 4,000 places unchosen.
test "numbered streets spread over a table" {
  stem = each("", "Street ", "улица ")
  hashes = List.filled_by(4000, n => folded("{stem}{n}").1.hash)
  expect Set.of(hashes.map(hash => hash.mul_high(4000))).size > 2400
}
