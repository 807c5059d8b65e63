import unicode

test "case, outer spaces and the way an accent is typed don't count" {
  (stored, typed) = each(
    ("Mill Lane", "  MILL lane\t"),
    ("Mill Lane", "\u{a0}mill lane\u{b}"),
    ("Rue de l'Église", "rue de l'e\u{301}glise"),
    ("вулиця Миру", "ВУЛИЦЯ МИРУ"),
    ("Hauptstraße", "HAUPTSTRASSE"),
    ("Hauptstrasse", "hauptstraße"),
    ("中山路", " 中山路"),
  )

  var names = Names()
  spelling = names.intern(stored)
  expect names.find(typed) == names.key(spelling) and names.find(stored) == names.key(spelling)
  expect names.text(spelling) == stored
}

test "accents and signs do count" {
  (stored, typed) = each(("Côte", "Cote"), ("Cote", "Côte"), ("Yard [1]", "Yard \{1}"), ("A", ""))
  var names = Names()
  _ = names.intern(stored)
  expect names.find(typed) is none
}

test "a name that's interned again takes no more room" {
  var names = Names()
  spellings = ["Mill Lane", "MILL LANE", "Église"]
  first = spellings.map(name => names.intern(name))
  size = names.size_in_bytes()
  expect spellings.map(name => names.intern(name)) == first
  expect names.size_in_bytes() == size and names.key_count() == 2
}

test "a name that only needs tidying takes no variant" {
  var names = Names()
  name = each("Işık Sokağı", "King\u{2019}s Road", "Mill  Lane")
  spelling = names.intern(name)
  expect names.intern(name) == spelling and names.variants.is_empty()
}

// `find` takes a match with a key's text for a match with its name, which is only right if so.
test "the key of a key is itself, in either ASCII case" {
  set_time_limit(120s)

  // No character after these has a case or a composed form.
  for code in 0..0x30000 {
    char = Char.of(u32(code)) else continue
    key = key_of("a{char}\u{301}")
    expect key_of(key.upper_ascii()) == key
  }
}

// The last is the Kelvin sign, whose key is an ASCII k.
const pieces = [
  "s",
  "S",
  "ß",
  "é",
  "É",
  "e",
  "\u{301}",
  " ",
  "\t",
  "\u{ad}",
  "'",
  "\u{2019}",
  "ά",
  "Α",
  "I",
  "ı",
  "\u{307}",
  "k",
  "\u{212a}",
]

type Piece = Int where 0 <= it < 19

test "names share a key exactly when key_of says so" (words: List<(Piece, Piece, Piece)>) {
  var names = Names(each(0, 4)), model = Map<Text, NameKey>(), spellings = List<(Spelling, Text)>()
  repeats = each(1, 6, 30, 61, 200)
  for (a, b, c) in words {
    name = "{pieces[a]}{pieces[b].repeat(repeats)}{pieces[c]}"
    expect names.find(name) == model.get(key_of(name))
    spelling = names.intern(name)
    expect names.key(spelling) == model.get_or_insert(key_of(name), names.key(spelling))
    expect names.key_count() == model.size
    spellings.push((spelling, name))
  }

  for (spelling, name) in spellings { expect names.text(spelling) == unicode.trim(name) }
}

test "keys that are numbered on from another's are those that it goes on to give" {
  spacing = each(0, 4)
  var known = Names(spacing), added = Names(spacing)
  for name in ["Eastwick", "Łódź"].first_items(each(0..3)) { _ = known.intern_key(name) }
  later = ["Ely", "Llanfairpwllgwyngyll", "Київ", "x".repeat(70), "Bath"]
  expected = later.map(name => known.key_after(added.intern_key(name)))
  expect later.map(name => known.intern_key(name)) == expected
}

// Hashes keep different names apart nearly every time, so this gives one name the other's hash.
test "a name isn't taken for another that has its hash" {
  size = each(1, 7, 8, 9, 16, 61, 62, 63, 64, 65, 200)
  stored = "a".repeat(size)
  var names = Names(each(0, 4))
  key = names.intern_key(stored)
  _ = names.intern_key("b".repeat(300))

  var others = List.filled_by(210, other_size => "A".repeat(other_size))
  for at in 0..size { others.push("{stored[..at]}b{stored[at + 1..]}") }
  for other in others {
    forged = Wanted { ..Wanted(other), folded: Wanted(stored).folded }
    expect names.search(forged, _ => {}) == if other == stored.upper_ascii() { key } else { none }
  }
}

// These all have one hash, since that ignores ASCII case.
test "spellings that differ only in case are kept apart" {
  var names = Names()
  texts = ["quay", "Quay", "QUAY", "qUAY", "QuAy", "quaY"]
  spellings = texts.map(text => names.intern(text))
  expect spellings.map(spelling => names.text(spelling)) == texts
}
