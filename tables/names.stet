// Interns names, so that the other tables can hold and compare numbers.
//
// Two names match if `unicode.name_key` says so: case, spaces at the ends and the way that an
// accent was typed don't count. Each spelling is kept too, since it's what people are shown.

import unicode
import ./directory { Directory }
import ./hashing { hash_text }

// Stands for all the names that match each other. Keys are numbered from 0.
pub type NameKey = distinct u64

// Stands for one exact text. An even number is twice a position in `keys`, and an odd one is twice
// a position in `variants`, plus one.
pub type Spelling = distinct u64

pub inline fn usual(key: NameKey) -> Spelling { Spelling(u64(key) * 2) }

// `keys` is compared without ASCII case, so the first ASCII spelling of a name serves as its key
// and is stored only once. Any other name is there as its `name_key`. `variants` has the spellings
// that differ from their key's text, and `variant_keys` has the key of each.
pub type Names { keys: Pool, variants: Pool, variant_keys: List<NameKey> }

pub fn Names.new() -> Names { Names { keys: Pool(), variants: Pool(), variant_keys: [] } }

pub fn Names.key_count(self) -> Size { @keys.ends.size }

// Returns a name's key, if it matches one that has been interned. It only allocates for a name that
// isn't ASCII and isn't spelled as it was stored.
pub fn Names.find(self, name: Str) -> NameKey? {
  text = unicode.trim(name)
  hash = hash_text(text)
  if @keys.find_any_case(text, hash) is some(position) { return NameKey(position) }
  if text.is_ascii() { return none }
  if @variants.find_exact(text, hash) is some(position) { return @variant_keys[position] }

  folded = unicode.name_key(text)
  NameKey(try @keys.find_any_case(folded, hash_text(folded)))
}

// Returns a name's key, and adds one if it has none. The spelling needn't be kept.
pub fn Names.intern_key(edit self, name: Str) -> NameKey {
  if @find(name) is some(key) { return key }
  text = unicode.trim(name)
  NameKey(if text.is_ascii() { @keys.add(text) } else { @keys.add(unicode.name_key(text)) })
}

// Stores a name as it's spelled, without the spaces at its ends.
pub fn Names.intern(edit self, name: Str) -> Spelling {
  text = unicode.trim(name)
  key = @intern_key(text)
  if @keys.get(u32(u64(key))) == text { return usual(key) }

  position = @variants.find_exact(text, hash_text(text)) else {
    @variant_keys.push(key)
    @variants.add(text)
  }

  Spelling(position * 2 + 1)
}

pub fn Names.text(self, spelling: Spelling) -> Str {
  number = u32(u64(spelling))
  if number % 2 == 0 { @keys.get(number / 2) } else { @variants.get(number / 2) }
}

pub fn Names.key(self, spelling: Spelling) -> NameKey {
  number = u32(u64(spelling))
  if number % 2 == 0 { NameKey(number / 2) } else { @variant_keys[number / 2] }
}

pub fn Names.size_in_bytes(self) -> Int {
  @keys.size_in_bytes() + @variants.size_in_bytes() + @variant_keys.size * 8
}

// Texts that are stored end to end in one buffer.
type Pool { text: Text, ends: List<Size>, directory: Directory }

fn Pool.new() -> Pool { Pool { text: "", ends: [], directory: Directory() } }

fn Pool.get(self, position: u32) -> Str { text_at(@text, @ends, position) }

fn Pool.find_exact(self, text: Str, hash: u64) -> u32? {
  @directory.find(hash, position => @get(position) == text)
}

fn Pool.find_any_case(self, text: Str, hash: u64) -> u32? {
  @directory.find(hash, position => {
    stored = @get(position)
    stored == text or stored.equals_no_case_ascii(text)
  })
}

fn Pool.add(edit self, text: Str) -> u32 {
  position = u32(@ends.size)
  @text.add(text)
  @ends.push(@text.size)
  @directory.add(position, hash_text(text), other => hash_text(text_at(@text, @ends, other)))
  position
}

fn Pool.size_in_bytes(self) -> Int { @text.size + @ends.size * 8 + @directory.size_in_bytes() }

fn text_at(text: Str, ends: [Size], position: u32) -> Str {
  from text

  start = if position == 0 { 0 } else { ends[position - 1] }
  text[start..ends[position]]
}
