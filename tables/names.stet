// Interns names, so that the other tables can hold and compare numbers.
//
// Two names match if `key_of` gives them the same key. Each spelling is kept too, since it's what
// people are shown.

part proofs/names

import unicode
import ./folding { Folded, fold, has_words, hash_key, word_count }
import ./matching { key_of, may_be_untidy, tidy }
import ./table { Table }

// Stands for all the names that match each other. It says where the key's record is, so keys are in
// the order that they were added.
pub type NameKey = distinct u64

// Stands for one exact text. An even number is twice a key, for its usual spelling, which is the
// first that it was given. An odd one is twice a position in `variants`, plus one.
pub type Spelling = distinct u64

pub inline fn usual(key: NameKey) -> Spelling { Spelling(u64(key) * 2) }

// `text` is a row of records, each of which is a header and then a text. A key is compared without
// ASCII case, so its record usually serves as its usual spelling too. If not, that's in the next
// record. A key's record starts at the key shifted left by `spacing`.
//
// A row of `keys` is a key, and one of `by_spelling` is a position in `variants`.
pub type Names {
  text: Text,
  spacing: Spacing,
  keys: Table<1>,
  variants: List<Variant>,
  by_spelling: Table<1>,
}
  // Whatever the tables lead to is a whole record.
  claim @text.size >= margin
  claim every row: [u64; 1] {
    if @keys.copies(row) > 0 { is_key_record(@text, row[0] << @spacing) }
  }
  claim every row: [u64; 1] {
    if @by_spelling.copies(row) > 0 { row[0] < @variants.size }
  }
  claim every variant in @variants { is_variant(variant, @text, @spacing, @variants.size) }
  claim every at, variant in @variants { is_own_spelling(variant, at, @text, @spacing) }

pub spec fn Names.has_key(self, key: NameKey) -> Bool {
  claim if result { u64(key) < 1 << 56 }

  is_key_record(@text, u64(key) << @spacing)
}

pub spec fn Names.has(self, spelling: Spelling) -> Bool {
  is_spelling(spelling, @text, @spacing, @variants.size)
}

// The bytes that a spelling stands for.
pub spec fn Names.text_of(self, spelling: Spelling) -> [u8] {
  opaque

  number = u64(spelling)
  if number % 2 == 1 {
    return text_in(@text, @variants.get(number / 2)?.start else 0)
  }

  usual_text_in(@text, (number / 2) << @spacing)
}

// Whether all of an earlier version's keys and spellings are still here, with the same texts.
pub spec fn Names.keeps(self, earlier: Names) -> Bool {
  (every key: NameKey {
    if earlier.has_key(key) { @has_key(key) }
  })
    and every spelling: Spelling {
      if earlier.has(spelling) {
        @has(spelling) and @text_of(spelling) == earlier.text_of(spelling)
      }
    }
}

// Spacing the records out takes more text, but makes the keys smaller numbers.
pub type Spacing = Int where 0 <= it <= 4

// A spelling that isn't its key's usual one, or that doesn't fold to its key even once it's tidied.
type Variant { start: Size, key: NameKey, spelling: Spelling }

// A name that's ready to be looked for. `words` has it folded, unless it's long.
pub type Wanted { pub readonly name: Str, words: [u64; 8], folded: Folded }

pub inline fn Wanted.new(name: Str) -> Wanted {
  claim result.name == name
  claim never panics
  claim terminates

  var wanted = Wanted { name, words: [0; 8], folded: Folded { hash: 0, is_key: false } }
  wanted.folded = if name.size < long { fold(name, edit wanted.words) } else { fold_long(name).0 }
  wanted
}

fn fold_long(name: Str) -> (Folded, List<u64>) {
  claim result.1.size == word_count(name.size)
  claim never panics

  var words = List.filled(word_count(name.size), u64(0))
  folded = fold(name, edit words)
  (folded, words)
}

// Roughly how many bytes a record takes. Only speed depends on it.
const usual_size = 32

// The first record starts here, since `has_words` reads a little before a text. `key_after` needs
// this to be a multiple of every spacing.
const margin = 16

pub fn Names.new(spacing: Spacing = 0) -> Names {
  text = "\u{0}".repeat(margin)
  Names { text, spacing, keys: Table<1>.new(), variants: [], by_spelling: Table<1>.new() }
}

// Makes room for `key_count` keys of a usual length.
pub fn Names.with_room(key_count: Size) -> Names {
  Names { ..Names.new(), keys: Table<1>.with_room(key_count, [u64(key_count) * usual_size]) }
}

pub fn Names.key_count(self) -> Size { @keys.count }

// Returns a name's key, if it matches one that has been interned.
pub fn Names.find(self, name: Str) -> NameKey? {
  @find_wanted(Wanted(name), _ => {})
}

// A search reads the table of keys, and then a key's text, and may wait for memory each time. So a
// caller with other work to do can start the first read here.
pub inline fn Names.prefetch(self, wanted: Wanted) { @keys.prefetch(wanted.folded.hash) }

// Starts the second read, once the first has had time to finish.
pub inline fn Names.prefetch_text(self, wanted: Wanted) {
  if @keys.guess(wanted.folded.hash) is some(row) {
    prefetch_record(@text, Int(row[0]) << @spacing, wanted.name.size)
  }
}

// This is `find`, but it tells `foresee` of a likely key before it waits for the text to check it.
pub inline fn Names.find_wanted(self, wanted: Wanted, foresee: fn(NameKey)) -> NameKey? {
  claim if result is some(key) { @has_key(key) }

  if @search(wanted, foresee) is some(key) { return key }
  is_regular = wanted.folded.is_key and unicode.trim(wanted.name).size == wanted.name.size
  if is_regular { none } else { @find_irregular(wanted.name) }
}

// Returns a name's key, and adds one if it has none.
pub fn Names.intern_key(edit self, name: Str) -> NameKey {
  claim @keeps(old self)

  @intern_wanted(Wanted(unicode.trim(name)))
}

// The name has to have been trimmed.
pub inline fn Names.intern_wanted(edit self, wanted: Wanted) -> NameKey {
  @find_wanted(wanted, _ => {}) else @add(wanted)
}

// Stores a name as it's spelled, without the spaces at its ends.
pub fn Names.intern(edit self, name: Str) -> Spelling {
  claim @has(result) and @keeps(old self)
  claim @text_of(result) == unicode.trim(name).bytes

  wanted = Wanted(unicode.trim(name))
  text = wanted.name
  key = @find_wanted(wanted, _ => {}) else return usual(@add(wanted))
  if @text(usual(key)) == text { return usual(key) }
  if @find_variant(text) is some(variant) { return variant.spelling }

  spelling = Spelling(u64(@variants.size) * 2 + 1)
  start = add_record(edit @text, text, false)
  proof records_last(@text, old @text)
  @add_variant(Variant { start, key, spelling })
  spelling
}

// Makes room for `more` new keys.
pub inline fn Names.reserve(edit self, more: Size) {
  claim identical(self, Names { ..old self, keys: @keys })

  @keys.reserve(
    more,
    row => hash_key(text_at(@text, Int(row[0]) << @spacing)),
    row => prefetch_record(@text, Int(row[0]) << @spacing, usual_size),
  )
}

pub inline fn Names.text(self, spelling: Spelling) -> Str {
  claim if @has(spelling) { result.bytes == @text_of(spelling) }

  number = u64(spelling)
  if number % 2 == 1 { return text_at(@text, @variants[Int(number / 2)].start) }

  // This is arithmetic and not an `if`, since the processor couldn't guess which way that would go.
  start = Int(number / 2) << @spacing
  header = header_at(@text, start)
  text_at(@text, start + Int(header.is_spelled_next) * (header.end - start))
}

pub inline fn Names.key(self, spelling: Spelling) -> NameKey {
  claim if @has(spelling) { @has_key(result) }

  number = u64(spelling)
  if number % 2 == 0 { NameKey(number / 2) } else { @variants[Int(number / 2)].key }
}

// Returns the key that one of another Names' keys would be, if all of those were added to these.
pub fn Names.key_after(self, key: NameKey) -> NameKey {
  NameKey(u64((@text.size - margin).ceil_div(1 << @spacing)) + u64(key))
}

pub fn Names.size_in_bytes(self) -> Int {
  @text.size + @keys.size_in_bytes() + @variants.size * 24 + @by_spelling.size_in_bytes()
}

// Looks for the key that a name folds to.
inline fn Names.search(self, wanted: Wanted, foresee: fn(NameKey)) -> NameKey? {
  claim if result is some(key) { @has_key(key) }

  // A name never matches a longer one that starts with it, or a shorter one.
  claim if result is some(key) {
    text_in(@text, u64(key) << @spacing).size == wanted.name.size
  }

  claim never panics

  size = wanted.name.size
  entry = try @keys.find(wanted.folded.hash, row => {
    start = Int(row[0]) << @spacing
    prefetch_record(@text, start, size)
    foresee(NameKey(row[0]))
    if size >= long { return folds_to(wanted.name, @text, start) }
    Int(@text[start] / 2) == size and has_words(@text, start + 1, size, wanted.words)
  })

  NameKey(entry.row[0])
}

// This is `search` for the slower paths, which share one copy of its code and of its proof.
fn Names.search_again(self, wanted: Wanted) -> NameKey? {
  claim if result is some(key) { @has_key(key) }
  claim never panics

  @search(wanted, _ => {})
}

// Whether a name of any length folds to the text of the record at `at`.
fn folds_to(name: Str, records: Str, at: Size) -> Bool {
  (_, words) = fold_long(name)
  Header { start, end, .. } = header_at(records, at)
  end - start == name.size and has_words(records, start, name.size, words)
}

// For a name with spaces at its ends, or one that folding may not have turned into its key.
fn Names.find_irregular(self, name: Str) -> NameKey? {
  claim if result is some(key) { @has_key(key) }
  claim never panics
  claim terminates

  text = unicode.trim(name)
  if text.size < name.size {
    wanted = Wanted(text)
    found = @search_again(wanted)
    if found is not none or wanted.folded.is_key { return found }
  }

  // Tidying is usually all that a Turkish name or a pasted one needs.
  if may_be_untidy(text) {
    tidied = tidy(text)
    wanted = Wanted(tidied)
    found = @search_again(wanted)
    if found is not none or wanted.folded.is_key { return found }
  }

  if @find_variant(text) is some(variant) { return variant.key }
  key = key_of(text)
  if key == text { none } else { @search_again(Wanted(key)) }
}

fn Names.find_variant(self, text: Str) -> Variant? {
  claim if result is some(variant) {
    @variants.has(variant) and text_in(@text, variant.start) == text.bytes
  }

  claim never panics

  if @variants.is_empty() { return none }
  entry = try @by_spelling.find(hash_text(text), row => {
    prove if @by_spelling.copies(row) > 0 {
      row[0] < @variants.size and is_record(@text, @variants[row[0]].start)
    }

    text_at(@text, @variants[Int(row[0])].start) == text
  })

  @variants[Int(entry.row[0])]
}

// Adds a name that has no key yet, and has been trimmed.
fn Names.add(edit self, wanted: Wanted) -> NameKey {
  claim @has_key(result) and @keeps(old self) and @text_of(usual(result)) == wanted.name.bytes

  Wanted { name, words, folded } = wanted
  if folded.is_key and name.is_ascii() { return @add_key(name, folded.hash, none) }
  if not folded.is_key or name.size >= long { return @add_irregular(name) }

  var bytes = [u8(0); 64]
  for at, word in words { bytes.store_le64(8 * at, word) }
  text = bytes[..name.size].utf8() else panic("folding keeps a text valid")
  @add_key(text, folded.hash, if text == name { none } else { name })
}

fn Names.add_irregular(edit self, name: Str) -> NameKey {
  claim @has_key(result) and @keeps(old self) and @text_of(usual(result)) == name.bytes

  tidied = if may_be_untidy(name) { tidy(name) } else { name }
  text = key_of(tidied)
  if text.equals_no_case_ascii(name) { return @add_key(name, hash_key(name), none) }

  key = @add_key(text, hash_key(text), name)

  // A variant spares a lookup in this spelling from working out the key.
  if @search_again(Wanted(tidied)) is none {
    start = header_at(@text, Int(u64(key)) << @spacing).end
    @add_variant(Variant { start, key, spelling: usual(key) })
  }

  key
}

// `spelling` is the usual one, unless that's the key's text.
inline fn Names.add_key(edit self, text: Str, hash: u64, spelling: Str?) -> NameKey {
  claim @has_key(result)
    and @keeps(old self)
    and @text_of(usual(result)) == (spelling else text).bytes
  claim if spelling is not none {
    is_record(@text, text_end(@text, u64(result) << @spacing))
      and @text[u64(result) << @spacing] % 2 == 1
  }

  for _ in @text.size..@text.size.round_up(1 << @spacing) { @text.push(0) }

  spec padded = @text
  start = add_record(edit @text, text, spelling is not none)
  spec keyed = @text
  if spelling is some(usual_text) { _ = add_record(edit @text, usual_text, false) }
  proof records_last(@text, keyed)
  proof records_last(@text, old @text)
  key = u64(start >> @spacing)
  prove key << @spacing == start
  @reserve(1)
  @keys.add(hash, [key])
  NameKey(key)
}

fn Names.add_variant(edit self, variant: Variant) {
  proved require is_variant(variant, @text, @spacing, @variants.size + 1)
  proved require is_own_spelling(variant, @variants.size, @text, @spacing)
  claim @variants == old @variants + [variant] and @keeps(old self)

  @by_spelling.reserve(1, row => hash_text(text_at(@text, @variants[Int(row[0])].start)), _ => {})
  @by_spelling.add(hash_text(text_at(@text, variant.start)), [u64(@variants.size)])
  @variants.push(variant)
}

fn hash_text(text: Str) -> u64 {
  claim never panics

  Wanted(text).folded.hash
}

// A header's first byte is twice the text's size, plus one if the usual spelling comes next. A size
// of `long` or more is given as `long`, and then follows in eight bytes of seven bits. So a header
// is ASCII, and the records together are a valid Text, which a spelling can be borrowed from.
const long = 63

// `start` and `end` are those of the text.
type Header { start: Size, end: Size, is_spelled_next: Bool }

inline fn header_at(records: Str, at: Size) -> Header {
  claim if is_record(records, at) {
    result.start == text_start(records, at) and result.end == text_end(records, at)
  }

  first = records[at]
  var start = at + 1, size = Int(first / 2)
  if size == long { (start, size) = (at + 9, long_size(records, at + 1)) }
  Header { start, end: start + size, is_spelled_next: first % 2 == 1 }
}

fn long_size(records: Str, at: Size) -> Int {
  require at + 8 <= records.size
  claim result == digits_at(records, at)
  claim never panics

  var size = 0
  for byte in records.bytes[at..at + 8] { size = size * 128 + byte }
  size
}

inline fn text_at(records: Str, at: Size) -> Str {
  from records

  header = header_at(records, at)
  records[header.start..header.end]
}

inline fn prefetch_record(records: Str, at: Size, size: Size) {
  records.bytes.prefetch(at)
  records.bytes.prefetch(at + size)
}

// Returns where the record starts.
inline fn add_record(edit records: Text, text: Str, is_spelled_next: Bool) -> Size {
  proved require records.size >= margin
  claim result == old records.size and continues(records, old records)
  claim is_record(records, result) and text_end(records, result) == records.size
  claim (records[result] % 2 == 1) == is_spelled_next and text_in(records, result) == text.bytes

  at = records.size
  records.push(u8(min(text.size, long) * 2 + Int(is_spelled_next)))
  if text.size >= long {
    for digit in reverse 0..8 { records.push(u8((text.size >> (7 * digit)) & 127)) }
  }

  records.add(text)
  at
}
