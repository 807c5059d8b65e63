// Folds the case of a name and hashes it, eight bytes at a time and without allocating.
//
// This stands in for `key_of` on the names that most registers have. It folds the
// characters that take two bytes, which cover Latin, Greek, Cyrillic, Armenian, Hebrew and Arabic,
// and leaves ASCII letters for the comparison. A name always has the same key after folding.

import ./hashing { mix }
import ./matching { is_mark, key_of }

const ones: u64 = 0x0101_0101_0101_0101
const high_bits: u64 = 0x80 * ones

// `is_key` says that the folded name is its own key, apart from ASCII case and spaces at its ends.
// Otherwise it may or may not be.
pub data Folded { hash: u64, is_key: Bool }

pub inline fn word_count(size: Size) -> Int { max(size - 1, 0) / 8 + 1 }

// Writes the folded name to `words`, with zeros after its end. It has as many bytes as the name.
pub inline fn fold(name: Str, edit words: [u64]) -> Folded {
  require words.size >= word_count(name.size)
  claim never panics
  claim terminates

  proof ends_with_a_whole_character(name)
  var folder = Folder {}
  hash = hash_words(name, (at, word) => {
    prove every k in 0..8 { byte_of(word, k) == (name.bytes.get(8 * at + k) else 0) }
    words[at] = folder.next(name, 8 * at, word)
    words[at]
  })

  Folded { hash, is_key: folder.doubts == 0 }
}

// Returns the hash that `fold` would, for a key, which folding leaves as it is.
pub inline fn hash_key(key: [u8]) -> u64 { hash_words(key, (_, word) => word) }

// Hashes what `convert` makes of each word, given its position.
inline fn hash_words(text: [u8], convert: fn(Size, u64) -> u64) -> u64 {
  var hash = u64(text.size)
  last = word_count(text.size) - 1
  for at in 0..last {
    hash = mix(hash ^ without_case(convert(at, text.load_le64(8 * at))))
  }

  tail = if text.size < 8 { text.load_le64_padded() } else { last_word(text, text.size, text.size) }
  mix(mix(hash ^ without_case(convert(last, tail))))
}

// Sets the lower-case bit of ASCII letters. That also merges a few signs, as a hash may.
inline fn without_case(word: u64) -> u64 { word | ((word >> 1) & (0x20 * ones)) }

// Whether the `size` bytes at `start` are the folded words, apart from ASCII case. It reads up to
// seven bytes before them.
pub inline fn has_words(text: [u8], start: Size, size: Size, words: [u64]) -> Bool {
  last = word_count(size) - 1
  var differences = difference(words[last], last_word(text, start + size, size))
  for at in 0..last {
    differences |= difference(words[at], text.load_le64(start + 8 * at))
  }

  differences == 0 or size == 0
}

// Returns the bits in which two words differ, other than the case of ASCII letters.
inline fn difference(word: u64, other: u64) -> u64 {
  lower = (word | (0x20 * ones)) & ~high_bits
  letters = (lower +% (0x80 - 'a') * ones) & ~((lower +% (0x7f - 'z') * ones) | word) & high_bits
  (word ^ other) & ~(letters >> 2)
}

// Returns the last one to eight of the `size` bytes that finish at `end`.
inline fn last_word(text: [u8], end: Size, size: Size) -> u64 {
  text.load_le64(end - 8) >> ((-8 * size) & 63)
}

// Returns zero unless a word has a tab, a line break or a control character near those, or a space
// that follows another. `previous` is the word before it.
inline fn odd_spaces(word: u64, previous: u64) -> u64 {
  before = (word <<% 8) | (previous >> 56)
  doubled = (word ^ (' ' * ones)) | (before ^ (' ' * ones))
  has_zero_byte(doubled) | has_zero_byte((word & (0xf8 * ones)) ^ (0x08 * ones))
}

// Returns zero if it doesn't.
inline fn has_zero_byte(word: u64) -> u64 { (word -% ones) & ~word & high_bits }

// `carry` is the change to a character's second byte, when that's in the next word.
type Folder { carry: u64 = 0, doubts: u64 = 0, previous: u64 = 0 }

// Folds the word that starts at `at`.
inline fn Folder.next(edit self, name: [u8], at: Size, word: u64) -> u64 {
  proved require every k in 0..8 { byte_of(word, k) < 0xc0 or at + k + 2 <= name.size }
  claim never panics

  @doubts |= odd_spaces(word, replace(edit @previous, word))
  var folded = word
  if word & high_bits != 0 {
    starts = word & (word <<% 1) & high_bits
    @doubts |= starts & (word <<% 2)
    folded ^= replace(edit @carry, 0)
    var pairs = starts & ~(word <<% 2)
    while pairs != 0 {
      invariant pairs & ~starts == 0

      prove byte_of(word, pairs.trailing_zeros() / 8) >= 0xc0 by bits
      shift = pairs.trailing_zeros() & 56

      // The character's second byte is in the name, even if it's past this word.
      prove at + shift / 8 + 2 <= name.size
      pair = name.load_le16(at + shift / 8)
      entry = changes[((pair & 0x1f) << 6) | ((pair >> 8) & 0x3f)]
      @doubts |= entry >> 16
      folded ^= u64(u16.wrap(entry)) <<% shift
      @carry = (u64(u16.wrap(entry)) >> 8) >> (56 - shift)
      pairs &= pairs - 1
    }
  }

  folded
}

// By code point, the bits that folding flips in a character's two bytes, or else `irregular`.
const changes: List<u32> = List.filled_by(0x800, code => change_of(code))
const irregular: u32 = 1 << 16

// A mark is irregular because it can join the letter before it, or move past another mark.
fn change_of(code: Int) -> u32 {
  char = Char.of(u32(code)) else panic("every number below 0x800 is a character")
  key = key_of("{char}")
  if code < 0x80 or is_mark(char) or key.size != 2 { return irregular }
  "{char}".bytes.load_le16(0) ^ key.bytes.load_le16(0)
}

// So `Folder.next` can read the byte after any that starts a longer character.
proof fn ends_with_a_whole_character(text: [u8]) {
  require is_utf8(text)
  claim text.size == 0 or text[text.size - 1] < 0xc0
}
