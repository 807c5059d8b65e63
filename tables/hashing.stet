// What the hash tables share: how a key is hashed, where its search starts, and when a table grows.
//
// The tables use linear probing, and never remove an entry. Their sizes needn't be powers of two,
// so one that has just grown is two-thirds full, and not half empty.

const golden_ratio: u64 = 0x9e37_79b9_7f4a_7c15
const digits_of_pi: u64 = 0x243f_6a88_85a3_08d3
const high_bits: u64 = 0x8080_8080_8080_8080

// Hashes a number. One multiplication would leave runs of consecutive numbers in a pattern, which
// makes for long searches at some table sizes.
pub fn hash_number(number: u64) -> u64 { mix(mix(number ^ digits_of_pi)) }

// Hashes text eight bytes at a time, and ignores the case of ASCII letters.
pub fn hash_text(text: [u8]) -> u64 {
  var hash = mix(u64(text.size) ^ digits_of_pi)
  if text.size < 8 { return mix(mix(hash ^ fold_case(text.load_le64_padded()))) }

  var at = 0
  while at < text.size - 8 {
    hash = mix(hash ^ fold_case(text.load_le64(at)))
    at += 8
  }

  // The last word may overlap the one before it.
  mix(mix(hash ^ fold_case(text.load_le64(text.size - 8))))
}

pub inline fn mix(word: u64) -> u64 { (word *% golden_ratio) ^ word.mul_high(golden_ratio) }

// Sets the lower-case bit of each ASCII byte. That also merges a few signs, as a hash may.
fn fold_case(word: u64) -> u64 { word | ((~word & high_bits) >> 2) }

// Returns the slot where the search for a hash starts. It depends on the hash's high bits.
pub fn first_slot(hash: u64, slot_count: Size) -> Int { Int(hash.mul_high(u64(slot_count))) }

pub fn next_slot(at: Size, slot_count: Size) -> Int {
  if at + 1 == slot_count { 0 } else { at + 1 }
}

// Returns how many slots a table needs for `entry_count` entries, which is the number that it has
// until it's four-fifths full.
pub fn slots_needed(entry_count: Size, slot_count: Size) -> Int {
  // A search for a missing key only ends at a vacant slot.
  claim result > entry_count and result >= slot_count

  if entry_count * 5 < slot_count * 4 { slot_count } else { entry_count + entry_count / 2 + 4 }
}
