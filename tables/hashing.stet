// How numbers are hashed. Names are hashed as they're folded, in folding.stet.

const golden_ratio: u64 = 0x9e37_79b9_7f4a_7c15
const digits_of_pi: u64 = 0x243f_6a88_85a3_08d3

// One multiplication would leave runs of consecutive numbers in a pattern, which makes for long
// searches at some table sizes.
pub inline fn hash_number(number: u64) -> u64 { mix(mix(number ^ digits_of_pi)) }

pub inline fn mix(word: u64) -> u64 { (word *% golden_ratio) ^ word.mul_high(golden_ratio) }
