// Dates as 22-bit numbers, so that a slot has room for two.

import time { Date }

pub const day_bits = 22

// These are before and after every date.
pub const earliest: Day = 0
pub const forever: Day = (1 << day_bits) - 1

pub type Day = u32 where it < 1 << day_bits

// `Date.day_number` counts from 1970, and this is the day before the first Date, 0000-01-01.
const earliest_day_number = -719_529

pub fn day_of(date: Date) -> Day {
  claim earliest < result < forever
  claim date_of(result) == date

  u32(date.day_number() - earliest_day_number)
}

// Returns none for `earliest` and `forever`.
pub fn date_of(day: Day) -> Date? {
  if day == earliest or day == forever { return none }
  Date.from_day_number(Int(day) + earliest_day_number)
}
