// Dates as 22-bit numbers that are in the dates' order. Every month is given 32 numbers, since
// nothing counts the days between two dates, and so converting one takes no calendar arithmetic.

import time { Date }

pub const day_bits = 22

// These are before and after every date.
pub const earliest: Day = 0
pub const forever: Day = (1 << day_bits) - 1

pub type Day = u32 where it < 1 << day_bits

const per_month = 32
const per_year = 13 * per_month

pub inline fn day_of(date: Date) -> Day {
  claim earliest < result < forever
  claim date_of(result) == date

  u32(date.year * per_year + date.month * per_month + date.day)
}

// Returns none for `earliest` and `forever`.
pub inline fn date_of(day: Day) -> Date? {
  Date.of(Int(day / per_year), Int(day % per_year / per_month), Int(day % per_month))
}

pub proof fn days_are_in_date_order(a: Date, b: Date) { claim (day_of(a) < day_of(b)) == (a < b) }
