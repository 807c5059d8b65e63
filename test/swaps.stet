// The longest histories that dates allow, in which streets 0 and 1 swap something every day.

import streetnames { Batch, Index, StreetId }
import time { Date }

const days_per_batch = 100_000

pub fn every_date() -> List<Date> {
  Date { year: 0, month: 1, day: 1 }.through(Date { year: 9999, month: 12, day: 31 })
}

// From the date `on`, the street has the name or town that `of` opened with.
pub data Swap { street: StreetId, of: Size, on: Date }

// Has the streets swap on each of the dates. `add` puts one street's record in a batch.
pub fn swap_daily(edit index: Index, dates: [Date], add: fn(edit Batch, Swap)) {
  for first in 0..dates.size by days_per_batch {
    var batch = Batch {}
    for day in first..min(first + days_per_batch, dates.size) {
      for id in 0..2 {
        add(edit batch, Swap { street: u64(id), of: (id + day + 1) % 2, on: dates[day] })
      }
    }

    index.apply(batch)
  }
}
