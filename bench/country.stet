// A made-up country for the benchmark and the large test. Each town has 100 streets, of which a
// third have names that no other town has, and a tenth are renamed: two swap, and eight get new
// names.

import streetnames { Batch, Opening, Renaming, StreetId }
import time { Date }

pub const streets_per_town = 100
pub const before_reform = Date { year: 1991, month: 8, day: 23 }
pub const reform = Date { year: 1991, month: 8, day: 24 }

const stems = ["Mill", "Church", "Station", "Victoria", "Oak", "Marlborough", "Green"]
const kinds = ["Road", "Street", "Lane", "Way", "Crescent"]

// Streets are numbered from 0 here, and their ids are far apart.
pub fn id_of(street: Size) -> StreetId { u64(street) * 7919 + 10_000_000 }

pub fn town_of(street: Size) -> Text { "Town {street / streets_per_town}" }

pub fn old_name(street: Size) -> Text {
  within_town = street % streets_per_town
  number = if within_town % 3 == 0 { street } else { within_town + street / 100 % 50 * 100 }
  "{stems[number % stems.size]} {number} {kinds[number % kinds.size]}"
}

pub fn new_name(street: Size) -> Text {
  match street % streets_per_town {
    0 => old_name(street + 1)
    1 => old_name(street - 1)
    2..=9 => "Independence Avenue {street % streets_per_town}"
    else => old_name(street)
  }
}

pub fn openings(first: Size, end: Size) -> Batch {
  var batch = Batch {}
  for street in first..end {
    batch.openings.push(Opening {
      street: id_of(street),
      town: town_of(street),
      name: old_name(street),
    })
  }

  batch
}

pub fn renamings(first: Size, end: Size) -> Batch {
  var batch = Batch {}
  for street in first..end {
    if street % streets_per_town >= 10 { continue }
    batch.renamings.push(Renaming { street: id_of(street), name: new_name(street), on: reform })
  }

  batch
}
