// Times one batch that moves 50,000 of a million streets, beside ones that rename them and call
// that off, and then lookups by id.

import streetnames { Batch, Cancellation, Index, Move, Renaming }
import time { Date }
import ./country { before_reform, id_of, new_name, streets_per_town, town_of }

const street_count = 1_000_000
const changed_count = 50_000
const batch_size = 10_000
const merged = Date { year: 2007, month: 1, day: 1 }

// Each batch is timed on this many copies of the index, and the best time counts.
const round_count = 5

fn main() {
  var index = Index.new()
  for first in 0..street_count by batch_size {
    index.apply(country.openings(first, first + batch_size))
    index.apply(country.renamings(first, first + batch_size))
  }

  // These are all the streets of every twentieth town.
  streets = List.filled_by(changed_count, n => n / streets_per_town * 2000 + n % streets_per_town)
  renamings = streets.map(street => Renaming {
    street: id_of(street),
    name: "New {new_name(street)}",
    on: merged,
  })

  moves =
    streets.map(street => Move { street: id_of(street), town: "New {town_of(street)}", on: merged })
  renamed = time_batch("renaming", index, Batch { renamings })
  cancellations = renamings.map(renaming => Cancellation {
    street: renaming.street,
    name: renaming.name,
    on: merged,
  })

  later = renamings.map(renaming => Renaming { ..renaming, on: Date { ..merged, month: 7 } })
  _ = time_batch("calling off", renamed, Batch { cancellations })
  _ = time_batch("postponing", renamed, Batch { cancellations, renamings: later })
  _ = time_batch("moving and renaming", index, Batch { renamings, moves })
  _ = time_batch("moving late", index, Batch {
    moves: moves.map(move => Move { ..move, on: before_reform }),
  })

  after = time_batch("moving", index, Batch { moves })

  ids = List.filled_by(street_count, n => id_of(n * 7919 % street_count))
  start = Clock.monotonic()
  total = ids.sum(id => {
    address = after.address_of(id, merged) else panic("it has opened")
    address.town.size + address.name.size
  })

  nanoseconds = (Clock.monotonic() - start).micros() * 1000 / street_count
  Console.print("{"address_of".pad_end(22)}{nanoseconds} ns (total {total})")
}

// Returns the index with the batch.
fn time_batch(title: Str, before: Index, batch: Batch) -> Index {
  var index = Index.new(), best = 1h
  for _ in 0..round_count {
    index = copy before
    start = Clock.monotonic()
    index.apply(batch)
    best = min(best, Clock.monotonic() - start)
  }

  growth = (index.size_in_bytes() - before.size_in_bytes()) / 1000
  Console.print("{title.pad_end(22)}{best.ms()} ms, {growth} kB more")
  index
}
