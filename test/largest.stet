// Runs a country of a million streets, the most towns that an index holds, and the longest
// histories that dates allow.

import streetnames { Batch, Index, Move, Opening, Renaming }
import ../bench/country { before_reform, id_of, new_name, old_name, reform, town_of }
import ./checks { ensure, refusal_of, timed }
import ./swaps { every_date, swap_daily }

fn main() {
  timed("a million streets", () => million_streets())
  timed("the most towns", () => most_towns())
  timed("the longest histories", () => longest_histories())
}

fn million_streets() {
  count = 1_000_000
  var index = Index.new()
  index.apply(country.openings(0, count))
  index.apply(country.renamings(0, count))
  ensure(index.size_in_bytes() < 55 * count, "a street takes under 55 bytes")

  for street in 0..count {
    town = town_of(street)
    then = index.resolve(town, old_name(street), on: before_reform, today: reform)
    ensure(then?.id == id_of(street), "the old name leads to the street")
    ensure(then?.current_name == new_name(street), "the street has its new name")

    now = index.resolve(town, new_name(street), on: reform, today: reform)
    ensure(now?.id == id_of(street), "the new name leads to the street")

    was_swapped = street % country.streets_per_town < 2
    candidates = index.candidates(town, old_name(street), reform)
    ensure(candidates.size == 1 + Int(was_swapped), "only a swapped name has two candidates")
  }
}

fn most_towns() {
  count = 1_048_576
  var index = Index.new()
  index.apply(Batch { openings: List.filled_by(count, town => high_street(town)) })

  refusal = refusal_of(edit index, Batch { openings: [high_street(count)] })
  ensure(refusal == :full and index.street_count() == count, "one more town is refused")
  index.apply(Batch { openings: [Opening { ..high_street(count), town: "0", name: "Quay" }] })

  for (town, is_new) in [("{count}", true), ("1", false)] {
    move = Move { street: u64(count), town, on: reform }
    is_full = refusal_of(edit index, Batch { moves: [move] }) == :full
    ensure(is_full == is_new, "a move's new town counts too")
  }

  for town in 0..count {
    found = index.resolve("{town}", "High Street", on: reform, today: reform)
    ensure(found?.id == u64(town), "each town has its own High Street")
  }
}

fn high_street(town: Size) -> Opening {
  Opening { street: u64(town), town: "{town}", name: "High Street" }
}

// Two streets swap names on every day from year 0 to 9999.
fn longest_histories() {
  names = ["Quay", "Pier"]
  dates = every_date()
  var index = Index.new()
  index.apply(Batch {
    openings: List.filled_by(2, id => Opening {
      street: u64(id),
      town: "Eastwick",
      name: names[id],
    }),
  })

  swap_daily(edit index, dates, (edit batch, swap) => {
    batch.renamings.push(Renaming { street: swap.street, name: names[swap.of], on: swap.on })
  })

  for day, date in dates {
    found = index.resolve("Eastwick", "Quay", on: date, today: date)
    ensure(
      found?.id == u64((day + 1) % 2) and found?.current_name == "Quay",
      "each day has its street",
    )
  }

  periods = index.candidates("Eastwick", "Quay", reform).map(candidate => candidate.periods.size)
  ensure(periods.size == 2 and periods.sum() == dates.size + 1, "no period is lost")
}
