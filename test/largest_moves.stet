// Moves a million streets in one batch, and two streets as often as dates allow.

import streetnames { Batch, Index, Move, Opening, Renaming }
import time { Date }
import ../bench/country { before_reform, id_of, new_name, old_name, reform, town_of }
import ./checks { ensure, timed }
import ./swaps { every_date, swap_daily }

fn main() {
  timed("every town renamed", () => rename_towns())
  timed("the most moves", () => most_moves())
}

// The moves come late, so they take the new names along.
fn rename_towns() {
  count = 1_000_000
  var index = Index.new()
  index.apply(country.openings(0, count))
  index.apply(country.renamings(0, count))

  earlier = Date { ..before_reform, year: 1990 }
  moves = List.filled_by(count, street => Move {
    street: id_of(street),
    town: "New {town_of(street)}",
    on: before_reform,
  })

  index.apply(Batch { moves })

  for street, move in moves {
    then = index.resolve(town_of(street), old_name(street), on: earlier, today: reform)
    ensure(then?.id == move.street and then?.current_town == move.town, "it's in its new town")

    stale = index.resolve(town_of(street), new_name(street), on: reform, today: reform)
    now = index.resolve(move.town, new_name(street), on: reform, today: reform)
    ensure(stale is none and now?.id == move.street, "only the new town has the new name")

    address = index.address_of(move.street, before_reform)
    ensure(address?.town == move.town and address?.name == old_name(street), "its id agrees")
  }
}

// Two streets of one name trade towns on every day from year 0 to 9999.
fn most_moves() {
  towns = ["Eastwick", "Westby"]
  dates = every_date()
  var index = Index.new()
  index.apply(Batch {
    openings: List.filled_by(2, id => Opening { street: u64(id), town: towns[id], name: "Quay" }),
  })

  swap_daily(edit index, dates, (edit batch, swap) => {
    batch.moves.push(Move { street: swap.street, town: towns[swap.of], on: swap.on })
  })

  // These come late, so they last through every move.
  renamings = List.filled_by(2, id => Renaming { street: u64(id), name: "Pier", on: dates[0] })
  index.apply(Batch { renamings })

  for day, date in dates {
    id = u64((day + 1) % 2)
    ensure(index.resolve("Eastwick", "Pier", date, date)?.id == id, "each day has its street")
    ensure(index.resolve("Eastwick", "Quay", date, date) is none, "the old name is gone")
    ensure(index.address_of(id, date)?.town == "Eastwick", "its id agrees")
  }
}
