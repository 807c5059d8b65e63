// Postpones a million renamings in one batch, and calls off as many as two streets can have.

import streetnames { Batch, Cancellation, Index, Opening, Renaming }
import time { Date }
import ../bench/country { id_of, new_name, old_name, town_of }
import ./checks { ensure, timed }
import ./swaps { every_date, swap_daily }

fn main() {
  timed("every street's renaming postponed", () => postpone_all())
  timed("the most cancellations", () => most_cancellations())
}

fn postpone_all() {
  count = 1_000_000
  planned = Date { year: 2028, month: 1, day: 1 }
  postponed = Date { year: 2029, month: 7, day: 1 }
  var index = Index.new()
  index.apply(country.openings(0, count))
  index.apply(country.renamings(0, count))

  renamings = List.filled_by(count, street => Renaming {
    street: id_of(street),
    name: "New {old_name(street)}",
    on: planned,
  })

  index.apply(Batch { renamings })
  postponement = Batch {
    cancellations: renamings.map(renaming => Cancellation {
      street: renaming.street,
      name: renaming.name,
      on: planned,
    }),
    renamings: renamings.map(renaming => Renaming { ..renaming, on: postponed }),
  }

  timed("  its batch", () => ensure(index.apply(postponement).is_empty(), "none is skipped"))
  timed("  sent again", () => {
    ensure(index.apply(postponement) == postponement.cancellations, "all are skipped, in order")
  })

  for street, Renaming { street: id, name, .. } in renamings {
    town = town_of(street)
    kept = index.resolve(town, new_name(street), on: planned, today: planned)
    ensure(kept?.id == id and kept?.current_name == new_name(street), "it keeps its name")
    ensure(index.resolve(town, name, planned, planned) is none, "the new name has to wait")
    ensure(index.resolve(town, name, postponed, planned)?.id == id, "the new name comes later")
    ensure(index.address_of(id, planned)?.name == new_name(street), "its id agrees")
  }
}

// Two streets swap names on every day from year 0 to 9999, and one batch calls it all off.
fn most_cancellations() {
  names = ["King Street", "Queen Street"]
  dates = every_date()
  var index = Index.new()
  index.apply(Batch {
    openings: List.filled_by(2, id => Opening { street: u64(id), town: "Ely", name: names[id] }),
  })

  var cancellations = List<Cancellation>()
  swap_daily(edit index, dates, (edit batch, swap) => {
    batch.renamings.push(Renaming { street: swap.street, name: names[swap.of], on: swap.on })
    cancellations.push(Cancellation { street: swap.street, name: names[swap.of], on: swap.on })
  })

  timed(
    "  its batch",
    () => ensure(index.apply(Batch { cancellations }).is_empty(), "none is skipped"),
  )

  for id, name in names {
    for date in dates {
      ensure(index.resolve("Ely", name, date, date)?.id == u64(id), "the name never moved")
      ensure(index.address_of(u64(id), date)?.name == name, "its id agrees")
    }

    ensure(index.candidates("Ely", name, dates[0]).size == 1, "only one street has had it")
  }
}
