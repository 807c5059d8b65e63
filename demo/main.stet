// How a public services app might answer the addresses that people copy from old documents.

import streetnames { Batch, Index, Move, Opening, Period, Renaming }
import time { Date }

const town = "Eastwick"

// An app would use the local date.
const today = Date { year: 2027, month: 1, day: 8 }

fn main() {
  var index = Index.new()
  index.apply(Batch {
    openings: [
      Opening { street: 101, town, name: "Mill Lane" },
      Opening { street: 102, town, name: "King Street" },
      Opening { street: 103, town, name: "Queen Street" },
      Opening { street: 104, town, name: "Mill Lane", on: new_year(2005) },
    ],
    renamings: [Renaming { street: 101, name: "Station Road", on: new_year(1980) }],
  })

  // The two halves of a swap go in one batch.
  index.apply(Batch {
    renamings: [
      Renaming { street: 102, name: "Queen Street", on: new_year(1998) },
      Renaming { street: 103, name: "King Street", on: new_year(1998) },
    ],
  })

  // Street 104 still has this name, so the batch is refused.
  mistake = Renaming { street: 102, name: "Mill Lane", on: new_year(2020) }
  index.apply(Batch { renamings: [mistake] }) catch refusal { Console.print("Refused: {refusal}") }

  look_up(index, "mill lane", printed: new_year(1975))
  look_up(index, "King Street", printed: new_year(1990))
  look_up(index, "Mill Lane", printed: none)
  look_up(index, "Station Road", printed: new_year(1975))
  look_up(index, "Abbey Road", printed: none)
  merge(edit index)
}

// Westby joins Eastwick, which has a King Street already, so its own is renamed that day.
fn merge(edit index: Index) {
  index.apply(Batch { openings: [Opening { street: 201, town: "Westby", name: "King Street" }] })
  index.apply(Batch {
    renamings: [Renaming { street: 201, name: "Abbey Road", on: new_year(2007) }],
    moves: [Move { street: 201, town, on: new_year(2007) }],
  })

  // An app that kept the id can get the address for any date.
  for date in [new_year(2000), today] {
    address = index.address_of(201, on: date) else continue
    Console.print("Street 201, on {date}: {address.name}, {address.town}")
  }
}

fn look_up(index: Index, name: Str, printed: Date?) {
  Console.print(if printed is some(date) { "{name}, on {date}:" } else { "{name}, with no date:" })
  if printed is some(date) and index.resolve(town, name, on: date, today: today) is some(street) {
    Console.print("  street {street.id}, now {street.current_name}")
    return
  }

  // A document can be out of date even when it's printed, so let the person choose.
  candidates = index.candidates(town, name, today)
  if candidates.is_empty() { Console.print("  no street has had that name") }
  for candidate in candidates {
    when = candidate.periods.map(period => describe(period)).join(" and ")
    Console.print("  perhaps street {candidate.id}, now {candidate.current_name} ({when})")
  }
}

fn describe(period: Period) -> Text {
  match (period.since, period.until) {
    (some(since), some(until)) => "from {since} until {until}"
    (some(since), none) => "since {since}"
    (none, some(until)) => "until {until}"
    (none, none) => "always"
  }
}

fn new_year(year: time.Year) -> Date { Date { year, month: 1, day: 1 } }
