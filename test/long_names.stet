// Runs names and towns of several megabytes.

import streetnames { Batch, Index, Move, Opening }
import unicode
import ../bench/country { reform }
import ./checks { ensure, timed }

fn main() { timed("very long names", () => long_names()) }

// Each pair is two spellings of one name. Some are a run of marks on one letter.
fn long_names() {
  count = 500_000
  pairs = [
    ("King's-Road ".repeat(count), "\u{feff}KING\u{2019}S\u{2013}ROAD\u{a0} ".repeat(count)),
    ("Οδός Μαΐου".repeat(count), "ΟΔΟΣ ΜΑΪΟΥ".repeat(count)),
    ("Işık".repeat(count), "I\u{307}ŞİK".repeat(count)),
    ("Mill Lane", "Mill{" \u{200b}".repeat(count)}Lane"),
    ("α{"\u{323}".repeat(count)}", "Α{"\u{301}\u{323}".repeat(count)}"),
    ("i{"\u{323}".repeat(count)}", "I{"\u{307}\u{323}".repeat(count)}"),
  ]

  for (first, second) in pairs {
    for (stored, typed) in [(first, second), (second, first)] {
      var index = Index.new()
      index.apply(Batch { openings: [Opening { street: 1, town: stored, name: stored }] })
      found = index.resolve(typed, typed, on: reform, today: reform)
      ensure(found?.id == 1, "another spelling leads to the street")
      ensure(index.candidates(typed, typed, reform).size == 1, "it has one candidate")
      ensure(index.candidates(typed, "{typed}s", reform).is_empty(), "its last letter counts")

      index.apply(Batch { moves: [Move { street: 1, town: typed, on: reform }] })
      ensure(index.address_of(1, reform)?.town == unicode.trim(typed), "a move respells the town")
    }
  }
}
