// Runs names and towns of several megabytes.

import streetnames { Batch, Cancellation, Index, Move, Opening, Renaming }
import unicode
import ../bench/country { reform }
import ./checks { ensure, refusal_of, timed }

fn main() {
  timed("very long names", () => long_names())
  timed("very long names in cancellations", () => long_cancellations())
}

// Each pair is two spellings of one name. Some are a run of marks on one letter.
fn long_names() {
  count = 500_000
  pairs = [
    ("King's-Road ".repeat(count), "\u{feff}KING\u{2019}S\u{2013}ROAD\u{a0} ".repeat(count)),
    ("Οδός Μαΐου".repeat(count), "ΟΔΟΣ ΜΑΪΟΥ".repeat(count)),
    ("Işık".repeat(count), "I\u{307}ŞİK".repeat(count)),
    ("Mill Lane", "Mill{" \u{200b}".repeat(count)}Lane"),
    ("Mill Lane", "Mi{"\u{202a}\u{61c}\u{2069}".repeat(count)}ll Lane"),
    ("α{"\u{323}".repeat(count)}", "Α{"\u{301}\u{323}".repeat(count)}"),
    ("i{"\u{323}".repeat(count)}", "I{"\u{307}\u{323}".repeat(count)}"),
  ]

  for (first, second) in pairs {
    for (stored, typed) in [(first, second), (second, first)] {
      var index = Index.new()
      index.apply(Batch { openings: [Opening { street: 1, town: stored, name: stored }] })
      found = index.resolve(typed, typed, on: reform, today: reform)
      ensure(found?.id == 1, "another spelling leads to the street")
      ensure(index.candidates(typed, typed, reform).size == 1, "it has one candidate")
      ensure(index.candidates(typed, "{typed}s", reform).is_empty(), "its last letter counts")

      index.apply(Batch { moves: [Move { street: 1, town: typed, on: reform }] })
      ensure(index.address_of(1, reform)?.town == unicode.trim(typed), "a move respells the town")
    }
  }
}

// Only the last character keeps the name from being blank, or tells it from the other.
fn long_cancellations() {
  blank = "\u{3164} \u{202a}\u{e0100}".repeat(500_000)
  renaming = Renaming { street: 1, name: "{blank}a", on: reform }
  right = Cancellation { street: 1, name: renaming.name, on: reform }
  wrong = Cancellation { ..right, name: "{blank}A" }
  var index = Index.new()
  index.apply(Batch {
    openings: [Opening { street: 1, town: "Ely", name: "Quay" }],
    renamings: [renaming],
  })

  unnamed = Batch { cancellations: [Cancellation { ..right, name: blank }] }
  ensure(refusal_of(edit index, unnamed) == :blank_name(1), "a long name can be blank")
  both = Batch { renamings: [renaming], cancellations: [right] }
  refusal = refusal_of(edit index, both)
  ensure(refusal == :renamed_and_cancelled(1, reform), "a batch can't have both")

  ensure(index.apply(Batch { cancellations: [wrong, right] }) == [wrong], "its last letter counts")
  ensure(index.address_of(1, reform)?.name == "Quay", "the renaming is called off")
}
