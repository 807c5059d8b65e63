// Tests that need the index's private parts. The others are in tests/.

fn opening(street: StreetId, town: Str) -> Opening { Opening { street, town, name: "Quay" } }

fn renaming(street: StreetId, year: Int) -> Renaming {
  Renaming { street, name: "Pier {street} of {year}", on: Date { year, month: 1, day: 1 } }
}

test "each opening and renaming counts once toward the limit" {
  known = Batch {
    openings: [opening(1, "Eastwick"), opening(2, "Westwick")],
    renamings: [renaming(1, 1990), renaming(1, 2000)],
  }

  var index = Index.new()
  index.apply(known)
  index.apply(known)
  index.apply(Batch { renamings: [renaming(1, 1980), renaming(2, 1980)] })
  expect index.streets.record_count == 6

  two_more = Batch { openings: [opening(3, "Northwick")], renamings: [renaming(2, 2010)] }
  expect index.check(two_more, limit: 8) succeeds
  expect index.check(two_more, limit: 7) fails :full
  expect index.check(Batch {}, limit: 6) succeeds
}

test "each move counts once toward the limit" {
  moves = [1990, 2000].map(year => Move {
    street: 1,
    town: "Eastwick",
    on: Date { year, month: 1, day: 1 },
  })

  known = Batch { openings: [opening(1, "Westwick")], renamings: [renaming(1, 2000)], moves }
  var index = Index.new()
  index.apply(known)
  index.apply(known)

  // This takes the later name along, and is still one record.
  index.apply(Batch { renamings: [renaming(1, 2020)] })
  late = Batch { moves: [Move { ..moves[0], on: Date { year: 2010, month: 1, day: 1 } }] }
  expect index.check(late, limit: 6) succeeds
  expect index.check(late, limit: 5) fails :full
  index.apply(late)
  expect index.streets.record_count == 6
}

test "a cancellation counts as one in its batch, and its renaming goes on counting" {
  var index = Index.new()
  index.apply(Batch { openings: [opening(1, "Eastwick")], renamings: [renaming(1, 2000)] })

  // The first of these finds no renaming.
  cancellations = [1990, 2000].map(year => {
    Renaming { street, name, on } = renaming(1, year)
    Cancellation { street, name, on }
  })

  expect index.check(Batch { cancellations }, limit: 4) succeeds
  expect index.check(Batch { cancellations }, limit: 3) fails :full
  index.apply(Batch { cancellations })
  expect index.streets.record_count == 2
}

// Between them, these are stored in each way that a name can be, and some match each other.
const town_pieces = [
  "",
  "a",
  "A",
  "ß",
  "ss",
  "Ł",
  "ł",
  "é",
  "e\u{301}",
  "\u{212a}",
  "中",
  " ",
  "\t",
  "\u{feff}",
  "ı",
  "I",
  "ά",
  "Α",
]

type TownPiece = Int where 0 <= it < 18
type TownName = (TownPiece, u8, TownPiece)

test "new towns get the keys that their batch gave them" (batches: List<List<TownName>>) {
  var index = Index.new(), street: StreetId = 0
  for names in batches {
    var batch = Batch {}
    for (first, size, last) in names {
      town = "{town_pieces[first]}{"x".repeat(size % 70 + 1)}{town_pieces[last]}"
      street += 1
      batch.openings.push(Opening { street, town, name: "Street {street}" })
    }

    plan = index.check(batch)
    index.apply(batch)
    for step in plan.steps {
      expect index.towns.find(batch.openings[Int(step.id - batch.openings[0].street)].town)
        == step.town
    }
  }
}

// README.md promises these numbers, and the claim about the limit holds for any.
expect max_towns == 1_048_576 and max_records == 1_073_741_824
