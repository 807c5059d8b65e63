import streetnames { Batch, Index, Move, Refusal }
import ./helpers { address, candidates, date, index_of, meant, move, opening, renaming, taken }

fn opened() -> Batch {
  Batch {
    openings: [
      opening(1, "Church Lane", "1900-01-01", town: "Eastwick"),
      opening(2, "Church Lane", "1900-01-01", town: "Westby"),
      opening(3, "Mill Lane", "1900-01-01", town: "Westby"),
    ],
  }
}

fn two_towns() -> Index { index_of(opened().openings) }

test "a town joins another, and a duplicate name is changed that day" {
  merger = Batch {
    renamings: [renaming(2, "Abbey Lane", "2007-01-01")],
    moves: [move(2, "Eastwick", "2007-01-01"), move(3, "Eastwick", "2007-01-01")],
  }

  var index = two_towns()
  index.apply(merger)
  expect meant(index, "Church Lane", "2006-12-31", town: "Westby") == "2 Abbey Lane, Eastwick"
  expect meant(index, "Church Lane", "2007-01-01", town: "Westby") == "nothing"
  expect meant(index, "Mill Lane", "2006-12-31") == "nothing"
  expect meant(index, "Mill Lane", "2007-01-01") == "3 Mill Lane, Eastwick"
  expect candidates(index, "Church Lane") == ["1 Church Lane, Eastwick: 1900-01-01.."]
  expect candidates(index, "Abbey Lane", town: "Westby").is_empty()

  before = copy index
  index.apply(opened())
  index.apply(merger)
  expect index.street_count() == 3
  claim identical(index, before)
}

test "a merger that leaves a duplicate name is refused, but two streets can trade towns" {
  var index = two_towns()
  merger = Batch { moves: [move(2, "Eastwick", "2007-01-01"), move(3, "Eastwick", "2007-01-01")] }
  expect index.apply(merger) fails refusal and refusal == taken(2, 1, "2007-01-01")
  expect meant(index, "Mill Lane", "2010-01-01", town: "Westby") == "3 Mill Lane, Westby"

  index.apply(Batch { moves: [move(2, "Eastwick", "2007-01-01"), move(1, "Westby", "2007-01-01")] })
  expect candidates(index, "Church Lane", town: "Westby")
    == ["2 Church Lane, Eastwick: 1900-01-01..2007-01-01", "1 Church Lane, Westby: 2007-01-01.."]
}

test "a late move takes the street's later names along, unless one of them is taken" {
  var index = two_towns()
  index.apply(Batch { renamings: [renaming(3, "Station Road", "2010-01-01")] })
  late = Batch { moves: [move(3, "Eastwick", "2007-01-01")] }

  var crowded = copy index
  crowded.apply(Batch { openings: [opening(4, "Station Road", "2020-01-01", town: "Eastwick")] })
  expect crowded.apply(late) fails refusal and refusal == taken(3, 4, "2020-01-01")

  index.apply(late)
  expect candidates(index, "Mill Lane") == ["3 Station Road, Eastwick: 2007-01-01..2010-01-01"]
  expect candidates(index, "Station Road") == ["3 Station Road, Eastwick: 2010-01-01.."]
  expect candidates(index, "Station Road", town: "Westby").is_empty()
}

test "a late renaming lasts through a later move" {
  var index = two_towns()
  index.apply(Batch { moves: [move(3, "Eastwick", "2007-01-01")] })
  index.apply(Batch { renamings: [renaming(3, "Kiln Lane", "1950-01-01")] })
  expect address(index, 3, "1899-12-31") == "nothing"
  expect address(index, 3, "1949-12-31") == "Mill Lane, Westby"
  expect address(index, 3, "1950-01-01") == "Kiln Lane, Westby"
  expect address(index, 3, "2007-01-01") == "Kiln Lane, Eastwick"
  expect address(index, 99, "2007-01-01") == "nothing"
  expect candidates(index, "Mill Lane").is_empty()
}

test "a move that's announced ahead isn't current until its day" {
  var index = two_towns()
  index.apply(Batch { moves: [move(3, "Eastwick", "2030-01-01")] })
  expect meant(index, "Mill Lane", "2000-01-01", town: "Westby") == "3 Mill Lane, Westby"
  expect meant(index, "Mill Lane", "2000-01-01", town: "Westby", now: date("2030-01-01"))
    == "3 Mill Lane, Eastwick"
  expect candidates(index, "Mill Lane") == ["3 Mill Lane, Westby: 2030-01-01.."]
}

test "a move to the same town is kept, changes its spelling and doesn't split a period" {
  var index = two_towns()
  index.apply(Batch { moves: [move(3, " WESTBY ", "2010-01-01")] })
  expect candidates(index, "Mill Lane", town: "Westby") == ["3 Mill Lane, WESTBY: 1900-01-01.."]
  expect candidates(index, "Church Lane", town: "Westby") == ["2 Church Lane, Westby: 1900-01-01.."]

  index.apply(Batch { moves: [move(3, "Eastwick", "2007-01-01")] })
  expect candidates(index, "Mill Lane", town: "Westby")
    == ["3 Mill Lane, WESTBY: 1900-01-01..2007-01-01 2010-01-01.."]
}

test "a move that can't be true is refused, and changes nothing" {
  (moves, expected) = each(contradictions())
  var index = two_towns()
  expect index.apply(Batch { moves }) fails refusal and refusal == expected
  claim identical(index, two_towns())

  // It's the same in the batch that opens the street.
  var fresh = Index.new()
  expect fresh.apply(Batch { ..opened(), moves }) fails early and early == expected
}

fn contradictions() -> List<(List<Move>, Refusal)> {
  [
    (
      [move(3, "Eastwick", "2007-01-01"), move(3, "Northam", "2007-01-01")],
      :two_towns(3, date("2007-01-01")),
    ),
    ([move(3, "Eastwick", "1900-01-01")], :two_towns(3, date("1900-01-01"))),
    ([move(3, "Eastwick", "1899-12-31")], :moved_before_opening(3, date("1899-12-31"))),
    ([move(99, "Eastwick", "2007-01-01")], :unknown_street(99)),
    ([move(3, " ", "2007-01-01")], :blank_name(3)),
  ]
}

expect "{Refusal.two_towns(3, date("2007-01-01"))}"
  == "street 3 would be in two towns on 2007-01-01"

expect "{Refusal.moved_before_opening(3, date("1899-12-31"))}"
  == "street 3 is moved on 1899-12-31, before it opened"

test "a repeated move is skipped, and the first spelling stays" {
  var index = two_towns()
  index.apply(Batch { moves: [move(3, "WESTBY", "1900-01-01")] })
  expect meant(index, "Mill Lane", "2000-01-01", town: "Westby") == "3 Mill Lane, Westby"
  claim identical(index, two_towns())

  index.apply(Batch { moves: [move(3, "NORTHAM", "2007-01-01"), move(3, "Northam", "2007-01-01")] })
  before = copy index
  index.apply(Batch { moves: [move(3, "northam", "2007-01-01")] })
  expect address(index, 3, "2007-01-01") == "Mill Lane, NORTHAM"
  claim identical(index, before)
}

test "a street takes an address that a late move frees in the same batch, but no other" {
  var index = two_towns()
  index.apply(Batch {
    renamings: [
      renaming(3, "Quay", "1950-01-01"),
      renaming(3, "Pier", "1960-01-01"),
      renaming(3, "Quay", "1970-01-01"),
    ],
    moves: [move(3, "Westby", "1990-01-01")],
  })

  quay = opening(4, "Quay", "1940-01-01", town: "Westby")
  late = Batch { openings: [quay], moves: [move(3, "Eastwick", "1945-01-01")] }
  expect index.apply(late) fails refusal and refusal == taken(4, 3, "1990-01-01")

  index.apply(Batch { ..late, renamings: [renaming(4, "Wharf", "1990-01-01")] })
  expect candidates(index, "Quay", town: "Westby")
    == ["4 Wharf, Westby: 1940-01-01..1990-01-01", "3 Quay, Westby: 1990-01-01.."]
}
