// The limits that README.md warns of, and the ways round them that it gives.

import streetnames { Batch }
import ./helpers { address, cancellation, date, index_of, meant, move, opening, renaming, taken }

test "a duplicate name can't outlast a merger" {
  var index = index_of([opening(1, "High Street"), opening(2, "High Street", town: "Westby")])
  merger = Batch {
    moves: [move(2, "Eastwick", "2007-01-01")],
    renamings: [renaming(2, "Abbey Lane", "2007-06-01")],
  }

  expect index.apply(merger) fails refusal and refusal == taken(2, 1, "2007-01-01")

  meanwhile = move(2, "Eastwick (Westby)", "2007-01-01")
  index.apply(Batch { ..merger, moves: [meanwhile, move(2, "Eastwick", "2007-06-01")] })
  expect address(index, 2, "2007-05-31") == "High Street, Eastwick (Westby)"
  expect address(index, 2, "2007-06-01") == "Abbey Lane, Eastwick"
}

test "a planned street can't be given another name before it opens" {
  var index = index_of([opening(1, "Mill Lane", "2030-01-01")])
  sooner = Batch { renamings: [renaming(1, "Quay", "2029-12-31")] }
  expect index.apply(sooner) fails :renamed_before_opening(1, _)

  replacement = Batch {
    renamings: [renaming(1, "Quay", "2030-01-01")],
    cancellations: [cancellation(1, "Mill Lane", "2030-01-01")].first_items(each(0, 1)),
  }

  expect index.apply(replacement) fails refusal and refusal == :two_names(1, date("2030-01-01"))

  index.apply(Batch { renamings: [renaming(1, "Quay", "2030-01-02")] })
  expect address(index, 1, "2030-01-01") == "Mill Lane, Eastwick"
}

test "a move can't be called off, and moving back takes a day" {
  var index = index_of([opening(1, "Mill Lane")])
  index.apply(Batch { moves: [move(1, "Westby", "2028-01-01")] })
  calling_off = Batch {
    cancellations: [cancellation(1, each("Mill Lane", "Westby"), "2028-01-01")],
  }

  expect index.apply(calling_off) == calling_off.cancellations
  expect index.apply(Batch { moves: [move(1, "Eastwick", "2028-01-01")] }) fails :two_towns(1, _)

  index.apply(Batch { moves: [move(1, "Eastwick", "2028-01-02")] })
  expect address(index, 1, "2028-01-01") == "Mill Lane, Westby"
}

test "a demolished street keeps its name until it's given another" {
  var index = index_of([opening(1, "Mill Lane")])
  reuse = Batch { openings: [opening(2, "Mill Lane", "2020-01-01")] }
  expect index.apply(reuse) fails refusal and refusal == taken(2, 1, "2020-01-01")
  expect index.apply(Batch { ..reuse, renamings: [renaming(1, "Gone", "2010-01-01")] }) succeeds
}

test "two towns of one name are one town" {
  index = index_of([opening(1, "Quay", town: "Άρτα"), opening(2, "Pier", town: "Αρτά")])
  expect meant(index, "Pier", "2000-01-01", town: "Άρτα") == "2 Pier, Αρτά"
}
