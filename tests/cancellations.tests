import streetnames { Batch, Cancellation, Index, Refusal }
import ./helpers {
  address, cancellation, candidates, date, index_of, meant, move, opening, renaming, taken,
}

fn announcement() -> Batch {
  Batch { renamings: [renaming(1, "Station Road", "2028-01-01")] }
}

fn calling_off() -> Batch {
  Batch { cancellations: [cancellation(1, "Station Road", "2028-01-01")] }
}

fn announced() -> Index {
  var index =
    index_of([opening(1, "Mill Lane", "1900-01-01"), opening(2, "Church Lane", "1900-01-01")])
  index.apply(announcement())
  index
}

// The second time has to skip every cancellation, and take no more room.
fn send(edit index: Index, batch: Batch, twice: Bool, skipped: List<Cancellation> = []) {
  expect index.apply(batch) == skipped
  if not twice { return }
  size = index.size_in_bytes()
  expect index.apply(batch) == batch.cancellations
  expect index.size_in_bytes() == size
}

test "a renaming is called off, and counts as new if it's sent again" {
  var index = announced()
  send(edit index, calling_off(), twice: each(false, true))
  expect candidates(index, "Mill Lane") == ["1 Mill Lane, Eastwick: 1900-01-01.."]
  expect meant(index, "Mill Lane", "2030-01-01") == "1 Mill Lane, Eastwick"
  expect meant(index, "Mill Lane", "2030-01-01", now: date("2030-01-01")) == "1 Mill Lane, Eastwick"
  expect candidates(index, "Station Road").is_empty()
  expect address(index, 1, "2028-01-01") == "Mill Lane, Eastwick"

  index.apply(announcement())
  expect meant(index, "Station Road", "2028-01-01") == "1 Mill Lane, Eastwick"
  expect meant(index, "Mill Lane", "2028-01-01") == "nothing"
}

test "an old cancellation leaves a later renaming of its day alone" {
  var index = announced()
  expect index.apply(calling_off()).is_empty()
  expect index.apply(Batch { renamings: [renaming(1, "Station Way", "2028-01-01")] }).is_empty()
  expect index.apply(calling_off()) == calling_off().cancellations
  expect address(index, 1, "2028-01-01") == "Station Way, Eastwick"
  expect candidates(index, "Station Road").is_empty()
}

test "a renaming is postponed" {
  var index = announced()
  later = renaming(1, "Station Road", "2029-07-01")
  send(edit index, Batch { ..calling_off(), renamings: [later] }, twice: each(false, true))
  expect candidates(index, "Mill Lane") == ["1 Mill Lane, Eastwick: 1900-01-01..2029-07-01"]
  expect candidates(index, "Station Road") == ["1 Mill Lane, Eastwick: 2029-07-01.."]
  expect address(index, 1, "2028-01-01") == "Mill Lane, Eastwick"
  expect address(index, 1, "2029-07-01") == "Station Road, Eastwick"
}

test "a renaming is brought forward" {
  var index = announced()
  sooner = renaming(1, "Station Way", "2027-07-01")
  send(edit index, Batch { ..calling_off(), renamings: [sooner] }, twice: each(false, true))
  expect candidates(index, "Mill Lane") == ["1 Mill Lane, Eastwick: 1900-01-01..2027-07-01"]
  expect candidates(index, "Station Way") == ["1 Mill Lane, Eastwick: 2027-07-01.."]
  expect candidates(index, "Station Road").is_empty()
}

test "a renaming is replaced on its day, but only with a cancellation, and by one name" {
  var index = announced()
  corrected = renaming(1, "Station Way", "2028-01-01")
  two_names = Refusal.two_names(1, date("2028-01-01"))
  expect index.apply(Batch { renamings: [corrected] }) fails refusal and refusal == two_names

  both = [corrected, renaming(1, "Station Street", "2028-01-01")].list()
  expect index.apply(Batch { ..calling_off(), renamings: each(both, both.reversed()) }) fails second
    and second == two_names

  send(edit index, Batch { ..calling_off(), renamings: [corrected] }, twice: each(false, true))
  expect address(index, 1, "2028-01-01") == "Station Way, Eastwick"
  expect candidates(index, "Station Road").is_empty()
}

test "a cancellation has to spell the name as its renaming did, apart from spaces at its ends" {
  var index = announced()
  respelling = Batch {
    cancellations: [cancellation(1, " Station Road ", "2028-01-01")],
    renamings: [renaming(1, "STATION ROAD", "2028-01-01")],
  }

  send(edit index, respelling, twice: each(false, true))
  expect address(index, 1, "2028-01-01") == "STATION ROAD, Eastwick"

  replacement = Batch { ..calling_off(), renamings: [renaming(1, "Station Way", "2028-01-01")] }
  expect index.apply(replacement) fails refusal and refusal == :two_names(1, date("2028-01-01"))
}

test "a cancellation with a blank name is refused" {
  var index = announced()
  cancellations =
    calling_off().cancellations + [cancellation(2, each("", "\u{200b}"), "2028-01-01")]
  expect index.apply(Batch { cancellations }) fails :blank_name(2)
  expect address(index, 1, "2028-01-01") == "Station Road, Eastwick"
}

test "nothing is remembered of a cancellation, so it calls off the same name announced again" {
  var index = announced()
  for batch in [calling_off(), announcement(), calling_off()] { index.apply(batch) }
  expect address(index, 1, "2028-01-01") == "Mill Lane, Eastwick"
}

test "a past renaming is called off, and the street's others stay" {
  var index = announced()
  index.apply(Batch {
    renamings: [renaming(1, "Kiln Lane", "1950-01-01"), renaming(1, "Forge Lane", "1980-01-01")],
  })

  index.apply(Batch { cancellations: [cancellation(1, "Forge Lane", "1980-01-01")] })
  expect candidates(index, "Kiln Lane") == ["1 Kiln Lane, Eastwick: 1950-01-01..2028-01-01"]
  expect candidates(index, "Forge Lane").is_empty()
  expect address(index, 1, "2028-01-01") == "Station Road, Eastwick"

  // A later record reaches past the day that was called off.
  index.apply(Batch { renamings: [renaming(1, "Quay", "1960-01-01")] })
  expect candidates(index, "Kiln Lane") == ["1 Quay, Eastwick: 1950-01-01..1960-01-01"]
  expect candidates(index, "Quay") == ["1 Quay, Eastwick: 1960-01-01..2028-01-01"]
}

test "a move on the same day stays" {
  var index = announced()
  index.apply(Batch { moves: [move(1, "Westby", "2028-01-01")] })
  index.apply(calling_off())
  expect candidates(index, "Mill Lane") == ["1 Mill Lane, Eastwick: 1900-01-01..2028-01-01"]
  expect candidates(index, "Mill Lane", town: "Westby") == ["1 Mill Lane, Eastwick: 2028-01-01.."]
  expect candidates(index, "Station Road", town: each("Eastwick", "Westby")).is_empty()
}

test "a name that was entered for the wrong street goes to the right one" {
  var index = announced()
  right = renaming(2, "Station Road", "2028-01-01")
  send(edit index, Batch { ..calling_off(), renamings: [right] }, twice: each(false, true))
  expect candidates(index, "Station Road") == ["2 Church Lane, Eastwick: 2028-01-01.."]
}

test "the cancellations that were skipped are reported, in the order listed" {
  var index = announced()
  expect index.apply(Batch { moves: [move(2, "Westby", "2028-01-01")] }).is_empty()
  cancellations: List<Cancellation> = [
    cancellation(1, "Station Road", "2028-01-02"),
    cancellation(1, "Station Road", "2028-01-01"),
    cancellation(2, "Church Lane", "2028-01-01"),
    cancellation(1, "Mill Lane", "1900-01-01"),
    cancellation(1, "station road", "2028-01-01"),
    cancellation(1, "Station Road", "2028-01-01"),
  ]

  expect index.apply(Batch { cancellations }) == [0, 2, 3, 4].map(at => cancellations[at])
  expect address(index, 1, "2028-01-01") == "Mill Lane, Eastwick"
  expect address(index, 2, "2028-01-01") == "Church Lane, Westby"
}

test "a cancellation that finds no renaming is skipped, but its street has to be known" {
  var index = announced()
  index.apply(Batch {
    cancellations: [
      cancellation(1, "Station Road", "2028-01-02"),
      cancellation(1, "Mill Lane", "1900-01-01"),
      cancellation(1, "Mill Lane", "1899-12-31"),
      cancellation(2, "Church Lane", "2028-01-01"),
    ],
  })

  claim identical(index, announced())

  unknown = Batch {
    cancellations: [
      cancellation(1, "Station Road", "2028-01-01"),
      cancellation(99, "Quay", "2028-01-01"),
    ],
  }

  expect index.apply(unknown) fails :unknown_street(99)
  expect meant(index, "Station Road", "2028-01-01") == "1 Mill Lane, Eastwick"
}

expect "{Refusal.unknown_street(99)}"
  == "street 99 has a renaming, move or cancellation, but no opening"

const renamed_and_cancelled = Refusal.renamed_and_cancelled(1, date("2028-01-01"))

expect "{renamed_and_cancelled}"
  == "one batch both renames street 1 on 2028-01-01 and calls that off"

test "joining a renaming's batch with the one that calls it off doesn't keep the renaming" {
  var index = index_of([opening(1, "Mill Lane", "1900-01-01")])
  postponed = [renaming(1, "Station Road", "2029-07-01")].first_items(each(0, 1))
  joined = Batch { ..calling_off(), renamings: announcement().renamings + postponed }
  expect index.apply(joined) fails refusal and refusal == renamed_and_cancelled
  expect address(index, 1, "2028-01-01") == "Mill Lane, Eastwick"
  expect candidates(index, "Station Road").is_empty()
}

test "a batch that calls off its own renaming is refused, whatever the index holds" {
  var index = each(
    announced(),
    Index.new(),
    index_of([opening(1, "Mill Lane", "2030-01-01")]),
    index_of([opening(1, "Station Road", "2028-01-01")]),
    index_of([opening(1, "Mill Lane"), opening(2, "Station Road")]),
    index_of([opening(1, "Mill Lane")], [renaming(1, "Station Way", "2028-01-01")]),
  )

  before = copy index
  both = Batch { ..calling_off(), renamings: [renaming(1, "Station Road ", "2028-01-01")] }
  expect index.apply(both) fails refusal and refusal == renamed_and_cancelled
  claim identical(index, before)
}

test "a batch's own renaming stays if a cancellation spells it another way" {
  var index = announced()
  batch = Batch {
    openings: [opening(3, "Quay")],
    renamings: [renaming(3, "Pier", "2028-01-01"), renaming(2, "Abbey Lane", "2028-01-01")],
    cancellations: [
      cancellation(3, "PIER", "2028-01-01"),
      cancellation(2, "Abbey  Lane", "2028-01-01"),
    ],
  }

  send(edit index, batch, twice: each(false, true), skipped: batch.cancellations)
  expect address(index, 3, "2028-01-01") == "Pier, Eastwick"
  expect address(index, 2, "2028-01-01") == "Abbey Lane, Eastwick"
}

test "the street keeps its name as it was spelled the day before" {
  var index = announced()
  index.apply(Batch { renamings: [renaming(1, "MILL LANE", "1950-01-01")] })
  index.apply(calling_off())
  expect meant(index, "mill lane", "2030-01-01", now: date("2030-01-01")) == "1 MILL LANE, Eastwick"
  expect candidates(index, "Mill Lane") == ["1 MILL LANE, Eastwick: 1900-01-01.."]
}

test "a street can't keep a name that another has taken, unless that's called off too" {
  var index = announced()
  index.apply(Batch { renamings: [renaming(2, "Mill Lane", "2029-01-01")] })
  before = copy index
  expect index.apply(calling_off()) fails refusal and refusal == taken(1, 2, "2029-01-01")
  claim identical(index, before)

  index.apply(Batch {
    cancellations: [
      cancellation(1, "Station Road", "2028-01-01"),
      cancellation(2, "Mill Lane", "2029-01-01"),
    ],
  })

  expect candidates(index, "Mill Lane") == ["1 Mill Lane, Eastwick: 1900-01-01.."]
  expect candidates(index, "Church Lane") == ["2 Church Lane, Eastwick: 1900-01-01.."]
}

test "correcting a renaming again and again takes no room, however many the street has" {
  var index = announced()
  count = each(8, 64)
  index.apply(Batch {
    renamings: List.filled_by(count, n => renaming(1, "Station Road", "{1901 + n}-01-01")),
  })

  correct = [("Station Road", "Station Way"), ("Station Way", "Station Road")].map(
    ((wrong, right)) => Batch {
      cancellations: [cancellation(1, wrong, "2028-01-01")],
      renamings: [renaming(1, right, "2028-01-01")],
    }
  )

  for batch in correct { index.apply(batch) }
  size = index.size_in_bytes()
  for round in 0..20 { index.apply(correct[round % 2]) }
  expect index.size_in_bytes() == size
  expect address(index, 1, "2028-01-01") == "Station Road, Eastwick"
}

test "a street is moved on the day that its renaming is called off" {
  var index = announced()
  expect index.apply(Batch { ..calling_off(), moves: [move(1, "Westby", "2028-01-01")] }).is_empty()
  expect candidates(index, "Mill Lane") == ["1 Mill Lane, Eastwick: 1900-01-01..2028-01-01"]
  expect candidates(index, "Mill Lane", town: "Westby") == ["1 Mill Lane, Eastwick: 2028-01-01.."]
  expect candidates(index, "Station Road", town: each("Eastwick", "Westby")).is_empty()
}

test "the name that a street keeps lasts through its later move" {
  var index = announced()
  expect index.apply(Batch { moves: [move(1, "Westby", "2030-01-01")] }).is_empty()
  expect index.apply(calling_off()).is_empty()
  expect candidates(index, "Mill Lane") == ["1 Mill Lane, Eastwick: 1900-01-01..2030-01-01"]
  expect candidates(index, "Mill Lane", town: "Westby") == ["1 Mill Lane, Eastwick: 2030-01-01.."]
  expect candidates(index, "Station Road", town: each("Eastwick", "Westby")).is_empty()
}

test "a name from the same batch is kept through two cancellations in a row" {
  var index = announced()
  expect index.apply(Batch { renamings: [renaming(1, "Quay", "2030-01-01")] }).is_empty()
  batch = Batch {
    cancellations: [
      cancellation(1, "Quay", "2030-01-01"),
      cancellation(1, "Station Road", "2028-01-01"),
    ],
    renamings: [renaming(1, "CHURCH LANE", "2027-07-01"), renaming(2, "Pier", "2027-07-01")],
  }

  expect index.apply(batch).is_empty()
  expect address(index, 1, each("2028-01-01", "2030-01-01")) == "CHURCH LANE, Eastwick"
  expect candidates(index, "Church Lane")
    == ["2 Church Lane, Eastwick: 1900-01-01..2027-07-01", "1 Mill Lane, Eastwick: 2027-07-01.."]
  expect candidates(index, each("Station Road", "Quay")).is_empty()
}

test "a street can't keep a name that's taken in the town that it will move to" {
  var index = announced()
  crowding = Batch {
    openings: [opening(3, "Mill Lane", "1900-01-01", town: "Westby")],
    moves: [move(1, "Westby", "2030-01-01")],
  }

  expect index.apply(crowding).is_empty()
  expect index.apply(calling_off()) fails refusal and refusal == taken(1, 3, "2030-01-01")
  expect address(index, 1, "2030-01-01") == "Station Road, Westby"

  making_way = Batch { ..calling_off(), moves: [move(3, "Northam", "2030-01-01")] }
  expect index.apply(making_way).is_empty()
  expect candidates(index, "Mill Lane", town: "Westby")
    == ["3 Mill Lane, Westby: 1900-01-01..2030-01-01", "1 Mill Lane, Eastwick: 2030-01-01.."]
}

test "skipped cancellations are reported with their names exactly as given, repeats included" {
  var index = announced()
  cancellations = [" Quay ", "\u{202a}Station Road\u{202c}", " Quay "].map(name => {
    cancellation(1, name, "2028-01-01")
  })

  expect index.apply(Batch { cancellations }) == cancellations
  expect address(index, 1, "2028-01-01") == "Station Road, Eastwick"
}

test "calling off the batch's own renaming is refused before its other faults" {
  var index = announced()
  batch = Batch {
    openings: [opening(3, "")],
    renamings: [renaming(99, "Quay", "2030-01-01")],
    cancellations: [cancellation(99, "Quay", "2030-01-01")],
  }

  expect index.apply(batch) fails refusal
    and refusal == :renamed_and_cancelled(99, date("2030-01-01"))
}

test "a renaming that only repeated the opening can't be called off" {
  var index = announced()
  planned = Batch {
    openings: [opening(3, "Quay", "2030-01-01")],
    renamings: [renaming(3, "Quay", "2030-01-01")],
  }

  expect index.apply(planned).is_empty()
  cancellations: List<Cancellation> = [cancellation(3, "Quay", "2030-01-01")]
  expect index.apply(Batch { cancellations }) == cancellations
  expect address(index, 3, "2029-12-31") == "nothing"
  expect address(index, 3, "2030-01-01") == "Quay, Eastwick"
  expect candidates(index, "Quay") == ["3 Quay, Eastwick: 2030-01-01.."]
}
