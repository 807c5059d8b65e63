import streetnames { Batch, Index, Refusal, Renaming }
import unicode
import ./helpers { date, index_of, meant, opening, renaming, taken, today }

fn eastwick() -> Index {
  index_of(
    [opening(1, "Mill Lane"), opening(2, "High Street"), opening(3, "Quay", "1950-01-01")],
    [renaming(1, "Station Road", "1980-06-01")],
  )
}

test "an old name leads to the street until the day of its renaming" {
  index = eastwick()
  expect meant(index, "Mill Lane", "1980-05-31") == "1 Station Road, Eastwick"
  expect meant(index, "Mill Lane", "1980-06-01") == "nothing"
  expect meant(index, "Station Road", "1980-05-31") == "nothing"
  expect meant(index, "Station Road", "1980-06-01") == "1 Station Road, Eastwick"
}

test "two streets swap names in one batch, though neither could go first" {
  var index = eastwick()
  swap = [renaming(2, "Quay", "2001-03-01"), renaming(3, "High Street", "2001-03-01")]
  expect index.apply(Batch { renamings: [swap[each(0, 1)]] }) fails :name_taken(_)

  index.apply(Batch { renamings: each(swap.list(), swap.reversed()) })
  expect meant(index, "Quay", "2001-02-28") == "3 High Street, Eastwick"
  expect meant(index, "Quay", "2001-03-01") == "2 Quay, Eastwick"
  expect meant(index, "High Street", "2001-02-28") == "2 Quay, Eastwick"
  expect meant(index, "High Street", "2001-03-01") == "3 High Street, Eastwick"
}

test "a new street takes a name on the day that it's given up" {
  var index = eastwick()
  index.apply(Batch {
    openings: [opening(4, "Quay", "2010-01-01")],
    renamings: [renaming(3, "Old Quay", "2010-01-01")],
  })

  expect meant(index, "Quay", "2009-12-31") == "3 Old Quay, Eastwick"
  expect meant(index, "Quay", "2010-01-01") == "4 Quay, Eastwick"
}

test "a renaming that's found late goes between the others" {
  var index = eastwick()
  index.apply(Batch { renamings: [renaming(1, "Victory Road", "1945-05-08")] })
  expect meant(index, "Mill Lane", "1945-05-07") == "1 Station Road, Eastwick"
  expect meant(index, "Mill Lane", "1945-05-08") == "nothing"
  expect meant(index, "Victory Road", "1980-05-31") == "1 Station Road, Eastwick"
  expect meant(index, "Victory Road", "1980-06-01") == "nothing"
}

test "a name that's announced ahead isn't current until its day" {
  var index = eastwick()
  index.apply(Batch {
    openings: [opening(4, "Future Way", "9999-12-31")],
    renamings: [renaming(3, "Marina", "2027-01-10")],
  })

  expect meant(index, "Quay", "2000-01-01") == "3 Quay, Eastwick"
  expect meant(index, "Marina", "2030-01-01") == "3 Quay, Eastwick"
  expect meant(index, "Future Way", "9999-12-31") == "4 Future Way, Eastwick"
  tomorrow = date("2027-01-10")
  expect index.resolve("Eastwick", "Quay", on: today, today: tomorrow)?.current_name == "Marina"
}

test "a renaming can correct just the case of a name" {
  var index = eastwick()
  index.apply(Batch { renamings: [renaming(3, "QUAY", "2000-01-01")] })
  expect meant(index, "Quay", each("1999-12-31", "2000-01-01")) == "3 QUAY, Eastwick"
}

// Each has renamings that contradict eastwick() or each other, and why.
fn contradictions() -> List<(List<Renaming>, Refusal)> {
  [
    ([renaming(9, "Ghost Walk", "2000-01-01")], :unknown_street(9)),
    ([renaming(1, " ", "2000-01-01")], :blank_name(1)),
    ([renaming(3, "Wharf", "1949-12-31")], :renamed_before_opening(3, date("1949-12-31"))),
    ([renaming(3, "Wharf", "1950-01-01")], :two_names(3, date("1950-01-01"))),
    ([renaming(1, "Wharf", "1980-06-01")], :two_names(1, date("1980-06-01"))),
    (
      [renaming(2, "Wharf", "2000-01-01"), renaming(2, "Pier", "2000-01-01")],
      :two_names(2, date("2000-01-01")),
    ),
    ([renaming(2, "Mill Lane", "1980-05-31")], taken(2, 1, "1980-05-31")),
    ([renaming(2, "Quay", "1900-01-01")], taken(2, 3, "1950-01-01")),
    (
      [renaming(2, "Pier", "2005-01-01"), renaming(3, "pier", "2000-01-01")],
      taken(2, 3, "2005-01-01"),
    ),
    // This is a swap whose halves are a day apart.
    (
      [renaming(2, "Quay", "2001-03-01"), renaming(3, "High Street", "2001-03-02")],
      taken(2, 3, "2001-03-01"),
    ),
  ]
}

test "a contradiction is refused, and the good part of its batch isn't kept" {
  (renamings, expected) = each(contradictions())
  batch = Batch {
    openings: [opening(50, "Good Road", town: "Newtown")],
    renamings: [renaming(1, "Better Road", "2020-01-01")] + renamings,
  }

  var index = eastwick()
  expect index.apply(batch) fails refusal and refusal == expected
  claim identical(index, eastwick())
}

test "a batch that's empty or sent twice changes nothing" {
  batch = Batch {
    openings: [opening(4, "Pier")],
    renamings: [renaming(4, "Old Pier", "2000-01-01"), renaming(4, "Old Pier", "2000-01-01")],
  }

  var index = eastwick()
  index.apply(batch)
  before = copy index
  index.apply(each(batch, Batch {}))
  claim identical(index, before)
}

expect "{taken(2, 3, "2001-03-01")}" == "streets 2 and 3 would have the same name on 2001-03-01"

test "a clash on one day is blamed on the street that's later in the index" {
  var index = index_of([opening(1, "Quay", "1950-01-01"), opening(2, "Pier"), opening(3, "Wharf")])
  index.apply(Batch { openings: [opening(4, "Dock")] })
  (earlier, later) = each((u64(2), u64(3)), (u64(3), u64(1)), (u64(1), u64(4)))
  both = [renaming(earlier, "Marina", "2000-01-01"), renaming(later, "Marina", "2000-01-01")]
  expect index.apply(Batch { renamings: each(both.list(), both.reversed()) }) fails refusal
    and refusal == taken(later, earlier, "2000-01-01")
}

test "the largest id and a very long name can join an index that started with small ones" {
  long = "Große Straße ".repeat(each(4, 5, 3000)) + "Ω"
  var index = eastwick()
  index.apply(Batch { openings: [opening(u64.max_value(), long)] })
  expect meant(index, unicode.upper(long), "2000-01-01") == "{u64.max_value()} {long}, Eastwick"

  index.apply(Batch {
    renamings: [renaming(u64.max_value(), "Pier", "2010-01-01"), renaming(2, long, "2010-01-01")],
  })

  expect meant(index, unicode.lower(long), "2009-12-31") == "{u64.max_value()} Pier, Eastwick"
  expect meant(index, " {long} ", "2010-01-01") == "2 {long}, Eastwick"
  expect meant(index, "{long}s", "2010-01-01") == "nothing"
  expect meant(index, "Mill Lane", "1900-01-01") == "1 Station Road, Eastwick"
}

test "a street passes through a name that another is due to get, as it gives up its own" {
  var index = index_of([opening(1, "Pier"), opening(2, "Quay", "2000-01-01")])
  index.apply(Batch {
    openings: [opening(3, "Pier", "1980-01-01")],
    renamings: [renaming(1, "Wharf", "1990-01-01"), renaming(1, "Quay", "1980-01-01")],
  })

  expect meant(index, "Pier", "1979-12-31") == "1 Wharf, Eastwick"
  expect meant(index, "Pier", "1980-01-01") == "3 Pier, Eastwick"
  expect meant(index, "Quay", "1989-12-31") == "1 Wharf, Eastwick"
  expect meant(index, "Quay", "1990-01-01") == "nothing"
}
