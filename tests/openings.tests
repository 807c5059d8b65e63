import streetnames { Batch, Clash, Index, Street }
import ./helpers { cancellation, chars_with, date, index_of, meant, move, opening, renaming, today }

expect meant(Index.new(), "Mill Lane", "2000-01-01") == "nothing"

test "a street is found from the day that it opens" {
  index = index_of([opening(1, "Mill Lane"), opening(2, "New Road", "1990-05-01")])
  expect meant(index, "Mill Lane", "0000-01-01") == "1 Mill Lane, Eastwick"
  expect meant(index, "New Road", "1990-04-30") == "nothing"
  expect meant(index, "New Road", "1990-05-01") == "2 New Road, Eastwick"
  expect meant(index, "New Road", "9999-12-31") == "2 New Road, Eastwick"
}

test "each town has its own street of a name, with its own spelling" {
  index = index_of([
    opening(1, "McAdam Way"),
    opening(2, " Mcadam way ", town: "Łódź"),
    opening(3, "Quay", town: "Westwick"),
  ])

  expect index.resolve(" EASTWICK", "mcadam way", today, today)
    == Street { id: 1, current_name: "McAdam Way", current_town: "Eastwick" }
  expect index.resolve("ŁÓDŹ", "MCADAM WAY", today, today)
    == Street { id: 2, current_name: "Mcadam way", current_town: "Łódź" }
  expect index.resolve("Westwick", "McAdam Way", today, today) is none
  expect index.resolve("Northwick", "McAdam Way", today, today) is none
  expect index.resolve("", "", today, today) is none
}

test "a street's town is shown as its own opening spelled it, before it opens too" {
  towns = ["Łódź", " ŁÓDŹ\t", "ŁÓDŹ", "łódź", "Łódź"]
  openings = List.filled_by(5, n => opening(u64(n), "Quay {n}", "2030-01-01", town: towns[n]))
  var index = index_of(openings[..each(1, 5)].list())
  index.apply(Batch { openings })
  if each(false, true) {
    index.apply(Batch {
      renamings: List.filled_by(5, n => renaming(u64(n), "Pier {n}", "2040-01-01")),
    })
  }

  now = each(today, date("2035-01-01"), date("2045-01-01"))
  for n, shown in ["Łódź", "ŁÓDŹ", "ŁÓDŹ", "łódź", "Łódź"] {
    expect index.resolve("łÓdŹ", "Quay {n}", date("2030-01-01"), now)?.current_town == shown
    expect index.candidates("łÓdŹ", "Quay {n}", now).map(each => each.current_town) == [shown]
  }
}

test "an opening that's repeated is skipped, and one that differs is refused" {
  first = opening(1, "Mill Lane", "1900-01-01")
  var index = index_of([first, first])
  index.apply(Batch { openings: [opening(1, "Mill Lane ", "1900-01-01", town: "EASTWICK")] })
  expect index.street_count() == 1
  claim identical(index, index_of([first, first]))

  other = each(
    opening(1, "Mill Lane"),
    opening(1, "Mill Lane", "1900-01-02"),
    opening(1, "MILL LANE", "1900-01-01"),
    opening(1, "Mill Lane", "1900-01-01", town: "Westwick"),
  )

  expect index.apply(Batch { openings: [other] }) fails :opened_twice(1)
  expect index_of([first, other]) fails :opened_twice(1)
}

test "a street can't open with a name that another has, or will have" {
  var index = index_of([opening(1, "Mill Lane", "1950-01-01")])
  (opens, clashes) = each(("1940-01-01", "1950-01-01"), ("1960-01-01", "1960-01-01"))
  expect index.apply(Batch { openings: [opening(2, "mill lane", opens)] }) fails :name_taken(clash)
    and clash == Clash { street: 2, other: 1, on: date(clashes) }
  expect index_of([opening(1, "Quay"), opening(2, "QUAY")]) fails :name_taken(Clash {
    street: 2,
    other: 1,
    on: none,
  })
}

test "a blank name or town is refused" {
  blank = each("", " \u{a0}", "\u{200b} \u{ad}", "\u{200e}\u{200f}\t\u{2060}\u{feff}")
  expect index_of([opening(1, blank)]) fails :blank_name(1)
  expect index_of([opening(1, "Quay", town: blank)]) fails :blank_name(1)
  expect index_of([opening(1, "Quay")], [renaming(1, blank, "1998-04-01")]) fails :blank_name(1)
}

test "a name or town that shows nothing is refused, but such a character still counts in a name" {
  var index =
    index_of([opening(1, "Mill Lane", "1900-01-01"), opening(2, "Church Lane", "1900-01-01")])
  blank = each("\u{0}", "\u{3164}", "\u{202a}\u{202c}", "\u{200d} \u{fe0f}")
  expect index.apply(Batch { openings: [opening(3, blank, "2028-01-01")] }) fails :blank_name(3)
  expect index.apply(Batch { moves: [move(1, blank, "2028-01-01")] }) fails :blank_name(1)

  index.apply(Batch { openings: [opening(3, "Mill\u{200c} Lane", "2028-01-01")] })
  expect index.candidates("Eastwick", "Mill Lane", today).map(street => street.id) == [1]
}

test "no record gets in with a name or town that Unicode says has nothing to show" {
  var index = index_of([opening(1, "Mill Lane")])
  for char in chars_with(each("White_Space", "Cc", "Default_Ignorable_Code_Point")) {
    for blank in ["{char}", "{char} \u{2800}\u{200b}{char}"] {
      batches = [
        Batch { openings: [opening(2, blank)] },
        Batch { openings: [opening(2, "Quay", town: blank)] },
        Batch { renamings: [renaming(1, blank, "2028-01-01")] },
        Batch { moves: [move(1, blank, "2028-01-01")] },
        Batch { cancellations: [cancellation(1, blank, "2028-01-01")] },
      ]

      for batch in batches { expect index.apply(batch) fails :blank_name(_) }
    }
  }
}

test "a name that every town has leads to each town's own street" {
  count = 3000
  index = index_of(List.filled_by(count, n => opening(u64(n), "High Street", town: "Town {n}")))
  for n in 0..count {
    expect index.resolve("Town {n}", "High Street", today, today)?.id == u64(n)
  }
}
