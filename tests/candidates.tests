import streetnames { Candidate, Period }
import ./helpers { date, index_of, opening, renaming, today }

fn period(since: Str?, until: Str?) -> Period {
  Period { since: since.map(text => date(text)), until: until.map(text => date(text)) }
}

test "a name that only one street has had gives that street, even after it's renamed" {
  index = index_of([opening(1, "Mill Lane")], [renaming(1, "Station Road", "1980-06-01")])
  expect index.candidates("eastwick", "mill lane", today) == [
    Candidate {
      id: 1,
      current_name: "Station Road",
      current_town: "Eastwick",
      periods: [period(none, "1980-06-01")],
    },
  ]
}

test "an unknown name or town has no candidates" {
  index = index_of([opening(1, "Mill Lane"), opening(2, "Quay", town: "Westwick")])
  (town, name) = each(("Eastwick", "Pier"), ("Eastwick", "Quay"), ("Northwick", "Mill Lane"))
  expect index.candidates(town, name, today).is_empty()
}

test "a reused name gives every street once, including one that's due to get it" {
  index = index_of(
    [opening(3, "Wharf"), opening(2, "Quay", "1950-01-01"), opening(1, "Quay", "1900-01-01")],
    [
      renaming(1, "Victory Road", "1945-01-01"),
      renaming(2, "Pier", "1990-01-01"),
      renaming(1, "Quay", "1990-01-01"),
      renaming(1, "Old Quay", "2030-01-01"),
      renaming(3, "Quay", "2030-01-01"),
    ],
  )

  twice = [period("1900-01-01", "1945-01-01"), period("1990-01-01", "2030-01-01")]
  expect index.candidates("Eastwick", "Quay", today) == [
    Candidate { id: 1, current_name: "Quay", current_town: "Eastwick", periods: twice },
    Candidate {
      id: 2,
      current_name: "Pier",
      current_town: "Eastwick",
      periods: [period("1950-01-01", "1990-01-01")],
    },
    Candidate {
      id: 3,
      current_name: "Wharf",
      current_town: "Eastwick",
      periods: [period("2030-01-01", none)],
    },
  ]
}

test "a change of spelling doesn't split a period" {
  index = index_of([opening(1, "Hauptstrasse")], [renaming(1, "Hauptstraße", "1950-01-01")])
  expect index.candidates("Eastwick", "Hauptstrasse", today) == [
    Candidate {
      id: 1,
      current_name: "Hauptstraße",
      current_town: "Eastwick",
      periods: [period(none, none)],
    },
  ]
}
