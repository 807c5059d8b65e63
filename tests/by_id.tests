import streetnames { Index }
import ./helpers { address, index_of, opening, renaming }

expect address(Index.new(), 0, "2000-01-01") == "nothing"

test "an id gives the street's address from the day that it opens" {
  index = index_of([opening(1, "Mill Lane"), opening(2, "New Road", "1990-05-01", town: "Westby")])
  expect address(index, 1, each("0000-01-01", "9999-12-31")) == "Mill Lane, Eastwick"
  expect address(index, 2, "1990-04-30") == "nothing"
  expect address(index, 2, "1990-05-01") == "New Road, Westby"
  expect address(index, 99, "1990-05-01") == "nothing"
}

test "an id gives the name of that day, spelled as it was recorded" {
  index = index_of(
    [opening(1, "Quay"), opening(2, " QUAY ", "1900-01-01", town: "Westby")],
    [renaming(2, "Pier", "1950-01-01"), renaming(2, "pier", "2030-01-01")],
  )

  expect address(index, 2, "1899-12-31") == "nothing"
  expect address(index, 2, "1949-12-31") == "QUAY, Westby"
  expect address(index, 2, "1950-01-01") == "Pier, Westby"
  expect address(index, 2, "2030-01-01") == "pier, Westby"
}

test "an id gives the town as that street's opening spelled it" {
  index = index_of([opening(1, "Quay"), opening(2, "Pier", town: " EASTWICK ")])
  expect address(index, 1, "2000-01-01") == "Quay, Eastwick"
  expect address(index, 2, "2000-01-01") == "Pier, EASTWICK"
}
