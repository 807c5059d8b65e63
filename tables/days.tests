import time { Date }

expect date_of(earliest) is none and date_of(forever) is none

test "the first and last dates have days of their own" {
  date = each(Date { year: 0, month: 1, day: 1 }, Date { year: 9999, month: 12, day: 31 })
  expect date_of(day_of(date)) == date
}

test "days are in the order of their dates" (a: Date, b: Date) {
  expect (day_of(a) < day_of(b)) == (a < b) and date_of(day_of(a)) == a
}
