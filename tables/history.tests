import ./days { forever }

test "a meaning holds on its first day, but not on the day that it ends" {
  first = Meaning { timeline: TimelineNumber(7), since: 10, until: 20 }
  second = Meaning { timeline: TimelineNumber(8), since: 20, until: 21 }
  third = Meaning { timeline: TimelineNumber(7), since: 30, until: forever }
  history = [first, second, third]

  expect meaning_on(history, 9) is none
  expect meaning_on(history, 10) == first and meaning_on(history, 19) == first
  expect meaning_on(history, 20) == second
  expect meaning_on(history, 21) is none and meaning_on(history, 29) is none
  expect meaning_on(history, 30) == third and meaning_on(history, forever - 1) == third
  expect meaning_on([], 10) is none
}

test "a meaning only has a place in a gap" {
  first = Meaning { timeline: TimelineNumber(7), since: 10, until: 20 }
  history = [first, Meaning { ..first, since: 30, until: 40 }]
  (since, until, place) = each(
    (0, 10, some(0)),
    (20, 30, some(1)),
    (40, 41, some(2)),
    (0, 11, none),
    (19, 30, none),
    (20, 31, none),
    (0, 50, none),
    (25, 25, none),
  )

  expect place_for(history, Meaning { ..first, since: u32(since), until: u32(until) }) == place
}
