import ./names { NameKey, Spelling }

fn dated(spelling: u32, since: u32) -> Dated { Dated { spelling: Spelling(spelling), since } }

test "a street is found by its id, however large" {
  var streets = Streets()
  ids = [u64(0), u64.max_value()].list() + List.filled_by(200, n => u64(n + 1) << 32)
  numbers = ids.map(id => streets.open(id, NameKey(3), NameKey(5)))

  for at, id in ids {
    expect streets.find(id) == numbers[at]
    expect streets.get(numbers[at]) == Street { id, town: NameKey(3), named: :only(NameKey(5)) }
  }

  expect streets.find(1) is none and streets.count() == 202
}

test "a street's names are kept in date order" {
  var streets = Streets()
  street = streets.open(7, NameKey(3), NameKey(0))
  number = streets.ensure_timeline(street, dated(1, 10), Spelling(6))
  streets.rename(number, dated(3, 30))
  streets.rename(number, dated(2, 20))
  expect streets.ensure_timeline(street, dated(9, 9), Spelling(9)) == number
  expect streets.get(street) == Street { id: 7, town: NameKey(3), named: :timeline(number) }

  timeline = streets.timeline(number)
  expect timeline.first_town == Spelling(6)
  expect [u32(9), 10, 19, 20, 29, 30].map(day => u64(streets.name_on(timeline, day)))
    == [1, 1, 1, 2, 2, 3]
  expect streets.names_around(timeline, 9) == (none, some(dated(1, 10)))
  expect streets.names_around(timeline, 20) == (some(dated(2, 20)), some(dated(3, 30)))
  expect streets.names_around(timeline, 30) == (some(dated(3, 30)), none)
}

test "a street's moves are kept in date order, apart from its names and from other streets'" {
  var streets = Streets()
  numbers = [u64(7), 8].map(id => {
    street = streets.open(id, NameKey(3), NameKey(0))
    streets.ensure_timeline(street, dated(1, 10), Spelling(6))
  })

  streets.move(numbers[0], dated(30, 30))
  streets.move(numbers[1], dated(25, 25))
  streets.rename(numbers[0], dated(2, 20))
  streets.move(numbers[0], dated(20, 20))

  timeline = streets.timeline(numbers[0])
  expect [u32(0), 19, 20, 29, 30].map(day => u64(streets.town_on(timeline, day)))
    == [6, 6, 20, 20, 30]
  expect streets.towns_around(timeline, 19) == (dated(6, 0), some(dated(20, 20)))
  expect streets.towns_around(timeline, 30) == (dated(30, 30), none)
  expect streets.names_around(timeline, 30) == (some(dated(2, 20)), none)
  expect streets.town_on(streets.timeline(numbers[1]), 30) == Spelling(25)
  expect streets.record_count == 6
}

test "a renaming is called off, and the street's other names and its moves stay" {
  var streets = Streets()
  street = streets.open(7, NameKey(3), NameKey(0))
  number = streets.ensure_timeline(street, dated(1, 10), Spelling(6))
  for name in u32(2)..=4 { streets.rename(number, dated(name, 10 * name)) }
  streets.move(number, dated(8, 30))
  days = [u32(9), 10, 20, 25, 30, 40]
  expect days.filter(day => streets.is_renamed_on(streets.timeline(number), day)) == [20, 30, 40]

  names = [[1, 1, 2, 2, 2, 4], [1, 1, 2, 2, 2, 2], [1, 1, 1, 1, 1, 1]]
  for at, called_off in [u32(30), 40, 20] {
    streets.cancel(number, called_off)
    timeline = streets.timeline(number)
    expect days.map(day => Int(u64(streets.name_on(timeline, day)))) == names[at]
    expect not streets.is_renamed_on(timeline, called_off)
    expect streets.towns_around(timeline, 30) == (dated(8, 30), none)
  }

  expect streets.record_count == 5
}

// A table this small has one group, so about one id in 256 gets as far as being compared.
test "an id isn't taken for another" {
  var streets = Streets()
  _ = streets.open(0, NameKey(3), NameKey(5))
  for other in 1..5000 { expect streets.find(u64(other)) is none }
}
