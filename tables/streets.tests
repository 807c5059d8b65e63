import ./names { Spelling }

fn naming(name: u32, since: u32) -> Naming { Naming { name: Spelling(name), since } }

test "a street is found by its id, however large" {
  var streets = Streets()
  ids = [u64(0), u64.max_value()].list() + List.filled_by(200, n => u64(n + 1) << 32)
  numbers = ids.map(id => streets.open(id, 3, naming(0, 0)))

  for at, id in ids {
    expect streets.find(id) == numbers[at] and streets.id(numbers[at]) == id
  }

  expect streets.find(1) is none and streets.count() == 202
}

test "a street's names are kept in date order" {
  var streets = Streets()
  street = streets.open(7, 0, naming(1, 10))
  streets.rename(street, naming(3, 30))
  streets.rename(street, naming(2, 20))

  expect [u32(9), 10, 19, 20, 29, 30].map(day => u32(streets.name_on(street, day)))
    == [1, 1, 1, 2, 2, 3]
  expect streets.around(street, 9) == (none, some(naming(1, 10)))
  expect streets.around(street, 20) == (some(naming(2, 20)), some(naming(3, 30)))
  expect streets.around(street, 30) == (some(naming(3, 30)), none)
}
