import ./hashing { hash_number }

fn directory_of(count: Size, hash_at: fn(u32) -> u64) -> Directory {
  var directory = Directory.new()
  for position in 0..count {
    directory.add(u32(position), hash_at(u32(position)), hash_at)
  }

  directory
}

expect Directory.new().find(7, _ => true) is none

test "every item is still found after the table has grown many times" {
  directory = directory_of(2000, position => hash_number(position))
  for wanted in 0..2100 {
    found = directory.find(hash_number(u64(wanted)), position => position == wanted)
    expect found == if wanted < 2000 { some(u32(wanted)) } else { none }
  }
}

// The largest hash starts at the last slot, so its search has to wrap around.
test "items that all have the same hash are told apart" {
  hash = each(u64(0), u64.max_value())
  directory = directory_of(40, _ => hash)
  for wanted in 0..40 {
    expect directory.find(hash, position => position == wanted) == u32(wanted)
  }

  expect directory.find(hash, _ => false) is none
}
