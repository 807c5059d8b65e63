import ./hashing { hash_number }

fn table_of(count: Size, hash_of: fn(u64) -> u64) -> Table<2> {
  var table = Table<2>.new()
  for key in 0..count {
    table.reserve(1, row => hash_of(row[0]), _ => {})
    table.add(hash_of(u64(key)), [u64(key), u64(key * key)])
  }

  table
}

fn expect_squares(table: Table<2>, count: Size, hash_of: fn(u64) -> u64) {
  for key in 0..count + 100 {
    found = table.find(hash_of(u64(key)), row => row[0] == u64(key))
    expect found.map(entry => entry.row[1]) == if key < count { some(u64(key * key)) } else { none }
  }
}

test "a vacant row is never offered as a match" {
  var table = Table<1>.new()
  table.add(each(u64(0), 1, 2, 3), [7])
  expect table.find(each(u64(0), 1, 2, 3), row => row[0] != 7) is none
}

test "every row is still found after the table has grown many times" {
  expect_squares(table_of(2000, key => hash_number(key)), 2000, key => hash_number(key))
}

// The largest hash starts at the last group, so its rows have to wrap around.
test "rows that all have the same hash are told apart" {
  hash = each(u64(0), 1 << 63, u64.max_value())
  expect_squares(table_of(100, _ => hash), 100, _ => hash)
}

test "rows are found however their hashes are bunched" (hashes: List<u64>, more: u8) {
  bunches = hashes + [u64.max_value()]
  var table = table_of(150, key => bunches[Int(key) % bunches.size])
  table.reserve(more, row => bunches[Int(row[0]) % bunches.size], _ => {})
  expect_squares(table, 150, key => bunches[Int(key) % bunches.size])
}

test "a row can be replaced by a wider one" {
  var table = table_of(50, key => hash_number(key))
  entry = try table.find(hash_number(49), row => row[0] == 49)
  table.replace(entry.position, [49, u64.max_value()])
  expect table.find(hash_number(49), row => row[0] == 49)?.row == [49, u64.max_value()]
  expect table.find(hash_number(48), row => row[0] == 48)?.row == [48, 48 * 48]
}
