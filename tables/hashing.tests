// Random hashes would leave about 1,472 of the 4,000 places unchosen.
test "consecutive numbers spread over a table" {
  shift = each(0, 32, 40)
  hashes = List.filled_by(4000, n => hash_number(u64(n) << shift))
  expect Set.of(hashes.map(hash => hash.mul_high(4000))).size > 2400
}
