test "ASCII case doesn't change a hash" (text: Text) {
  expect hash_text(text.upper_ascii()) == hash_text(text.lower_ascii())
}

test "every byte counts, whatever the length" {
  size = each(1..26)
  var hashes = Set.of([hash_text("a".repeat(size))])
  for at in 0..size {
    var text = List.filled(size, u8('a'))
    text[at] = 'b'
    expect hashes.add(hash_text(text))
  }
}

// Random hashes would leave about 1,472 of the 4,000 slots unchosen.
test "numbered streets and consecutive numbers spread over a table" {
  hashes = each(
    List.filled_by(4000, n => hash_text("Street {n}")),
    List.filled_by(4000, n => hash_number(u64(n))),
    List.filled_by(4000, n => hash_number(u64(n) << 32)),
  )

  expect Set.of(hashes.map(hash => first_slot(hash, 4000))).size > 2400
}
