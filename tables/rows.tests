type Shift = Int where 0 <= it < 64

// A number of any width.
type Sized = (u64, Shift)

test "rows read back as they were written" (steps: List<(u8, Sized, Sized, Sized)>) {
  var rows = Rows<3>.new(), model = List<[u64; 3]>()
  for (pick, a, b, c) in steps {
    values = [a.0 >> a.1, b.0 >> b.1, c.0 >> c.1]
    at = Int(pick) % (model.size + 2)
    if at < model.size {
      rows.set(u32(at), values)
      model[at] = values
    } else if at == model.size {
      rows.push(values)
      model.push(values)
    } else {
      rows.grow_to(rows.count + 2)
      model.grow_by(2, [0; 3])
    }

    expect List.filled_by(rows.count, row => rows.get(u32(row))) == model
  }
}

test "a column takes only the bytes that it needs" {
  var rows = Rows<3>.new()
  for _ in 0..10 { rows.push([255, 0, 256]) }
  expect rows.size_in_bytes() == 10 * 3 + window

  rows.set(4, [0, u64.max_value(), 0])
  expect rows.size_in_bytes() == 10 * 11 + window
  expect rows.get(4) == [0, u64.max_value(), 0] and rows.get(5) == [255, 0, 256]
}
