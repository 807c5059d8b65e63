type Which = Int where 0 <= it < 3

test "runs behave like separate lists, in under four times the room" (steps: List<(Which, u8)>) {
  var pool = Runs<Int>.new()
  var runs = List.filled_by(3, which => pool.start(-which))
  var model = List.filled_by(3, which => List.filled(1, -which))
  for item, (which, pick) in steps {
    at = Int(pick) % (model[which].size + 1)
    runs[which] = pool.insert(runs[which], at, item)
    model[which].insert(at, item)

    for other in 0..3 { expect pool.get(runs[other]) == model[other] }
    expect pool.room() < 4 * model.sum(list => list.size)
  }
}

test "runs behave like separate lists when items are removed" (steps: List<(Which, u8, Bool)>) {
  var pool = Runs<Int>.new()
  var runs = List.filled_by(3, which => pool.start(-which))
  var model = List.filled_by(3, which => List.filled(1, -which))
  for item, (which, pick, removes) in steps {
    size = model[which].size
    if removes and size > 1 {
      runs[which] = pool.remove(runs[which], pick % size)
      _ = model[which].remove(pick % size)
    } else {
      runs[which] = pool.insert(runs[which], pick % (size + 1), item)
      model[which].insert(pick % (size + 1), item)
    }

    for other in 0..3 { expect pool.get(runs[other]) == model[other] }
  }
}

test "the last run grows where it is" {
  var pool = Runs<Int>.new()
  var run = pool.start(0)
  for item in 1..8 { run = pool.insert(run, item, item) }
  expect pool.room() == 8
}

test "a run that shrinks and grows again takes back its room" {
  var pool = Runs<Int>.new()
  var run = pool.start(0)
  for item in 1..17 { run = pool.insert(run, item, item) }
  neighbor = pool.start(-1)
  room = pool.room()

  least = each(4, 8, 16)
  for _ in 0..3 {
    for at in reverse least..17 { run = pool.remove(run, at) }
    for item in least..17 { run = pool.insert(run, item, item) }
  }

  expect pool.room() == room
  expect pool.get(run) == List.filled_by(17, item => item) and pool.get(neighbor) == [-1]
}
