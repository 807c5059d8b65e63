// Keeps many short lists in one large one, with no allocation or header for each.
//
// A run has room for its size rounded up to a power of two. When it's full, it moves to the end and
// doubles. The gaps that it leaves add up to less than its room, so they're never collected. Nor
// is the room that a run gives up as it shrinks, which is rare.

pub type Runs<T: Plain> { pub readonly items: List<T> }

pub data Run { start: u32, size: u32 }

// Where a run's room ends.
pub spec fn Run.limit(self) -> Int { @start + room_for(@size) }

pub spec fn Run.is_apart(self, other: Run) -> Bool {
  @size == 0 or other.size == 0 or @limit() <= other.start or other.limit() <= @start
}

pub spec fn Runs.has(self, run: Run) -> Bool { run.limit() <= @items.size }

pub spec fn Runs.items_of(self, run: Run) -> [T] {
  if @has(run) { @items[run.start..run.start + run.size] } else { [] }
}

// Whether a run of an earlier pool is still here, as it was.
pub spec fn Runs.keeps(self, earlier: Runs<T>, run: Run) -> Bool {
  @has(run) and identical(@items_of(run), earlier.items_of(run))
}

pub fn Runs.new() -> Runs<T> { Runs { items: [] } }

// Starts a run with one item.
pub fn Runs.start(edit self, item: T) -> Run {
  claim @has(result) and identical(@items_of(result), [item]) and result.size == 1
  claim every other: Run {
    if (old self).has(other) { @keeps(old self, other) and other.is_apart(result) }
  }

  @items.push(item)
  Run { start: u32(@items.size - 1), size: 1 }
}

pub fn Runs.get(self, run: Run) -> [T] {
  require run.start + run.size <= @items.size
  claim never panics
  claim result.size == run.size
  claim if @has(run) { identical(result, @items_of(run)) }

  @items[run.start..Int(run.start) + run.size]
}

pub inline fn Runs.set(edit self, run: Run, at: Size, item: T) {
  require at < run.size
  claim if (old self).has(run) {
    @has(run) and identical(@items_of(run), (old self).items_of(run).with_item_at(at, item))
  }

  claim every other: Run {
    if (old self).has(other) and other.is_apart(run) { @keeps(old self, other) }
  }

  @items[run.start + at] = item
}

// Inserts an item at position `at` of a run, and returns the Run to use from then on.
pub fn Runs.insert(edit self, run: Run, at: Size, item: T) -> Run {
  spec was = (old self).items_of(run)
  require at <= run.size
  require run.size > 0
  claim result.size == run.size + 1
  claim if (old self).has(run) {
    @has(result) and identical(@items_of(result), was[..at] + [item] + was[at..])
  }

  claim every other: Run {
    if (old self).has(run) and (old self).has(other) and other.is_apart(run) {
      @keeps(old self, other) and other.is_apart(result)
    }
  }

  size = Int(run.size)
  var start = Int(run.start)
  proof room_doubles(run.size)
  if run.size.is_power_of_two() {
    end = @items.size
    if start + size == end {
      @items.grow_by(size, item)
    } else {
      @items.grow_by(2 * size, item)
      @items.copy_items(start, end, size)
      start = end
    }
  }

  @items.copy_items(start + at, start + at + 1, size - at)
  @items[start + at] = item
  Run { start: u32(start), size: run.size + 1 }
}

// Removes the item at position `at` of a run, and returns the Run to use from then on.
pub fn Runs.remove(edit self, run: Run, at: Size) -> Run {
  spec was = (old self).items_of(run)
  require at < run.size
  claim result.size == run.size - 1
  claim if (old self).has(run) {
    @has(result) and identical(@items_of(result), was[..at] + was[at + 1..])
  }

  claim every other: Run {
    if (old self).has(run) and (old self).has(other) and other.is_apart(run) {
      @keeps(old self, other) and other.is_apart(result)
    }
  }

  @items.copy_items(run.start + at + 1, run.start + at, run.size - at - 1)
  Run { ..run, size: run.size - 1 }
}

// Counts the spare room and the gaps too.
pub fn Runs.room(self) -> Size { @items.size }

spec fn room_for(size: u32) -> Int {
  opaque

  claim result >= size and (size > 1 or result == size)

  if size == 0 { 0 } else { Int(u64(1) <<% u64(size - 1).bit_width()) }
}

proof fn room_doubles(size: u32) {
  require size > 0
  claim (room_for(size) == size) == size.is_power_of_two()
  claim if size < u32.max_value() {
    room_for(size + 1) == if size.is_power_of_two() { 2 * size } else { room_for(size) }
  }
}
