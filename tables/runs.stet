// Keeps many short lists in one large one, with no allocation or header for each.
//
// A run has room for its size rounded up to a power of two. When it's full, it moves to the end and
// doubles. The gaps that it leaves add up to less than its room, so they're never collected.
//
// A run that shrinks to a power of two gives up half of its room, which is kept in `spare` until it
// grows again. Otherwise a long run would move each time that its last item was replaced.

pub type Runs<T: Plain> { pub readonly items: List<T>, spare: Set<Run> }
  claim every half in @spare { half.limit() <= @items.size }
  claim every half in @spare {
    every other in @spare { half == other or half.is_apart(other) }
  }

// Less room than this isn't worth keeping track of.
const least_spare = 4

pub data Run { start: u32, size: u32 }

// Where a run's room ends.
pub spec fn Run.limit(self) -> Int { @start + room_for(@size) }

pub spec fn Run.is_apart(self, other: Run) -> Bool {
  @size == 0 or other.size == 0 or @limit() <= other.start or other.limit() <= @start
}

pub spec fn Runs.has(self, run: Run) -> Bool { run.limit() <= @items.size and avoids(run, @spare) }

spec fn avoids(run: Run, spare: Set<Run>) -> Bool {
  opaque

  claim result or run.size > 0

  every half in spare { run.is_apart(half) }
}

pub spec fn Runs.items_of(self, run: Run) -> [T] {
  if @has(run) { @items[run.start..run.start + run.size] } else { [] }
}

// Whether a run of an earlier pool is still here, as it was.
pub spec fn Runs.keeps(self, earlier: Runs<T>, run: Run) -> Bool {
  @has(run) and identical(@items_of(run), earlier.items_of(run))
}

pub fn Runs.new() -> Runs<T> { Runs { items: [], spare: Set() } }

// Starts a run with one item.
pub fn Runs.start(edit self, item: T) -> Run {
  claim @has(result) and identical(@items_of(result), [item]) and result.size == 1
  claim every other: Run {
    if (old self).has(other) { @keeps(old self, other) and other.is_apart(result) }
  }

  @items.push(item)
  Run { start: u32(@items.size - 1), size: 1 }
}

pub fn Runs.get(self, run: Run) -> [T] {
  require run.start + run.size <= @items.size
  claim never panics
  claim result.size == run.size
  claim if @has(run) { identical(result, @items_of(run)) }

  @items[run.start..Int(run.start) + run.size]
}

pub inline fn Runs.set(edit self, run: Run, at: Size, item: T) {
  require at < run.size
  claim if (old self).has(run) {
    @has(run) and identical(@items_of(run), (old self).items_of(run).with_item_at(at, item))
  }

  claim every other: Run {
    if (old self).has(other) and other.is_apart(run) { @keeps(old self, other) }
  }

  @items[run.start + at] = item
}

// Inserts an item at position `at` of a run, and returns the Run to use from then on.
internal fn Runs.insert(edit self, run: Run, at: Size, item: T) -> Run {
  spec was = (old self).items_of(run)
  require at <= run.size
  require run.size > 0
  proved require @has(run)
  claim result.size == run.size + 1
  claim @has(result) and identical(@items_of(result), was[..at] + [item] + was[at..])
  claim every other: Run {
    if (old self).has(other) and other.is_apart(run) {
      @keeps(old self, other) and other.is_apart(result)
    }
  }

  size = Int(run.size)
  var start = Int(run.start)
  proof room_doubles(run.size)
  if run.size.is_power_of_two() and not @spare.swap_remove(run.next_half()) {
    end = @items.size
    if start + size == end {
      @items.grow_by(size, item)
    } else {
      @items.grow_by(2 * size, item)
      @items.copy_items(start, end, size)
      start = end
    }
  }

  @items.copy_items(start + at, start + at + 1, size - at)
  @items[start + at] = item
  Run { start: u32(start), size: run.size + 1 }
}

// Removes the item at position `at` of a run, and returns the Run to use from then on.
internal fn Runs.remove(edit self, run: Run, at: Size) -> Run {
  spec was = (old self).items_of(run)
  require at < run.size
  proved require @has(run)
  claim result.size == run.size - 1
  claim @has(result) and identical(@items_of(result), was[..at] + was[at + 1..])
  claim every other: Run {
    if (old self).has(other) and other.is_apart(run) {
      @keeps(old self, other) and other.is_apart(result)
    }
  }

  @items.copy_items(run.start + at + 1, run.start + at, run.size - at - 1)
  rest = Run { ..run, size: run.size - 1 }
  if rest.size >= least_spare and rest.size.is_power_of_two() { @spare.add(rest.next_half()) }
  rest
}

// The room that a full run needs in order to double where it is.
inline fn Run.next_half(self) -> Run { Run { ..self, start: @start + @size } }

// Counts the spare room and the gaps too.
pub fn Runs.room(self) -> Size { @items.size }

spec fn room_for(size: u32) -> Int {
  opaque

  claim result >= size and (size > 1 or result == size)

  if size == 0 { 0 } else { Int(u64(1) <<% u64(size - 1).bit_width()) }
}

proof fn room_doubles(size: u32) {
  require size > 0
  claim (room_for(size) == size) == size.is_power_of_two()
  claim if size < u32.max_value() {
    room_for(size + 1) == if size.is_power_of_two() { 2 * size } else { room_for(size) }
  }
}
