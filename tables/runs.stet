// Keeps many short lists in one large one, with no allocation or header for each.
//
// A run has room for its size rounded up to a power of two. When it's full, it moves to the end and
// doubles. The gaps that it leaves add up to less than its room, so they're never collected.

pub type Runs<T: Plain> { items: List<T> }

pub data Run { start: u32, size: u32 }

pub fn Runs.new() -> Runs<T> { Runs { items: [] } }

// Starts a run with one item.
pub fn Runs.start(edit self, item: T) -> Run {
  @items.push(item)
  Run { start: u32(@items.size - 1), size: 1 }
}

pub fn Runs.get(self, run: Run) -> edit [T] { @items[run.start..run.start + run.size] }

// Inserts an item at position `at` of a run, and returns the Run to use from then on.
pub fn Runs.insert(edit self, run: Run, at: Size, item: T) -> Run {
  require at <= run.size

  size = Int(run.size)
  var start = Int(run.start)
  if run.size.is_power_of_two() {
    end = @items.size
    if start + size == end {
      @items.grow_by(size, item)
    } else {
      @items.grow_by(2 * size, item)
      @items.copy_items(start, end, size)
      start = end
    }
  }

  @items.copy_items(start + at, start + at + 1, size - at)
  @items[start + at] = item
  Run { start: u32(start), size: run.size + 1 }
}

// Counts the spare room and the gaps too.
pub fn Runs.room(self) -> Size { @items.size }
