// A list of rows of numbers, in which each column takes only the bytes that its largest number
// needs. A column widens when a larger one arrives, so any u64 can be stored.

const max_columns = 8

// A row is read through a window of this many bytes, so there are as many spare after the last.
const window = 8 * max_columns + 8

type Offset = Int where 0 <= it <= 8 * max_columns
type ColumnSize = Int where 0 <= it <= 8

// Each column starts at its offset in a row, and its mask has the bits that it can hold.
type Layout<n> { offsets: [Offset; n], sizes: [ColumnSize; n], masks: [u64; n], row_size: Offset }

pub type Rows<n> { bytes: List<u8>, layout: Layout<n>, pub readonly count: u32 }

// The columns start out wide enough for `likely`, which can save widening them later.
pub fn Rows.new<n>(likely: [u64; n] = [0; n]) -> Rows<n> {
  require n <= max_columns

  layout = Layout<n> { offsets: [0; n], sizes: [0; n], masks: [0; n], row_size: 0 }
  Rows { bytes: List.filled(window, u8(0)), layout: layout.widened_for(likely), count: 0 }
}

pub inline fn Rows.get<n>(self, row: u32) -> [u64; n] {
  require row < @count

  @layout.read(@bytes, row)
}

pub inline fn Rows.set<n>(edit self, row: u32, values: [u64; n]) {
  require row < @count

  if not @layout.fits(values) { @widen(values) }
  @layout.write(edit @bytes, row, values)
}

pub inline fn Rows.push<n>(edit self, values: [u64; n]) {
  @grow_to(@count + 1)
  @set(@count - 1, values)
}

// The new rows are zeros.
pub inline fn Rows.grow_to<n>(edit self, count: u32) {
  require count >= @count

  @count = count
  @bytes.grow_to(@layout.start(count) + window, 0)
}

// Starts to load a row into the processor's cache.
pub inline fn Rows.prefetch<n>(self, row: u32) { @bytes.prefetch(@layout.start(row)) }

pub fn Rows.size_in_bytes<n>(self) -> Int { @bytes.size }

// Moves the rows apart, from the last to the first, so that no second list is needed.
fn Rows.widen<n>(edit self, values: [u64; n]) {
  narrow = @layout
  wide = narrow.widened_for(values)
  @layout = wide
  @grow_to(@count)
  for row in reverse 0..@count {
    wide.write(edit @bytes, u32(row), narrow.read(@bytes, u32(row)))
  }
}

fn Layout.widened_for<n>(self, values: [u64; n]) -> Layout<n> {
  var wide = Layout { ..self, row_size: 0 }
  for column in 0..n {
    size = (@masks[column] | values[column]).bit_width().ceil_div(8)
    wide.offsets[column] = wide.row_size
    wide.sizes[column] = size
    wide.masks[column] = if size == 0 { 0 } else { u64.max_value() >> (64 - 8 * size) }
    wide.row_size += size
  }

  wide
}

inline fn Layout.start<n>(self, row: u32) -> Int { Int(row) * @row_size }

inline fn Layout.fits<n>(self, values: [u64; n]) -> Bool {
  var excess: u64 = 0
  for column in 0..n { excess |= values[column] & ~@masks[column] }
  excess == 0
}

inline fn Layout.read<n>(self, bytes: [u8], row: u32) -> [u64; n] {
  cells = bytes[@start(row)..@start(row) + window]
  var values = [u64(0); n]
  for column in 0..n {
    values[column] = cells.load_le64(@offsets[column]) & @masks[column]
  }

  values
}

inline fn Layout.write<n>(self, edit bytes: [u8], row: u32, values: [u64; n]) {
  edit cells = bytes[@start(row)..@start(row) + window]
  for column in 0..n {
    store(edit cells, @offsets[column], @sizes[column], values[column])
  }
}

// Stores exactly `size` bytes, by two stores that may overlap. Merging the value into a whole word
// would have to wait for that word to load.
inline fn store(edit cells: [u8], at: Offset, size: ColumnSize, value: u64) {
  if size >= 4 {
    cells.store_le32(at, u32.wrap(value))
    cells.store_le32(at + size - 4, u32.wrap(value >> (8 * (size - 4))))
  } else if size >= 2 {
    cells.store_le16(at, u16.wrap(value))
    cells.store_le16(at + size - 2, u16.wrap(value >> (8 * (size - 2))))
  } else if size == 1 {
    cells[at] = u8.wrap(value)
  }
}
