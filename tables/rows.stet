// A list of rows of numbers, in which each column takes only the bytes that its largest number
// needs. A column widens when a larger one arrives, so any u64 can be stored.

import hint

const max_columns = 8

// A row is read through a window of this many bytes, so there are as many spare after the last.
const window = 8 * max_columns + 8

type Offset = Int where 0 <= it <= 8 * max_columns

// Each column starts at its offset in a row, and its mask has the bits that it can hold.
type Layout<n> { offsets: [Offset; n], masks: [u64; n], row_size: Offset }

pub type Rows<n> { bytes: List<u8>, layout: Layout<n>, pub readonly count: u32 }

pub fn Rows.new<n>() -> Rows<n> {
  require n <= max_columns

  layout = Layout<n> { offsets: [0; n], masks: [0; n], row_size: 0 }
  Rows { bytes: List.filled(window, u8(0)), layout, count: 0 }
}

pub inline fn Rows.get<n>(self, row: u32) -> [u64; n] {
  require row < @count

  @layout.read(@bytes, row)
}

pub inline fn Rows.set<n>(edit self, row: u32, values: [u64; n]) {
  require row < @count

  if not @layout.fits(values) { @widen(values) }
  @layout.write(edit @bytes, row, values)
}

pub inline fn Rows.push<n>(edit self, values: [u64; n]) {
  @grow_to(@count + 1)
  @set(@count - 1, values)
}

// The new rows are zeros.
pub inline fn Rows.grow_to<n>(edit self, count: u32) {
  require count >= @count

  @count = count
  @bytes.grow_to(@layout.start(count) + window, 0)
}

// Starts to load a row into the processor's cache.
pub inline fn Rows.prefetch<n>(self, row: u32) { @bytes.prefetch(@layout.start(row)) }

pub fn Rows.size_in_bytes<n>(self) -> Int { @bytes.size }

// Moves the rows apart, from the last to the first, so that no second list is needed.
fn Rows.widen<n>(edit self, values: [u64; n]) {
  hint.no_inline()
  narrow = @layout
  wide = narrow.widened_for(values)
  @layout = wide
  @grow_to(@count)
  for row in reverse 0..@count {
    wide.write(edit @bytes, u32(row), narrow.read(@bytes, u32(row)))
  }
}

fn Layout.widened_for<n>(self, values: [u64; n]) -> Layout<n> {
  var wide = Layout { ..self, row_size: 0 }
  for column in 0..n {
    size = (@masks[column] | values[column]).bit_width().ceil_div(8)
    wide.offsets[column] = wide.row_size
    wide.masks[column] = if size == 0 { 0 } else { u64.max_value() >> (64 - 8 * size) }
    wide.row_size += size
  }

  wide
}

inline fn Layout.start<n>(self, row: u32) -> Int { Int(row) * @row_size }

inline fn Layout.fits<n>(self, values: [u64; n]) -> Bool {
  var excess: u64 = 0
  for column in 0..n { excess |= values[column] & ~@masks[column] }
  excess == 0
}

inline fn Layout.read<n>(self, bytes: [u8], row: u32) -> [u64; n] {
  cells = bytes[@start(row)..@start(row) + window]
  var values = [u64(0); n]
  for column in 0..n {
    values[column] = cells.load_le64(@offsets[column]) & @masks[column]
  }

  values
}

// Each store runs on past its column, so they go in order, and the last repairs the next row.
inline fn Layout.write<n>(self, edit bytes: [u8], row: u32, values: [u64; n]) {
  edit cells = bytes[@start(row)..@start(row) + window]
  following = cells.load_le64(@row_size)
  for column in 0..n { cells.store_le64(@offsets[column], values[column]) }
  cells.store_le64(@row_size, following)
}
