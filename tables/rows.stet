// A list of rows of numbers, in which each column takes only the bytes that its largest number
// needs. A column widens when a larger one arrives, so any u64 can be stored.

part proofs/rows

const max_columns = 8

// A row is read through a window of this many bytes, so there are as many spare after the last.
const window = 8 * max_columns + 8

type Offset = Int where 0 <= it <= 8 * max_columns
type ColumnSize = Int where 0 <= it <= 8

// Each column starts at its offset in a row, and its mask has the bits that it can hold.
type Layout<n> { offsets: [Offset; n], sizes: [ColumnSize; n], masks: [u64; n], row_size: Offset }
  claim every column in 0..n {
    @masks[column] == mask_of(@sizes[column])
      and @offsets[column] + @sizes[column] <= @row_size
      and every left in 0..column { @offsets[left] + @sizes[left] <= @offsets[column] }
  }
  claim @row_size == @sizes.sum()

pub type Rows<n> { bytes: List<u8>, layout: Layout<n>, pub readonly count: u32 }
  claim @bytes.size == @count * @layout.row_size + window

// What a row holds, whatever its layout.
pub spec fn Rows.at<n>(self, row: Int) -> [u64; n] {
  opaque
  @layout.row_in(@bytes, row)
}

// The columns start out wide enough for `likely`, which can save widening them later.
pub fn Rows.new<n>(likely: [u64; n] = [0; n]) -> Rows<n> {
  require n <= max_columns
  claim result.count == 0

  layout = Layout<n> { offsets: [0; n], sizes: [0; n], masks: [0; n], row_size: 0 }
  Rows { bytes: List.filled(window, u8(0)), layout: layout.widened_for(likely), count: 0 }
}

pub inline fn Rows.get<n>(self, row: u32) -> [u64; n] {
  require row < @count
  claim result == @at(row)
  claim never panics

  proof mul_monotonic(row, @count, @layout.row_size)
  @layout.read(@bytes, row)
}

pub inline fn Rows.set<n>(edit self, row: u32, values: [u64; n]) {
  require row < @count
  claim @at(row) == values and @count == old @count
  claim every other in 0..@count { other == row or @at(other) == (old self).at(other) }

  if not @layout.fits(values) { @widen(values) }
  @layout.write(edit @bytes, row, values)
}

pub inline fn Rows.push<n>(edit self, values: [u64; n]) {
  claim @count == old @count + 1 and @at(old @count) == values
  claim every row in 0..old @count { @at(row) == (old self).at(row) }

  @grow_to(@count + 1)
  @set(@count - 1, values)
}

// The new rows are zeros.
pub inline fn Rows.grow_to<n>(edit self, count: u32) {
  require count >= @count
  claim @count == count
  claim every row in 0..old @count { @at(row) == (old self).at(row) }

  @count = count
  @bytes.grow_to(@layout.start(count) + window, 0)
  prove every row in 0..old @count { @at(row) == (old self).at(row) } by {
    mul_monotonic(row + 1, old @count, @layout.row_size)
  }
}

// Starts to load a row into the processor's cache.
pub inline fn Rows.prefetch<n>(self, row: u32) { @bytes.prefetch(@layout.start(row)) }

pub fn Rows.size_in_bytes<n>(self) -> Int { @bytes.size }

// Moves the rows apart, from the last to the first, so that no second list is needed.
fn Rows.widen<n>(edit self, values: [u64; n]) {
  claim @layout.can_hold(values) and @count == old @count
  claim every row in 0..@count { @at(row) == (old self).at(row) }

  narrow = @layout
  wide = narrow.widened_for(values)
  proof mul_monotonic(narrow.row_size, wide.row_size, @count)
  @bytes.grow_to(wide.start(@count) + window, 0)
  for row in reverse 0..@count {
    invariant @bytes.size == @count * wide.row_size + window
    invariant every i in 0..row * narrow.row_size { @bytes[i] == (old @bytes)[i] }
    invariant every moved in row..@count {
      wide.row_in(@bytes, moved) == narrow.row_in(old @bytes, moved)
    }

    proof mul_monotonic(narrow.row_size, wide.row_size, row)
    proof mul_monotonic(row + 1, @count, wide.row_size)
    proof mul_monotonic(row + 1, @count, narrow.row_size)
    proof same_row(narrow, @bytes, old @bytes, row)
    wide.write(edit @bytes, u32(row), narrow.read(@bytes, u32(row)))
  }

  @layout = wide
}

fn Layout.widened_for<n>(self, values: [u64; n]) -> Layout<n> {
  claim result.can_hold(values)
  claim every column in 0..n { result.sizes[column] >= @sizes[column] }
  claim result.row_size >= @row_size

  var wide = Layout { ..self, row_size: 0 }
  for column in 0..n {
    invariant wide.row_size == wide.sizes[..column].sum()
      and wide.row_size >= @sizes[..column].sum()

    size = (@masks[column] | values[column]).bit_width().ceil_div(8)
    wide.offsets[column] = wide.row_size
    wide.sizes[column] = size
    wide.masks[column] = if size == 0 { 0 } else { u64.max_value() >> (64 - 8 * size) }
    wide.row_size += size
  }

  wide
}

inline fn Layout.start<n>(self, row: u32) -> Int { Int(row) * @row_size }

inline fn Layout.fits<n>(self, values: [u64; n]) -> Bool {
  claim result == @can_hold(values)

  var excess: u64 = 0
  for column in 0..n {
    invariant (excess == 0) == every left in 0..column { values[left] <= mask_of(@sizes[left]) }

    prove (values[column] & ~@masks[column] == 0) == (values[column] <= mask_of(@sizes[column]))

    excess |= values[column] & ~@masks[column]
  }

  excess == 0
}

inline fn Layout.read<n>(self, bytes: [u8], row: u32) -> [u64; n] {
  proved require row * @row_size + window <= bytes.size
  claim result == @row_in(bytes, row)

  cells = bytes[@start(row)..@start(row) + window]
  var values = [u64(0); n]
  for column in 0..n {
    values[column] = cells.load_le64(@offsets[column]) & @masks[column]
  }

  values
}

inline fn Layout.write<n>(self, edit bytes: [u8], row: u32, values: [u64; n]) {
  proved require row * @row_size + window <= bytes.size
  proved require @can_hold(values)
  claim @row_in(bytes, row) == values
  claim every other: u32 {
    if other != row and other * @row_size + window <= bytes.size {
      @row_in(bytes, other) == @row_in(old bytes, other)
    }
  }

  claim every i in 0..bytes.size {
    0 <= i - row * @row_size < @row_size or bytes[i] == (old bytes)[i]
  }

  edit cells = bytes[@start(row)..@start(row) + window]
  for column in 0..n {
    invariant every left in 0..column {
      spells(bytes, row * @row_size + @offsets[left], @sizes[left], values[left])
    }

    invariant every i in 0..bytes.size {
      0 <= i - row * @row_size < @row_size or bytes[i] == (old bytes)[i]
    }

    store(edit cells, @offsets[column], @sizes[column], values[column])
  }

  prove every column in 0..n { @row_in(bytes, row)[column] == values[column] } by {
    reads_back(bytes, row * @row_size + @offsets[column], @sizes[column], values[column])
  }

  prove every other: u32 {
    if other != row and other * @row_size + window <= bytes.size {
      @row_in(bytes, other) == @row_in(old bytes, other)
    }
  } by {
    same_row(self, bytes, old bytes, other)
  }
}

// Stores exactly `size` bytes, by two stores that may overlap. Merging the value into a whole word
// would have to wait for that word to load.
inline fn store(edit cells: [u8], at: Offset, size: ColumnSize, value: u64) {
  proved require at + 8 <= cells.size
  claim every k in 0..size { cells[at + k] == byte_of(value, k) }
  claim every i in 0..cells.size { at <= i < at + size or cells[i] == (old cells)[i] }

  if size >= 4 {
    cells.store_le32(at, u32.wrap(value))
    cells.store_le32(at + size - 4, u32.wrap(value >> (8 * (size - 4))))
  } else if size >= 2 {
    cells.store_le16(at, u16.wrap(value))
    cells.store_le16(at + size - 2, u16.wrap(value >> (8 * (size - 2))))
  } else if size == 1 {
    cells[at] = u8.wrap(value)
  }
}

spec fn Layout.can_hold<n>(self, values: [u64; n]) -> Bool {
  every column in 0..n { values[column] <= mask_of(@sizes[column]) }
}

spec fn Layout.row_in<n>(self, bytes: [u8], row: Int) -> [u64; n] {
  opaque

  claim every column in 0..n {
    result[column] == number_at(bytes, row * @row_size + @offsets[column], @sizes[column])
  }

  var values = [u64(0); n]
  for column in 0..n {
    values[column] = number_at(bytes, row * @row_size + @offsets[column], @sizes[column])
  }

  values
}

spec fn number_at(bytes: [u8], at: Int, size: ColumnSize) -> u64 {
  opaque

  claim result <= mask_of(size)

  if 0 <= at <= bytes.size - 8 { bytes.load_le64(at) & mask_of(size) } else { 0 }
}

spec fn mask_of(size: ColumnSize) -> u64 {
  if size == 0 { 0 } else { u64.max_value() >> (64 - 8 * size) }
}
