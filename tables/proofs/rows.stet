// Why a row's numbers depend on that row's bytes alone.

part of rows

// Whether the `size` bytes at `at` are all of a value's.
spec fn spells(bytes: [u8], at: Int, size: ColumnSize, value: u64) -> Bool {
  0 <= at <= bytes.size - 8
    and value <= mask_of(size)
    and every k in 0..size { bytes[at + k] == byte_of(value, k) }
}

proof fn reads_back(bytes: [u8], at: Int, size: ColumnSize, value: u64) {
  require 0 <= at <= bytes.size - 8
  claim spells(bytes, at, size, value) == (number_at(bytes, at, size) == value)
}

proof fn same_number(a: [u8], b: [u8], at: Int, size: ColumnSize) {
  require 0 <= at <= min(a.size, b.size) - 8
  require every i in at..at + size { a[i] == b[i] }
  claim number_at(a, at, size) == number_at(b, at, size)

  reads_back(a, at, size, number_at(a, at, size))
  reads_back(b, at, size, number_at(a, at, size))
}

proof fn same_row<n>(layout: Layout<n>, a: [u8], b: [u8], row: Int) {
  spec start = row * layout.row_size

  require 0 <= row, start + window <= min(a.size, b.size)
  require every i in start..start + layout.row_size { a[i] == b[i] }

  claim layout.row_in(a, row) == layout.row_in(b, row)

  prove every column in 0..n {
    layout.row_in(a, row)[column] == layout.row_in(b, row)[column]
  } by {
    same_number(a, b, start + layout.offsets[column], layout.sizes[column])
  }
}
