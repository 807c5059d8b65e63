// A flat hash table of rows. Its owner hashes and compares them, and never removes one.
//
// Rows are kept in groups of eight, and a group has a word with a byte of each row's hash. Those
// words are small enough to stay in the processor's cache, so a search usually reads just the row
// that it wants, or none if there isn't one.

import ./rows { Rows }

const ones: u64 = 0x0101_0101_0101_0101
const high_bits: u64 = 0x8080_8080_8080_8080

// How many groups ahead rows are prefetched as the table grows.
const lead = 8

// A group fills from its low byte up, and then overflows into the next. A vacant row's tag is 0.
pub type Table<n> { tags: List<u64>, rows: Rows<n>, pub readonly count: Size }

pub data Entry<n> { position: u32, row: [u64; n] }

pub fn Table.new<n>() -> Table<n> { Table<n>.with_room(0, [0; n]) }

// Makes a table with room for `row_count` rows, which are likely to be no larger than `likely`.
pub fn Table.with_room<n>(row_count: Size, likely: [u64; n]) -> Table<n> {
  group_count = groups_needed(row_count, 0)
  var rows = Rows<n>.new(likely)
  rows.grow_to(u32(group_count * 8))
  Table { tags: List.filled(group_count, u64(0)), rows, count: 0 }
}

// Returns the first entry that might have this hash and that `is_match` accepts.
pub inline fn Table.find<n>(self, hash: u64, is_match: fn([u64; n]) -> Bool) -> Entry<n>? {
  wanted = tag_of(hash) *% ones
  var group = @home(hash)
  loop {
    tags = @tags[group]
    var matches = ((tags ^ wanted) -% ones) & ~(tags ^ wanted) & high_bits
    while matches != 0 {
      position = u32(group * 8 + matches.trailing_zeros() / 8)
      row = @rows.get(position)
      if is_match(row) { return Entry { position, row } }
      matches &= matches - 1
    }

    if not is_full(tags) { return none }
    group = @after(group)
  }
}

// Starts to load what a search for this hash will read first.
pub inline fn Table.prefetch<n>(self, hash: u64) {
  group = @home(hash)
  @tags.prefetch(group)
  @rows.prefetch(u32(group * 8))
  @rows.prefetch(u32(group * 8 + 5))
}

pub inline fn Table.prefetch_tags<n>(self, hash: u64) { @tags.prefetch(@home(hash)) }

// Returns the row that a search for this hash would try first, for its owner to prefetch from.
pub inline fn Table.guess<n>(self, hash: u64) -> [u64; n]? { @find(hash, _ => true)?.row }

// Adds a row that the table doesn't have, in room that was reserved.
pub inline fn Table.add<n>(edit self, hash: u64, row: [u64; n]) {
  if @count >= @tags.size * 7 { panic("room is reserved before a row is added") }
  @place(@open_group(hash), hash, row)
  @count += 1
}

// The new row has to have the same hash. A position lasts until a row is added.
pub inline fn Table.replace<n>(edit self, position: u32, row: [u64; n]) { @rows.set(position, row) }

// Makes room for `more` rows. To grow, it needs every row's hash. It passes each row to `prefetch`
// a little earlier, in case its hash has to be read from elsewhere.
pub inline fn Table.reserve<n>(
  edit self,
  more: Size,
  hash_of: fn([u64; n]) -> u64,
  prefetch: fn([u64; n]),
) {
  group_count = groups_needed(@count + more, @tags.size)
  if group_count > @tags.size { @grow(group_count, hash_of, prefetch) }
}

pub fn Table.size_in_bytes<n>(self) -> Int { @tags.size * 8 + @rows.size_in_bytes() }

// Grows in place. Homes keep their order as they spread out, so going from the last group to the
// first, nearly every row moves up to a group that's been emptied. The few others wait until the
// end.
fn Table.grow<n>(
  edit self,
  group_count: Size,
  hash_of: fn([u64; n]) -> u64,
  prefetch: fn([u64; n]),
) {
  old_count = @tags.size
  @tags.grow_to(group_count, 0)
  @rows.grow_to(u32(group_count * 8))

  var waiting = List<[u64; n]>()
  for group in reverse 0..old_count {
    if group >= lead {
      for lane in 0..rows_in(@tags[group - lead]) {
        prefetch(@rows.get(u32((group - lead) * 8 + lane)))
      }
    }

    for lane in 0..rows_in(replace(edit @tags[group], 0)) {
      row = @rows.get(u32(group * 8 + lane))
      hash = hash_of(row)
      target = @open_group(hash)
      if group < @home(hash) <= target { @place(target, hash, row) } else { waiting.push(row) }
    }
  }

  for row in waiting { @place(@open_group(hash_of(row)), hash_of(row), row) }
}

inline fn Table.open_group<n>(self, hash: u64) -> Int {
  var group = @home(hash)
  while is_full(@tags[group]) { group = @after(group) }
  group
}

inline fn Table.place<n>(edit self, group: Int, hash: u64, row: [u64; n]) {
  lane = rows_in(@tags[group])
  @tags[group] |= tag_of(hash) << (8 * lane)
  @rows.set(u32(group * 8 + lane), row)
}

// The group where a search starts depends on the hash's high bits, and the tag on its low ones.
inline fn Table.home<n>(self, hash: u64) -> Int { Int(hash.mul_high(u64(@tags.size))) }

inline fn Table.after<n>(self, group: Int) -> Int {
  if group + 1 == @tags.size { 0 } else { group + 1 }
}

// A tag of 1 isn't used either, since `find`'s subtraction could take a vacant row for it.
inline fn tag_of(hash: u64) -> u64 { max(hash & 0xff, 2) }

inline fn rows_in(tags: u64) -> Int { (tags.bit_width() + 7) / 8 }

inline fn is_full(tags: u64) -> Bool { tags >> 56 != 0 }

// A table grows when it has seven rows to a group, and then has five.
inline fn groups_needed(row_count: Size, group_count: Size) -> Int {
  // A search for a missing row only ends at a group that isn't full.
  claim result * 8 > row_count and result >= group_count

  if row_count < group_count * 7 { group_count } else { row_count / 5 + 1 }
}
