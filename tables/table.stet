// A flat hash table of rows. Its owner hashes and compares them, and never removes one.
//
// Rows are kept in groups of eight, and a group has a word with a byte of each row's hash. Those
// words are small enough to stay in the processor's cache, so a search usually reads just the row
// that it wants, or none if there isn't one.

part proofs/table

import ./rows { Rows }

const ones: u64 = 0x0101_0101_0101_0101
const high_bits: u64 = 0x8080_8080_8080_8080

// How many groups ahead rows are prefetched as the table grows.
const lead = 8

// A group fills from its low byte up, and then overflows into the next. A vacant row's tag is 0.
pub type Table<n> { tags: List<u64>, rows: Rows<n>, pub readonly count: Size }
  claim @tags.size > 0 and @rows.count == @tags.size * 8
  claim filled_in(@tags) <= @count <= @tags.size * 7

pub data Entry<n> { position: u32, row: [u64; n] }

// The row at each position, or none where that's vacant.
pub spec fn Table.cells<n>(self) -> [[u64; n]?] {
  opaque

  claim result.size == @tags.size * 8
  claim every at in 0..result.size {
    result[at] == if at % 8 < rows_in(@tags[at / 8]) { some(@rows.at(at)) } else { none }
  }

  range_list(0, @tags.size * 8)
    .map(at => if at % 8 < rows_in(@tags[at / 8]) { some(@rows.at(at)) } else { none })
}

// How many times the table has a row.
pub spec fn Table.copies<n>(self, row: [u64; n]) -> Int {
  opaque

  claim result >= 0

  @cells().count_of(some(row))
}

// Whether the table has a row where a search for this hash will come to it.
pub spec fn Table.files<n>(self, hash: u64, row: [u64; n]) -> Bool {
  opaque

  claim if result { @copies(row) > 0 }

  any at in 0..@cells().size { @cells()[at] == some(row) and reaches(@tags, hash, at) }
}

pub fn Table.new<n>() -> Table<n> {
  claim every row: [u64; n] { result.copies(row) == 0 }

  Table<n>.with_room(0, [0; n])
}

// Makes a table with room for `row_count` rows, which are likely to be no larger than `likely`.
pub fn Table.with_room<n>(row_count: Size, likely: [u64; n]) -> Table<n> {
  claim every row: [u64; n] { result.copies(row) == 0 }

  group_count = groups_needed(row_count, 0)
  var rows = Rows<n>.new(likely)
  rows.grow_to(u32(group_count * 8))
  Table { tags: List.filled(group_count, u64(0)), rows, count: 0 }
}

// Returns the first entry that might have this hash and that `is_match` accepts.
pub inline fn Table.find<n>(self, hash: u64, is_match: fn([u64; n]) -> Bool) -> Entry<n>? {
  // A vacant row is never found, and one that was filed under this hash is never missed.
  claim if result is some(Entry { position, row }) {
    @cells().get(position) == some(some(row)) and @copies(row) > 0 and is_match(row)
  }

  claim if result is none {
    every row: [u64; n] {
      if @files(hash, row) { not is_match(row) }
    }
  }

  spec home = home_of(hash, @tags.size)
  spec open = first_open(@tags)
  proof has_an_open_group(@tags)
  var group = @home(hash)
  loop {
    invariant 0 <= group < @tags.size
    invariant every at in 0..@rows.count {
      if is_between(home, at / 8, group) and byte_of(@tags[at / 8], at % 8) == tag_of(hash) {
        not is_match(@rows.at(at))
      }
    }

    decreases distance(group, open, @tags.size)

    tags = @tags[group]
    var matches = lanes_like(tags, tag_of(hash))
    while matches != 0 {
      invariant matches & ~lanes_like(tags, tag_of(hash)) == 0
      invariant every at in group * 8..group * 8 + 8 {
        if byte_of(tags, at % 8) == tag_of(hash) {
          has_lane(matches, at % 8) or not is_match(@rows.at(at))
        }
      }

      decreases matches

      proof lowest_lane(matches, lanes_like(tags, tag_of(hash)))
      position = u32(group * 8 + matches.trailing_zeros() / 8)
      row = @rows.get(position)
      prove @cells()[position] == some(row) and @copies(row) > 0
      if is_match(row) { return Entry { position, row } }
      matches &= matches - 1
    }

    if not is_full(tags) { return none }
    group = @after(group)
  }
}

// Starts to load what a search for this hash will read first.
pub inline fn Table.prefetch<n>(self, hash: u64) {
  group = @home(hash)
  @tags.prefetch(group)
  @rows.prefetch(u32(group * 8))
  @rows.prefetch(u32(group * 8 + 5))
}

pub inline fn Table.prefetch_tags<n>(self, hash: u64) { @tags.prefetch(@home(hash)) }

// Returns the row that a search for this hash would try first, for its owner to prefetch from.
pub inline fn Table.guess<n>(self, hash: u64) -> [u64; n]? { @find(hash, _ => true)?.row }

// Adds a row that the table doesn't have, in room that was reserved.
pub inline fn Table.add<n>(edit self, hash: u64, row: [u64; n]) {
  claim @files(hash, row) and @count == old @count + 1
  claim every other: [u64; n] {
    @copies(other) == (old self).copies(other) + Int(other == row)
  }

  claim every other_hash: u64, other: [u64; n] {
    if (old self).files(other_hash, other) { @files(other_hash, other) }
  }

  if @count >= @tags.size * 7 { panic("room is reserved before a row is added") }
  @count += 1
  @place(@open_group(hash), hash, row)
}

// The new row has to have the same hash. A position lasts until a row is added.
internal inline fn Table.replace<n>(edit self, position: u32, row: [u64; n]) {
  spec was = (old self).rows.at(position)
  proved require @cells().get(position) is some(some(_))
  claim (old self).cells()[position] == some(was) and @cells()[position] == some(row)
  claim @copies(row) > 0 and (old self).copies(was) > 0
  claim every other: [u64; n] {
    @copies(other) == (old self).copies(other) + Int(other == row) - Int(other == was)
  }

  claim every hash: u64, other: [u64; n] {
    if (old self).files(hash, other) and other != was { @files(hash, other) }
  }

  claim every hash: u64 {
    if (old self).files(hash, was) and (old self).copies(was) == 1 { @files(hash, row) }
  }

  @rows.set(position, row)
  prove @cells() == (old self).cells().with_item_at(position, some(row))
}

// Makes room for `more` rows. To grow, it needs every row's hash. It passes each row to `prefetch`
// a little earlier, in case its hash has to be read from elsewhere.
pub inline fn Table.reserve<n>(
  edit self,
  more: Size,
  hash_of: fn([u64; n]) -> u64,
  prefetch: fn([u64; n]),
) {
  // Growing loses no row and adds none, and each is still found.
  claim every row: [u64; n] { @copies(row) == (old self).copies(row) }
  claim every row: [u64; n] {
    if @copies(row) > 0 and (old self).files(hash_of(row), row) { @files(hash_of(row), row) }
  }

  claim @count == old @count

  group_count = groups_needed(@count + more, @tags.size)
  if group_count > @tags.size { @grow(group_count, hash_of, prefetch) }
}

pub fn Table.size_in_bytes<n>(self) -> Int { @tags.size * 8 + @rows.size_in_bytes() }

// Grows in place. Homes keep their order as they spread out, so going from the last group to the
// first, nearly every row moves up to a group that's been emptied. The few others wait until the
// end.
fn Table.grow<n>(
  edit self,
  group_count: Size,
  hash_of: fn([u64; n]) -> u64,
  prefetch: fn([u64; n]),
) {
  proved require group_count > @tags.size
  claim every row: [u64; n] { @copies(row) == (old self).copies(row) }
  claim every row: [u64; n] {
    if @copies(row) > 0 { @files(hash_of(row), row) }
  }

  claim @count == old @count

  old_count = @tags.size
  @add_groups(group_count)

  var waiting = List<[u64; n]>()
  for group in reverse 0..old_count {
    invariant @tags.size == group_count and @count == old @count and @rows.count == group_count * 8
    invariant filled_in(@tags) + waiting.size <= @count
    invariant every row: [u64; n] {
      @copies(row) + waiting.count_of(row) == (old self).copies(row)
    }

    invariant @is_settled_from(group, hash_of)

    if group >= lead {
      for lane in 0..rows_in(@tags[group - lead]) {
        prefetch(@rows.get(u32((group - lead) * 8 + lane)))
      }
    }

    @spread(group, edit waiting, hash_of)
  }

  for at, row in waiting {
    invariant @tags.size == group_count and @count == old @count and @rows.count == group_count * 8
    invariant filled_in(@tags) + waiting.size - at <= @count
    invariant every other: [u64; n] {
      @copies(other) + waiting[at..].count_of(other) == (old self).copies(other)
    }

    invariant @is_hashed_by(hash_of)

    hash = hash_of(row)
    @place(@open_group(hash), hash, row)
  }
}

inline fn Table.add_groups<n>(edit self, group_count: Size) {
  proved require group_count >= @tags.size
  claim @tags.size == group_count and @count == old @count
  claim every group in old @tags.size..group_count { @tags[group] == 0 }
  claim every row: [u64; n] { @copies(row) == (old self).copies(row) }

  @tags.grow_to(group_count, 0)
  @rows.grow_to(u32(group_count * 8))
  prove @cells()[..old @rows.count] == (old self).cells()
}

// Moves each of a group's rows to a later group, or else to `waiting`.
inline fn Table.spread<n>(
  edit self,
  group: Int,
  edit waiting: List<[u64; n]>,
  hash_of: fn([u64; n]) -> u64,
) {
  spec taken = (old self).cells()[group * 8..group * 8 + 8]
  proved require 0 <= group < @tags.size and @is_settled_from(group + 1, hash_of)
  claim @tags.size == old @tags.size and @count == old @count and @is_settled_from(group, hash_of)
  claim filled_in(@tags) + waiting.size == filled_in(old @tags) + old waiting.size
  claim every row: [u64; n] {
    @copies(row) + waiting.count_of(row) == (old self).copies(row) + (old waiting).count_of(row)
  }

  size = @empty(group)
  for lane in 0..size {
    invariant @tags.size == old @tags.size
      and @count == old @count
      and @rows.count == old @rows.count
    invariant @tags[group] == 0 and @is_settled_from(group + 1, hash_of)
    invariant every at in group * 8..group * 8 + 8 { @rows.at(at) == (old @rows).at(at) }
    invariant filled_in(@tags) + waiting.size + size - lane
      == filled_in(old @tags) + old waiting.size
    invariant waiting.size >= old waiting.size
    invariant every row: [u64; n] {
      @copies(row) + waiting.count_of(row) + taken[lane..].count_of(some(row))
        == (old self).copies(row) + (old waiting).count_of(row)
    }

    row = @rows.get(u32(group * 8 + lane))
    prove taken[lane] == some(row)
    hash = hash_of(row)
    target = @open_group(hash)
    if group < @home(hash) <= target { @place(target, hash, row) } else { waiting.push(row) }
  }

  prove every row: [u64; n] { taken[size..].count_of(some(row)) == 0 }
}

// Returns how many rows the group had, which can still be read.
inline fn Table.empty<n>(edit self, group: Int) -> Int {
  spec was = (old self).cells()
  proved require 0 <= group < @tags.size
  claim result == rows_in((old @tags)[group]) and @tags == (old @tags).with_item_at(group, 0)
  claim every row: [u64; n] {
    @copies(row) + was[group * 8..group * 8 + 8].count_of(some(row)) == (old self).copies(row)
  }

  size = rows_in(replace(edit @tags[group], 0))
  prove @cells()[..group * 8] == was[..group * 8]
    and @cells()[group * 8 + 8..] == was[group * 8 + 8..]
  prove every row: [u64; n] { @cells()[group * 8..group * 8 + 8].count_of(some(row)) == 0 }
  size
}

inline fn Table.open_group<n>(self, hash: u64) -> Int {
  claim 0 <= result < @tags.size and not is_full(@tags[result])
  claim is_full_between(@tags, home_of(hash, @tags.size), result)
  claim terminates

  // The search gets nearer to a group that isn't full, and there's always one.
  spec open = first_open(@tags)
  proof has_an_open_group(@tags)
  var group = @home(hash)
  while is_full(@tags[group]) {
    decreases distance(group, open, @tags.size)

    group = @after(group)
  }

  group
}

inline fn Table.place<n>(edit self, group: Int, hash: u64, row: [u64; n]) {
  spec at = group * 8 + rows_in((old @tags)[group])
  proved require 0 <= group < @tags.size and not is_full(@tags[group])
  proved require is_full_between(@tags, home_of(hash, @tags.size), group)
  proved require filled_in(@tags) < @count
  claim @count == old @count and @tags.size == old @tags.size
  claim (old self).cells()[at] is none
    and @cells() == (old self).cells().with_item_at(at, some(row))
  claim every other in 0..@tags.size { other == group or @tags[other] == (old @tags)[other] }
  claim every other in 0..@rows.count { other == at or @rows.at(other) == (old @rows).at(other) }
  claim filled_in(@tags) == filled_in(old @tags) + 1
  claim reaches(@tags, hash, at)
  claim every other_hash: u64 {
    every other in 0..@rows.count {
      if reaches(old @tags, other_hash, other) { reaches(@tags, other_hash, other) }
    }
  }

  lane = rows_in(@tags[group])
  @tags[group] = with_tag(@tags[group], tag_of(hash))
  @rows.set(u32(group * 8 + lane), row)
}

// The group where a search starts depends on the hash's high bits, and the tag on its low ones.
inline fn Table.home<n>(self, hash: u64) -> Int {
  claim result == home_of(hash, @tags.size) and 0 <= result < @tags.size

  Int(hash.mul_high(u64(@tags.size)))
}

inline fn Table.after<n>(self, group: Int) -> Int {
  if group + 1 == @tags.size { 0 } else { group + 1 }
}

// A tag of 1 isn't used either, since `find`'s subtraction could take a vacant row for it.
inline fn tag_of(hash: u64) -> u64 { max(hash & 0xff, 2) }

// Sets the high bit of each byte that has this tag. It may set others, but never a vacant row's.
inline fn lanes_like(tags: u64, tag: u64) -> u64 {
  proved require 2 <= tag <= 0xff
  claim result & ~high_bits == 0
  claim every lane in 0..8 {
    if byte_of(tags, lane) == tag { has_lane(result, lane) }
  }

  claim every lane in 0..8 {
    if has_lane(result, lane) { lane < rows_in(tags) }
  }

  differences = tags ^ (tag *% ones)
  (differences -% ones) & ~differences & high_bits
}

// Fills a group's next row.
inline fn with_tag(tags: u64, tag: u64) -> u64 {
  proved require 2 <= tag <= 0xff and not is_full(tags)
  claim rows_in(result) == rows_in(tags) + 1
  claim every lane in 0..8 {
    byte_of(result, lane) == if lane == rows_in(tags) { tag } else { byte_of(tags, lane) }
  }

  tags | (tag << (8 * rows_in(tags)))
}

inline fn rows_in(tags: u64) -> Int {
  claim 0 <= result <= 8 and (result == 8) == is_full(tags) and (result == 0) == (tags == 0)
  claim every lane in 0..8 { lane < result or byte_of(tags, lane) == 0 }

  (tags.bit_width() + 7) / 8
}

inline fn is_full(tags: u64) -> Bool { tags >> 56 != 0 }

// A table grows when it has seven rows to a group, and then has five.
inline fn groups_needed(row_count: Size, group_count: Size) -> Int {
  // A search for a missing row only ends at a group that isn't full.
  claim result * 7 > row_count and result >= group_count

  if row_count < group_count * 7 { group_count } else { row_count / 5 + 1 }
}
