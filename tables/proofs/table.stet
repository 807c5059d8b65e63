// Where a search goes, and why it ends.

part of table

spec fn home_of(hash: u64, group_count: Int) -> Int {
  opaque

  claim if group_count > 0 { 0 <= result < group_count }

  Int(hash) * group_count / (1 << 64)
}

// Whether a search passes `group` on its way from `first` to `last`, which may wrap around.
spec fn is_between(first: Int, group: Int, last: Int) -> Bool {
  if first <= last { first <= group < last } else { first <= group or group < last }
}

spec fn distance(first: Int, last: Int, group_count: Int) -> Int {
  if first <= last { last - first } else { last + group_count - first }
}

spec fn is_full_between(groups: [u64], first: Int, last: Int) -> Bool {
  every group in 0..groups.size {
    if is_between(first, group, last) { is_full(groups[group]) }
  }
}

// Whether a search for this hash tries the row at a position, unless it stops at an earlier one.
spec fn reaches(groups: [u64], hash: u64, at: Int) -> Bool {
  0 <= at < groups.size * 8
    and byte_of(groups[at / 8], at % 8) == tag_of(hash)
    and is_full_between(groups, home_of(hash, groups.size), at / 8)
}

spec fn Table.is_hashed_by<n>(self, hash_of: fn([u64; n]) -> u64) -> Bool {
  every at in 0..@rows.count {
    if @cells()[at] is some(row) { reaches(@tags, hash_of(row), at) }
  }
}

// Whether the rows from this group on are in their places, by paths that don't leave those groups.
spec fn Table.is_settled_from<n>(self, first: Int, hash_of: fn([u64; n]) -> u64) -> Bool {
  every at in 0..@rows.count {
    if at / 8 >= first and @cells()[at] is some(row) {
      reaches(@tags, hash_of(row), at) and first <= home_of(hash_of(row), @tags.size) <= at / 8
    }
  }
}

spec fn filled_in(groups: [u64]) -> Int { groups.sum(tags => rows_in(tags)) }

spec fn first_open(groups: [u64]) -> Int { groups.find_where(tags => not is_full(tags)) else 0 }

proof fn has_an_open_group(groups: [u64]) {
  require filled_in(groups) < groups.size * 8
  claim 0 <= first_open(groups) < groups.size and not is_full(groups[first_open(groups)])
}

spec fn has_lane(lanes: u64, lane: Int) -> Bool { 0 <= lane < 8 and byte_of(lanes, lane) >= 0x80 }

// One step of the loop over a word's lanes.
proof fn lowest_lane(lanes: u64, all: u64) {
  spec lowest = lanes.trailing_zeros() / 8

  require lanes != 0, lanes & ~all == 0, all & ~high_bits == 0

  claim has_lane(all, lowest)
  claim every lane in 0..8 {
    if lane != lowest and has_lane(lanes, lane) { has_lane(lanes & (lanes - 1), lane) }
  }
}
