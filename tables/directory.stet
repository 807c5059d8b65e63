// Finds an item's position in a list by the item's hash, at five or six bytes an item. The list's
// owner hashes and compares the items, so no key is stored twice.

import ./hashing { first_slot, next_slot, slots_needed }

// A vacant slot is 0. Any other has a position plus one in the bits of `position_mask`, and part of
// the item's hash in the rest, which spares most comparisons with the wrong item.
pub type Directory { slots: List<u32>, position_mask: u32 }

pub fn Directory.new() -> Directory { Directory { slots: [0], position_mask: 1 } }

pub inline fn Directory.find(self, hash: u64, is_match: fn(u32) -> Bool) -> u32? {
  tag = @tag(hash)
  var at = first_slot(hash, @slots.size)
  while @slots[at] != 0 {
    slot = @slots[at]
    if (slot & ~@position_mask) == tag {
      position = (slot & @position_mask) - 1
      if is_match(position) { return position }
    }

    at = next_slot(at, @slots.size)
  }

  none
}

// Records the item that was just pushed, at `position`. To grow, it needs the others' hashes.
pub fn Directory.add(edit self, position: u32, hash: u64, hash_at: fn(u32) -> u64) {
  @reserve(position, 1, hash_at)
  @place(position, hash)
}

// Makes room for `more` items after the `count` that it has.
pub fn Directory.reserve(edit self, count: Size, more: Size, hash_at: fn(u32) -> u64) {
  slot_count = slots_needed(count + more, @slots.size)
  if slot_count == @slots.size { return }

  @slots = List.filled(slot_count, u32(0))
  @position_mask = u32((1 << slot_count.bit_width()) - 1)
  for position in 0..count { @place(u32(position), hash_at(u32(position))) }
}

pub fn Directory.size_in_bytes(self) -> Int { @slots.size * 4 }

fn Directory.place(edit self, position: u32, hash: u64) {
  var at = first_slot(hash, @slots.size)
  while @slots[at] != 0 { at = next_slot(at, @slots.size) }
  @slots[at] = @tag(hash) | (position + 1)
}

fn Directory.tag(self, hash: u64) -> u32 { u32.wrap(hash) & ~@position_mask }
