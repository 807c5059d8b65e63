// The flat hash table from a town and a name to their slot's contents. It's proved to act as a map.

import ./hashing { hash_number }
import ./slot { Address, Contents, Slot, address_of, contents_of, is_slot, slot_of }
import ./table { Table }

pub type Slots { table: Table<5> }
  claim every slot: Slot {
    if @table.copies(slot) > 0 {
      is_slot(slot) and @table.copies(slot) == 1 and @table.files(hash_slot(slot), slot)
    }
  }
  claim every slot: Slot, other: Slot {
    if @table.copies(slot) > 0 and @table.copies(other) > 0 {
      slot == other or address_of(slot) != address_of(other)
    }
  }

// The position lasts until an address is added.
pub data Found { position: u32, contents: Contents }

// What an address has, wherever in the table its slot is.
pub spec fn Slots.at(self, address: Address) -> Contents? {
  opaque

  contents_of(try @slot_at(address))
}

pub spec fn Slots.is_position(self, address: Address, position: u32) -> Bool {
  @table.cells().get(position) is some(some(slot)) and address_of(slot) == address
}

pub fn Slots.new() -> Slots {
  claim every address: Address { result.at(address) is none }

  Slots { table: Table<5>.new() }
}

pub inline fn Slots.find(self, address: Address) -> Found? {
  claim result?.contents == @at(address)
  claim if result is some(found) { @is_position(address, found.position) }
  claim never panics
  claim terminates

  entry = try @table.find(hash_address(address), slot => address_of(slot) == address)
  Found { position: entry.position, contents: contents_of(entry.row) }
}

internal inline fn Slots.add(edit self, address: Address, contents: Contents) {
  proved require @at(address) is none
  claim every other: Address {
    @at(other) == if other == address { some(contents) } else { (old self).at(other) }
  }

  @reserve(1)
  prove @slot_at(address) is none
  @table.add(hash_address(address), slot_of(address, contents))
  prove every other: Address {
    other == address or @slot_at(other) == (old self).slot_at(other)
  }
}

internal inline fn Slots.replace(edit self, position: u32, address: Address, contents: Contents) {
  proved require @is_position(address, position)
  claim every other: Address {
    @at(other) == if other == address { some(contents) } else { (old self).at(other) }
  }

  @table.replace(position, slot_of(address, contents))
  prove every other: Address {
    other == address or @slot_at(other) == (old self).slot_at(other)
  }
}

// Makes room for `more` new addresses.
pub inline fn Slots.reserve(edit self, more: Size) {
  claim every address: Address { @slot_at(address) == (old self).slot_at(address) }
  claim every address: Address { @at(address) == (old self).at(address) }

  @table.reserve(more, hash_slot, _ => {})
}

pub inline fn Slots.prefetch(self, address: Address) { @table.prefetch(hash_address(address)) }

// This loads less, for an address that the table probably doesn't have.
pub inline fn Slots.prefetch_absent(self, address: Address) {
  @table.prefetch_tags(hash_address(address))
}

pub fn Slots.size_in_bytes(self) -> Int { @table.size_in_bytes() }

pub inline fn hash_address(address: Address) -> u64 {
  hash_number(u64(address.town).rotate_left(40) ^ u64(address.name))
}

inline fn hash_slot(slot: Slot) -> u64 { hash_address(address_of(slot)) }

spec fn Slots.slot_at(self, address: Address) -> Slot? {
  opaque

  claim if result is some(slot) { @table.copies(slot) > 0 and address_of(slot) == address }
  claim every slot: Slot {
    if @table.copies(slot) > 0 and address_of(slot) == address { result == some(slot) }
  }

  try @table.cells().first_where(cell => cell is some(slot) and address_of(slot) == address)
}
