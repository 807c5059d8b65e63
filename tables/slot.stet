// One 16-byte slot of the flat table, which has a town, a name, and what that name has meant there.

import ./days { Day, day_bits, forever }
import ./history { Meaning, StreetNumber }
import ./names { NameKey }
import ./runs { Run }

// A town's number has the bits of a word that two days leave free.
const town_shift = 2 * day_bits
pub const max_towns = 1 << (64 - town_shift)

pub type Town = u32 where it < max_towns

// What the table is searched by.
pub data Address { town: Town, name: NameKey }

//                target           packed (20, 22 and 22 bits)
//   vacant       0                0     0               0
//   one meaning  its street       town  since           until, which is never 0
//   a history    its run's start  town  its run's size  0
//
// A history has at most one meaning a day, so its size fits where a day does.
pub type Slot { name: NameKey, target: u32, packed: u64 }

pub const vacant = Slot { name: NameKey(0), target: 0, packed: 0 }

pub type Contents = one(Meaning) | several(Run)

pub fn Slot.of_meaning(address: Address, meaning: Meaning) -> Slot {
  require meaning.since < meaning.until

  claim not result.is_vacant() and result.address() == address
  claim result.contents() == :one(meaning)

  packed = pack(address.town, meaning.since, meaning.until)
  Slot { name: address.name, target: u32(meaning.street), packed }
}

pub fn Slot.of_history(address: Address, run: Run) -> Slot {
  require 0 < run.size <= forever

  claim not result.is_vacant() and result.address() == address
  claim result.contents() == :several(run)

  Slot { name: address.name, target: run.start, packed: pack(address.town, run.size, 0) }
}

pub fn Slot.is_vacant(self) -> Bool { @packed == 0 }

pub fn Slot.address(self) -> Address { Address { town: u32(@packed >> town_shift), name: @name } }

pub fn Slot.contents(self) -> Contents {
  middle = u32((@packed >> day_bits) & forever)
  until = u32(@packed & forever)
  if until == 0 { return :several(Run { start: @target, size: middle }) }
  :one(Meaning { street: StreetNumber(@target), since: middle, until })
}

fn pack(town: Town, middle: Day, low: Day) -> u64 {
  (u64(town) << town_shift) | (u64(middle) << day_bits) | u64(low)
}
