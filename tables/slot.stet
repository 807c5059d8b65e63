// One slot of the flat table, which has a town, a name, and what that name has meant there.

import ./days { Day, day_bits, forever }
import ./history { Meaning, TimelineNumber }
import ./names { NameKey, Spelling }
import ./runs { Run }

// What the table is searched by.
pub data Address { town: NameKey, name: NameKey }

// The name has meant the street with this id since that day, in its usual spelling, and no later
// name or town is known. That's so of most addresses, and it answers a lookup without reading
// anything else. `town` is how that street spells the address's town.
pub data Current { id: u64, since: Day, town: Spelling }

// An address that has lost all of its meanings keeps its slot, with an empty run.
pub type Contents = current(Current) | one(Meaning) | several(Run)

// A slot is a row of five columns, which take 13 bytes for a large country.
//
//                town  name  22 bits and a kind  target                               spelling
//   current      town  name  since           0   the street's id                      the town's
//   one meaning  town  name  since           1   its timeline, and 22 bits for until
//   a history    town  name  its run's size  2   its run's start
//
// A history has at most one meaning a day, so its size fits where a day does. A spelling is stored
// as its difference from the usual one, so that column takes no bytes if each town has just one.
pub type Slot = [u64; 5]

// Whether the target fits its kind.
pub spec fn is_slot(slot: Slot) -> Bool {
  slot[2] % 4 == 0 or slot[3] < if slot[2] % 4 == 1 { 1 << (32 + day_bits) } else { 1 << 32 }
}

pub inline fn slot_of(address: Address, contents: Contents) -> Slot {
  require if contents is :several(run) { run.size <= forever }

  claim address_of(result) == address
  claim is_slot(result) and contents_of(result) == contents

  (day, kind, target) = match contents {
    :current(Current { id, since, .. }) => (since, u64(0), id)
    :one(Meaning { timeline, since, until }) => {
      (since, u64(1), (u64(u32(timeline)) << day_bits) | u64(until))
    }
    :several(Run { start, size }) => (size, u64(2), u64(start))
  }

  spelling = if contents is :current(current) {
    u64(current.town) ^ doubled(address.town)
  } else {
    0
  }

  [u64(address.town), u64(address.name), u64(day) * 4 + kind, target, spelling]
}

pub inline fn address_of(slot: Slot) -> Address {
  Address { town: NameKey(slot[0]), name: NameKey(slot[1]) }
}

internal inline fn contents_of(slot: Slot) -> Contents {
  proved require is_slot(slot)
  claim never panics

  day = u32((slot[2] / 4) & forever)
  target = slot[3]
  match slot[2] % 4 {
    0 => {
      town = Spelling(slot[4] ^ doubled(NameKey(slot[0])))
      :current(Current { id: target, since: day, town })
    }
    1 => {
      timeline = TimelineNumber(u32(target >> day_bits))
      :one(Meaning { timeline, since: day, until: u32(target & forever) })
    }
    else => :several(Run { start: u32(target), size: day })
  }
}

// This is the usual spelling of a real key, and doesn't panic for any other number.
inline fn doubled(key: NameKey) -> u64 { u64(key) *% 2 }
