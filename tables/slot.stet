// One slot of the flat table, which has a town, a name, and what that name has meant there.

import ./days { Day, day_bits, forever }
import ./history { Meaning, TimelineNumber }
import ./names { NameKey }
import ./runs { Run }

// What the table is searched by.
pub data Address { town: NameKey, name: NameKey }

// The name has meant the street with this id since that day, in its usual spelling, and no later
// name is known. That's so of most addresses, and it answers a lookup without reading anything
// else.
pub data Current { id: u64, since: Day }

pub type Contents = current(Current) | one(Meaning) | several(Run)

// A slot is a row of four columns, which take 13 bytes for a large country.
//
//                town  name  22 bits and a kind  target
//   current      town  name  since           0   the street's id
//   one meaning  town  name  since           1   its timeline, and 22 bits for until
//   a history    town  name  its run's size  2   its run's start
//
// A history has at most one meaning a day, so its size fits where a day does.
pub type Slot = [u64; 4]

// Whether the target fits its kind.
pub spec fn is_slot(slot: Slot) -> Bool {
  slot[2] % 4 == 0 or slot[3] < if slot[2] % 4 == 1 { 1 << (32 + day_bits) } else { 1 << 32 }
}

pub inline fn slot_of(address: Address, contents: Contents) -> Slot {
  require if contents is :several(run) { run.size <= forever }

  claim address_of(result) == address
  claim is_slot(result) and contents_of(result) == contents

  (day, kind, target) = match contents {
    :current(Current { id, since }) => (since, u64(0), id)
    :one(Meaning { timeline, since, until }) => {
      (since, u64(1), (u64(u32(timeline)) << day_bits) | u64(until))
    }
    :several(Run { start, size }) => (size, u64(2), u64(start))
  }

  [u64(address.town), u64(address.name), u64(day) * 4 + kind, target]
}

pub inline fn address_of(slot: Slot) -> Address {
  Address { town: NameKey(slot[0]), name: NameKey(slot[1]) }
}

internal inline fn contents_of(slot: Slot) -> Contents {
  proved require is_slot(slot)
  claim never panics

  day = u32((slot[2] / 4) & forever)
  target = slot[3]
  match slot[2] % 4 {
    0 => :current(Current { id: target, since: day })
    1 => {
      timeline = TimelineNumber(u32(target >> day_bits))
      :one(Meaning { timeline, since: day, until: u32(target & forever) })
    }
    else => :several(Run { start: u32(target), size: day })
  }
}
