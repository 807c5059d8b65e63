// The streets, each with its identity, its town and the names that it has had.

import ./days { Day }
import ./directory { Directory }
import ./hashing { hash_number }
import ./history { StreetNumber }
import ./names { Spelling }
import ./runs { Run, Runs }
import ./slot { Town }

// A street has this name from the day `since` until its next naming.
pub data Naming { name: Spelling, since: Day }

// A street's namings, oldest first. As in a slot, a single one is held directly.
type Timeline = one(Naming) | several(Run)

type Street { id: u64, town: Town, timeline: Timeline }

pub type Streets {
  list: List<Street>,
  by_id: Directory,
  timelines: Runs<Naming>,
  pub readonly naming_count: Size,
}

pub fn Streets.new() -> Streets {
  Streets { list: [], by_id: Directory(), timelines: Runs<Naming>.new(), naming_count: 0 }
}

pub fn Streets.count(self) -> Size { @list.size }

pub fn Streets.id(self, street: StreetNumber) -> u64 { @list[u32(street)].id }

pub fn Streets.town(self, street: StreetNumber) -> Town { @list[u32(street)].town }

pub fn Streets.find(self, id: u64) -> StreetNumber? {
  StreetNumber(try @by_id.find(hash_number(id), position => @list[position].id == id))
}

// Calls `visit` with a street's namings, oldest first. There's always at least one.
pub inline fn Streets.with_timeline<R: Owned>(
  self,
  street: StreetNumber,
  visit: fn([Naming]) -> R,
) -> R {
  match @list[u32(street)].timeline {
    :one(naming) => visit([naming])
    :several(run) => visit(@timelines.get(run))
  }
}

// Returns the naming in force on a day, if the street was open by then, and the one after it.
pub fn Streets.around(self, street: StreetNumber, day: Day) -> (Naming?, Naming?) {
  @with_timeline(street, timeline => {
    next = count_started(timeline, day)
    (timeline.get(next - 1), timeline.get(next))
  })
}

// Returns a street's name on a day. Before it opens, it goes by the name that it will open with.
pub fn Streets.name_on(self, street: StreetNumber, day: Day) -> Spelling {
  @with_timeline(street, timeline => timeline[count_started(timeline[1..], day)].name)
}

// Adds a street, whose id has to be new.
pub fn Streets.open(edit self, id: u64, town: Town, naming: Naming) -> StreetNumber {
  position = u32(@list.size)
  @list.push(Street { id, town, timeline: :one(naming) })
  @by_id.add(position, hash_number(id), other => hash_number(@list[other].id))
  @naming_count += 1
  StreetNumber(position)
}

// Adds a naming in date order. The street mustn't have one on that day.
pub fn Streets.rename(edit self, street: StreetNumber, naming: Naming) {
  edit timeline = @list[u32(street)].timeline
  run = match timeline {
    :one(only) => @timelines.start(only)
    :several(existing) => existing
  }

  place = count_started(@timelines.get(run), naming.since)
  timeline = :several(@timelines.insert(run, place, naming))
  @naming_count += 1
}

// Makes room for `more` new streets.
pub fn Streets.reserve(edit self, more: Size) {
  @list.reserve(more)
  @by_id.reserve(@list.size, more, position => hash_number(@list[position].id))
}

pub fn Streets.size_in_bytes(self) -> Int {
  @list.size * 24 + @by_id.size_in_bytes() + @timelines.room() * 8
}

fn count_started(timeline: [Naming], day: Day) -> Int {
  timeline.partition_point(naming => naming.since <= day)
}
