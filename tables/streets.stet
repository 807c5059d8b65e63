// The streets, each with its identity, its town and the names that it has had.
//
// Most streets have had one name, in its usual spelling, and their slot has all that a lookup
// needs. Only the others have a timeline, which keeps those few close together in memory.

import ./days { Day }
import ./hashing { hash_number }
import ./history { TimelineNumber }
import ./names { NameKey, Spelling }
import ./rows { Rows }
import ./runs { Run, Runs }
import ./table { Table }

// A street's position in the list of streets.
pub type StreetNumber = distinct u32

// A street has this name from the day `since` until its next naming.
pub data Naming { name: Spelling, since: Day }

// A street's namings. The earlier ones are oldest first, and there may be none.
pub data Timeline { id: u64, latest: Naming, earlier: Run }

// A street with `only` one name has its date of opening in that name's slot.
pub type Named = only(NameKey) | timeline(TimelineNumber)

pub data Street { id: u64, town: NameKey, named: Named }

// A row of `list` is a Street, whose town is doubled to leave a bit for the kind of name. A row of
// `by_id` is a street's number, and one of `timelines` is a Timeline.
pub type Streets {
  list: Rows<3>,
  by_id: Table<1>,
  timelines: Rows<5>,
  namings: Runs<Naming>,
  pub readonly naming_count: Size,
}

pub fn Streets.new() -> Streets {
  Streets {
    list: Rows<3>.new(),
    by_id: Table<1>.new(),
    timelines: Rows<5>.new(),
    namings: Runs<Naming>.new(),
    naming_count: 0,
  }
}

pub fn Streets.count(self) -> Size { @list.count }

pub inline fn Streets.get(self, street: StreetNumber) -> Street {
  [id, place, target] = @list.get(u32(street))
  named: Named = if place % 2 == 0 {
    :only(NameKey(target))
  } else {
    :timeline(TimelineNumber(u32(target)))
  }

  Street { id, town: NameKey(place / 2), named }
}

pub inline fn Streets.find(self, id: u64) -> StreetNumber? {
  entry = try @by_id.find(hash_number(id), row => @list.get(u32(row[0]))[0] == id)
  StreetNumber(u32(entry.row[0]))
}

// Finding a street and its names takes three reads, which may each wait for memory. A caller with
// many to find can start each read early: by the id, by the street that's guessed, and its
// timeline.
pub inline fn Streets.prefetch_id(self, id: u64) { @by_id.prefetch(hash_number(id)) }

pub inline fn Streets.guess(self, id: u64) -> StreetNumber? {
  StreetNumber(u32((try @by_id.guess(hash_number(id)))[0]))
}

pub inline fn Streets.prefetch(self, street: StreetNumber) { @list.prefetch(u32(street)) }

pub inline fn Streets.prefetch_timeline(self, number: TimelineNumber) {
  @timelines.prefetch(u32(number))
}

pub inline fn Streets.timeline(self, number: TimelineNumber) -> Timeline {
  [id, name, since, start, size] = @timelines.get(u32(number))
  latest = Naming { name: Spelling(name), since: u32(since) }
  Timeline { id, latest, earlier: Run { start: u32(start), size: u32(size) } }
}

pub inline fn Streets.first(self, timeline: Timeline) -> Naming {
  @namings.get(timeline.earlier).first() else timeline.latest
}

// Returns the naming in force on a day, if the street was open by then, and the one after it.
pub inline fn Streets.around(self, timeline: Timeline, day: Day) -> (Naming?, Naming?) {
  if timeline.latest.since <= day { return (timeline.latest, none) }
  earlier = @namings.get(timeline.earlier)
  next = count_started(earlier, day)
  (earlier.get(next - 1), earlier.get(next) else timeline.latest)
}

// Returns a street's name on a day. Before it opens, it goes by the name that it will open with.
pub inline fn Streets.name_on(self, timeline: Timeline, day: Day) -> Spelling {
  (@around(timeline, day).0 else @first(timeline)).name
}

// Adds a street, whose id has to be new.
pub inline fn Streets.open(edit self, id: u64, town: NameKey, name: NameKey) -> StreetNumber {
  claim @naming_count == old @naming_count + 1

  @reserve(1)
  position = @list.count
  @list.push([id, u64(town) * 2, u64(name)])
  @by_id.add(hash_number(id), [u64(position)])
  @naming_count += 1
  StreetNumber(position)
}

// Returns a street's timeline. If it has none, it gets one with `only` as its one naming.
pub fn Streets.ensure_timeline(edit self, number: StreetNumber, only: Naming) -> TimelineNumber {
  street = @get(number)
  if street.named is :timeline(existing) { return existing }

  position = @timelines.count
  @timelines.push(row_of(Timeline {
    id: street.id,
    latest: only,
    earlier: Run { start: 0, size: 0 },
  }))

  @list.set(u32(number), [street.id, u64(street.town) * 2 + 1, u64(position)])
  TimelineNumber(position)
}

// Adds a naming in date order. The street mustn't have one on that day.
pub fn Streets.rename(edit self, number: TimelineNumber, naming: Naming) {
  claim @naming_count == old @naming_count + 1

  var timeline = @timeline(number)
  older = if naming.since > timeline.latest.since {
    replace(edit timeline.latest, naming)
  } else {
    naming
  }

  run = timeline.earlier
  timeline.earlier = if run.size == 0 {
    @namings.start(older)
  } else {
    @namings.insert(run, count_started(@namings.get(run), older.since), older)
  }

  @timelines.set(u32(number), row_of(timeline))
  @naming_count += 1
}

// Makes room for `more` new streets.
pub inline fn Streets.reserve(edit self, more: Size) {
  @by_id.reserve(
    more,
    row => hash_number(@list.get(u32(row[0]))[0]),
    row => @list.prefetch(u32(row[0])),
  )
}

pub fn Streets.size_in_bytes(self) -> Int {
  @list.size_in_bytes() + @by_id.size_in_bytes() + @timelines.size_in_bytes() + @namings.room() * 16
}

inline fn row_of(timeline: Timeline) -> [u64; 5] {
  Timeline { id, latest, earlier } = timeline
  [id, u64(latest.name), u64(latest.since), u64(earlier.start), u64(earlier.size)]
}

fn count_started(namings: [Naming], day: Day) -> Int {
  if namings.last() is some(last) and last.since <= day { return namings.size }
  namings.partition_point(naming => naming.since <= day)
}
