// The streets, each with its identity, its town and the names that it has had.
//
// Most streets have had one name, in its usual spelling, and their slot has all that a lookup
// needs. Only the others have a timeline, which keeps those few close together in memory.

part proofs/streets

import ./days { Day, forever }
import ./hashing { hash_number }
import ./history { TimelineNumber }
import ./names { NameKey, Spelling }
import ./rows { Rows }
import ./runs { Run, Runs }
import ./table { Table }

// A street's position in the list of streets.
pub type StreetNumber = distinct u32

// A street has this name from the day `since` until its next naming.
pub data Naming { name: Spelling, since: Day }

// A street's namings, and its town as its opening spelled it. The earlier namings are oldest first,
// and there may be none.
pub data Timeline { id: u64, latest: Naming, earlier: Run, first_town: Spelling }

// A street with `only` one name has its date of opening and its town's spelling in that name's
// slot.
pub type Named = only(NameKey) | timeline(TimelineNumber)

pub data Street { id: u64, town: NameKey, named: Named }

// A row of `list` is a Street, whose town is doubled to leave a bit for the kind of name. A row of
// `by_id` is a street's number, and one of `timelines` is a Timeline.
pub type Streets {
  list: Rows<3>,
  by_id: Table<1>,
  timelines: Rows<6>,
  namings: Runs<Naming>,
  pub readonly naming_count: Size,
}
  // Each street can be found by its id, and nothing else can.
  claim every at in 0..@list.count { @by_id.files(hash_number(@list.at(at)[0]), [u64(at)]) }
  claim every row: [u64; 1] {
    if @by_id.copies(row) > 0 { row[0] < @list.count }
  }
  claim every at in 0..@list.count { has_its_timeline(@list.at(at), @timelines) }

  // No two streets have one id, and a street has at most one timeline.
  claim every at in 0..@list.count {
    every other in 0..at { @list.at(at)[0] != @list.at(other)[0] }
  }
  claim every number in 0..@timelines.count {
    any at in 0..@list.count { @list.at(at)[1] % 2 == 1 and @list.at(at)[2] == number }
  }

  // A street's namings are in date order, with at most one a day.
  claim every at in 0..@timelines.count {
    is_timeline_row(@timelines.at(at)) and is_in_order(timeline_in(@timelines.at(at)), @namings)
  }
  claim every at in 0..@timelines.count {
    every other in 0..@timelines.count {
      at == other or run_in(@timelines.at(at)).is_apart(run_in(@timelines.at(other)))
    }
  }

pub spec fn Streets.is_numbered(self, street: StreetNumber, id: u64) -> Bool {
  u32(street) < @list.count and @list.at(u32(street))[0] == id
}

pub spec fn Streets.has_id(self, id: u64) -> Bool {
  opaque

  any at in 0..@list.count { @list.at(at)[0] == id }
}

pub spec fn Streets.has_timeline(self, number: TimelineNumber) -> Bool {
  u32(number) < @timelines.count
}

// The id of a timeline's street.
pub spec fn Streets.id_at(self, number: TimelineNumber) -> u64 { @timelines.at(u32(number))[0] }

// All of a timeline's namings, oldest first.
pub spec fn Streets.namings_at(self, number: TimelineNumber) -> [Naming] {
  opaque

  if @has_timeline(number) { @namings_in(timeline_in(@timelines.at(u32(number)))) } else { [] }
}

// The town that a timeline's street opened in.
pub spec fn Streets.first_town_at(self, number: TimelineNumber) -> Spelling {
  Spelling(@timelines.at(u32(number))[5])
}

pub spec fn Streets.namings_in(self, timeline: Timeline) -> [Naming] {
  @namings.items_of(timeline.earlier) + [timeline.latest]
}

pub spec fn Streets.is_timeline(self, timeline: Timeline) -> Bool {
  is_in_order(timeline, @namings)
}

// Whether a street goes by this name on a day: it's the latest that it has been given by then, or
// else the one that it will open with.
pub spec fn goes_by(namings: [Naming], day: Day, name: Spelling) -> Bool {
  any at, naming in namings {
    naming.name == name
      and (at == 0 or naming.since <= day)
      and every later in at + 1..namings.size { day < namings[later].since }
  }
}

// Whether each street and timeline of an earlier version is still here, with its id.
pub spec fn Streets.keeps_ids(self, earlier: Streets) -> Bool {
  earlier.list.count <= @list.count
    and earlier.timelines.count <= @timelines.count
    and (every at in 0..earlier.list.count { @list.at(at)[0] == earlier.list.at(at)[0] })
    and every at in 0..earlier.timelines.count {
      @timelines.at(at)[0] == earlier.timelines.at(at)[0]
    }
}

// The same, with no new streets.
pub spec fn Streets.has_ids_of(self, earlier: Streets) -> Bool {
  @keeps_ids(earlier) and @list.count == earlier.list.count
}

pub proof fn timelines_have_own_ids(streets: Streets) {
  claim every a: TimelineNumber, b: TimelineNumber {
    if streets.has_timeline(a) and streets.has_timeline(b) and a != b {
      streets.id_at(a) != streets.id_at(b)
    }
  }
}

pub fn Streets.new() -> Streets {
  claim every number: TimelineNumber { not result.has_timeline(number) }

  Streets {
    list: Rows<3>.new(),
    by_id: Table<1>.new(),
    timelines: Rows<6>.new(),
    namings: Runs<Naming>.new(),
    naming_count: 0,
  }
}

pub fn Streets.count(self) -> Size { @list.count }

pub inline fn Streets.get(self, street: StreetNumber) -> Street {
  require u32(street) < @list.count
  claim never panics
  claim @is_numbered(street, result.id)
  claim if result.named is :timeline(number) {
    @has_timeline(number) and @id_at(number) == result.id
  }

  [id, place, target] = @list.get(u32(street))
  named: Named = if place % 2 == 0 {
    :only(NameKey(target))
  } else {
    :timeline(TimelineNumber(u32(target)))
  }

  Street { id, town: NameKey(place / 2), named }
}

pub inline fn Streets.find(self, id: u64) -> StreetNumber? {
  claim (result is not none) == @has_id(id)
  claim if result is some(street) { @is_numbered(street, id) }
  claim never panics
  claim terminates

  entry = try @by_id.find(hash_number(id), row => @list.get(u32(row[0]))[0] == id)
  StreetNumber(u32(entry.row[0]))
}

// Finding a street and its names takes three reads, which may each wait for memory. A caller with
// many to find can start each read early: by the id, by the street that's guessed, and its
// timeline.
pub inline fn Streets.prefetch_id(self, id: u64) { @by_id.prefetch(hash_number(id)) }

pub inline fn Streets.guess(self, id: u64) -> StreetNumber? {
  StreetNumber(u32((try @by_id.guess(hash_number(id)))[0]))
}

pub inline fn Streets.prefetch(self, street: StreetNumber) { @list.prefetch(u32(street)) }

pub inline fn Streets.prefetch_timeline(self, number: TimelineNumber) {
  @timelines.prefetch(u32(number))
}

pub inline fn Streets.timeline(self, number: TimelineNumber) -> Timeline {
  require u32(number) < @timelines.count
  claim never panics
  claim @has_timeline(number) and result.id == @id_at(number)
  claim @is_timeline(result) and @namings_in(result) == @namings_at(number)
  claim result.first_town == @first_town_at(number)

  [id, name, since, start, size, town] = @timelines.get(u32(number))
  latest = Naming { name: Spelling(name), since: u32(since) }
  Timeline {
    id,
    latest,
    earlier: Run { start: u32(start), size: u32(size) },
    first_town: Spelling(town),
  }
}

pub inline fn Streets.first(self, timeline: Timeline) -> Naming {
  @namings.get(timeline.earlier).first() else timeline.latest
}

// Returns the naming in force on a day, if the street was open by then, and the one after it.
pub inline fn Streets.around(self, timeline: Timeline, day: Day) -> (Naming?, Naming?) {
  spec namings = @namings_in(timeline)
  claim if @is_timeline(timeline) {
    any next in 0..=namings.size {
      result == (namings.get(next - 1), namings.get(next))
        and every at, naming in namings { (at < next) == (naming.since <= day) }
    }
  }

  if timeline.latest.since <= day { return (timeline.latest, none) }
  earlier = @namings.get(timeline.earlier)
  next = count_started(earlier, day)
  (earlier.get(next - 1), earlier.get(next) else timeline.latest)
}

// Returns a street's name on a day. Before it opens, it goes by the name that it will open with.
pub inline fn Streets.name_on(self, timeline: Timeline, day: Day) -> Spelling {
  claim if @is_timeline(timeline) { goes_by(@namings_in(timeline), day, result) }

  (@around(timeline, day).0 else @first(timeline)).name
}

// Adds a street, whose id has to be new.
pub inline fn Streets.open(edit self, id: u64, town: NameKey, name: NameKey) -> StreetNumber {
  require @find(id) is none
  claim @count() == old @count() + 1
  claim @naming_count == old @naming_count + 1 and @keeps_ids(old self)
  claim @is_numbered(result, id)
  claim every number: TimelineNumber { @namings_at(number) == (old self).namings_at(number) }

  @reserve(1)
  position = @list.count
  @list.push([id, u64(town) * 2, u64(name)])
  @by_id.add(hash_number(id), [u64(position)])
  @naming_count += 1
  StreetNumber(position)
}

// Returns a street's timeline. If it has none, it gets one with `only` as its one naming, in
// `town`.
pub fn Streets.ensure_timeline(
  edit self,
  number: StreetNumber,
  only: Naming,
  town: Spelling,
) -> TimelineNumber {
  claim @count() == old @count()
  claim @keeps_ids(old self) and @has_timeline(result) and @is_numbered(number, @id_at(result))
  claim every other: TimelineNumber {
    @namings_at(other)
      == if other == result and not (old self).has_timeline(other) {
        [only]
      } else {
        (old self).namings_at(other)
      }
  }

  street = @get(number)
  if street.named is :timeline(existing) { return existing }

  position = @timelines.count
  @timelines.push(row_of(Timeline {
    id: street.id,
    latest: only,
    earlier: Run { start: 0, size: 0 },
    first_town: town,
  }))

  @list.set(u32(number), [street.id, u64(street.town) * 2 + 1, u64(position)])
  TimelineNumber(position)
}

// Adds a naming in date order. It panics rather than store a second name for a day, which the check
// of a batch should have refused.
pub fn Streets.rename(edit self, number: TimelineNumber, naming: Naming) {
  spec was = (old self).namings_at(number)
  claim @naming_count == old @naming_count + 1 and @keeps_ids(old self)
  claim @count() == old @count()
  claim any at in 0..=was.size { @namings_at(number) == was[..at] + [naming] + was[at..] }
  claim every other: TimelineNumber {
    other == number or @namings_at(other) == (old self).namings_at(other)
  }

  var timeline = @timeline(number)
  if @around(timeline, naming.since).0?.since == naming.since {
    panic("a street has one name a day")
  }

  older = if naming.since > timeline.latest.since {
    replace(edit timeline.latest, naming)
  } else {
    naming
  }

  run = timeline.earlier
  timeline.earlier = if run.size == 0 {
    @namings.start(older)
  } else {
    @namings.insert(run, count_started(@namings.get(run), older.since), older)
  }

  @timelines.set(u32(number), row_of(timeline))
  @naming_count += 1
}

// Makes room for `more` new streets.
pub inline fn Streets.reserve(edit self, more: Size) {
  claim identical(self, Streets { ..old self, by_id: @by_id })

  @by_id.reserve(
    more,
    row => hash_number(@list.get(u32(row[0]))[0]),
    row => @list.prefetch(u32(row[0])),
  )
}

pub fn Streets.size_in_bytes(self) -> Int {
  @list.size_in_bytes() + @by_id.size_in_bytes() + @timelines.size_in_bytes() + @namings.room() * 16
}

inline fn row_of(timeline: Timeline) -> [u64; 6] {
  claim is_timeline_row(result) and timeline_in(result) == timeline

  Timeline { id, latest, earlier, first_town } = timeline
  [id, u64(latest.name), u64(latest.since), u64(earlier.start), u64(earlier.size), u64(first_town)]
}

fn count_started(namings: [Naming], day: Day) -> Size {
  claim result <= namings.size
  claim if is_rising(namings) {
    every at, naming in namings { (at < result) == (naming.since <= day) }
  }

  if namings.last() is some(last) and last.since <= day { return namings.size }
  namings.partition_point(naming => naming.since <= day)
}
