// The streets, each with its identity, and the names and towns that it has had.
//
// Most streets have had one name, in its usual spelling, and one town. Their slot has all that a
// lookup needs. Only the others have a timeline, which keeps those few close together in memory.

part proofs/streets

import ./days { Day, earliest, forever }
import ./hashing { hash_number }
import ./history { TimelineNumber }
import ./names { NameKey, Spelling }
import ./rows { Rows }
import ./runs { Run, Runs }
import ./table { Table }

// A street's position in the list of streets.
pub type StreetNumber = distinct u32

// A street has this name, or is in this town, from the day `since` until it gets its next. One that
// has a name is called a naming, and comes from an opening or a renaming.
pub data Dated { spelling: Spelling, since: Day }

// A street's namings, its town as its opening spelled it, and its moves. The earlier namings and
// the moves are oldest first, and there may be none.
pub data Timeline { id: u64, latest: Dated, earlier: Run, first_town: Spelling, moves: Run }

// A street with `only` one name has its date of opening and its town's spelling in that name's
// slot.
pub type Named = only(NameKey) | timeline(TimelineNumber)

// `town` is the one that it opened in.
pub data Street { id: u64, town: NameKey, named: Named }

// A row of `list` is a Street, whose town is doubled to leave a bit for the kind of name. A row of
// `by_id` is a street's number, and one of `timelines` is a Timeline. `record_count` counts the
// openings, renamings and moves.
pub type Streets {
  list: Rows<3>,
  by_id: Table<1>,
  timelines: Rows<8>,
  namings: Runs<Dated>,
  moves: Runs<Dated>,
  pub readonly record_count: Size,
}
  // Each street can be found by its id, and nothing else can.
  claim every at in 0..@list.count { @by_id.files(hash_number(@list.at(at)[0]), [u64(at)]) }
  claim every row: [u64; 1] {
    if @by_id.copies(row) > 0 { row[0] < @list.count }
  }
  claim every at in 0..@list.count { has_its_timeline(@list.at(at), @timelines) }

  // No two streets have one id, and a street has at most one timeline.
  claim every at in 0..@list.count {
    every other in 0..at { @list.at(at)[0] != @list.at(other)[0] }
  }
  claim every number in 0..@timelines.count {
    any at in 0..@list.count { @list.at(at)[1] % 2 == 1 and @list.at(at)[2] == number }
  }

  // A street's namings are in date order, with at most one a day.
  claim every at in 0..@timelines.count {
    is_timeline_row(@timelines.at(at)) and is_in_order(timeline_in(@timelines.at(at)), @namings)
  }
  claim every at in 0..@timelines.count {
    every other in 0..@timelines.count {
      at == other or run_in(@timelines.at(at)).is_apart(run_in(@timelines.at(other)))
    }
  }

  // So are its moves.
  claim every at in 0..@timelines.count { moves_are_in_order(moves_in(@timelines.at(at)), @moves) }
  claim every at in 0..@timelines.count {
    every other in 0..@timelines.count {
      at == other or moves_in(@timelines.at(at)).is_apart(moves_in(@timelines.at(other)))
    }
  }

pub spec fn Streets.is_numbered(self, street: StreetNumber, id: u64) -> Bool {
  u32(street) < @list.count and @list.at(u32(street))[0] == id
}

pub spec fn Streets.has_id(self, id: u64) -> Bool {
  opaque

  any at in 0..@list.count { @list.at(at)[0] == id }
}

pub spec fn Streets.has_timeline(self, number: TimelineNumber) -> Bool {
  u32(number) < @timelines.count
}

// The id of a timeline's street.
pub spec fn Streets.id_at(self, number: TimelineNumber) -> u64 { @timelines.at(u32(number))[0] }

// All of a timeline's namings, oldest first.
pub spec fn Streets.namings_at(self, number: TimelineNumber) -> [Dated] {
  opaque

  if @has_timeline(number) { @namings_in(timeline_in(@timelines.at(u32(number)))) } else { [] }
}

pub spec fn Streets.namings_in(self, timeline: Timeline) -> [Dated] {
  @namings.items_of(timeline.earlier) + [timeline.latest]
}

// All of a timeline's towns, oldest first. The first is dated before every move.
pub spec fn Streets.towns_at(self, number: TimelineNumber) -> [Dated] {
  opaque

  if @has_timeline(number) { @towns_in(timeline_in(@timelines.at(u32(number)))) } else { [] }
}

pub spec fn Streets.towns_in(self, timeline: Timeline) -> [Dated] {
  [Dated { spelling: timeline.first_town, since: earliest }] + @moves.items_of(timeline.moves)
}

pub spec fn Streets.is_timeline(self, timeline: Timeline) -> Bool {
  is_in_order(timeline, @namings) and moves_are_in_order(timeline.moves, @moves)
}

// Whether a street goes by this name or town on a day: it's the latest that it has been given by
// then, or else the one that it will open with.
pub spec fn goes_by(entries: [Dated], day: Day, spelling: Spelling) -> Bool {
  any at, entry in entries {
    entry.spelling == spelling
      and (at == 0 or entry.since <= day)
      and every later in at + 1..entries.size { day < entries[later].since }
  }
}

// Whether each street and timeline of an earlier version is still here, with its id.
pub spec fn Streets.keeps_ids(self, earlier: Streets) -> Bool {
  earlier.list.count <= @list.count
    and earlier.timelines.count <= @timelines.count
    and (every at in 0..earlier.list.count { @list.at(at)[0] == earlier.list.at(at)[0] })
    and every at in 0..earlier.timelines.count {
      @timelines.at(at)[0] == earlier.timelines.at(at)[0]
    }
}

// The same, with no new streets.
pub spec fn Streets.has_ids_of(self, earlier: Streets) -> Bool {
  @keeps_ids(earlier) and @list.count == earlier.list.count
}

// Whether each timeline still has all the namings and moves of an earlier version.
pub spec fn Streets.keeps_records(self, earlier: Streets) -> Bool {
  every number: TimelineNumber {
    (every naming in earlier.namings_at(number) { @namings_at(number).has(naming) })
      and every town in earlier.towns_at(number) { @towns_at(number).has(town) }
  }
}

pub proof fn timelines_have_own_ids(streets: Streets) {
  claim every a: TimelineNumber, b: TimelineNumber {
    if streets.has_timeline(a) and streets.has_timeline(b) and a != b {
      streets.id_at(a) != streets.id_at(b)
    }
  }
}

pub proof fn id_finds_its_timeline(streets: Streets, id: u64) {
  claim every number: TimelineNumber {
    if streets.has_timeline(number) and streets.id_at(number) == id {
      streets.find(id) is some(street) and streets.get(street).named == :timeline(number)
    }
  }
}

pub fn Streets.new() -> Streets {
  claim every number: TimelineNumber { not result.has_timeline(number) }

  Streets {
    list: Rows<3>.new(),
    by_id: Table<1>.new(),
    timelines: Rows<8>.new(),
    namings: Runs<Dated>.new(),
    moves: Runs<Dated>.new(),
    record_count: 0,
  }
}

pub fn Streets.count(self) -> Size { @list.count }

pub inline fn Streets.get(self, street: StreetNumber) -> Street {
  require u32(street) < @list.count
  claim never panics
  claim @is_numbered(street, result.id)
  claim if result.named is :timeline(number) {
    @has_timeline(number) and @id_at(number) == result.id
  }

  [id, place, target] = @list.get(u32(street))
  named: Named = if place % 2 == 0 {
    :only(NameKey(target))
  } else {
    :timeline(TimelineNumber(u32(target)))
  }

  Street { id, town: NameKey(place / 2), named }
}

pub inline fn Streets.find(self, id: u64) -> StreetNumber? {
  claim (result is not none) == @has_id(id)
  claim if result is some(street) { @is_numbered(street, id) }
  claim never panics
  claim terminates

  entry = try @by_id.find(hash_number(id), row => @list.get(u32(row[0]))[0] == id)
  StreetNumber(u32(entry.row[0]))
}

// Finding a street and its names takes three reads, which may each wait for memory. A caller with
// many to find can start each read early: by the id, by the street that's guessed, and its
// timeline.
pub inline fn Streets.prefetch_id(self, id: u64) { @by_id.prefetch(hash_number(id)) }

pub inline fn Streets.guess(self, id: u64) -> StreetNumber? {
  StreetNumber(u32((try @by_id.guess(hash_number(id)))[0]))
}

pub inline fn Streets.prefetch(self, street: StreetNumber) { @list.prefetch(u32(street)) }

pub inline fn Streets.prefetch_timeline(self, number: TimelineNumber) {
  @timelines.prefetch(u32(number))
}

pub inline fn Streets.timeline(self, number: TimelineNumber) -> Timeline {
  require u32(number) < @timelines.count
  claim never panics
  claim @has_timeline(number) and result.id == @id_at(number)
  claim @is_timeline(result) and @namings_in(result) == @namings_at(number)
  claim @towns_in(result) == @towns_at(number)

  [id, name, since, start, size, town, move_start, move_count] = @timelines.get(u32(number))
  latest = Dated { spelling: Spelling(name), since: u32(since) }
  Timeline {
    id,
    latest,
    earlier: Run { start: u32(start), size: u32(size) },
    first_town: Spelling(town),
    moves: Run { start: u32(move_start), size: u32(move_count) },
  }
}

pub inline fn Streets.first_name(self, timeline: Timeline) -> Dated {
  @namings.get(timeline.earlier).first() else timeline.latest
}

// Returns the naming in force on a day, if the street was open by then, and the one after it.
pub inline fn Streets.names_around(self, timeline: Timeline, day: Day) -> (Dated?, Dated?) {
  spec namings = @namings_in(timeline)
  claim if @is_timeline(timeline) {
    any next in 0..=namings.size {
      result == (namings.get(next - 1), namings.get(next))
        and every at, naming in namings { (at < next) == (naming.since <= day) }
    }
  }

  if timeline.latest.since <= day { return (timeline.latest, none) }
  earlier = @namings.get(timeline.earlier)
  next = count_started(earlier, day)
  (earlier.get(next - 1), earlier.get(next) else timeline.latest)
}

// Returns a street's name on a day. Before it opens, it goes by the name that it will open with.
pub inline fn Streets.name_on(self, timeline: Timeline, day: Day) -> Spelling {
  claim if @is_timeline(timeline) { goes_by(@namings_in(timeline), day, result) }

  (@names_around(timeline, day).0 else @first_name(timeline)).spelling
}

// An opening isn't a renaming.
pub inline fn Streets.is_renamed_on(self, timeline: Timeline, day: Day) -> Bool {
  spec namings = @namings_in(timeline)
  claim if @is_timeline(timeline) {
    result == any at in 1..namings.size { namings[at].since == day }
  }

  @first_name(timeline).since < day and @names_around(timeline, day).0?.since == day
}

// Returns the town in force on a day, and the next move. The first town is dated `earliest`.
pub inline fn Streets.towns_around(self, timeline: Timeline, day: Day) -> (Dated, Dated?) {
  spec towns = @towns_in(timeline)
  claim if @is_timeline(timeline) {
    any next in 1..=towns.size {
      result == (towns[next - 1], towns.get(next))
        and every at, town in towns { (at < next) == (town.since <= day) }
    }
  }

  first = Dated { spelling: timeline.first_town, since: earliest }
  if timeline.moves.size == 0 { return (first, none) }
  moves = @moves.get(timeline.moves)
  next = count_started(moves, day)
  (moves.get(next - 1) else first, moves.get(next))
}

// Returns a street's town on a day. Before it opens, that's the one that it will open in.
pub inline fn Streets.town_on(self, timeline: Timeline, day: Day) -> Spelling {
  claim if @is_timeline(timeline) { goes_by(@towns_in(timeline), day, result) }

  @towns_around(timeline, day).0.spelling
}

// Adds a street, whose id has to be new.
pub inline fn Streets.open(edit self, id: u64, town: NameKey, name: NameKey) -> StreetNumber {
  require @find(id) is none
  claim @count() == old @count() + 1
  claim @record_count == old @record_count + 1 and @keeps_ids(old self)
  claim @is_numbered(result, id)
  claim every number: TimelineNumber { @namings_at(number) == (old self).namings_at(number) }
  claim every number: TimelineNumber { @towns_at(number) == (old self).towns_at(number) }

  @reserve(1)
  position = @list.count
  @list.push([id, u64(town) * 2, u64(name)])
  @by_id.add(hash_number(id), [u64(position)])
  @record_count += 1
  StreetNumber(position)
}

// Returns a street's timeline. If it has none, it gets one with `only` as its one naming, in
// `town`.
pub fn Streets.ensure_timeline(
  edit self,
  number: StreetNumber,
  only: Dated,
  town: Spelling,
) -> TimelineNumber {
  claim @count() == old @count()
  claim @keeps_ids(old self) and @has_timeline(result) and @is_numbered(number, @id_at(result))
  claim every other: TimelineNumber {
    @namings_at(other)
      == if other == result and not (old self).has_timeline(other) {
        [only]
      } else {
        (old self).namings_at(other)
      }
  }

  claim every other: TimelineNumber {
    @towns_at(other)
      == if other == result and not (old self).has_timeline(other) {
        [Dated { spelling: town, since: earliest }]
      } else {
        (old self).towns_at(other)
      }
  }

  street = @get(number)
  if street.named is :timeline(existing) { return existing }

  position = @timelines.count
  @timelines.push(row_of(Timeline {
    id: street.id,
    latest: only,
    earlier: Run { start: 0, size: 0 },
    first_town: town,
    moves: Run { start: 0, size: 0 },
  }))

  @list.set(u32(number), [street.id, u64(street.town) * 2 + 1, u64(position)])
  TimelineNumber(position)
}

// Adds a naming in date order. It panics rather than store a second name for a day, which the check
// of a batch should have refused.
pub fn Streets.rename(edit self, number: TimelineNumber, naming: Dated) {
  spec was = (old self).namings_at(number)
  claim @record_count == old @record_count + 1 and @keeps_ids(old self)
  claim @count() == old @count()
  claim any at in 0..=was.size { @namings_at(number) == was[..at] + [naming] + was[at..] }
  claim every other: TimelineNumber {
    other == number or @namings_at(other) == (old self).namings_at(other)
  }

  claim every other: TimelineNumber { @towns_at(other) == (old self).towns_at(other) }

  var timeline = @timeline(number)
  if @names_around(timeline, naming.since).0?.since == naming.since {
    panic("a street has one name a day")
  }

  older = if naming.since > timeline.latest.since {
    replace(edit timeline.latest, naming)
  } else {
    naming
  }

  timeline.earlier = add_in_order(edit @namings, timeline.earlier, older)
  @timelines.set(u32(number), row_of(timeline))

  // The other streets' runs are where they were.
  prove every at in 0..@timelines.count {
    at == u32(number) or @namings.keeps(old @namings, run_in(@timelines.at(at)))
  }

  @record_count += 1
}

// Removes the naming of a day, which stays in `record_count`. It panics unless there's one, and
// it isn't the street's first.
pub fn Streets.cancel(edit self, number: TimelineNumber, day: Day) {
  spec was = (old self).namings_at(number)
  claim @record_count == old @record_count and @has_ids_of(old self)
  claim any at in 1..was.size {
    was[at].since == day and @namings_at(number) == was[..at] + was[at + 1..]
  }

  claim every other: TimelineNumber {
    other == number or @namings_at(other) == (old self).namings_at(other)
  }

  claim every other: TimelineNumber { @towns_at(other) == (old self).towns_at(other) }

  var timeline = @timeline(number)
  if not @is_renamed_on(timeline, day) { panic("only a renaming is called off") }

  // If the latest naming goes, the one before it leaves the run to take its place.
  earlier = @namings.get(timeline.earlier)
  at = count_started(earlier, day) - 1
  if timeline.latest.since == day { timeline.latest = earlier[at] }
  timeline.earlier = @namings.remove(timeline.earlier, at)
  @timelines.set(u32(number), row_of(timeline))
}

// Adds a move in date order. It panics rather than store a second town for a day.
pub fn Streets.move(edit self, number: TimelineNumber, town: Dated) {
  spec was = (old self).towns_at(number)
  claim @record_count == old @record_count + 1 and @has_ids_of(old self)
  claim any at in 0..=was.size { @towns_at(number) == was[..at] + [town] + was[at..] }
  claim every other: TimelineNumber {
    other == number or @towns_at(other) == (old self).towns_at(other)
  }

  claim every other: TimelineNumber { @namings_at(other) == (old self).namings_at(other) }

  var timeline = @timeline(number)
  if @towns_around(timeline, town.since).0.since == town.since {
    panic("a street has one town a day")
  }

  prove every other in was { other.since != town.since }
  prove was[0].since == earliest and was[1..] == @moves.items_of(timeline.moves)
  timeline.moves = add_in_order(edit @moves, timeline.moves, town)
  prove moves_are_in_order(timeline.moves, @moves)
  prove any at in 0..=was.size { @towns_in(timeline) == was[..at] + [town] + was[at..] }
  @timelines.set(u32(number), row_of(timeline))
  prove every at in 0..@timelines.count {
    run_in(@timelines.at(at)) == run_in((old @timelines).at(at))
  }

  prove every at in 0..@timelines.count {
    at == u32(number) or @moves.keeps(old @moves, moves_in(@timelines.at(at)))
  }

  prove @towns_at(number) == @towns_in(timeline)
  @record_count += 1
}

// Returns the Run to use from then on.
fn add_in_order(edit pool: Runs<Dated>, run: Run, entry: Dated) -> Run {
  spec was = (old pool).items_of(run)
  proved require pool.has(run) and is_rising(pool.items_of(run))
  proved require every other in pool.items_of(run) { other.since != entry.since }
  claim pool.has(result) and is_rising(pool.items_of(result))
  claim any at in 0..=was.size { pool.items_of(result) == was[..at] + [entry] + was[at..] }
  claim every other: Run {
    if (old pool).has(other) and other.is_apart(run) {
      pool.keeps(old pool, other) and other.is_apart(result)
    }
  }

  if run.size == 0 { return pool.start(entry) }
  pool.insert(run, count_started(pool.get(run), entry.since), entry)
}

// Makes room for `more` new streets.
pub inline fn Streets.reserve(edit self, more: Size) {
  claim identical(self, Streets { ..old self, by_id: @by_id })

  @by_id.reserve(
    more,
    row => hash_number(@list.get(u32(row[0]))[0]),
    row => @list.prefetch(u32(row[0])),
  )
}

pub fn Streets.size_in_bytes(self) -> Int {
  @list.size_in_bytes()
    + @by_id.size_in_bytes()
    + @timelines.size_in_bytes()
    + (@namings.room() + @moves.room()) * 16
}

inline fn row_of(timeline: Timeline) -> [u64; 8] {
  claim is_timeline_row(result) and timeline_in(result) == timeline

  Timeline { id, latest, earlier, first_town, moves } = timeline
  [
    id,
    u64(latest.spelling),
    u64(latest.since),
    u64(earlier.start),
    u64(earlier.size),
    u64(first_town),
    u64(moves.start),
    u64(moves.size),
  ]
}

fn count_started(entries: [Dated], day: Day) -> Size {
  claim result <= entries.size
  claim if is_rising(entries) {
    every at, entry in entries { (at < result) == (entry.since <= day) }
  }

  if entries.last() is some(last) and last.since <= day { return entries.size }
  entries.partition_point(entry => entry.since <= day)
}
