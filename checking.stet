// Checks a batch against an index that it can only read, and works out what to write.

part of streetnames

// Positions are u32s, and a pool of runs can take four places for each naming or move.
const max_namings = 1 << 30
const max_towns = 1 << 20

// Records are read this many at a time, so that their waits for memory overlap.
const block_size = 32

// The batch gives a street this address for these days. A step starts out as one record, and is
// then combined with the street's others.
//
// `source` is the position in the batch of the record that gives the name, or of the move or
// cancellation if the name is the index's. `is_named` says that the street gets the name on this
// day, and `is_interned` that no spelling has to be added for it. If the street gets its town on
// this day, `town_source` is a record that spells the town the same way, which its neighbors in the
// batch share. `cancels` says that the index's renaming of this day is called off.
data Step {
  source: u32,
  street: StreetNumber,
  town: NameKey,
  name: NameKey,
  since: Day,
  until: Day,
  is_named: Bool,
  is_interned: Bool,
  town_source: u32?,
  cancels: Bool = false,
}

// The steps use this key for the town, which it gets if the new towns are added in their order.
data NewTown { name: Text, key: NameKey }

// The steps are in date order, so that writing them seldom has to shift a history's later meanings.
data Plan {
  steps: List<Step>,
  new_towns: List<NewTown>,
  new_name_count: Size,
  new_street_count: Size,
  new_address_count: Size,
  skipped: List<Cancellation>,
}

// What's been read of a batch so far, with the moves and cancellations apart from the other
// `steps`. Towns, names and streets that the index doesn't have are numbered on from its last.
// `opening_steps` finds each new street's first step by the street's id, and `last_town` is the
// town of the last record that had one.
type Draft {
  steps: List<Step> = [],
  moves: List<Step> = [],
  cancellations: List<Step> = [],
  skipped: List<Cancellation> = [],
  towns: Names = Names(town_spacing),
  names: Names = Names(),
  new_towns: List<NewTown> = [],
  opening_steps: Table<1> = Table<1>.new(),
  last_town: GivenTown? = none,
}

// A town's key, and the first of the records in a row that spell it alike.
data GivenTown { key: NameKey, source: u32 }

// Only tests pass another limit, since they can't reach the real one.
fn Index.check(self, batch: Batch, limit: Size = max_namings) -> Plan fails Refusal {
  claim if succeeds {
    opens_new_streets(result.steps, batch, @streets)
      and are_from(result.steps, batch, @streets, @names)
  }

  claim if succeeds { @gives_one_address_a_day(result.steps) }
  claim if succeeds { @shares_no_name(result.steps) }
  claim if succeeds { result.skipped == @unmatched(batch.cancellations) }
  claim every renaming in batch.renamings {
    if batch.cancels(renaming) { fails :renamed_and_cancelled(_, _) or fails :full }
  }

  if batch.size() > limit - @streets.naming_count { fail :full }
  batch.check_own_renamings()

  var draft = @draft(batch)
  if batch.size() > batch.openings.size {
    draft.steps.sort_by_int(step => step.start())
    draft.moves.sort_by_int(step => step.start())
    @merge_cancellations(edit draft.steps, draft.cancellations, batch)
    @link_steps(edit draft.steps, batch)
    @name_cancellations(edit draft.steps, batch)
    @link_steps(edit draft.moves, batch)
    draft.steps = @combine(draft.steps, draft.moves, batch)
  }

  prove is_linked(draft.steps) and every step in draft.steps { @agrees_with(step) }
  new_address_count = @check_addresses(draft.steps, batch)
  spec by_street = draft.steps
  draft.steps.sort_by_int(step => step.since)
  proof order_is_ignored(self, by_street, draft.steps)
  Draft { steps, names, new_towns, opening_steps, skipped, .. } = take draft
  Plan {
    steps,
    new_towns,
    new_name_count: names.key_count(),
    new_street_count: opening_steps.count,
    new_address_count,
    skipped,
  }
}

// Turns each record into a step, or refuses one that's wrong by itself.
fn Index.draft(self, batch: Batch) -> Draft fails Refusal {
  claim if succeeds { result.is_sound(self, batch) }
  claim if succeeds { result.skipped == @unmatched(batch.cancellations) }

  var draft = Draft {}, names = List<Wanted>()
  draft.steps.reserve(batch.naming_count())
  draft.moves.reserve(batch.moves.size)
  draft.names = Names.with_room(batch.naming_count())
  draft.opening_steps = Table<1>.with_room(batch.openings.size, [u64(batch.openings.size)])

  for first in 0..batch.size() by block_size {
    invariant draft.is_sound(self, batch)

    // The cancellations come last, so this is empty until the blocks reach them.
    invariant draft.skipped == @unmatched(batch.cancellations_before(first))

    end = min(first + block_size, batch.size())
    names.clear()
    for source in first..end {
      invariant names.size == max(min(source, batch.naming_count()) - first, 0)

      @streets.prefetch_id(batch.street(u32(source)))
      if source >= batch.naming_count() { continue }
      names.push(Wanted(unicode.trim(batch.name(u32(source)))))
      @names.prefetch(names[source - first])
    }

    @prefetch_records(batch, first, end, names)
    for at, name in names {
      source = u32(first + at)
      if batch.is_opening(source) {
        draft.add_opening(self, batch, source, name)
      } else {
        draft.add_renaming(self, batch, source, name)
      }
    }

    for source in first + names.size..end {
      invariant draft.skipped == @unmatched(batch.cancellations_before(source))

      if batch.is_cancellation(u32(source)) {
        draft.add_cancellation(self, batch, u32(source))
      } else {
        draft.add_move(self, batch, u32(source))
      }
    }
  }

  draft
}

// Starts to load what the records from `first` to `end` will need. Each loop follows one more link.
inline fn Index.prefetch_records(self, batch: Batch, first: Size, end: Size, names: [Wanted]) {
  for source in first..end {
    if source - first < names.size { @names.prefetch_text(names[source - first]) }
    if @streets.guess(batch.street(u32(source))) is some(street) { @streets.prefetch(street) }
  }

  for source in max(first, batch.openings.size)..end {
    street = @streets.get(@streets.guess(batch.street(u32(source))) else continue)
    match street.named {
      :only(name) => @meanings.prefetch(Address { town: street.town, name })
      :timeline(timeline) => @streets.prefetch_timeline(timeline)
    }
  }
}

inline fn Draft.add_opening(edit self, index: Index, batch: Batch, source: u32, name: Wanted)
    fails Refusal {
  proved require @is_sound(index, batch)
  claim if succeeds { @is_sound(index, batch) }

  opening = batch.openings[source]
  if is_blank(name.name) { fail :blank_name(opening.street) }
  town = @town_of(index, batch, source)
  since = if opening.on is some(date) { day_of(date) } else { earliest }

  if @start_of(index, batch, opening.street) is some(start) {
    first_name = match start.name {
      :interned(spelling) => index.names.text(spelling)
      :in_batch(earlier) => batch.name(earlier)
    }

    if start.town == town.key and start.since == since and is_spelled(name.name, first_name) {
      return
    }

    fail :opened_twice(opening.street)
  }

  street = StreetNumber(u32(index.streets.count() + @steps.size))
  @opening_steps.add(hash_number(opening.street), [u64(@steps.size)])
  @add_step(index, source, street, town.key, name, since, town.source)
}

fn Draft.add_renaming(edit self, index: Index, batch: Batch, source: u32, name: Wanted)
    fails Refusal {
  proved require @is_sound(index, batch) and source >= batch.openings.size
  claim if succeeds { @is_sound(index, batch) }

  renaming = batch.renaming(source)
  if is_blank(name.name) { fail :blank_name(renaming.street) }
  start = @start_of(index, batch, renaming.street) else fail :unknown_street(renaming.street)
  since = day_of(renaming.on)
  if since < start.since { fail :renamed_before_opening(renaming.street, renaming.on) }
  @add_step(index, source, start.street, start.town, name, since, none)
}

fn Draft.add_move(edit self, index: Index, batch: Batch, source: u32) fails Refusal {
  proved require @is_sound(index, batch)
  proved require batch.naming_count() <= source < batch.first_cancellation()
  claim if succeeds { @is_sound(index, batch) }

  move = batch.move(source)
  town = @town_of(index, batch, source)
  start = @start_of(index, batch, move.street) else fail :unknown_street(move.street)
  since = day_of(move.on)
  if since < start.since { fail :moved_before_opening(move.street, move.on) }
  if since == start.since {
    if town.key == start.town { return }
    fail :two_towns(move.street, move.on)
  }

  // It gets its name when it's combined with the street's namings.
  @moves.push(Step {
    source,
    street: start.street,
    town: town.key,
    name: NameKey(0),
    since,
    until: forever,
    is_named: false,
    is_interned: false,
    town_source: town.source,
  })
}

inline fn Draft.add_step(
  edit self,
  index: Index,
  source: u32,
  street: StreetNumber,
  town: NameKey,
  wanted: Wanted,
  since: Day,
  town_source: u32?,
) {
  claim @steps.last() is some(step) and if step.is_interned { index.names.has_key(step.name) }
  claim @steps.size == old @steps.size + 1 and @steps[..old @steps.size] == old @steps
  claim @steps.last() is some(step)
    and (step.source, step.street, step.town, step.since, step.until, step.is_named, step.cancels)
      == (source, street, town, since, forever, true, false)

  known = index.names.find_wanted(wanted, _ => {})
  name = known else index.names.key_after(@names.intern_wanted(wanted))
  is_interned = known is not none and index.names.text(usual(name)) == wanted.name
  @steps.push(Step {
    source,
    street,
    town,
    name,
    since,
    until: forever,
    is_named: true,
    is_interned,
    town_source,
  })
}

// How a street opened.
data Start { street: StreetNumber, town: NameKey, name: FirstName, since: Day }

type FirstName = interned(Spelling) | in_batch(u32)

// Looks for a street in the index, and among the batch's openings so far.
inline fn Draft.start_of(self, index: Index, batch: Batch, id: StreetId) -> Start? {
  proved require @is_sound(index, batch)
  claim if result is some(start) {
    index.streets.is_numbered(start.street, id) or any step in @steps {
      batch.street(step.source) == id and step.street == start.street
    }
  }

  claim if result is none {
    not index.streets.has_id(id) and every step in @steps { batch.opened_by(step) != id }
  }

  if index.streets.find(id) is some(street) { return index.start_of(street) }
  entry = try @opening_steps.find(hash_number(id), row => {
    batch.street(@steps[u32(row[0])].source) == id
  })

  step = @steps[u32(entry.row[0])]
  Start { street: step.street, town: step.town, name: :in_batch(step.source), since: step.since }
}

fn Index.start_of(self, street: StreetNumber) -> Start {
  Naming { name, since } = @streets.first(@timeline_of(street))
  Start { street, town: @streets.get(street).town, name: :interned(name), since }
}

// Records mostly come a town at a time, so a town is only looked up if it differs from the last.
inline fn Draft.town_of(edit self, index: Index, batch: Batch, source: u32) -> GivenTown
    fails Refusal {
  name = batch.town(source)
  if @last_town is some(last) and batch.town(last.source) == name { return last }
  if is_blank(name) { fail :blank_name(batch.street(source)) }
  town = GivenTown { key: @number_town(index, name), source }
  @last_town = town
  town
}

fn Draft.number_town(edit self, index: Index, name: Str) -> NameKey fails Refusal {
  if index.towns.find(name) is some(known) { return known }
  town = index.towns.key_after(@towns.intern_key(name))
  if index.towns.key_count() + @towns.key_count() > max_towns { fail :full }
  if @towns.key_count() > @new_towns.size { @new_towns.push(NewTown { name, key: town }) }
  town
}

// Takes sorted steps that are all namings or all moves, and ends each at its street's next of that
// kind, whether that's in the batch or in the index. It drops repeats, and refuses two names or
// towns on one day. The sort was stable, so of two steps on one day, the one that's listed first
// stays, and the second is never an opening.
fn Index.link_steps(self, edit steps: List<Step>, batch: Batch) fails Refusal {
  proved require opens_new_streets(steps, batch, @streets)
    and are_from(steps, batch, @streets, @names)
  proved require is_by_street(steps) and every step in steps { step.since < forever }
  proved require every step in steps { step.is_named or not step.cancels }
  claim if succeeds {
    opens_new_streets(steps, batch, @streets) and are_from(steps, batch, @streets, @names)
  }

  claim if succeeds {
    is_linked(steps) and every step in steps { @passes_none_like(step) }
  }

  claim every is_named: Bool {
    if are_all(old steps, is_named) { are_all(steps, is_named) }
  }

  var kept = 0
  for at in 0..steps.size {
    invariant 0 <= kept <= at and steps.size == old steps.size and steps[at..] == (old steps)[at..]

    // The steps that have been kept are already as the claims say.
    invariant opens_new_streets(steps[..kept], batch, @streets)
      and are_from(steps, batch, @streets, @names)
    invariant is_linked(steps[..kept]) and every step in steps[..kept] { @passes_none_like(step) }
    invariant kept == 0
      or every later in at..steps.size { not is_before(steps[later], steps[kept - 1]) }
    invariant every done in 0..kept {
      every later in at..steps.size { not batch.opens_twice(steps[done], steps[later]) }
    }

    step = steps[at]
    follows = kept > 0 and steps[kept - 1].street == step.street
    (current, next) = @records_around(step)
    if follows and steps[kept - 1].since == step.since {
      earlier = steps[kept - 1]
      if step.is_named {
        batch.check_same_name(step, batch.name(earlier.source))
      } else {
        batch.check_same_town(step, earlier.town)
      }

      continue
    }

    if current is some(known) and known.since == step.since and not step.cancels {
      if step.is_named {
        batch.check_same_name(step, @names.text(known.name))
      } else {
        batch.check_same_town(step, @towns.key(known.name))
      }

      continue
    }

    if follows {
      steps[kept - 1].until = min(steps[kept - 1].until, step.since)
    }

    steps[kept] = Step { ..step, until: next?.since else forever }
    kept += 1
  }

  steps.truncate(kept)
}

// Returns the index's naming that's in force on a naming's day, and its next, or else the same of
// its towns for a move.
inline fn Index.records_around(self, step: Step) -> (Naming?, Naming?) {
  if u32(step.street) >= @streets.count() { return (none, none) }
  timeline = @timeline_of(step.street)
  if step.is_named { return @streets.around(timeline, step.since) }
  (town, next) = @streets.towns_around(timeline, step.since)
  (town, next)
}

// Refuses a renaming unless it repeats the name that its street already gets that day.
fn Batch.check_same_name(self, step: Step, name: Str) fails Refusal {
  renaming = @renaming(step.source)
  if not is_spelled(renaming.name, name) { fail :two_names(renaming.street, renaming.on) }
}

// Refuses a move unless it repeats the town that its street already gets that day.
fn Batch.check_same_town(self, step: Step, town: NameKey) fails Refusal {
  move = @move(step.source)
  if step.town != town { fail :two_towns(move.street, move.on) }
}

// Refuses steps that would give a name two meanings at once, and returns how many addresses are
// new.
fn Index.check_addresses(self, steps: [Step], batch: Batch) -> Size fails Refusal {
  proved require is_linked(steps)
  claim succeeds == @shares_no_name(steps)

  var (contested, new_count) = @contested_steps(steps)
  contested.sort_by(step => step.address_and_day())
  prove is_by_address(contested) and is_distinct(contested)
  for at, step in contested {
    invariant every done in 0..at { @takes_no_name(contested[done], steps) }
    invariant every done in 0..at {
      every before in 0..done {
        contested[before].address() != contested[done].address()
          or contested[before].until <= contested[done].since
      }
    }

    earlier = contested.get(at - 1)
    if earlier is some(other) and other.address() == step.address() and step.since < other.until {
      fail clash(step, batch, batch.street(other.source), step.since)
    }

    if @rival(step, steps) is some(rival) {
      fail clash(step, batch, rival.id, max(step.since, rival.since))
    }
  }

  new_count
}

// Returns, in order, the steps whose address is in the index or in another step, since only those
// can clash. It also returns how many addresses are new.
fn Index.contested_steps(self, steps: [Step]) -> (List<Step>, Size) {
  proved require is_distinct(steps)
  claim is_distinct(result.0) and every step in result.0 { steps.has(step) }
  claim every step in steps { result.0.has(step) or @meanings.find(step.address()) is none }
  claim every step in steps {
    result.0.has(step)
      or every other in steps { other == step or other.address() != step.address() }
  }

  var seen = Table<1>.with_room(steps.size, [u64(steps.size)]), new_count: Size = 0
  var is_contested = List.filled(steps.size, false)
  for at, step in steps {
    invariant every done in 0..at {
      is_contested[done] or @meanings.find(steps[done].address()) is none
    }

    invariant every done in 0..at {
      every other in 0..at {
        is_contested[done] or other == done or steps[other].address() != steps[done].address()
      }
    }

    invariant every row: [u64; 1] {
      if seen.copies(row) > 0 { row[0] < at }
    }

    invariant every done in 0..at {
      any first in 0..at {
        steps[first].address() == steps[done].address()
          and seen.files(hash_address(steps[done].address()), [u64(first)])
      }
    }

    if steps.get(at + lead) is some(later) { @meanings.prefetch_absent(later.address()) }
    address = step.address()
    hash = hash_address(address)
    if seen.find(hash, row => steps[u32(row[0])].address() == address) is some(first) {
      is_contested[u32(first.row[0])] = true
      is_contested[at] = true
      continue
    }

    seen.add(hash, [u64(at)])
    if @meanings.find(address) is none { new_count += 1 } else { is_contested[at] = true }
  }

  var contested = List<Step>()
  for at, step in steps {
    invariant is_distinct(contested) and every kept in contested { steps[..at].has(kept) }
    invariant every done in 0..at {
      if is_contested[done] { contested.has(steps[done]) }
    }

    if is_contested[at] { contested.push(step) }
  }

  (contested, new_count)
}

// One of the index's meanings, with its street's id.
data Held { id: StreetId, since: Day, until: Day }

// Returns a meaning in the index that would overlap a step's. As the index's own meanings don't
// overlap, only those on either side of the step's start need a look, and then the next for as long
// as the steps take them away.
fn Index.rival(self, step: Step, steps: [Step]) -> Held? {
  proved require is_linked(steps) and step.since < step.until
  claim (result is none) == @takes_no_name(step, steps)

  (before, after) = @held_around(step.address(), step.since)
  if before is some(held) and step.since < @end_after(steps, held) { return held }

  var next = after
  while next is some(held) and held.since < step.until {
    invariant if next is some(later) {
      @holds(step.address(), later) and step.since < later.since < later.until
    }

    invariant every other: Held {
      if @holds(step.address(), other) and step.since < other.since {
        @is_given_up_by(other, other.since, steps)
          or (next is some(later) and (other == later or later.since < other.since))
      }
    }

    decreases forever - (next?.since else forever)

    if held.since < @end_after(steps, held) { return held }
    next = @held_around(step.address(), held.since).1
  }

  none
}

// Returns the last of an address's meanings that had started by a day, and the one after it.
fn Index.held_around(self, address: Address, day: Day) -> (Held?, Held?) {
  claim if result.0 is some(before) { @holds(address, before) and before.since <= day }
  claim if result.1 is some(after) { @holds(address, after) and day < after.since < after.until }
  claim every held: Held {
    if @holds(address, held) {
      if held.since <= day {
        result.0 is some(before) and (held == before or held.until <= before.since)
      } else {
        result.1 is some(after) and (held == after or after.since < held.since)
      }
    }
  }

  contents = @meanings.find(address) else return (none, none)
  only = match contents {
    :current(Current { id, since, .. }) => Held { id, since, until: forever }
    :one(meaning) => @held(meaning)
    :several(run) => {
      history = @meanings.history(run)
      next = count_started(history, day)
      return (
        history.get(next - 1).map(meaning => @held(meaning)),
        history.get(next).map(meaning => @held(meaning)),
      )
    }
  }

  if only.since <= day { (only, none) } else { (none, only) }
}

fn Index.held(self, meaning: Meaning) -> Held {
  Held { id: @streets.timeline(meaning.timeline).id, since: meaning.since, until: meaning.until }
}

// Returns when one of the index's meanings will end, once the steps are written. A batch that frees
// a name can thus give it away too, which is how two streets swap. A meaning that a move
// takes away altogether ends on the day that it starts.
fn Index.end_after(self, steps: [Step], held: Held) -> Day {
  proved require is_linked(steps)
  claim every day: Day {
    (result <= day) == (held.until <= day or @is_given_up_by(held, day, steps))
  }

  street = @number_of(held.id)
  start = street_and_day(street, held.since)
  next = steps.get(steps.partition_point(step => step.start() < start))
  if next is some(step) and step.street == street {
    min(step.since, held.until)
  } else {
    held.until
  }
}

fn street_and_day(street: StreetNumber, day: Day) -> Int {
  claim result == u32(street) * (forever + 1) + day

  (Int(u32(street)) << day_bits) | Int(day)
}

fn clash(step: Step, batch: Batch, other: StreetId, day: Day) -> Refusal {
  :name_taken(Clash { street: batch.street(step.source), other, on: date_of(day) })
}

fn Step.start(self) -> Int { street_and_day(@street, @since) }

fn Step.address(self) -> Address { Address { town: @town, name: @name } }

fn Step.address_and_day(self) -> (u64, u64, Day) { (u64(@town), u64(@name), @since) }

fn is_spelled(name: Str, other: Str) -> Bool { unicode.trim(name) == unicode.trim(other) }
