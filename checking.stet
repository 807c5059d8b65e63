// Checks a batch against an index that it can only read, and works out what to write.

part of streetnames

// Positions are u32s, and a pool of runs can take four places for each naming.
const max_namings = 1 << 30
const max_towns = 1 << 20

// Records are read this many at a time, so that their waits for memory overlap.
const block_size = 32

// One naming that the batch adds. `source` is its position in the batch. `is_interned` says that
// the index has the name already, and that this is its usual spelling. If the street gets its town
// on this day, `town_source` is a record that spells it the same way, which its neighbors share.
data Step {
  source: u32,
  street: StreetNumber,
  town: NameKey,
  name: NameKey,
  since: Day,
  until: Day,
  is_interned: Bool,
  town_source: u32?,
}

// The steps use this key for the town, which it gets if the new towns are added in their order.
data NewTown { name: Text, key: NameKey }

// The steps are in date order, so that writing them seldom has to shift a history's later meanings.
data Plan {
  steps: List<Step>,
  new_towns: List<NewTown>,
  new_name_count: Size,
  new_street_count: Size,
  new_address_count: Size,
}

// What's been read of a batch so far. Towns, names and streets that the index doesn't have are
// numbered on from its last. `opening_steps` finds each new street's first step by the street's id,
// and `last_town` is the town of the last record that had one.
type Draft {
  steps: List<Step> = [],
  towns: Names = Names(town_spacing),
  names: Names = Names(),
  new_towns: List<NewTown> = [],
  opening_steps: Table<1> = Table<1>.new(),
  last_town: GivenTown? = none,
}

// A town's key, and the first of the records in a row that spell it alike.
data GivenTown { key: NameKey, source: u32 }

// Only tests pass another limit, since they can't reach the real one.
fn Index.check(self, batch: Batch, limit: Size = max_namings) -> Plan fails Refusal {
  claim if succeeds {
    opens_new_streets(result.steps, batch, @streets)
      and are_from(result.steps, batch, @streets, @names)
  }

  claim if succeeds { @gives_one_name_a_day(result.steps) }
  claim if succeeds { @shares_no_name(result.steps) }

  if batch.size() > limit - @streets.naming_count { fail :full }

  var draft = @draft(batch)
  if not batch.renamings.is_empty() {
    draft.steps.sort_by_int(step => street_and_day(step.street, step.since))
    @link_steps(edit draft.steps, batch)
  }

  prove is_linked(draft.steps) and every step in draft.steps { @passes_no_naming(step) }
  new_address_count = @check_addresses(draft.steps, batch)
  spec by_street = draft.steps
  draft.steps.sort_by_int(step => step.since)
  proof order_is_ignored(self, by_street, draft.steps)
  Draft { steps, names, new_towns, opening_steps, .. } = take draft
  Plan {
    steps,
    new_towns,
    new_name_count: names.key_count(),
    new_street_count: opening_steps.count,
    new_address_count,
  }
}

// Turns each record into a step, or refuses one that's wrong by itself.
fn Index.draft(self, batch: Batch) -> Draft fails Refusal {
  claim if succeeds { result.is_sound(self, batch) }

  var draft = Draft {}, names = List<Wanted>()
  draft.steps.reserve(batch.size())
  draft.names = Names.with_room(batch.size())
  draft.opening_steps = Table<1>.with_room(batch.openings.size, [u64(batch.openings.size)])

  for first in 0..batch.size() by block_size {
    invariant draft.is_sound(self, batch)

    end = min(first + block_size, batch.size())
    names.clear()
    for source in first..end {
      names.push(Wanted(unicode.trim(batch.name(u32(source)))))
      @names.prefetch(names[source - first])
      @streets.prefetch_id(batch.street(u32(source)))
    }

    @prefetch_records(batch, first, names)
    for at, name in names {
      source = u32(first + at)
      if batch.is_opening(source) {
        draft.add_opening(self, batch, source, name)
      } else {
        draft.add_renaming(self, batch, source, name)
      }
    }
  }

  draft
}

// Starts to load what the records from `first` on will need. Each loop follows one more link.
inline fn Index.prefetch_records(self, batch: Batch, first: Size, names: [Wanted]) {
  for at, name in names {
    @names.prefetch_text(name)
    if @streets.guess(batch.street(u32(first + at))) is some(street) { @streets.prefetch(street) }
  }

  for source in max(first, batch.openings.size)..first + names.size {
    street = @streets.get(@streets.guess(batch.street(u32(source))) else continue)
    match street.named {
      :only(name) => @meanings.prefetch(Address { town: street.town, name })
      :timeline(timeline) => @streets.prefetch_timeline(timeline)
    }
  }
}

inline fn Draft.add_opening(edit self, index: Index, batch: Batch, source: u32, name: Wanted)
    fails Refusal {
  proved require @is_sound(index, batch)
  claim if succeeds { @is_sound(index, batch) }

  opening = batch.openings[source]
  if is_blank(name.name) { fail :blank_name(opening.street) }
  town = @town_of(index, batch, source)
  since = if opening.on is some(date) { day_of(date) } else { earliest }

  if @start_of(index, batch, opening.street) is some(start) {
    first_name = match start.name {
      :interned(spelling) => index.names.text(spelling)
      :in_batch(earlier) => batch.name(earlier)
    }

    if start.town == town.key and start.since == since and is_spelled(name.name, first_name) {
      return
    }

    fail :opened_twice(opening.street)
  }

  street = StreetNumber(u32(index.streets.count() + @steps.size))
  @opening_steps.add(hash_number(opening.street), [u64(@steps.size)])
  @add_step(index, source, street, town.key, name, since, town.source)
}

fn Draft.add_renaming(edit self, index: Index, batch: Batch, source: u32, name: Wanted)
    fails Refusal {
  proved require @is_sound(index, batch) and source >= batch.openings.size
  claim if succeeds { @is_sound(index, batch) }

  renaming = batch.renaming(source)
  if is_blank(name.name) { fail :blank_name(renaming.street) }
  start = @start_of(index, batch, renaming.street) else fail :unknown_street(renaming.street)
  since = day_of(renaming.on)
  if since < start.since { fail :renamed_before_opening(renaming.street, renaming.on) }
  @add_step(index, source, start.street, start.town, name, since, none)
}

inline fn Draft.add_step(
  edit self,
  index: Index,
  source: u32,
  street: StreetNumber,
  town: NameKey,
  wanted: Wanted,
  since: Day,
  town_source: u32?,
) {
  claim @steps.last() is some(step) and if step.is_interned { index.names.has_key(step.name) }
  claim @steps.size == old @steps.size + 1 and @steps[..old @steps.size] == old @steps
  claim @steps.last() is some(step)
    and (step.source, step.street, step.town, step.since, step.until)
      == (source, street, town, since, forever)

  known = index.names.find_wanted(wanted, _ => {})
  name = known else index.names.key_after(@names.intern_wanted(wanted))
  is_interned = known is not none and index.names.text(usual(name)) == wanted.name
  @steps.push(Step { source, street, town, name, since, until: forever, is_interned, town_source })
}

// How a street opened.
data Start { street: StreetNumber, town: NameKey, name: FirstName, since: Day }

type FirstName = interned(Spelling) | in_batch(u32)

// Looks for a street in the index, and among the batch's openings so far.
inline fn Draft.start_of(self, index: Index, batch: Batch, id: StreetId) -> Start? {
  proved require @is_sound(index, batch)
  claim if result is some(start) {
    index.streets.is_numbered(start.street, id) or any step in @steps {
      batch.street(step.source) == id and step.street == start.street
    }
  }

  claim if result is none {
    not index.streets.has_id(id) and every step in @steps { batch.opened_by(step) != id }
  }

  if index.streets.find(id) is some(street) { return index.start_of(street) }
  entry = try @opening_steps.find(hash_number(id), row => {
    batch.street(@steps[u32(row[0])].source) == id
  })

  step = @steps[u32(entry.row[0])]
  Start { street: step.street, town: step.town, name: :in_batch(step.source), since: step.since }
}

fn Index.start_of(self, street: StreetNumber) -> Start {
  Naming { name, since } = @streets.first(@timeline_of(street))
  Start { street, town: @streets.get(street).town, name: :interned(name), since }
}

// Records mostly come a town at a time, so a town is only looked up if it differs from the last.
inline fn Draft.town_of(edit self, index: Index, batch: Batch, source: u32) -> GivenTown
    fails Refusal {
  name = batch.town(source)
  if @last_town is some(last) and batch.town(last.source) == name { return last }
  if is_blank(name) { fail :blank_name(batch.street(source)) }
  town = GivenTown { key: @number_town(index, name), source }
  @last_town = town
  town
}

fn Draft.number_town(edit self, index: Index, name: Str) -> NameKey fails Refusal {
  if index.towns.find(name) is some(known) { return known }
  town = index.towns.key_after(@towns.intern_key(name))
  if index.towns.key_count() + @towns.key_count() > max_towns { fail :full }
  if @towns.key_count() > @new_towns.size { @new_towns.push(NewTown { name, key: town }) }
  town
}

// Ends each of the sorted steps at its street's next naming, whether that's in the batch or in the
// index. It drops repeats, and refuses two names on one day. The sort was stable, so of two steps
// on one day, the second is always a renaming.
fn Index.link_steps(self, edit steps: List<Step>, batch: Batch) fails Refusal {
  proved require opens_new_streets(steps, batch, @streets)
    and are_from(steps, batch, @streets, @names)
  proved require is_by_street(steps) and every step in steps { step.since < forever }
  claim if succeeds {
    opens_new_streets(steps, batch, @streets) and are_from(steps, batch, @streets, @names)
  }

  claim if succeeds {
    is_linked(steps) and every step in steps { @passes_no_naming(step) }
  }

  var kept = 0
  for at in 0..steps.size {
    invariant 0 <= kept <= at and steps.size == old steps.size and steps[at..] == (old steps)[at..]

    // The steps that have been kept are already as the claims say.
    invariant opens_new_streets(steps[..kept], batch, @streets)
      and are_from(steps, batch, @streets, @names)
    invariant is_linked(steps[..kept]) and every step in steps[..kept] { @passes_no_naming(step) }
    invariant kept == 0
      or every later in at..steps.size { not is_before(steps[later], steps[kept - 1]) }
    invariant every done in 0..kept {
      every later in at..steps.size { not batch.opens_twice(steps[done], steps[later]) }
    }

    step = steps[at]
    follows = kept > 0 and steps[kept - 1].street == step.street
    is_known = u32(step.street) < @streets.count()
    (current, next) = if is_known {
      @streets.around(@timeline_of(step.street), step.since)
    } else {
      (none, none)
    }

    same_day_name: Str? = if follows and steps[kept - 1].since == step.since {
      batch.name(steps[kept - 1].source)
    } else if current is some(naming) and naming.since == step.since {
      @names.text(naming.name)
    } else {
      none
    }

    if same_day_name is some(name) {
      renaming = batch.renaming(step.source)
      if is_spelled(renaming.name, name) { continue }
      fail :two_names(renaming.street, renaming.on)
    }

    if follows {
      steps[kept - 1].until = min(steps[kept - 1].until, step.since)
    }

    steps[kept] = Step { ..step, until: next?.since else forever }
    kept += 1
  }

  steps.truncate(kept)
}

// Refuses steps that would give a name two meanings at once, and returns how many addresses are
// new.
fn Index.check_addresses(self, steps: [Step], batch: Batch) -> Size fails Refusal {
  proved require is_linked(steps)
  claim succeeds == @shares_no_name(steps)

  var (contested, new_count) = @contested_steps(steps)
  contested.sort_by(step => step.address_and_day())
  prove is_by_address(contested) and is_distinct(contested)
  for at, step in contested {
    invariant every done in 0..at { @takes_no_name(contested[done], steps) }
    invariant every done in 0..at {
      every before in 0..done {
        contested[before].address() != contested[done].address()
          or contested[before].until <= contested[done].since
      }
    }

    earlier = contested.get(at - 1)
    if earlier is some(other) and other.address() == step.address() and step.since < other.until {
      fail clash(step, batch, batch.street(other.source), step.since)
    }

    if @rival(step, steps) is some(rival) {
      fail clash(step, batch, rival.id, max(step.since, rival.since))
    }
  }

  new_count
}

// Returns, in order, the steps whose address is in the index or in another step, since only those
// can clash. It also returns how many addresses are new.
fn Index.contested_steps(self, steps: [Step]) -> (List<Step>, Size) {
  proved require is_distinct(steps)
  claim is_distinct(result.0) and every step in result.0 { steps.has(step) }
  claim every step in steps { result.0.has(step) or @meanings.find(step.address()) is none }
  claim every step in steps {
    result.0.has(step)
      or every other in steps { other == step or other.address() != step.address() }
  }

  var seen = Table<1>.with_room(steps.size, [u64(steps.size)]), new_count: Size = 0
  var is_contested = List.filled(steps.size, false)
  for at, step in steps {
    invariant every done in 0..at {
      is_contested[done] or @meanings.find(steps[done].address()) is none
    }

    invariant every done in 0..at {
      every other in 0..at {
        is_contested[done] or other == done or steps[other].address() != steps[done].address()
      }
    }

    invariant every row: [u64; 1] {
      if seen.copies(row) > 0 { row[0] < at }
    }

    invariant every done in 0..at {
      any first in 0..at {
        steps[first].address() == steps[done].address()
          and seen.files(hash_address(steps[done].address()), [u64(first)])
      }
    }

    if steps.get(at + lead) is some(later) { @meanings.prefetch_absent(later.address()) }
    address = step.address()
    hash = hash_address(address)
    if seen.find(hash, row => steps[u32(row[0])].address() == address) is some(first) {
      is_contested[u32(first.row[0])] = true
      is_contested[at] = true
      continue
    }

    seen.add(hash, [u64(at)])
    if @meanings.find(address) is none { new_count += 1 } else { is_contested[at] = true }
  }

  var contested = List<Step>()
  for at, step in steps {
    invariant is_distinct(contested) and every kept in contested { steps[..at].has(kept) }
    invariant every done in 0..at {
      if is_contested[done] { contested.has(steps[done]) }
    }

    if is_contested[at] { contested.push(step) }
  }

  (contested, new_count)
}

// One of the index's meanings, with its street's id.
data Held { id: StreetId, since: Day, until: Day }

// Returns a meaning in the index that would overlap a step's. As the index's own meanings don't
// overlap, only those on either side of the step's start need a look.
fn Index.rival(self, step: Step, steps: [Step]) -> Held? {
  proved require is_linked(steps) and step.since < step.until
  claim (result is none) == @takes_no_name(step, steps)

  (before, after) = @held_around(step.address(), step.since)
  if before is some(held) and step.since < @end_after(steps, held) { return held }
  if after is some(held) and held.since < step.until { held } else { none }
}

// Returns the last of an address's meanings that had started by a day, and the one after it.
fn Index.held_around(self, address: Address, day: Day) -> (Held?, Held?) {
  claim if result.0 is some(before) { @holds(address, before) and before.since <= day }
  claim if result.1 is some(after) { @holds(address, after) and day < after.since < after.until }
  claim every held: Held {
    if @holds(address, held) {
      if held.since <= day {
        result.0 is some(before) and (held == before or held.until <= before.since)
      } else {
        result.1 is some(after) and after.since <= held.since
      }
    }
  }

  contents = @meanings.find(address) else return (none, none)
  only = match contents {
    :current(Current { id, since, .. }) => Held { id, since, until: forever }
    :one(meaning) => @held(meaning)
    :several(run) => {
      history = @meanings.history(run)
      next = count_started(history, day)
      return (
        history.get(next - 1).map(meaning => @held(meaning)),
        history.get(next).map(meaning => @held(meaning)),
      )
    }
  }

  if only.since <= day { (only, none) } else { (none, only) }
}

fn Index.held(self, meaning: Meaning) -> Held {
  Held { id: @streets.timeline(meaning.timeline).id, since: meaning.since, until: meaning.until }
}

// Returns when one of the index's meanings will end, once the steps are written. A batch that frees
// a name can thus give it away too, which is how two streets swap.
fn Index.end_after(self, steps: [Step], held: Held) -> Day {
  proved require is_linked(steps)
  claim every day: Day {
    (result <= day) == (held.until <= day or @is_renamed_by(held, day, steps))
  }

  street = @number_of(held.id)
  start = street_and_day(street, held.since)
  next = steps.get(steps.partition_point(step => street_and_day(step.street, step.since) <= start))
  if next is some(step) and step.street == street {
    min(step.since, held.until)
  } else {
    held.until
  }
}

fn street_and_day(street: StreetNumber, day: Day) -> Int {
  claim result == u32(street) * (forever + 1) + day

  (Int(u32(street)) << day_bits) | Int(day)
}

fn clash(step: Step, batch: Batch, other: StreetId, day: Day) -> Refusal {
  :name_taken(Clash { street: batch.street(step.source), other, on: date_of(day) })
}

fn Step.address(self) -> Address { Address { town: @town, name: @name } }

fn Step.address_and_day(self) -> (u64, u64, Day) { (u64(@town), u64(@name), @since) }

fn is_spelled(name: Str, other: Str) -> Bool { unicode.trim(name) == unicode.trim(other) }
