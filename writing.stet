// Writes the plan of a batch that has passed its check.

part of streetnames

// How many steps ahead their slots are prefetched.
const lead = 12

fn Index.write_plan(edit self, plan: Plan, batch: Batch) {
  proved require opens_new_streets(plan.steps, @streets)
    and are_from(plan.steps, batch, @streets, @names)
  claim @differs_only_as(batch, old self) and @gains_only_openings(batch, old self)
  claim @loses_only_cancelled(batch, old self)
  claim every step in plan.steps { @has_written(step, batch) }

  for town in plan.new_towns { @add_town(town) }
  @names.reserve(plan.new_name_count)
  @streets.reserve(plan.new_street_count)
  @meanings.reserve(plan.new_address_count)

  // Names are given up before any is taken, so that histories don't overlap even midway in a swap.
  // The latest go first, so that each step still finds the meaning that it cuts into.
  for step in reverse plan.steps {
    invariant @streets.has_ids_of(old @streets) and @differs_only_as(batch, old self)
    invariant @loses_only_cancelled(batch, old self)

    if u32(step.street) < @streets.count() { @end_previous(step) }
  }

  // The steps aren't in the batch's order, so its records are gathered by a loop that does nothing
  // else, and can wait for many at once.
  records = plan.steps.map(step => (step.id, step.name.source.map(source => batch.name(source))))
  var spellings = List<Spelling>()
  spellings.reserve(records.size)
  for at, step in plan.steps {
    invariant spellings.size == at and every spelling in spellings { @names.has(spelling) }
    invariant every done in 0..at { @spells(spellings[done], plan.steps[done], batch) }
    invariant @names.keeps(old @names)

    if records.get(at + lead) is some((_, some(later))) { later.bytes.prefetch(0) }
    spellings.push(
      if records[at].1 is some(name) { @names.intern(name) } else { usual(step.name.key) }
    )
  }

  towns = @intern_towns(plan.steps, batch)
  spec ended = @streets
  for at, step in plan.steps {
    invariant @streets.keeps_records(ended)
    invariant @differs_only_as(batch, old self) and @gains_only_openings(batch, old self)
    invariant every done in 0..at {
      @means_throughout(plan.steps[done], spellings[done], records[done].0)
    }

    invariant every later in at..plan.steps.size {
      if plan.steps[later].opened() is some(id) { not @streets.has_id(id) }
    }

    if plan.steps.get(at + lead) is some(later) {
      @meanings.prefetch(Address { town: later.town, name: @names.key(spellings[at + lead]) })
      @streets.prefetch_id(records[at + lead].0)
    }

    town = if step.town_source is some(source) { towns[source] } else { none }
    @write(step, records[at].0, spellings[at], town, step.change == :opening)
  }
}

// Returns the spelling of each record's town, if a step uses it.
fn Index.intern_towns(edit self, steps: [Step], batch: Batch) -> List<Spelling?> {
  claim identical(self, Index { ..old self, towns: @towns }) and @towns.keeps(old @towns)
  claim every town in result {
    if town is some(spelling) { @towns.has(spelling) }
  }

  var towns: List<Spelling?> = List.filled(batch.size(), none)
  for step in steps {
    invariant @towns.keeps(old @towns)

    source = step.town_source else continue
    if towns[source] is none { towns[source] = @towns.intern(batch.town(source)) }
  }

  towns
}

// With any other key, the town's streets would be lost, or filed under another town.
fn Index.add_town(edit self, town: NewTown) {
  claim any Names.intern_key returned key { key == town.key }

  if @towns.intern_key(town.name) != town.key { panic("a town gets the key that its steps use") }
}

// Gives a step's street its address for the step's days. It first opens the street, or records the
// renaming and the move that the step starts with.
inline fn Index.write(
  edit self,
  step: Step,
  id: StreetId,
  name: Spelling,
  town: Spelling?,
  is_opening: Bool,
) {
  proved require @names.has(name) and if town is some(spelling) { @towns.has(spelling) }
  proved require not (is_opening and @streets.has_id(id))
  claim @streets.keeps_ids(old @streets) and @streets.keeps_records(old @streets)
  claim every other: StreetId {
    @streets.has_id(other) == ((is_opening and other == id) or (old @streets).has_id(other))
  }

  claim every address: Address, day: Day, other: StreetId {
    @meant(address, day, other)
      == ((old self).meant(address, day, other)
        or (address == Address { town: step.town, name: @names.key(name) }
          and other == id
          and step.since <= day < step.until))
  }

  address = Address { town: step.town, name: @names.key(name) }
  (street, (spelled_name, spelled_town)) = if is_opening {
    // allow(slow-guard): it reads the tags that adding the street is about to read anyway.
    opened = @streets.open(id, address.town, address.name)
    (opened, (name, town else panic("an opening has a town")))
  } else {
    known = @number_of(id)
    (known, @extend_timeline(known, step, name, town))
  }

  // The rest adds no street.
  prove every other: StreetId {
    @streets.has_id(other) == ((is_opening and other == id) or (old @streets).has_id(other))
  }

  // A meaning only starts on the day of a record, which is where later batches will look for it.
  if step.change.calls_off and not @has_record_on(street, step.since) {
    @prolong_meaning(address, street, step)
    return
  }

  naming = Dated { spelling: spelled_name, since: step.since }
  @add_meaning(address, street, id, naming, spelled_town, step.until)
}

inline fn Index.add_meaning(
  edit self,
  address: Address,
  street: StreetNumber,
  id: StreetId,
  naming: Dated,
  town: Spelling,
  until: Day,
) {
  proved require @streets.is_numbered(street, id)
  proved require @names.has_key(address.name) and @names.has(naming.spelling) and @towns.has(town)
  claim @streets.has_ids_of(old @streets) and @streets.keeps_records(old @streets)

  // The address means the street on those days, and nothing else changes.
  claim every other: Address, day: Day, other_id: StreetId {
    @meant(other, day, other_id)
      == ((old self).meant(other, day, other_id)
        or (other == address and other_id == id and naming.since <= day < until))
  }

  since = naming.since
  could_be_current = until == forever and naming.spelling == usual(address.name)
  if could_be_current and @meanings.start(address, Current { id, since, town }) { return }

  meaning = Meaning { timeline: @streets.ensure_timeline(street, naming, town), since, until }
  if @meanings.find(address) is some(:current(holder)) { @link(address, holder) }
  spec linked = self
  prove every other: Address, day: Day, other_id: StreetId {
    @meant(other, day, other_id) == (old self).meant(other, day, other_id)
  }

  @meanings.add(address, meaning)
  prove @meanings.history_at(address).has(meaning)
  prove every earlier in linked.meanings.history_at(address) {
    @meanings.history_at(address).has(earlier)
  }

  prove every now in @meanings.history_at(address) {
    now == meaning or linked.meanings.history_at(address).has(now)
  }
}

// Turns a current meaning into a history that says the same.
fn Index.link(edit self, address: Address, holder: Current) {
  proved require @meanings.current_at(address) == holder
  claim every other: Address, day: Day, id: StreetId {
    @meant(other, day, id) == (old self).meant(other, day, id)
  }

  claim @streets.has_ids_of(old @streets) and @streets.keeps_records(old @streets)

  held = Dated { spelling: usual(address.name), since: holder.since }
  @meanings.link(address, @streets.ensure_timeline(@number_of(holder.id), held, holder.town))
}

// Ends the meaning that a street in the index had on this step's first day. If that was its first
// day too, nothing is left of it. A renaming that the step calls off goes with it.
fn Index.end_previous(edit self, step: Step) {
  claim @streets.has_ids_of(old @streets)
  claim every address: Address, day: Day, id: StreetId {
    @meant(address, day, id) == (old self).meant(address, day, id)
      or (step.since <= day
        and @streets.is_numbered(step.street, id)
        and not @meant(address, day, id))
  }

  claim every number: TimelineNumber {
    every naming in (old @streets).namings_at(number) {
      @streets.namings_at(number).has(naming)
        or (step.change.calls_off
          and naming.since == step.since
          and @streets.is_numbered(step.street, @streets.id_at(number)))
    }
  }

  claim every number: TimelineNumber {
    if (old @streets).has_timeline(number) {
      @streets.towns_at(number) == (old @streets).towns_at(number)
    }
  }

  timeline = @timeline_of(step.street)
  naming = @streets.names_around(timeline, step.since).0
    else panic("a street opens before its other steps")
  town = @streets.towns_around(timeline, step.since).0
  number = @streets.ensure_timeline(step.street, naming, timeline.first_town)
  address = Address { town: @towns.key(town.spelling), name: @names.key(naming.spelling) }
  if max(naming.since, town.since) < step.since {
    @meanings.end(address, timeline.id, number, step.since)
  } else {
    @meanings.remove(address, timeline.id, number, step.since)
  }

  if step.change.calls_off { @streets.cancel(number, step.since) }
}

// Records the renaming and the move that a step starts with, if any. Returns how the street's name
// and town are spelled from then on, which may be up to records that it had already.
fn Index.extend_timeline(
  edit self,
  street: StreetNumber,
  step: Step,
  name: Spelling,
  town: Spelling?,
) -> (Spelling, Spelling) {
  proved require @names.has(name) and if town is some(spelling) { @towns.has(spelling) }
  claim @names.has(result.0) and @towns.has(result.1) and @streets.has_ids_of(old @streets)
  claim @streets.keeps_records(old @streets)

  :timeline(number) =
    @streets.get(street).named else panic("a street gets a timeline when its address gets an end")
  if step.change.adds_name {
    @streets.rename(number, Dated { spelling: name, since: step.since })
  }

  if town is some(spelling) {
    @streets.move(number, Dated { spelling: spelling, since: step.since })
  }

  timeline = @streets.timeline(number)
  (@streets.name_on(timeline, step.since), @streets.town_on(timeline, step.since))
}

// Whether a street is renamed or moved on a day.
fn Index.has_record_on(self, street: StreetNumber, day: Day) -> Bool {
  timeline = @timeline_of(street)
  @streets.is_renamed_on(timeline, day) or @streets.towns_around(timeline, day).0.since == day
}

// Adds a step's days to the meaning that its street had the day before.
fn Index.prolong_meaning(edit self, address: Address, street: StreetNumber, step: Step) {
  claim identical(self, Index { ..old self, meanings: @meanings })
  claim every other: Address, day: Day, id: StreetId {
    @meant(other, day, id)
      == ((old self).meant(other, day, id)
        or (other == address
          and @streets.is_numbered(street, id)
          and step.since <= day < step.until))
  }

  :timeline(timeline) =
    @streets.get(street).named else panic("a street that was renamed has a timeline")
  @meanings.prolong(address, Meaning { timeline, since: step.since, until: step.until })
}
