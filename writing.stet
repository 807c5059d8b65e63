// Writes the plan of a batch that has passed its check. It makes room, removes what the steps
// supersede, interns their spellings, and then writes them.

part of streetnames

// How many steps ahead their slots are prefetched.
const lead = 12

// The spellings that the index has interned for a step. There's a `town` if the street gets that on
// the step's first day. They're kept beside the steps, since copying those slows a large batch
// down.
data Spellings { name: Spelling, town: Spelling? }

fn Index.write_plan(edit self, plan: Plan, batch: Batch) {
  proved require opens_new_streets(plan.steps, @streets)
    and are_from(plan.steps, batch, @streets, @names)
  claim @differs_only_as(batch, old self) and @gains_only_openings(batch, old self)
  claim @loses_only_cancelled(batch, old self)
  claim every step in plan.steps { @has_written(step, batch) }

  for town in plan.new_towns { @add_town(town) }
  @names.reserve(plan.new_name_count)
  @streets.reserve(plan.new_street_count)
  @meanings.reserve(plan.new_address_count)
  proof room_changes_no_record(self, old self, plan.steps, batch)

  // Addresses are given up before any is taken, so that histories don't overlap even midway in a
  // swap.
  @remove_superseded(plan.steps, batch)
  spellings = @intern_spellings(plan.steps, batch)
  @write_steps(plan.steps, spellings, batch)
}

// Removes what the steps take the place of: their streets' old addresses, and the renamings that
// are called off. Only the claims use the batch.
fn Index.remove_superseded(edit self, steps: [Step], batch: Batch) {
  proved require are_from(steps, batch, @streets, @names)
  claim identical(self, Index { ..old self, streets: @streets, meanings: @meanings })
  claim @streets.has_ids_of(old @streets) and @differs_only_as(batch, old self)
  claim @loses_only_cancelled(batch, old self)

  // The latest go first, so that each step still finds the meaning that it cuts into.
  for step in reverse steps {
    invariant @streets.has_ids_of(old @streets) and @differs_only_as(batch, old self)
    invariant @loses_only_cancelled(batch, old self)

    if u32(step.street) >= @streets.count() { continue }
    prove @streets.is_numbered(step.street, step.id)
    prove any (street, since) in batch.records() { street == step.id and since <= step.since }
    timeline = @end_old_address(step.street, step.since)
    prove @differs_only_as(batch, old self)
    prove @loses_only_cancelled(batch, old self)
    if step.change.calls_off {
      prove every naming in (old @streets).namings_at(timeline) {
        if naming.since == step.since {
          batch.cancels_stored_name((old @streets).id_at(timeline), naming, old @names)
        }
      }

      spec was = @streets.namings_at(timeline)
      @streets.cancel(timeline, step.since)
      prove every naming in was {
        naming.since == step.since or @streets.namings_at(timeline).has(naming)
      }
    }
  }
}

// Ends the meaning that a street in the index has on a day. If that was its first day too, nothing
// is left of it. Returns the street's timeline, which it needs from then on.
inline fn Index.end_old_address(edit self, street: StreetNumber, day: Day) -> TimelineNumber {
  claim @streets.has_ids_of(old @streets)
  claim every address: Address, other: Day, id: StreetId {
    @meant(address, other, id) == (old self).meant(address, other, id)
      or (day <= other and @streets.is_numbered(street, id) and not @meant(address, other, id))
  }

  claim every number: TimelineNumber {
    if (old @streets).has_timeline(number) {
      @streets.namings_at(number) == (old @streets).namings_at(number)
        and @streets.towns_at(number) == (old @streets).towns_at(number)
    }
  }

  claim @streets.has_timeline(result) and @streets.is_numbered(street, @streets.id_at(result))

  timeline = @timeline_of(street)
  naming =
    @streets.names_around(timeline, day).0 else panic("a street opens before its other steps")
  town = @streets.towns_around(timeline, day).0
  number = @streets.ensure_timeline(street, naming, timeline.first_town)
  address = Address { town: @towns.key(town.spelling), name: @names.key(naming.spelling) }
  if max(naming.since, town.since) < day {
    @meanings.end(address, timeline.id, number, day)
  } else {
    @meanings.remove(address, timeline.id, number, day)
  }

  number
}

// Adds the names and towns that the steps take from the batch, as they're spelled there, and
// returns each step's spellings.
fn Index.intern_spellings(edit self, steps: [Step], batch: Batch) -> List<Spellings> {
  proved require every step in steps {
    step.name.source is not none or @names.has_key(step.name.key)
  }

  claim identical(self, Index { ..old self, names: @names, towns: @towns })
  claim @names.keeps(old @names) and @towns.keeps(old @towns)
  claim result.size == steps.size and every at, each in result {
    @has_spellings(each) and @spells(each.name, steps[at], batch)
  }

  var spellings = List<Spellings>()
  spellings.reserve(steps.size)

  // Many steps share the record that spells their town, which is only interned once.
  var town_by_source: List<Spelling?> = List.filled(batch.size(), none)
  for at, step in steps {
    invariant @names.keeps(old @names) and @towns.keeps(old @towns)
    invariant spellings.size == at and every done, each in spellings {
      @has_spellings(each) and @spells(each.name, steps[done], batch)
    }

    invariant every known in town_by_source {
      if known is some(spelling) { @towns.has(spelling) }
    }

    // The steps aren't in the batch's order, so a record is loaded ahead, and then its text.
    if steps.get(at + 2 * lead)?.name.source is some(source) { batch.prefetch_naming(source) }
    if steps.get(at + lead)?.name.source is some(source) { batch.name(source).bytes.prefetch(0) }

    name = if step.name.source is some(source) {
      @names.intern(batch.name(source))
    } else {
      usual(step.name.key)
    }

    var town: Spelling? = none
    if step.town_source is some(source) {
      town = town_by_source[source] else @towns.intern(batch.town(source))
      town_by_source[source] = town
    }

    spellings.push(Spellings { name, town })
  }

  spellings
}

// Gives each step's street its new address, earliest first. Only the claims use the batch.
fn Index.write_steps(edit self, steps: [Step], spellings: [Spellings], batch: Batch) {
  proved require spellings.size == steps.size and every each in spellings { @has_spellings(each) }
  proved require opens_new_streets(steps, @streets) and every step in steps {
    batch.has_record_by(step.id, step.since) and if step.change == :opening { batch.opens(step.id) }
  }

  claim identical(self, Index { ..old self, streets: @streets, meanings: @meanings })
  claim @streets.keeps_records(old @streets)
  claim @differs_only_as(batch, old self) and @gains_only_openings(batch, old self)
  claim every at, step in steps { @means_throughout(step, spellings[at].name) }

  for at, step in steps {
    invariant @streets.keeps_records(old @streets)
    invariant @differs_only_as(batch, old self) and @gains_only_openings(batch, old self)

    // A later step takes nothing from an earlier one.
    invariant every done in 0..at { @means_throughout(steps[done], spellings[done].name) }
    invariant every later in at..steps.size {
      if steps[later].opened() is some(id) { not @streets.has_id(id) }
    }

    if steps.get(at + lead) is some(later) {
      @meanings.prefetch(@final_address(later, spellings[at + lead]))
      @streets.prefetch_id(later.id)
    }

    @write_step(step, spellings[at])
  }
}

// With any other key, the town's streets would be lost, or filed under another town.
fn Index.add_town(edit self, town: NewTown) {
  claim any Names.intern_key returned key { key == town.key }

  if @towns.intern_key(town.name) != town.key { panic("a town gets the key that its steps use") }
}

// Adds what a step starts with to its street, and has its address mean that street on its days.
inline fn Index.write_step(edit self, step: Step, spellings: Spellings) {
  spec opened = step.opened()
  proved require @has_spellings(spellings)
  proved require if opened is some(id) { not @streets.has_id(id) }
  claim @streets.keeps_ids(old @streets) and @streets.keeps_records(old @streets)
  claim every other: StreetId {
    @streets.has_id(other) == (opened == other or (old @streets).has_id(other))
  }

  claim every address: Address, day: Day, other: StreetId {
    @meant(address, day, other)
      == ((old self).meant(address, day, other)
        or (address == @final_address(step, spellings)
          and other == step.id
          and step.since <= day < step.until))
  }

  address = @final_address(step, spellings)
  (street, (name, town)) = if step.change == :opening {
    // allow(slow-guard): it reads the tags that adding the street is about to read anyway.
    new = @streets.open(step.id, address.town, address.name)
    (new, (spellings.name, spellings.town else panic("an opening has a town")))
  } else {
    known = @number_of(step.id)
    (known, @extend_timeline(known, step, spellings))
  }

  // The rest adds no street.
  prove every other: StreetId {
    @streets.has_id(other) == (opened == other or (old @streets).has_id(other))
  }

  if @starts_meaning(step, street) {
    naming = Dated { spelling: name, since: step.since }
    @add_meaning(address, street, step.id, naming, town, step.until)
  } else {
    @prolong_meaning(address, street, step)
  }
}

// A step's own key for a new name was provisional.
inline fn Index.final_address(self, step: Step, spellings: Spellings) -> Address {
  Address { town: step.town, name: @names.key(spellings.name) }
}

// A meaning only starts on a day when its street gets a name or a town, which is where later
// batches will look for it. Every step starts on such a day, except for a cancellation that has no
// move on its day.
inline fn Index.starts_meaning(self, step: Step, street: StreetNumber) -> Bool {
  step.change != :cancellation
    or @streets.towns_around(@timeline_of(street), step.since).0.since == step.since
}

inline fn Index.add_meaning(
  edit self,
  address: Address,
  street: StreetNumber,
  id: StreetId,
  naming: Dated,
  town: Spelling,
  until: Day,
) {
  proved require @streets.is_numbered(street, id)
  proved require @names.has_key(address.name) and @names.has(naming.spelling) and @towns.has(town)
  claim @streets.has_ids_of(old @streets) and @streets.keeps_records(old @streets)

  // The address means the street on those days, and nothing else changes.
  claim every other: Address, day: Day, other_id: StreetId {
    @meant(other, day, other_id)
      == ((old self).meant(other, day, other_id)
        or (other == address and other_id == id and naming.since <= day < until))
  }

  since = naming.since
  could_be_current = until == forever and naming.spelling == usual(address.name)
  if could_be_current and @meanings.start(address, Current { id, since, town }) { return }

  meaning = Meaning { timeline: @streets.ensure_timeline(street, naming, town), since, until }
  if @meanings.find(address) is some(:current(holder)) { @link(address, holder) }
  spec linked = self
  prove every other: Address, day: Day, other_id: StreetId {
    @meant(other, day, other_id) == (old self).meant(other, day, other_id)
  }

  @meanings.add(address, meaning)
  prove @meanings.history_at(address).has(meaning)
  prove every earlier in linked.meanings.history_at(address) {
    @meanings.history_at(address).has(earlier)
  }

  prove every now in @meanings.history_at(address) {
    now == meaning or linked.meanings.history_at(address).has(now)
  }
}

// Turns a current meaning into a history that says the same.
fn Index.link(edit self, address: Address, holder: Current) {
  proved require @meanings.current_at(address) == holder
  claim every other: Address, day: Day, id: StreetId {
    @meant(other, day, id) == (old self).meant(other, day, id)
  }

  claim @streets.has_ids_of(old @streets) and @streets.keeps_records(old @streets)

  held = Dated { spelling: usual(address.name), since: holder.since }
  @meanings.link(address, @streets.ensure_timeline(@number_of(holder.id), held, holder.town))
}

// Records the renaming and the move that a step starts with, if any. Returns how the street's name
// and town are spelled from then on, which may be up to records that it had already.
fn Index.extend_timeline(
  edit self,
  street: StreetNumber,
  step: Step,
  spellings: Spellings,
) -> (Spelling, Spelling) {
  proved require @has_spellings(spellings)
  claim @names.has(result.0) and @towns.has(result.1) and @streets.has_ids_of(old @streets)
  claim @streets.keeps_records(old @streets)

  Spellings { name, town } = spellings
  :timeline(number) =
    @streets.get(street).named else panic("a street gets a timeline when its address gets an end")
  if step.change.adds_name {
    @streets.rename(number, Dated { spelling: name, since: step.since })
  }

  if town is some(spelling) { @streets.move(number, Dated { spelling, since: step.since }) }

  timeline = @streets.timeline(number)
  (@streets.name_on(timeline, step.since), @streets.town_on(timeline, step.since))
}

// Adds a step's days to the meaning that its street had the day before.
fn Index.prolong_meaning(edit self, address: Address, street: StreetNumber, step: Step) {
  claim identical(self, Index { ..old self, meanings: @meanings })
  claim every other: Address, day: Day, id: StreetId {
    @meant(other, day, id)
      == ((old self).meant(other, day, id)
        or (other == address
          and @streets.is_numbered(street, id)
          and step.since <= day < step.until))
  }

  :timeline(timeline) =
    @streets.get(street).named else panic("a street that was renamed has a timeline")
  @meanings.prolong(address, Meaning { timeline, since: step.since, until: step.until })
}
