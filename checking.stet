// Checks a batch against an index that it can only read, and works out what to write.

part of streetnames

// Positions are u32s, and a pool of runs can take four places for each naming.
const max_namings = 1 << 30
const max_towns = 1 << 20

// One naming that the batch adds. `source` is its position in the batch.
data Step {
  source: u32,
  street: StreetNumber,
  town: NameKey,
  name: NameKey,
  since: Day,
  until: Day,
}

// The steps are in date order, so that writing them seldom has to shift a history's later meanings.
// New towns are in the order of the numbers that the steps use for them.
data Plan {
  steps: List<Step>,
  new_towns: List<Text>,
  new_street_count: Size,
  new_address_count: Size,
}

// What's been read of a batch so far. Towns, names and streets that the index doesn't have are
// numbered on from its last. `opening_steps` has the position in `steps` of each new street's
// first.
type Draft {
  steps: List<Step> = [],
  towns: Names = Names(town_spacing),
  names: Names = Names(),
  new_towns: List<Text> = [],
  opening_steps: Map<StreetId, u32> = Map(),
}

fn Index.check(self, batch: Batch) -> Plan fails Refusal {
  if batch.size() > max_namings - @streets.naming_count { fail :full }

  var draft = Draft {}
  draft.steps.reserve(batch.size())
  draft.opening_steps.reserve(batch.openings.size)
  for source in 0..batch.openings.size { draft.add_opening(self, batch, u32(source)) }
  for source in batch.openings.size..batch.size() { draft.add_renaming(self, batch, u32(source)) }

  draft.steps.sort_by_int(step => street_and_day(step.street, step.since))
  @link_steps(edit draft.steps, batch)
  new_address_count = @check_addresses(draft.steps, batch)

  draft.steps.sort_by_int(step => step.since)
  Draft { steps, new_towns, opening_steps, .. } = take draft
  Plan { steps, new_towns, new_street_count: opening_steps.size, new_address_count }
}

fn Draft.add_opening(edit self, index: Index, batch: Batch, source: u32) fails Refusal {
  opening = batch.openings[source]
  if is_blank(opening.town) or is_blank(opening.name) { fail :blank_name(opening.street) }
  town = @number_town(index, opening.town)
  since = if opening.on is some(date) { day_of(date) } else { earliest }

  if @start_of(index, batch, opening.street) is some(start) {
    if start.town == town and start.since == since and is_spelled(opening.name, start.name) {
      return
    }

    fail :opened_twice(opening.street)
  }

  street = StreetNumber(u32(index.streets.count() + @opening_steps.size))
  name = key_after(index.names, edit @names, opening.name)
  @opening_steps[opening.street] = u32(@steps.size)
  @steps.push(Step { source, street, town, name, since, until: forever })
}

fn Draft.add_renaming(edit self, index: Index, batch: Batch, source: u32) fails Refusal {
  renaming = batch.renaming(source)
  if is_blank(renaming.name) { fail :blank_name(renaming.street) }
  start = @start_of(index, batch, renaming.street) else fail :unknown_street(renaming.street)
  since = day_of(renaming.on)
  if since < start.since { fail :renamed_before_opening(renaming.street, renaming.on) }

  name = key_after(index.names, edit @names, renaming.name)
  @steps.push(Step { source, street: start.street, town: start.town, name, since, until: forever })
}

// How a street opened.
data Start { street: StreetNumber, town: NameKey, name: Str, since: Day }

// Looks for a street in the index, and among the batch's openings so far.
fn Draft.start_of(self, index: Index, batch: Batch, id: StreetId) -> Start? {
  from index, batch

  if index.streets.find(id) is some(street) {
    Naming { name, since } = index.streets.first(index.timeline_of(street))
    town = index.streets.get(street).town
    return Start { street, town, name: index.names.text(name), since }
  }

  step = @steps[try @opening_steps.get(id)]
  Start { street: step.street, town: step.town, name: batch.name(step.source), since: step.since }
}

fn Draft.number_town(edit self, index: Index, name: Str) -> NameKey fails Refusal {
  town = key_after(index.towns, edit @towns, name)
  if index.towns.key_count() + @towns.key_count() > max_towns { fail :full }
  if @towns.key_count() > @new_towns.size { @new_towns.push(name) }
  town
}

// Returns a name's key in `known`, or else one that's numbered on from those.
fn key_after(known: Names, edit added: Names, name: Str) -> NameKey {
  known.find(name) else known.key_after(added.intern_key(name))
}

// Ends each of the sorted steps at its street's next naming, whether that's in the batch or in the
// index. It drops repeats, and refuses two names on one day. The sort was stable, so of two steps
// on one day, the second is always a renaming.
fn Index.link_steps(self, edit steps: List<Step>, batch: Batch) fails Refusal {
  var kept = 0
  for at in 0..steps.size {
    step = steps[at]
    follows = kept > 0 and steps[kept - 1].street == step.street
    is_known = u32(step.street) < @streets.count()
    (current, next) = if is_known {
      @streets.around(@timeline_of(step.street), step.since)
    } else {
      (none, none)
    }

    same_day_name: Str? = if follows and steps[kept - 1].since == step.since {
      batch.name(steps[kept - 1].source)
    } else if current is some(naming) and naming.since == step.since {
      @names.text(naming.name)
    } else {
      none
    }

    if same_day_name is some(name) {
      renaming = batch.renaming(step.source)
      if is_spelled(renaming.name, name) { continue }
      fail :two_names(renaming.street, renaming.on)
    }

    if follows {
      steps[kept - 1].until = min(steps[kept - 1].until, step.since)
    }

    steps[kept] = Step { ..step, until: next?.since else forever }
    kept += 1
  }

  steps.truncate(kept)
}

// Refuses steps that would give a name two meanings at once, and returns how many addresses are
// new.
fn Index.check_addresses(self, steps: [Step], batch: Batch) -> Size fails Refusal {
  var sorted = steps.list(), new_count = 0
  sorted.sort_by_int(step => step.since)
  sorted.sort_by_int(step => Int(u64(step.name)))
  sorted.sort_by_int(step => Int(u64(step.town)))

  for at, step in sorted {
    earlier = sorted.get(at - 1)
    if earlier is some(other) and other.address() == step.address() {
      if step.since < other.until {
        fail clash(step, batch, batch.street(other.source), step.since)
      }
    } else if @meanings.find(step.address()) is none {
      new_count += 1
    }

    if @rival(step, steps) is some(rival) {
      fail clash(step, batch, rival.id, max(step.since, rival.since))
    }
  }

  new_count
}

// One of the index's meanings, with its street's id.
data Held { id: StreetId, since: Day, until: Day }

// Returns a meaning in the index that would overlap a step's. As the index's own meanings don't
// overlap, only those on either side of the step's start need a look.
fn Index.rival(self, step: Step, steps: [Step]) -> Held? {
  (before, after) = @held_around(step.address(), step.since)
  if before is some(held) and step.since < @end_after(steps, held) { return held }
  if after is some(held) and held.since < step.until { held } else { none }
}

// Returns the last of an address's meanings that had started by a day, and the one after it.
fn Index.held_around(self, address: Address, day: Day) -> (Held?, Held?) {
  contents = @meanings.find(address) else return (none, none)
  only = match contents {
    :current(Current { id, since }) => Held { id, since, until: forever }
    :one(meaning) => @held(meaning)
    :several(run) => {
      history = @meanings.history(run)
      next = count_started(history, day)
      return (
        history.get(next - 1).map(meaning => @held(meaning)),
        history.get(next).map(meaning => @held(meaning)),
      )
    }
  }

  if only.since <= day { (only, none) } else { (none, only) }
}

fn Index.held(self, meaning: Meaning) -> Held {
  Held { id: @streets.timeline(meaning.timeline).id, since: meaning.since, until: meaning.until }
}

// Returns when one of the index's meanings will end, once the steps are written. A batch that frees
// a name can thus give it away too, which is how two streets swap.
fn Index.end_after(self, steps: [Step], held: Held) -> Day {
  street = @number_of(held.id)
  start = street_and_day(street, held.since)
  next = steps.get(steps.partition_point(step => street_and_day(step.street, step.since) <= start))
  if next is some(step) and step.street == street {
    min(step.since, held.until)
  } else {
    held.until
  }
}

fn street_and_day(street: StreetNumber, day: Day) -> Int {
  (Int(u32(street)) << day_bits) | Int(day)
}

fn clash(step: Step, batch: Batch, other: StreetId, day: Day) -> Refusal {
  :name_taken(Clash { street: batch.street(step.source), other, on: date_of(day) })
}

fn Step.address(self) -> Address { Address { town: @town, name: @name } }

fn is_blank(name: Str) -> Bool { unicode.trim(name).is_empty() }

fn is_spelled(name: Str, other: Str) -> Bool { unicode.trim(name) == unicode.trim(other) }
