// Checks a batch against an index that it can only read, and works out what to write.

part of streetnames

// Positions are u32s, and a pool of runs can take four places for each naming.
const max_namings = 1 << 30

// One naming that the batch adds. `source` is its position in the batch.
data Step { source: u32, street: StreetNumber, town: Town, name: NameKey, since: Day, until: Day }

// The steps are in order of street and then date. New towns and streets are in the order of the
// numbers that the steps use for them.
data Plan {
  steps: List<Step>,
  new_towns: List<Text>,
  new_street_count: Size,
  new_address_count: Size,
}

// What's been read of a batch so far. Towns, names and streets that the index doesn't have are
// numbered on from its last. `opening_steps` has the position in `steps` of each new street's
// first.
type Draft {
  steps: List<Step> = [],
  towns: Names = Names(),
  names: Names = Names(),
  new_towns: List<Text> = [],
  opening_steps: Map<StreetId, u32> = Map(),
}

fn Index.check(self, batch: Batch) -> Plan fails Refusal {
  if batch.size() > max_namings - @streets.naming_count { fail :full }

  var draft = Draft {}
  draft.steps.reserve(batch.size())
  draft.opening_steps.reserve(batch.openings.size)
  for source in 0..batch.openings.size { draft.add_opening(self, batch, u32(source)) }

  Draft { steps, new_towns, opening_steps, .. } = take draft
  new_address_count = @check_addresses(steps, batch)
  Plan { steps, new_towns, new_street_count: opening_steps.size, new_address_count }
}

fn Draft.add_opening(edit self, index: Index, batch: Batch, source: u32) fails Refusal {
  opening = batch.openings[source]
  if is_blank(opening.town) or is_blank(opening.name) { fail :blank_name(opening.street) }
  town = @number_town(index, opening.town)
  since = if opening.on is some(date) { day_of(date) } else { earliest }

  if @start_of(index, batch, opening.street) is some(start) {
    if start.town == town and start.since == since and is_spelled(opening.name, start.name) {
      return
    }

    fail :opened_twice(opening.street)
  }

  street = StreetNumber(u32(index.streets.count() + @opening_steps.size))
  name = key_after(index.names, edit @names, opening.name)
  @opening_steps[opening.street] = u32(@steps.size)
  @steps.push(Step { source, street, town, name, since, until: forever })
}

// How a street opened.
data Start { street: StreetNumber, town: Town, name: Str, since: Day }

// Looks for a street in the index, and among the batch's openings so far.
fn Draft.start_of(self, index: Index, batch: Batch, id: StreetId) -> Start? {
  from index, batch

  if index.streets.find(id) is some(street) {
    Naming { name, since } = index.streets.with_timeline(street, timeline => timeline[0])
    return Start { street, town: index.streets.town(street), name: index.names.text(name), since }
  }

  step = @steps[try @opening_steps.get(id)]
  Start { street: step.street, town: step.town, name: batch.name(step.source), since: step.since }
}

fn Draft.number_town(edit self, index: Index, name: Str) -> Town fails Refusal {
  town = Town.of(u32(key_after(index.towns, edit @towns, name))) else fail :full
  if @towns.key_count() > @new_towns.size { @new_towns.push(name) }
  town
}

// Returns a name's key in `known`, or else one that's numbered on from those.
fn key_after(known: Names, edit added: Names, name: Str) -> NameKey {
  known.find(name) else NameKey(u32(known.key_count()) + u32(added.intern_key(name)))
}

// Refuses steps that would give a name two meanings at once, and returns how many addresses are
// new.
fn Index.check_addresses(self, steps: [Step], batch: Batch) -> Size fails Refusal {
  var sorted = steps.list(), new_count = 0
  sorted.sort_by_int(step => step.since)
  sorted.sort_by_int(step => (Int(step.town) << 32) | Int(u32(step.name)))

  for at, step in sorted {
    earlier = sorted.get(at - 1)
    if earlier is some(other) and other.address() == step.address() {
      if step.since < other.until {
        fail clash(step, batch, batch.street(other.source), step.since)
      }
    } else if @meanings.with_history(step.address(), history => history.is_empty()) {
      new_count += 1
    }

    if @rival(step) is some(rival) {
      fail clash(step, batch, @streets.id(rival.street), max(step.since, rival.since))
    }
  }

  new_count
}

// Returns a meaning in the index that would overlap a step's. As the index's own meanings don't
// overlap, only those on either side of the step's start need a look.
fn Index.rival(self, step: Step) -> Meaning? {
  @meanings.with_history(step.address(), history => {
    next = count_started(history, step.since)
    if history.get(next - 1) is some(before) and step.since < before.until { return some(before) }
    if history.get(next) is some(after) and after.since < step.until { some(after) } else { none }
  })
}

fn clash(step: Step, batch: Batch, other: StreetId, day: Day) -> Refusal {
  :name_taken(Clash { street: batch.street(step.source), other, on: date_of(day) })
}

fn Step.address(self) -> Address { Address { town: @town, name: @name } }

fn Step.meaning(self) -> Meaning { Meaning { street: @street, since: @since, until: @until } }

fn is_blank(name: Str) -> Bool { unicode.trim(name).is_empty() }

fn is_spelled(name: Str, other: Str) -> Bool { unicode.trim(name) == unicode.trim(other) }
