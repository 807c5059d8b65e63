// Refuses a batch whose steps would give two streets the same name in one town on some day.

part of streetnames

// Refuses steps that would give a name two meanings at once, and returns how many addresses are
// new.
fn Index.check_addresses(self, steps: [Step]) -> Size fails Refusal {
  proved require is_linked(steps)
  claim succeeds == @shares_no_name(steps)

  var (contested, new_count) = @contested_steps(steps)
  contested.sort_by(step => step.address_and_day())
  prove is_by_address(contested) and is_distinct(contested)
  for at, step in contested {
    invariant every done in 0..at { @takes_no_name(contested[done], steps) }
    invariant every done in 0..at {
      every before in 0..done {
        contested[before].address() != contested[done].address()
          or contested[before].until <= contested[done].since
      }
    }

    earlier = contested.get(at - 1)
    if earlier is some(other) and other.address() == step.address() and step.since < other.until {
      fail clash(step, other.id, step.since)
    }

    if @rival(step, steps) is some(rival) {
      fail clash(step, rival.id, max(step.since, rival.since))
    }
  }

  new_count
}

// Returns, in order, the steps whose address is in the index or in another step, since only those
// can clash. It also returns how many addresses are new.
fn Index.contested_steps(self, steps: [Step]) -> (List<Step>, Size) {
  proved require is_distinct(steps)
  claim is_distinct(result.0) and every step in result.0 { steps.has(step) }
  claim every step in steps { result.0.has(step) or @meanings.find(step.address()) is none }
  claim every step in steps {
    result.0.has(step)
      or every other in steps { other == step or other.address() != step.address() }
  }

  var seen = Table<1>.with_room(steps.size, [u64(steps.size)]), new_count: Size = 0
  var is_contested = List.filled(steps.size, false)
  for at, step in steps {
    invariant every done in 0..at {
      is_contested[done] or @meanings.find(steps[done].address()) is none
    }

    invariant every done in 0..at {
      every other in 0..at {
        is_contested[done] or other == done or steps[other].address() != steps[done].address()
      }
    }

    invariant every row: [u64; 1] {
      if seen.copies(row) > 0 { row[0] < at }
    }

    invariant every done in 0..at {
      any first in 0..at {
        steps[first].address() == steps[done].address()
          and seen.files(hash_address(steps[done].address()), [u64(first)])
      }
    }

    if steps.get(at + lead) is some(later) { @meanings.prefetch_absent(later.address()) }
    address = step.address()
    hash = hash_address(address)
    if seen.find(hash, row => steps[u32(row[0])].address() == address) is some(first) {
      is_contested[u32(first.row[0])] = true
      is_contested[at] = true
      continue
    }

    seen.add(hash, [u64(at)])
    if @meanings.find(address) is none { new_count += 1 } else { is_contested[at] = true }
  }

  var contested = List<Step>()
  contested.reserve(is_contested.count(is_so => is_so))
  for at, step in steps {
    invariant is_distinct(contested) and every kept in contested { steps[..at].has(kept) }
    invariant every done in 0..at {
      if is_contested[done] { contested.has(steps[done]) }
    }

    if is_contested[at] { contested.push(step) }
  }

  (contested, new_count)
}

// One of the index's meanings, with its street's id.
data Held { id: StreetId, since: Day, until: Day }

// Returns a meaning in the index that would overlap a step's. As the index's own meanings don't
// overlap, only those on either side of the step's start need a look, and then the next for as long
// as the steps take them away.
fn Index.rival(self, step: Step, steps: [Step]) -> Held? {
  proved require is_linked(steps) and step.since < step.until
  claim (result is none) == @takes_no_name(step, steps)

  (before, after) = @held_around(step.address(), step.since)
  if before is some(held) and step.since < @end_after(steps, held) { return held }

  var next = after
  while next is some(held) and held.since < step.until {
    invariant if next is some(later) {
      @holds(step.address(), later) and step.since < later.since < later.until
    }

    invariant every other: Held {
      if @holds(step.address(), other) and step.since < other.since {
        @is_given_up_by(other, other.since, steps)
          or (next is some(later) and (other == later or later.since < other.since))
      }
    }

    decreases forever - (next?.since else forever)

    if held.since < @end_after(steps, held) { return held }
    next = @held_around(step.address(), held.since).1
  }

  none
}

// Returns the last of an address's meanings that had started by a day, and the one after it.
fn Index.held_around(self, address: Address, day: Day) -> (Held?, Held?) {
  claim if result.0 is some(before) { @holds(address, before) and before.since <= day }
  claim if result.1 is some(after) { @holds(address, after) and day < after.since < after.until }
  claim every held: Held {
    if @holds(address, held) {
      if held.since <= day {
        result.0 is some(before) and (held == before or held.until <= before.since)
      } else {
        result.1 is some(after) and (held == after or after.since < held.since)
      }
    }
  }

  contents = @meanings.find(address) else return (none, none)
  only = match contents {
    :current(Current { id, since, .. }) => Held { id, since, until: forever }
    :one(meaning) => @held(meaning)
    :several(run) => {
      history = @meanings.history(run)
      next = count_started(history, day)
      return (
        history.get(next - 1).map(meaning => @held(meaning)),
        history.get(next).map(meaning => @held(meaning)),
      )
    }
  }

  if only.since <= day { (only, none) } else { (none, only) }
}

fn Index.held(self, meaning: Meaning) -> Held {
  Held { id: @streets.timeline(meaning.timeline).id, since: meaning.since, until: meaning.until }
}

// Returns when one of the index's meanings will end, once the steps are written. A batch that frees
// a name can thus give it away too, which is how two streets swap. A meaning that the batch takes
// away altogether, as a late record or a cancellation can, ends on the day that it starts.
fn Index.end_after(self, steps: [Step], held: Held) -> Day {
  proved require is_linked(steps)
  claim every day: Day {
    (result <= day) == (held.until <= day or @is_given_up_by(held, day, steps))
  }

  street = @number_of(held.id)
  start = street_and_day(street, held.since)
  next = steps.get(steps.partition_point(step => step.start() < start))
  if next is some(step) and step.street == street {
    min(step.since, held.until)
  } else {
    held.until
  }
}

fn clash(step: Step, other: StreetId, day: Day) -> Refusal {
  :name_taken(Clash { street: step.id, other, on: date_of(day) })
}

fn Step.address_and_day(self) -> (u64, u64, Day) { (u64(@town), u64(@name.key), @since) }
