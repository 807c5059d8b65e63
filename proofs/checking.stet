// What the check of a batch knows about its steps.

part of streetnames

spec fn Batch.opened_by(self, step: Step) -> StreetId? {
  if step.is_named { @openings.get(step.source)?.street } else { none }
}

spec fn Batch.opens_twice(self, step: Step, other: Step) -> Bool {
  @opened_by(step) is some(id) and @opened_by(other) == id
}

// Whether the batch cancels whatever name an index gives a street on a day.
spec fn Batch.cancels_any_name_on(
  self,
  id: StreetId,
  day: Day,
  streets: Streets,
  names: Names,
) -> Bool {
  opaque

  every number: TimelineNumber {
    every naming in streets.namings_at(number) {
      if streets.id_at(number) == id and naming.since == day {
        @cancels_stored_name(id, naming, names)
      }
    }
  }
}

// A street has one timeline, and that has one name a day.
proof fn spelled_renaming_is_called_off(index: Index, batch: Batch, cancellation: Cancellation) {
  require batch.cancellations.has(cancellation), index.has_renaming_spelled_by(cancellation)
  claim index.streets.has_id(cancellation.street)
  claim batch.cancels_any_name_on(
    cancellation.street,
    day_of(cancellation.on),
    index.streets,
    index.names,
  )

  id_finds_its_timeline(index.streets, cancellation.street)
}

spec fn Batch.cancellations_before(self, source: Int) -> [Cancellation] {
  @cancellations[..(source - @first_cancellation_source()).clamp(0, @cancellations.size)]
}

// Whether each street that the steps open is new, and is opened once.
spec fn opens_new_streets(steps: [Step], batch: Batch, streets: Streets) -> Bool {
  (every step in steps {
    if batch.opened_by(step) is some(id) { not streets.has_id(id) }
  })
    and every at, step in steps {
      every earlier in 0..at { not batch.opens_twice(steps[earlier], step) }
    }
}

// Whether each step starts on its record's day, or later if it only continues a name, is of its
// record's street unless it's of a new one, has a real key if it says that it's interned, and only
// calls off a renaming that the batch does.
spec fn are_from(steps: [Step], batch: Batch, streets: Streets, names: Names) -> Bool {
  every step in steps {
    batch.records().get(step.source) is some((id, since))
      and (if step.is_named { step.since == since } else { step.since >= since })
      and (u32(step.street) >= streets.count() or streets.is_numbered(step.street, id))
      and (if step.is_interned { names.has_key(step.name) })
      and if step.cancels {
        streets.is_numbered(step.street, id)
          and batch.cancels_any_name_on(id, step.since, streets, names)
      }
  }
}

// Whether the batch has a record of this street that's dated no later than a day.
spec fn Batch.is_source(self, source: u32, street: StreetNumber, day: Day, index: Index) -> Bool {
  @records().get(source) is some((id, since))
    and since <= day
    and (u32(street) >= index.streets.count() or index.streets.is_numbered(street, id))
}

spec fn MoveRecord.is_from(self, batch: Batch, index: Index) -> Bool {
  @since < forever and batch.is_source(@source, @street, @since, index)
}

spec fn moves_are_sorted(moves: [MoveRecord]) -> Bool {
  every at, move in moves {
    every earlier in 0..at { moves[earlier].start() <= move.start() }
  }
}

// Some of one street's days.
spec data Days { street: StreetNumber, since: Day, until: Day }

spec fn Step.days(self) -> Days { Days { street: @street, since: @since, until: @until } }

spec fn TownSpan.days(self) -> Days { Days { street: @street, since: @since, until: @until } }

spec fn Days.precedes(self, later: Days) -> Bool {
  u32(@street) < u32(later.street) or (@street == later.street and @until <= later.since)
}

spec fn Index.are_linked_towns(self, spans: [TownSpan], batch: Batch) -> Bool {
  every at, span in spans {
    span.since < span.until
      and batch.is_source(span.source, span.street, span.since, self)
      and @passes_no_move(span)
      and every earlier in 0..at { spans[earlier].days().precedes(span.days()) }
  }
}

// Whether each step is a cancellation that's still to be named.
spec fn are_cancellations(steps: [Step], batch: Batch) -> Bool {
  every step in steps {
    step.cancels and step.is_named and step.since < forever and step.source >= batch.openings.size
  }
}

spec fn Draft.is_sound(self, index: Index, batch: Batch) -> Bool {
  opens_new_streets(@steps, batch, index.streets)
    and are_from(@steps, batch, index.streets, index.names)
    and are_from(@cancellations, batch, index.streets, index.names)
    and are_cancellations(@cancellations, batch)
    and (every move in @moves { move.is_from(batch, index) })
    and every at, step in @steps {
      step.is_named
        and step.since < step.until
        and step.source < batch.size()
        and if batch.opened_by(step) is some(id) {
          @opening_steps.files(hash_number(id), [u64(at)])
            and u32(step.street) == index.streets.count() + at
        }
    }
}

spec fn is_before(step: Step, other: Step) -> Bool {
  u32(step.street) < u32(other.street) or (step.street == other.street and step.since < other.since)
}

spec fn is_by_street(steps: [Step]) -> Bool {
  every at, step in steps {
    every earlier in 0..at { not is_before(step, steps[earlier]) }
  }
}

// Whether the steps are in order of street, and each ends by the time that its street's next
// starts.
spec fn is_linked(steps: [Step]) -> Bool {
  every at, step in steps {
    step.since < step.until and every earlier in 0..at {
      u32(steps[earlier].street) < u32(step.street)
        or (steps[earlier].street == step.street and steps[earlier].until <= step.since)
    }
  }
}

// Whether a step's days include none on which the index gives its street a name, except for
// one that the step calls off.
spec fn Index.passes_no_naming(self, step: Step) -> Bool {
  opaque

  u32(step.street) >= @streets.count()
    or every naming in @streets.namings_in(@timeline_of(step.street)) {
      naming.since < step.since
        or step.until <= naming.since
        or (naming.since == step.since and step.cancels)
    }
}

// Whether they include none on which the index gives it a town.
spec fn Index.passes_no_move(self, step: TownSpan) -> Bool {
  opaque

  u32(step.street) >= @streets.count()
    or every town in @streets.towns_in(@timeline_of(step.street)) {
      town.since < step.since or step.until <= town.since
    }
}

// Whether the index gives a step's street no name or town on its days, except that the step may
// start with one of the index's and carry it on, or call that name off.
spec fn Index.agrees_with(self, step: Step) -> Bool {
  opaque

  u32(step.street) >= @streets.count()
    or ((every naming in @streets.namings_in(@timeline_of(step.street)) {
      naming.since < step.since
        or step.until <= naming.since
        or (naming.since == step.since
          and (step.cancels or (not step.is_named and @names.key(naming.spelling) == step.name)))
    })
      and every town in @streets.towns_in(@timeline_of(step.street)) {
        town.since < step.since
          or step.until <= town.since
          or (town.since == step.since and @towns.key(town.spelling) == step.town)
      })
}

// Whether each step lasts at least a day, and on those days has the only name and town that its
// street is given.
spec fn Index.gives_one_address_a_day(self, steps: [Step]) -> Bool {
  every at, step in steps {
    step.since < step.until and @agrees_with(step) and every earlier in 0..at {
      steps[earlier].street != step.street
        or not step.overlaps(steps[earlier].since, steps[earlier].until)
    }
  }
}

spec fn Step.overlaps(self, since: Day, until: Day) -> Bool { @since < until and since < @until }

// Whether no two steps give one address at once, and none takes it from a street that still has it.
spec fn Index.shares_no_name(self, steps: [Step]) -> Bool {
  every step in steps {
    @takes_no_name(step, steps) and every other in steps {
      other == step
        or other.address() != step.address()
        or not step.overlaps(other.since, other.until)
    }
  }
}

spec fn Index.takes_no_name(self, step: Step, steps: [Step]) -> Bool {
  every held: Held {
    if @holds(step.address(), held) and step.overlaps(held.since, held.until) {
      @is_given_up_by(held, max(step.since, held.since), steps)
    }
  }
}

// Whether a step gives a meaning's street an address from a day between that meaning's start and
// `day`.
spec fn Index.is_given_up_by(self, held: Held, day: Day, steps: [Step]) -> Bool {
  opaque

  any step in steps {
    @streets.is_numbered(step.street, held.id) and held.since <= step.since <= day
  }
}

// Whether this is one of an address's meanings.
spec fn Index.holds(self, address: Address, held: Held) -> Bool {
  opaque

  if @meanings.current_at(address) is some(Current { id, since, .. }) {
    return held == Held { id, since, until: forever }
  }

  any meaning in @meanings.history_at(address) {
    held
      == Held { id: @streets.id_at(meaning.timeline), since: meaning.since, until: meaning.until }
  }
}

spec fn is_distinct(steps: [Step]) -> Bool {
  every at, step in steps {
    every earlier in 0..at { steps[earlier] != step }
  }
}

spec fn is_by_address(steps: [Step]) -> Bool {
  every at, step in steps {
    every earlier in 0..at { steps[earlier].address_and_day() <= step.address_and_day() }
  }
}

spec fn has_same_steps(steps: [Step], others: [Step]) -> Bool {
  (every step in steps { others.has(step) }) and every step in others { steps.has(step) }
}

proof fn order_is_ignored(index: Index, steps: [Step], others: [Step]) {
  require has_same_steps(steps, others), index.shares_no_name(steps)
  claim index.shares_no_name(others)

  prove every held: Held, day: Day {
    if index.is_given_up_by(held, day, steps) { index.is_given_up_by(held, day, others) }
  }
}

spec fn Step.end(self) -> Int { u32(@street) * (forever + 1) + @until }

// Whether a step that's still to be combined has days left after the last that was made.
spec fn outlasts(next: Days?, last: Step?) -> Bool {
  if next is some(step) and last is some(done) {
    u32(done.street) < u32(step.street) or (done.street == step.street and done.until < step.until)
  }
}

// Whether a step is the first days of another, or ends before it.
spec fn Step.leads(self, next: Days?) -> Bool {
  if next is some(step) {
    u32(@street) < u32(step.street)
      or (@street == step.street
        and (@until <= step.since or (@since == step.since and @until <= step.until)))
  }
}

spec fn Step.begins(self, whole: Step) -> Bool {
  (@source, @street, @since, @cancels) == (whole.source, whole.street, whole.since, whole.cancels)
    and @until <= whole.until
}

// Whether a step gives a naming's street that name on each of its days before `until`.
spec fn carries_name(steps: [Step], naming: Step, until: Day) -> Bool {
  every day in naming.since..until {
    any step in steps {
      step.street == naming.street and step.name == naming.name and step.since <= day < step.until
    }
  }
}

// The same for a move and its town.
spec fn carries_town(steps: [Step], move: TownSpan, until: Day) -> Bool {
  every day in move.since..until {
    any step in steps {
      step.street == move.street and step.town == move.town and step.since <= day < step.until
    }
  }
}
