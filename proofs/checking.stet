// What the check of a batch knows about its steps.

part of streetnames

// Whether the batch cancels whatever name an index gives a street on a day.
spec fn Batch.cancels_any_name_on(
  self,
  id: StreetId,
  day: Day,
  streets: Streets,
  names: Names,
) -> Bool {
  opaque

  every number: TimelineNumber {
    every naming in streets.namings_at(number) {
      if streets.id_at(number) == id and naming.since == day {
        @cancels_stored_name(id, naming, names)
      }
    }
  }
}

// A street has one timeline, and that has one name a day.
proof fn spelled_renaming_is_called_off(index: Index, batch: Batch, cancellation: Cancellation) {
  require batch.cancellations.has(cancellation), index.has_renaming_spelled_by(cancellation)
  claim index.streets.has_id(cancellation.street)
  claim batch.cancels_any_name_on(
    cancellation.street,
    day_of(cancellation.on),
    index.streets,
    index.names,
  )

  id_finds_its_timeline(index.streets, cancellation.street)
}

spec fn Batch.cancellations_before(self, source: Int) -> [Cancellation] {
  @cancellations[..(source - @first_cancellation_source()).clamp(0, @cancellations.size)]
}

spec fn Batch.has_record_on(self, id: StreetId, day: Day) -> Bool {
  opaque

  any (street, since) in @records() { street == id and since == day }
}

spec fn Batch.has_record_by(self, id: StreetId, day: Day) -> Bool {
  opaque

  any (street, since) in @records() { street == id and since <= day }
}

spec fn Batch.opens(self, id: StreetId) -> Bool {
  opaque

  any opening in @openings { opening.street == id }
}

// Whether a street is new, or else is the index's street with this id.
spec fn is_new_or_numbered(street: StreetNumber, id: StreetId, streets: Streets) -> Bool {
  u32(street) >= streets.count() or streets.is_numbered(street, id)
}

// Whether a name is spelled by a record of this street that's dated no later, or else has a real
// key.
spec fn GivenName.is_from(self, id: StreetId, day: Day, batch: Batch, names: Names) -> Bool {
  source = @source else return names.has_key(@key)
  batch.records().get(source) is some((street, since)) and street == id and since <= day
}

// Whether a span starts on the day of its street's record, or later if it only continues a name,
// and only opens a street or calls off a renaming if the batch does.
spec fn NameSpan.is_from(self, batch: Batch, streets: Streets, names: Names) -> Bool {
  batch.has_record_by(@id, @since)
    and is_new_or_numbered(@street, @id, streets)
    and @name.is_from(@id, @since, batch, names)
    and (if @change.adds_name { batch.has_record_on(@id, @since) })
    and (if @change == :opening { batch.opens(@id) })
    and if @change.calls_off {
      streets.is_numbered(@street, @id) and batch.cancels_any_name_on(@id, @since, streets, names)
    }
}

spec fn are_from(steps: [Step], batch: Batch, streets: Streets, names: Names) -> Bool {
  every step in steps { step.name_span().is_from(batch, streets, names) }
}

spec fn Step.opened(self) -> StreetId? {
  if @change == :opening { @id } else { none }
}

// Whether each street that the steps open is new, and is opened once.
spec fn opens_new_streets(steps: [Step], streets: Streets) -> Bool {
  every at, step in steps {
    if step.opened() is some(id) {
      not streets.has_id(id) and every earlier in 0..at { steps[earlier].opened() != id }
    }
  }
}

// Whether the steps each open a street for good, and number them on from the index's last.
spec fn Index.are_openings(self, steps: [Step], batch: Batch) -> Bool {
  opens_new_streets(steps, @streets)
    and are_from(steps, batch, @streets, @names)
    and every at, step in steps {
      step.change == :opening
        and step.since < step.until
        and u32(step.street) == @streets.count() + at
    }
}

// Whether a span that opens a street is of the opening that has that street's number.
spec fn Index.opens_as_drafted(self, span: NameSpan, openings: [Step]) -> Bool {
  if span.change == :opening {
    openings.get(u32(span.street) - @streets.count()) is some(opening)
      and opening.id == span.id
      and opening.since == span.since
  }
}

spec fn Index.is_name_record(self, record: NameRecord, batch: Batch) -> Bool {
  NameRecord { id, street, since, kind } = record
  since < forever
    and batch.has_record_on(id, since)
    and is_new_or_numbered(street, id, @streets)
    and match kind {
      :renaming(name) => name.is_from(id, since, batch, @names)
      :cancellation =>
        @streets.is_numbered(street, id) and batch.cancels_any_name_on(id, since, @streets, @names)
    }
}

spec fn Index.is_move_record(self, move: MoveRecord, batch: Batch) -> Bool {
  move.since < forever
    and batch.has_record_by(move.id, move.since)
    and is_new_or_numbered(move.street, move.id, @streets)
}

spec fn Draft.is_sound(self, index: Index, batch: Batch) -> Bool {
  index.are_openings(@openings, batch)
    and (every at, opening in @openings {
      @opening_by_id.files(hash_number(opening.id), [u64(at)])
    })
    and (every record in @name_records { index.is_name_record(record, batch) })
    and every move in @moves { index.is_move_record(move, batch) }
}

// Some of one street's days.
spec data Days { street: StreetNumber, since: Day, until: Day }

spec fn NameSpan.days(self) -> Days { Days { street: @street, since: @since, until: @until } }

spec fn TownSpan.days(self) -> Days { Days { street: @street, since: @since, until: @until } }

spec fn Days.precedes(self, later: Days) -> Bool {
  u32(@street) < u32(later.street) or (@street == later.street and @until <= later.since)
}

// Whether the spans are the batch's, are in order, and overlap neither each other nor a name of the
// index's.
spec fn Index.are_name_spans(self, spans: [NameSpan], batch: Batch) -> Bool {
  every at, span in spans {
    span.since < span.until
      and span.is_from(batch, @streets, @names)
      and @passes_no_naming(span)
      and every earlier in 0..at { spans[earlier].days().precedes(span.days()) }
  }
}

// The same for towns.
spec fn Index.are_town_spans(self, spans: [TownSpan], batch: Batch) -> Bool {
  every at, span in spans {
    span.since < span.until
      and batch.has_record_by(span.id, span.since)
      and is_new_or_numbered(span.street, span.id, @streets)
      and @passes_no_move(span)
      and every earlier in 0..at { spans[earlier].days().precedes(span.days()) }
  }
}

// Whether the steps are in order of street, and each ends by the time that its street's next
// starts.
spec fn is_linked(steps: [Step]) -> Bool {
  every at, step in steps {
    step.since < step.until and every earlier in 0..at {
      u32(steps[earlier].street) < u32(step.street)
        or (steps[earlier].street == step.street and steps[earlier].until <= step.since)
    }
  }
}

// Whether a span's days include none on which the index gives its street a name, except for
// one that the span calls off.
spec fn Index.passes_no_naming(self, span: NameSpan) -> Bool {
  opaque

  u32(span.street) >= @streets.count()
    or every naming in @streets.namings_in(@timeline_of(span.street)) {
      naming.since < span.since
        or span.until <= naming.since
        or (naming.since == span.since and span.change.calls_off)
    }
}

// Whether they include none on which the index gives it a town.
spec fn Index.passes_no_move(self, span: TownSpan) -> Bool {
  opaque

  u32(span.street) >= @streets.count()
    or every town in @streets.towns_in(@timeline_of(span.street)) {
      town.since < span.since or span.until <= town.since
    }
}

// Whether the index gives a step's street no name or town on its days, except that the step may
// start with one of the index's and carry it on, or call that name off.
spec fn Index.agrees_with(self, step: Step) -> Bool {
  opaque

  u32(step.street) >= @streets.count()
    or ((every naming in @streets.namings_in(@timeline_of(step.street)) {
      naming.since < step.since
        or step.until <= naming.since
        or (naming.since == step.since
          and (step.change.calls_off
            or (not step.change.adds_name and @names.key(naming.spelling) == step.name.key)))
    })
      and every town in @streets.towns_in(@timeline_of(step.street)) {
        town.since < step.since
          or step.until <= town.since
          or (town.since == step.since and @towns.key(town.spelling) == step.town)
      })
}

// Whether each step lasts at least a day, and on those days has the only name and town that its
// street is given.
spec fn Index.gives_one_address_a_day(self, steps: [Step]) -> Bool {
  every at, step in steps {
    step.since < step.until and @agrees_with(step) and every earlier in 0..at {
      steps[earlier].street != step.street
        or not step.overlaps(steps[earlier].since, steps[earlier].until)
    }
  }
}

spec fn Step.overlaps(self, since: Day, until: Day) -> Bool { @since < until and since < @until }

// Whether no two steps give one address at once, and none takes it from a street that still has it.
spec fn Index.shares_no_name(self, steps: [Step]) -> Bool {
  every step in steps {
    @takes_no_name(step, steps) and every other in steps {
      other == step
        or other.address() != step.address()
        or not step.overlaps(other.since, other.until)
    }
  }
}

spec fn Index.takes_no_name(self, step: Step, steps: [Step]) -> Bool {
  every held: Held {
    if @holds(step.address(), held) and step.overlaps(held.since, held.until) {
      @is_given_up_by(held, max(step.since, held.since), steps)
    }
  }
}

// Whether a step gives a meaning's street an address from a day between that meaning's start and
// `day`.
spec fn Index.is_given_up_by(self, held: Held, day: Day, steps: [Step]) -> Bool {
  opaque

  any step in steps {
    @streets.is_numbered(step.street, held.id) and held.since <= step.since <= day
  }
}

// Whether this is one of an address's meanings.
spec fn Index.holds(self, address: Address, held: Held) -> Bool {
  opaque

  if @meanings.current_at(address) is some(Current { id, since, .. }) {
    return held == Held { id, since, until: forever }
  }

  any meaning in @meanings.history_at(address) {
    held
      == Held { id: @streets.id_at(meaning.timeline), since: meaning.since, until: meaning.until }
  }
}

spec fn is_distinct(steps: [Step]) -> Bool {
  every at, step in steps {
    every earlier in 0..at { steps[earlier] != step }
  }
}

spec fn is_by_address(steps: [Step]) -> Bool {
  every at, step in steps {
    every earlier in 0..at { steps[earlier].address_and_day() <= step.address_and_day() }
  }
}

spec fn has_same_steps(steps: [Step], others: [Step]) -> Bool {
  (every step in steps { others.has(step) }) and every step in others { steps.has(step) }
}

proof fn order_is_ignored(index: Index, steps: [Step], others: [Step]) {
  require has_same_steps(steps, others), index.shares_no_name(steps)
  claim index.shares_no_name(others)

  prove every held: Held, day: Day {
    if index.is_given_up_by(held, day, steps) { index.is_given_up_by(held, day, others) }
  }
}

spec fn Step.end(self) -> Int { u32(@street) * (forever + 1) + @until }

// Whether a span that's still to be combined has days left after the last step.
spec fn outlasts(next: Days?, last: Step?) -> Bool {
  if next is some(span) and last is some(done) {
    u32(done.street) < u32(span.street) or (done.street == span.street and done.until < span.until)
  }
}

// Whether a step is the first days of a span, or ends before it.
spec fn Step.leads(self, next: Days?) -> Bool {
  if next is some(span) {
    u32(@street) < u32(span.street)
      or (@street == span.street
        and (@until <= span.since or (@since == span.since and @until <= span.until)))
  }
}

// Whether a step gives a span's street that name on each of its days before `until`.
spec fn carries_name(steps: [Step], span: NameSpan, until: Day) -> Bool {
  every day in span.since..until {
    any step in steps {
      step.street == span.street and step.name == span.name and step.since <= day < step.until
    }
  }
}

// The same for a town.
spec fn carries_town(steps: [Step], span: TownSpan, until: Day) -> Bool {
  every day in span.since..until {
    any step in steps {
      step.street == span.street and step.town == span.town and step.since <= day < step.until
    }
  }
}
