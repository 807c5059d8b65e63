// How an index changes: a whole batch is checked without touching it (checking.stet), and only then
// written (writing.stet). The spec functions here are the terms of what `apply` promises.

part of streetnames

// Records all of a batch, or refuses it and changes nothing. What the index already has is skipped,
// so it's safe to send a batch twice in a row. Returns the cancellations that called nothing off,
// in the order listed, because their street had no renaming of that date and exact spelling.
pub fn Index.apply(edit self, batch: Batch) -> ignorable List<Cancellation> fails Refusal {
  claim if fails { identical(self, old self) }
  claim if old @streets.record_count + batch.size() > max_records { fails :full }
  claim terminates

  // The past is left alone, and so is every street that the batch doesn't name.
  claim @differs_only_as(batch, old self)

  // Every street keeps its id, and only an opening adds one.
  claim @gains_only_openings(batch, old self)

  // No street loses a move, or a name that no cancellation spells, with its street and date.
  claim @loses_only_cancelled(batch, old self)

  // The caller is told of just those cancellations that name none of the index's renamings.
  claim if succeeds { result == (old self).skipped_among(batch.cancellations) }

  // No batch gets in with both a renaming and its cancellation.
  claim every renaming in batch.renamings {
    if batch.cancels_own_renaming(renaming) { fails :renamed_and_cancelled(_, _) or fails :full }
  }

  // The steps that were checked are all written.
  claim if succeeds {
    any Index.check(batch: checked) returned plan {
      checked == batch and every step in plan.steps { @has_written(step, batch) }
    }
  }

  plan = @check(batch)
  @write_plan(plan, batch)
  plan.skipped
}

// Whether each street that has gained or lost an address on a day has a record that's dated no
// later.
spec fn Index.differs_only_as(self, batch: Batch, earlier: Index) -> Bool {
  every address: Address, day: Day, id: StreetId {
    @meant(address, day, id) == earlier.meant(address, day, id)
      or any (street, since) in batch.records() { street == id and since <= day }
  }
}

spec fn Index.gains_only_openings(self, batch: Batch, earlier: Index) -> Bool {
  @streets.keeps_ids(earlier.streets) and every id: StreetId {
    if @streets.has_id(id) {
      earlier.streets.has_id(id) or any opening in batch.openings { opening.street == id }
    }
  }
}

spec fn Index.loses_only_cancelled(self, batch: Batch, earlier: Index) -> Bool {
  every number: TimelineNumber {
    (every naming in earlier.streets.namings_at(number) {
      @streets.namings_at(number).has(naming)
        or batch.cancels_stored_name(earlier.streets.id_at(number), naming, earlier.names)
    }) and every town in earlier.streets.towns_at(number) { @streets.towns_at(number).has(town) }
  }
}

// The cancellations that have nothing in this index to call off.
spec fn Index.skipped_among(self, cancellations: [Cancellation]) -> [Cancellation] {
  cancellations.filter(cancellation => not @has_renaming_spelled_by(cancellation))
}

// Whether the index has a renaming with a cancellation's street, date and exact spelling. A
// street's first name is its opening, and the others are its renamings.
spec fn Index.has_renaming_spelled_by(self, cancellation: Cancellation) -> Bool {
  opaque

  any number: TimelineNumber {
    any at, naming in @streets.namings_at(number) {
      at > 0 and cancellation.is_of(@streets.id_at(number), naming, @names)
    }
  }
}

// Whether one of the batch's cancellations spells a name that an index has for a street.
spec fn Batch.cancels_stored_name(self, id: StreetId, naming: Dated, names: Names) -> Bool {
  opaque

  any cancellation in @cancellations { cancellation.is_of(id, naming, names) }
}

spec fn Cancellation.is_of(self, id: StreetId, naming: Dated, names: Names) -> Bool {
  @street == id
    and day_of(@on) == naming.since
    and unicode.trim(@name).bytes == names.text_of(naming.spelling)
}

// Whether one of the batch's cancellations spells a renaming that's in the batch too.
spec fn Batch.cancels_own_renaming(self, renaming: Renaming) -> Bool {
  any cancellation in @cancellations {
    cancellation.street == renaming.street
      and cancellation.on == renaming.on
      and unicode.trim(cancellation.name) == unicode.trim(renaming.name)
  }
}

// Each record's street and first day, by its source.
spec fn Batch.records(self) -> [(StreetId, Day)] {
  @openings.map(
    opening => (opening.street, if opening.on is some(date) { day_of(date) } else { earliest })
  )
    + @renamings.map(renaming => (renaming.street, day_of(renaming.on)))
    + @moves.map(move => (move.street, day_of(move.on)))
    + @cancellations.map(cancellation => (cancellation.street, day_of(cancellation.on)))
}
