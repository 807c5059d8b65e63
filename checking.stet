// Checks a batch against an index that it can only read, and works out what to write. That
// takes four stages, each in its own file:
//
// 1. drafting.stet reads each record, as a new street, a NameRecord or a MoveRecord.
// 2. linking.stet finds how long each lasts, as a NameSpan or a TownSpan.
// 3. combining.stet cuts those into Steps, which each have one address.
// 4. clashes.stet refuses steps that would give two streets one address.

part of streetnames

// Positions are u32s, and a pool of runs can take four places for each opening, renaming or move.
const max_records = 1 << 30
const max_towns = 1 << 20

// The steps use this key for the town, which it gets if the new towns are added in their order.
data NewTown { name: Text, key: NameKey }

// The steps are in date order, so that writing them seldom has to shift a history's later meanings.
data Plan {
  steps: List<Step>,
  new_towns: List<NewTown>,
  new_name_count: Size,
  new_street_count: Size,
  new_address_count: Size,
  skipped: List<Cancellation>,
}

// Only tests pass another limit, since they can't reach the real one.
fn Index.check(self, batch: Batch, limit: Size = max_records) -> Plan fails Refusal {
  claim if succeeds {
    opens_new_streets(result.steps, @streets) and are_from(result.steps, batch, @streets, @names)
  }

  claim if succeeds { @gives_one_address_a_day(result.steps) }
  claim if succeeds { @shares_no_name(result.steps) }
  claim if succeeds { result.skipped == @skipped_among(batch.cancellations) }
  claim every renaming in batch.renamings {
    if batch.cancels_own_renaming(renaming) { fails :renamed_and_cancelled(_, _) or fails :full }
  }

  if batch.size() > limit - @streets.record_count { fail :full }
  batch.check_own_renamings()

  Draft { openings, name_records, moves, skipped, names, new_towns, .. } = @draft(batch)
  new_street_count = openings.size
  var steps = @steps_of(openings, name_records, moves, batch)
  new_address_count = @check_addresses(steps)
  spec by_street = steps
  steps.sort_by_int(step => step.since)
  proof order_is_ignored(self, by_street, steps)
  Plan {
    steps,
    new_towns,
    new_name_count: names.key_count(),
    new_street_count,
    new_address_count,
    skipped,
  }
}

// Returns the steps that a draft's records give, in order of street and date.
fn Index.steps_of(
  self,
  take openings: List<Step>,
  take name_records: List<NameRecord>,
  take moves: List<MoveRecord>,
  batch: Batch,
) -> List<Step> fails Refusal {
  proved require @are_openings(openings, batch)
  proved require every record in name_records { @is_name_record(record, batch) }
  proved require every move in moves { @is_move_record(move, batch) }
  claim if succeeds {
    is_linked(result) and every step in result { @agrees_with(step) }
  }

  claim if succeeds {
    opens_new_streets(result, @streets) and are_from(result, batch, @streets, @names)
  }

  if name_records.is_empty() and moves.is_empty() { return openings }
  names = @link_names(openings, name_records, batch)
  towns = @link_moves(moves, batch)
  @combine(names, towns, openings, batch)
}

// Refuses a batch that calls off one of its own renamings, since it can't say which came last.
fn Batch.check_own_renamings(self) fails Refusal {
  claim fails == any renaming in @renamings { @cancels_own_renaming(renaming) }
  claim if fails {
    fails :renamed_and_cancelled(street, on) and any renaming in @renamings {
      renaming.street == street and renaming.on == on and @cancels_own_renaming(renaming)
    }
  }

  if @renamings.is_empty() or @cancellations.is_empty() { return }
  called_off =
    Set.of(@cancellations.map(each => (each.street, day_of(each.on), unicode.trim(each.name))))
  for Renaming { street, name, on } in @renamings {
    if called_off.has((street, day_of(on), unicode.trim(name))) {
      fail :renamed_and_cancelled(street, on)
    }
  }
}
