// Checks a batch against an index that it can only read, and works out what to write.

part of streetnames

// Positions are u32s, and a pool of runs can take four places for each opening, renaming or move.
const max_records = 1 << 30
const max_towns = 1 << 20

// The steps use this key for the town, which it gets if the new towns are added in their order.
data NewTown { name: Text, key: NameKey }

// The steps are in date order, so that writing them seldom has to shift a history's later meanings.
data Plan {
  steps: List<Step>,
  new_towns: List<NewTown>,
  new_name_count: Size,
  new_street_count: Size,
  new_address_count: Size,
  skipped: List<Cancellation>,
}

// Only tests pass another limit, since they can't reach the real one.
fn Index.check(self, batch: Batch, limit: Size = max_records) -> Plan fails Refusal {
  claim if succeeds {
    opens_new_streets(result.steps, batch, @streets)
      and are_from(result.steps, batch, @streets, @names)
  }

  claim if succeeds { @gives_one_address_a_day(result.steps) }
  claim if succeeds { @shares_no_name(result.steps) }
  claim if succeeds { result.skipped == @skipped_among(batch.cancellations) }
  claim every renaming in batch.renamings {
    if batch.cancels_own_renaming(renaming) { fails :renamed_and_cancelled(_, _) or fails :full }
  }

  if batch.size() > limit - @streets.record_count { fail :full }
  batch.check_own_renamings()

  var draft = @draft(batch)
  if batch.size() > batch.openings.size {
    draft.steps.sort_by_int(step => step.start())
    draft.moves.sort_by_int(move => move.start())
    @merge_cancellations(edit draft.steps, draft.cancellations, batch)
    @link_names(edit draft.steps, batch)
    @name_cancellations(edit draft.steps, batch)
    towns = @link_moves(draft.moves, batch)
    draft.steps = @combine(draft.steps, towns, batch)
  }

  prove is_linked(draft.steps) and every step in draft.steps { @agrees_with(step) }
  new_address_count = @check_addresses(draft.steps, batch)
  spec by_street = draft.steps
  draft.steps.sort_by_int(step => step.since)
  proof order_is_ignored(self, by_street, draft.steps)
  Draft { steps, names, new_towns, opening_steps, skipped, .. } = take draft
  Plan {
    steps,
    new_towns,
    new_name_count: names.key_count(),
    new_street_count: opening_steps.count,
    new_address_count,
    skipped,
  }
}

// Refuses a batch that calls off one of its own renamings, since it can't say which came last.
fn Batch.check_own_renamings(self) fails Refusal {
  claim fails == any renaming in @renamings { @cancels_own_renaming(renaming) }
  claim if fails {
    fails :renamed_and_cancelled(street, on) and any renaming in @renamings {
      renaming.street == street and renaming.on == on and @cancels_own_renaming(renaming)
    }
  }

  if @renamings.is_empty() or @cancellations.is_empty() { return }
  called_off =
    Set.of(@cancellations.map(each => (each.street, day_of(each.on), unicode.trim(each.name))))
  for Renaming { street, name, on } in @renamings {
    if called_off.has((street, day_of(on), unicode.trim(name))) {
      fail :renamed_and_cancelled(street, on)
    }
  }
}
