// A street's names and its towns are recorded apart, and its address changes whenever either does.
// This works out the addresses that a batch's records give, with the index's filling in the rest.

part of streetnames

// Returns steps that cover the days of the linked namings and moves, each with one name and town.
// Only the claims use the batch.
fn Index.combine(self, namings: [Step], moves: [TownSpan], batch: Batch) -> List<Step> {
  proved require is_linked(namings) and every step in namings { @passes_no_naming(step) }
  proved require @are_linked_towns(moves, batch)
  proved require opens_new_streets(namings, batch, @streets)
  proved require are_from(namings, batch, @streets, @names)
  claim is_linked(result) and every step in result { @agrees_with(step) }
  claim opens_new_streets(result, batch, @streets) and are_from(result, batch, @streets, @names)

  // No day of a record is lost, and on each of them the street has that record's name or town.
  claim every naming in namings { carries_name(result, naming, naming.until) }
  claim every move in moves { carries_town(result, move, move.until) }

  var steps = List<Step>(), next_naming: Size = 0, next_move: Size = 0
  steps.reserve(namings.size + moves.size)
  while next_naming < namings.size or next_move < moves.size {
    // The steps so far are already as the claims say.
    invariant is_linked(steps) and every step in steps { @agrees_with(step) }
    invariant opens_new_streets(steps, batch, @streets) and are_from(steps, batch, @streets, @names)
    invariant outlasts(namings.get(next_naming)?.days(), steps.last())
      and outlasts(moves.get(next_move)?.days(), steps.last())

    // A naming that has begun gives no second step that's named.
    invariant every done in steps {
      every later in next_naming..namings.size {
        not batch.opens_twice(done, namings[later].rest_after(steps.last()))
      }
    }

    invariant every naming in namings[..next_naming] { carries_name(steps, naming, naming.until) }
    invariant every move in moves[..next_move] { carries_town(steps, move, move.until) }
    invariant if namings.get(next_naming) is some(next) {
      carries_name(steps, next, next.rest_after(steps.last()).since)
    }

    invariant if moves.get(next_move) is some(next) {
      carries_town(steps, next, next.rest_after(steps.last()).since)
    }

    decreases (1 << 54) - (steps.last()?.end() else 0)

    naming = namings.get(next_naming).map(whole => whole.rest_after(steps.last()))
    move = moves.get(next_move).map(whole => whole.rest_after(steps.last()))
    step = @first_step(naming, move)
    steps.push(step)
    if naming is some(rest) and (rest.street, rest.until) == (step.street, step.until) {
      next_naming += 1
    }

    if move is some(rest) and (rest.street, rest.until) == (step.street, step.until) {
      next_move += 1
    }
  }

  steps
}

// Starts with whichever of the two comes first, and lasts until the name or the town changes.
inline fn Index.first_step(self, naming: Step?, move: TownSpan?) -> Step {
  proved require if naming is some(named) { named.since < named.until and @passes_no_naming(named) }
  proved require if move is some(moved) { moved.since < moved.until and @passes_no_move(moved) }

  claim result.since < result.until and @agrees_with(result)
  claim result.leads(naming?.days()) and result.leads(move?.days())
  claim if move is some(moved) and (moved.street, moved.since) == (result.street, result.since) {
    result.town == moved.town
  }

  claim (naming is some(named)
      and result.begins(named)
      and (result.name, result.is_named, result.is_interned)
        == (named.name, named.is_named, named.is_interned))
    or (move is some(moved)
      and (result.source, result.street, result.since) == (moved.source, moved.street, moved.since)
      and not result.cancels
      and not result.is_named
      and @names.has_key(result.name)
      and not (naming is some(other)
        and other.street == result.street
        and other.since == result.since))

  match (naming, move) {
    (some(named), some(moved)) => {
      if named.start() < moved.start() {
        return @in_known_town(named).ended_by(moved.street, moved.since)
      }

      if moved.start() < named.start() {
        return @with_known_name(moved).ended_by(named.street, named.since)
      }

      until = min(named.until, moved.until)
      Step { ..named, town: moved.town, town_source: moved.town_source, until }
    }
    (some(named), none) => @in_known_town(named)
    (none, some(moved)) => @with_known_name(moved)
    (none, none) => panic("a step starts with a naming or a move")
  }
}

// Gives a naming the town that the index has for its first day, until the street's next move.
inline fn Index.in_known_town(self, named: Step) -> Step {
  if u32(named.street) >= @streets.count() { return named }
  (town, next) = @streets.towns_around(@timeline_of(named.street), named.since)
  Step {
    ..named,
    town: @towns.key(town.spelling),
    until: min(named.until, next?.since else forever),
  }
}

// Gives a move the name that the index has for its first day, until the street's next renaming. The
// batch's own namings cover all of a new street's days, so the index has this street.
inline fn Index.with_known_name(self, moved: TownSpan) -> Step {
  (current, next) = @streets.names_around(@timeline_of(moved.street), moved.since)
  naming = current else panic("a street opens before it moves")
  until = min(moved.until, next?.since else forever)
  Step {
    source: moved.source,
    street: moved.street,
    town: moved.town,
    name: @names.key(naming.spelling),
    since: moved.since,
    until,
    is_named: false,
    is_interned: true,
    town_source: moved.town_source,
  }
}

// Returns the days that are left after another step. If it has begun, the rest only continues it.
inline fn Step.rest_after(self, done: Step?) -> Step {
  if done is some(last) and last.street == @street and @since < last.until {
    return Step { ..self, since: last.until, is_named: false, town_source: none, cancels: false }
  }

  self
}

inline fn TownSpan.rest_after(self, done: Step?) -> TownSpan {
  if done is some(last) and last.street == @street and @since < last.until {
    return TownSpan { ..self, since: last.until, town_source: none }
  }

  self
}

// Ends a step by the day of the next record, if that's of the same street.
inline fn Step.ended_by(self, street: StreetNumber, day: Day) -> Step {
  if street == @street { Step { ..self, until: min(@until, day) } } else { self }
}
