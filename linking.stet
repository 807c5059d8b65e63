// Works out how long each of a batch's names and towns lasts, and refuses two on one day.

part of streetnames

// A street is in this town from `since` until its next move, whether that's in the batch or in the
// index. `town_source` is none in what's left of a span once its first days have become a step.
data TownSpan {
  source: u32,
  street: StreetNumber,
  since: Day,
  until: Day,
  town: NameKey,
  town_source: u32?,
}

// Takes sorted namings, and ends each at its street's next, whether that's in the batch or in the
// index. It drops repeats, and refuses two names on one day. The sort was stable, so of two on one
// day, the one that's listed first stays, and the second is never an opening.
fn Index.link_names(self, edit steps: List<Step>, batch: Batch) fails Refusal {
  proved require opens_new_streets(steps, batch, @streets)
    and are_from(steps, batch, @streets, @names)
  proved require is_by_street(steps) and every step in steps { step.since < forever }
  proved require every step in steps { step.is_named }
  claim if succeeds {
    opens_new_streets(steps, batch, @streets) and are_from(steps, batch, @streets, @names)
  }

  claim if succeeds {
    is_linked(steps) and every step in steps { @passes_no_naming(step) }
  }

  var kept = 0
  for at in 0..steps.size {
    invariant 0 <= kept <= at and steps.size == old steps.size and steps[at..] == (old steps)[at..]

    // The steps that have been kept are already as the claims say.
    invariant opens_new_streets(steps[..kept], batch, @streets)
      and are_from(steps, batch, @streets, @names)
    invariant is_linked(steps[..kept]) and every step in steps[..kept] { @passes_no_naming(step) }
    invariant kept == 0
      or every later in at..steps.size { not is_before(steps[later], steps[kept - 1]) }
    invariant every done in 0..kept {
      every later in at..steps.size { not batch.opens_twice(steps[done], steps[later]) }
    }

    step = steps[at]
    follows = kept > 0 and steps[kept - 1].street == step.street
    (current, next) = @stored_names_around(step.street, step.since)
    if follows and steps[kept - 1].since == step.since {
      batch.check_same_name(step, batch.name(steps[kept - 1].source))
      continue
    }

    if current is some(known) and known.since == step.since and not step.cancels {
      batch.check_same_name(step, @names.text(known.spelling))
      continue
    }

    if follows {
      steps[kept - 1].until = min(steps[kept - 1].until, step.since)
    }

    steps[kept] = Step { ..step, until: next?.since else forever }
    kept += 1
  }

  steps.truncate(kept)
}

// Returns the index's naming that's in force on a day, and its next. A new street has neither.
inline fn Index.stored_names_around(self, street: StreetNumber, day: Day) -> (Dated?, Dated?) {
  if u32(street) >= @streets.count() { return (none, none) }
  @streets.names_around(@timeline_of(street), day)
}

// Refuses a renaming unless it repeats the name that its street already gets that day.
fn Batch.check_same_name(self, step: Step, name: Str) fails Refusal {
  renaming = @renaming(step.source)
  if not is_spelled(renaming.name, name) { fail :two_names(renaming.street, renaming.on) }
}

// Adds the cancellations to the sorted namings. If the batch renames the street on that day too,
// that renaming takes the cancellation's place.
fn Index.merge_cancellations(
  self,
  edit namings: List<Step>,
  take cancellations: List<Step>,
  batch: Batch,
) {
  proved require opens_new_streets(namings, batch, @streets)
    and are_from(namings, batch, @streets, @names)
  proved require is_by_street(namings)
    and every step in namings { step.is_named and step.since < forever }
  proved require are_cancellations(cancellations, batch)
    and are_from(cancellations, batch, @streets, @names)
  claim opens_new_streets(namings, batch, @streets) and are_from(namings, batch, @streets, @names)
  claim is_by_street(namings) and every step in namings { step.is_named and step.since < forever }

  if cancellations.is_empty() { return }
  cancellations.sort_by_int(step => step.start())
  cancellations.dedup_by(step => step.start())

  var alone = List<Step>()
  for step in cancellations {
    invariant namings.size == old namings.size and every at, naming in namings {
      naming == Step { ..(old namings)[at], cancels: naming.cancels }
    }

    invariant are_from(namings, batch, @streets, @names)
    invariant are_cancellations(alone, batch) and are_from(alone, batch, @streets, @names)

    at = namings.partition_point(naming => naming.start() < step.start())
    if namings.get(at) is some(renaming) and renaming.start() == step.start() {
      namings[at].cancels = true
    } else {
      alone.push(step)
    }
  }

  namings.append(alone)
  namings.sort_by_int(step => step.start())
}

// Has each cancellation among the linked namings carry on the name of the day before. That's the
// last step's if it lasts until then, and otherwise the index's.
fn Index.name_cancellations(self, edit namings: List<Step>, batch: Batch) {
  proved require is_linked(namings) and every step in namings { @passes_no_naming(step) }
  proved require opens_new_streets(namings, batch, @streets)
    and are_from(namings, batch, @streets, @names)
  claim is_linked(namings) and every step in namings { @passes_no_naming(step) }
  claim opens_new_streets(namings, batch, @streets) and are_from(namings, batch, @streets, @names)

  for at in 0..namings.size {
    if not batch.is_cancellation(namings[at].source) { continue }
    step = Step { ..namings[at], is_named: false }
    if namings.get(at - 1) is some(last)
        and last.street == step.street
        and last.until == step.since {
      namings[at] = Step {
        ..step,
        source: last.source,
        name: last.name,
        is_interned: last.is_interned,
      }
    } else {
      kept = @streets.name_on(@timeline_of(step.street), step.since - 1)
      namings[at] = Step { ..step, name: @names.key(kept), is_interned: true }
    }
  }
}

// Takes sorted moves, drops the repeats, and refuses two towns on one day. Of two that give the
// same town, the one that's listed first stays.
fn Index.link_moves(self, moves: [MoveRecord], batch: Batch) -> List<TownSpan> fails Refusal {
  proved require moves_are_sorted(moves) and every move in moves { move.is_from(batch, self) }
  claim if succeeds { @are_linked_towns(result, batch) }

  var spans = List<TownSpan>()
  spans.reserve(moves.size)
  for at, move in moves {
    invariant @are_linked_towns(spans, batch)
    invariant if spans.last() is some(last) {
      every later in at..moves.size { last.start() <= moves[later].start() }
    }

    MoveRecord { source, street, since, town } = move
    (current, next) = @stored_towns_around(street, since)
    if spans.last() is some(last) and last.start() == move.start() {
      batch.check_same_town(move, last.town)
      continue
    }

    if current is some(known) and known.since == since {
      batch.check_same_town(move, @towns.key(known.spelling))
      continue
    }

    if edit spans.last() is some(last) and last.street == street {
      last.until = min(last.until, since)
    }

    until = next?.since else forever
    spans.push(TownSpan { source, street, since, until, town: town.key, town_source: town.source })
  }

  spans
}

// Returns the index's town that's in force on a day, and its next. A new street has neither.
inline fn Index.stored_towns_around(self, street: StreetNumber, day: Day) -> (Dated?, Dated?) {
  if u32(street) >= @streets.count() { return (none, none) }
  (town, next) = @streets.towns_around(@timeline_of(street), day)
  (town, next)
}

// Refuses a move unless it repeats the town that its street already gets that day.
fn Batch.check_same_town(self, record: MoveRecord, town: NameKey) fails Refusal {
  move = @move(record.source)
  if record.town.key != town { fail :two_towns(move.street, move.on) }
}

fn TownSpan.start(self) -> Int { street_and_day(@street, @since) }
