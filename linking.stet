// Turns a draft's records, which each have one date, into spans of days. It drops the repeats, and
// refuses two names or two towns on one day.

part of streetnames

// A street has this name from `since` until its next renaming, whether that's in the batch or in
// the index. `change` is what happens on the first day.
data NameSpan {
  id: StreetId,
  street: StreetNumber,
  since: Day,
  until: Day,
  name: GivenName,
  change: NameChange,
}

// A street is in this town from `since` until its next move. `source` is a record that spells the
// town, if the street gets it on the first day.
data TownSpan {
  id: StreetId,
  street: StreetNumber,
  since: Day,
  until: Day,
  town: NameKey,
  source: u32?,
}

// Returns the spans of the openings and the other records, in order of street and date.
fn Index.link_names(
  self,
  openings: [Step],
  take records: List<NameRecord>,
  batch: Batch,
) -> List<NameSpan> fails Refusal {
  proved require @are_openings(openings, batch)
  proved require every record in records { @is_name_record(record, openings, batch) }
  claim if succeeds { @are_name_spans(result, openings, batch) }

  records.reserve(openings.size)
  for Step { id, street, since, name, .. } in openings {
    invariant every record in records { @is_name_record(record, openings, batch) }

    records.push(NameRecord { id, street, since, kind: :opening(name) })
  }

  // A day's renamings come after the opening that they may repeat, or the cancellation that makes
  // way for them. The sort is stable, so they stay in the order listed.
  records.sort_by_int(record => 2 * record.start() + Int(record.kind is :renaming(_)))

  var spans = List<NameSpan>()
  spans.reserve(records.size)
  for at, record in records {
    invariant @are_name_spans(spans, openings, batch)
    invariant if spans.last() is some(last) {
      every later in at..records.size { last.start() <= records[later].start() }
    }

    if edit spans.last() is some(last) and last.start() == record.start() {
      @add_to_first_day(edit last, record, batch)
      continue
    }

    span = @name_span(record, spans.last(), batch) else continue
    if edit spans.last() is some(last) and last.street == span.street {
      last.until = min(last.until, span.since)
    }

    spans.push(span)
  }

  spans
}

// Returns the span that a record starts, which lasts until the index's next name, or none if it
// only repeats what the index has. `last` is the span before it.
inline fn Index.name_span(self, record: NameRecord, last: NameSpan?, batch: Batch) -> NameSpan?
    fails Refusal {
  NameRecord { id, street, since, kind } = record
  (current, next) = @stored_names_around(street, since)
  (name, change): (GivenName, NameChange) = match kind {
    :opening(given) => (given, :opening)
    :renaming(given) => {
      if current is some(known) and known.since == since {
        record.check_same_name(@given_text(given, batch), @names.text(known.spelling))
        return none
      }

      (given, :renaming)
    }
    :cancellation => (@name_before(record, last), :cancellation)
  }

  NameSpan { id, street, since, until: next?.since else forever, name, change }
}

// Takes in a further record of a span's first day. A renaming replaces the one that was called off,
// or else has to repeat the span's name. Any other record is a repeated cancellation.
inline fn Index.add_to_first_day(self, edit span: NameSpan, record: NameRecord, batch: Batch)
    fails Refusal {
  :renaming(name) = record.kind else return
  if span.change == :cancellation {
    span = NameSpan { ..span, name, change: :replacement }
  } else {
    record.check_same_name(@given_text(name, batch), @given_text(span.name, batch))
  }
}

// Returns the name that a street has on the day before a record. That's the last span's if it lasts
// until then, and otherwise the index's.
inline fn Index.name_before(self, record: NameRecord, last: NameSpan?) -> GivenName {
  if last is some(span) and span.street == record.street and span.until == record.since {
    return span.name
  }

  kept = @streets.name_on(@timeline_of(record.street), record.since - 1)
  GivenName { key: @names.key(kept), source: none }
}

// Returns the spans of the moves, in order of street and date. Of two that give a street the same
// town on one day, the one that's listed first stays.
fn Index.link_moves(self, take moves: List<MoveRecord>, batch: Batch) -> List<TownSpan>
    fails Refusal {
  proved require every move in moves { @is_move_record(move, batch) }
  claim if succeeds { @are_town_spans(result, batch) }

  moves.sort_by_int(move => move.start())

  var spans = List<TownSpan>()
  spans.reserve(moves.size)
  for at, move in moves {
    invariant @are_town_spans(spans, batch)
    invariant if spans.last() is some(last) {
      every later in at..moves.size { last.start() <= moves[later].start() }
    }

    if spans.last() is some(last) and last.start() == move.start() {
      move.check_same_town(last.town)
      continue
    }

    span = @town_span(move) else continue
    if edit spans.last() is some(last) and last.street == span.street {
      last.until = min(last.until, span.since)
    }

    spans.push(span)
  }

  spans
}

// Returns the span that a move starts, which lasts until the index's next move, or none if it only
// repeats what the index has.
inline fn Index.town_span(self, move: MoveRecord) -> TownSpan? fails Refusal {
  MoveRecord { id, street, since, town } = move
  (current, next) = @stored_towns_around(street, since)
  if current is some(known) and known.since == since {
    move.check_same_town(@towns.key(known.spelling))
    return none
  }

  until = next?.since else forever
  TownSpan { id, street, since, until, town: town.key, source: town.source }
}

// Returns the index's name that's in force on a day, and its next. A new street has neither.
inline fn Index.stored_names_around(self, street: StreetNumber, day: Day) -> (Dated?, Dated?) {
  if u32(street) >= @streets.count() { return (none, none) }
  @streets.names_around(@timeline_of(street), day)
}

// The same for its towns.
inline fn Index.stored_towns_around(self, street: StreetNumber, day: Day) -> (Dated?, Dated?) {
  if u32(street) >= @streets.count() { return (none, none) }
  (town, next) = @streets.towns_around(@timeline_of(street), day)
  (town, next)
}

// Refuses a renaming unless its name repeats the one that its street already gets that day.
fn NameRecord.check_same_name(self, name: Str, other: Str) fails Refusal {
  if not is_spelled(name, other) {
    fail :two_names(@id, date_of(@since) else panic("a renaming has a date"))
  }
}

// Refuses a move unless it repeats the town that its street already gets that day.
fn MoveRecord.check_same_town(self, other: NameKey) fails Refusal {
  if @town.key != other {
    fail :two_towns(@id, date_of(@since) else panic("a move has a date"))
  }
}

fn NameRecord.start(self) -> Int { street_and_day(@street, @since) }

fn MoveRecord.start(self) -> Int { street_and_day(@street, @since) }

fn NameSpan.start(self) -> Int { street_and_day(@street, @since) }

fn TownSpan.start(self) -> Int { street_and_day(@street, @since) }
