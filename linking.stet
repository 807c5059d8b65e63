// Turns a draft's records, which each have one date, into spans of days. It drops the repeats, and
// refuses two names or two towns on one day.

part of streetnames

// A street has this name from `since` until its next renaming, whether that's in the batch or in
// the index. `change` is what happens on the first day.
data NameSpan {
  id: StreetId,
  street: StreetNumber,
  since: Day,
  until: Day,
  change: NameChange,
  name: GivenName,
}

// A street is in this town from `since` until its next move. `source` is a record that spells the
// town, if the street gets it on the first day.
data TownSpan {
  id: StreetId,
  street: StreetNumber,
  since: Day,
  until: Day,
  town: NameKey,
  source: u32?,
}

// Returns the spans of the openings and the records, in order of street and date.
fn Index.link_names(
  self,
  openings: [Step],
  take records: List<NameRecord>,
  batch: Batch,
) -> List<NameSpan> fails Refusal {
  proved require @are_openings(openings, batch)
  proved require every record in records { @is_name_record(record, batch) }
  claim if succeeds {
    @are_name_spans(result, batch) and every span in result { @opens_as_drafted(span, openings) }
  }

  // A day's renamings come after the cancellation that makes way for them. The sort is stable, so
  // they stay in the order listed.
  records.sort_by_int(record => 2 * record.start() + Int(record.kind is :renaming(_)))

  var spans = List<NameSpan>(), next_opening: Size = 0, next_record: Size = 0
  spans.reserve(openings.size + records.size)
  while next_opening < openings.size or next_record < records.size {
    invariant @are_name_spans(spans, batch)
      and every span in spans { @opens_as_drafted(span, openings) }
    invariant if spans.last() is some(last) {
      (every later in next_opening..openings.size { last.start() < openings[later].start() })
        and every later in next_record..records.size { last.start() <= records[later].start() }
    }

    invariant next_opening <= openings.size and next_record <= records.size
    decreases openings.size - next_opening + records.size - next_record

    if openings.get(next_opening) is some(opening)
        and (next_record >= records.size or opening.start() <= records[next_record].start()) {
      push_name_span(edit spans, opening.name_span())
      next_opening += 1
    } else {
      @link_name(edit spans, records[next_record], batch)
      next_record += 1
    }
  }

  spans
}

// Starts a span for a record, unless its street already gets a name on its day.
inline fn Index.link_name(self, edit spans: List<NameSpan>, record: NameRecord, batch: Batch)
    fails Refusal {
  proved require @are_name_spans(spans, batch) and @is_name_record(record, batch)
  proved require if spans.last() is some(last) { last.start() <= record.start() }
  claim if succeeds { @are_name_spans(spans, batch) }
  claim if succeeds and spans.last() is some(last) { last.start() <= record.start() }
  claim every span in spans {
    if span.change == :opening {
      any was in old spans { was == NameSpan { ..span, until: was.until } }
    }
  }

  if edit spans.last() is some(last) and last.start() == record.start() {
    @add_to_first_day(edit last, record, batch)
    return
  }

  NameRecord { id, street, since, kind } = record
  (current, next) = @stored_names_around(street, since)
  (change, name): (NameChange, GivenName) = match kind {
    :renaming(given) => {
      if current is some(known) and known.since == since {
        record.check_same_name(@given_text(given, batch), @names.text(known.spelling))
        return
      }

      (:renaming, given)
    }
    :cancellation => (:cancellation, @name_before(record, spans.last()))
  }

  until = next?.since else forever
  span = NameSpan { id, street, since, until, change, name }
  prove span.since < span.until
  prove span.is_from(batch, @streets, @names)
  prove @passes_no_naming(span)
  push_name_span(edit spans, span)
}

// Adds a span, which ends its street's last.
inline fn push_name_span(edit spans: List<NameSpan>, span: NameSpan) {
  claim spans.size == old spans.size + 1 and spans.last() == span
  claim every at, was in old spans {
    is_ended = at == old spans.size - 1 and was.street == span.street
    spans[at] == if is_ended { NameSpan { ..was, until: min(was.until, span.since) } } else { was }
  }

  if edit spans.last() is some(last) and last.street == span.street {
    last.until = min(last.until, span.since)
  }

  spans.push(span)
}

// Takes in a further record of a span's first day. A renaming replaces the one that was called off,
// or else has to repeat the span's name. A cancellation can only be a repeat.
inline fn Index.add_to_first_day(self, edit span: NameSpan, record: NameRecord, batch: Batch)
    fails Refusal {
  :renaming(name) = record.kind else return
  if span.change == :cancellation {
    span = NameSpan { ..span, change: :replacement, name }
  } else {
    record.check_same_name(@given_text(name, batch), @given_text(span.name, batch))
  }
}

// Returns the name that a street has on the day before a record. That's the last span's if it lasts
// until then, and otherwise the index's.
inline fn Index.name_before(self, record: NameRecord, last: NameSpan?) -> GivenName {
  claim (last is some(span) and span.street == record.street and result == span.name)
    or (result.source is none and @names.has_key(result.key))

  if last is some(span) and span.street == record.street and span.until == record.since {
    return span.name
  }

  kept = @streets.name_on(@timeline_of(record.street), record.since - 1)
  GivenName { key: @names.key(kept), source: none }
}

// Returns the spans of the moves, in order of street and date. Of two that give a street the same
// town on one day, the one that's listed first stays.
fn Index.link_moves(self, take moves: List<MoveRecord>, batch: Batch) -> List<TownSpan>
    fails Refusal {
  proved require every move in moves { @is_move_record(move, batch) }
  claim if succeeds { @are_town_spans(result, batch) }

  moves.sort_by_int(move => move.start())

  var spans = List<TownSpan>()
  spans.reserve(moves.size)
  for at, move in moves {
    invariant @are_town_spans(spans, batch)
    invariant if spans.last() is some(last) {
      every later in at..moves.size { last.start() <= moves[later].start() }
    }

    if spans.last() is some(last) and last.start() == move.start() {
      move.check_same_town(last.town)
      continue
    }

    MoveRecord { id, street, since, town } = move
    (current, next) = @stored_towns_around(street, since)
    if current is some(known) and known.since == since {
      move.check_same_town(@towns.key(known.spelling))
      continue
    }

    if edit spans.last() is some(last) and last.street == street {
      last.until = min(last.until, since)
    }

    until = next?.since else forever
    spans.push(TownSpan { id, street, since, until, town: town.key, source: town.source })
  }

  spans
}

// Returns the index's name that's in force on a day, and its next. A new street has neither.
inline fn Index.stored_names_around(self, street: StreetNumber, day: Day) -> (Dated?, Dated?) {
  if u32(street) >= @streets.count() { return (none, none) }
  @streets.names_around(@timeline_of(street), day)
}

// The same for its towns.
inline fn Index.stored_towns_around(self, street: StreetNumber, day: Day) -> (Dated?, Dated?) {
  if u32(street) >= @streets.count() { return (none, none) }
  (town, next) = @streets.towns_around(@timeline_of(street), day)
  (town, next)
}

// Refuses a renaming unless its name repeats the one that its street already gets that day.
fn NameRecord.check_same_name(self, name: Str, other: Str) fails Refusal {
  if not is_spelled(name, other) {
    fail :two_names(@id, date_of(@since) else panic("a renaming has a date"))
  }
}

// Refuses a move unless it repeats the town that its street already gets that day.
fn MoveRecord.check_same_town(self, other: NameKey) fails Refusal {
  if @town.key != other {
    fail :two_towns(@id, date_of(@since) else panic("a move has a date"))
  }
}

// A step without its town.
inline fn Step.name_span(self) -> NameSpan {
  NameSpan { id: @id, street: @street, since: @since, until: @until, change: @change, name: @name }
}

fn NameRecord.start(self) -> Int { street_and_day(@street, @since) }

fn MoveRecord.start(self) -> Int { street_and_day(@street, @since) }

fn NameSpan.start(self) -> Int { street_and_day(@street, @since) }

fn TownSpan.start(self) -> Int { street_and_day(@street, @since) }
