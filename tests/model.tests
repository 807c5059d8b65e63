// A plain model of the index, written from the rules in README.md and NOTES.md. It keeps its
// records as one Batch, and works out everything by asking what each street was called, and where
// it was, on each day.

import streetnames { Batch, Cancellation, Clash, Opening, Refusal, Renaming, StreetId }
import time { Date }
import unicode
import ./plain_matching { is_plainly_blank, plain_key }
import ./words { all_dates, street_count }

// Returns the records after a batch, or none if it has to be refused.
pub fn accept(records: Batch, batch: Batch) -> Batch? {
  all = records_after(records, batch)
  if not blank_streets(batch).is_empty() { return none }
  if batch.cancellations.any(a => opening_of(all, a.street) is none) { return none }
  if batch.renamings.any(a => cancels(batch, a)) { return none }
  is_sensible = opens_once(all) and renames_sensibly(all) and moves_sensibly(all)
  if is_sensible and shares_no_name(all) { all } else { none }
}

// Nothing is kept of a cancellation, or of the renaming that it calls off.
fn records_after(records: Batch, batch: Batch) -> Batch {
  Batch {
    openings: records.openings + batch.openings,
    renamings: records.renamings.filter(a => not cancels(batch, a)) + batch.renamings,
    moves: records.moves + batch.moves,
  }
}

fn cancels(batch: Batch, renaming: Renaming) -> Bool {
  batch.cancellations.any(a => is_about(a, renaming))
}

fn is_about(a: Cancellation, b: Renaming) -> Bool {
  a.street == b.street and a.on == b.on and is_same(a.name, b.name)
}

// A renaming on the opening day only repeats the opening.
pub fn skipped(records: Batch, batch: Batch) -> List<Cancellation> {
  renamings = records.renamings.filter(a => opening_of(records, a.street)?.on != a.on)
  batch.cancellations.filter(a => not renamings.any(b => is_about(a, b)))
}

fn blank_streets(all: Batch) -> List<StreetId> {
  all.openings.filter(a => is_plainly_blank(a.name) or is_plainly_blank(a.town)).map(a => a.street)
    + all.renamings.filter(a => is_plainly_blank(a.name)).map(a => a.street)
    + all.moves.filter(a => is_plainly_blank(a.town)).map(a => a.street)
    + all.cancellations.filter(a => is_plainly_blank(a.name)).map(a => a.street)
}

fn opens_once(all: Batch) -> Bool {
  all.openings.all(a => all.openings.all(b => a.street != b.street or is_repeat(a, b)))
}

fn is_repeat(a: Opening, b: Opening) -> Bool {
  matches(a.town, b.town) and is_same(a.name, b.name) and a.on == b.on
}

fn renames_sensibly(all: Batch) -> Bool {
  all.renamings.all(a => {
    opening = opening_of(all, a.street) else return false
    if opening.on is some(opened)
        and (a.on < opened or (a.on == opened and not is_same(a.name, opening.name))) {
      return false
    }

    all.renamings.all(b => a.street != b.street or a.on != b.on or is_same(a.name, b.name))
  })
}

fn moves_sensibly(all: Batch) -> Bool {
  all.moves.all(a => {
    opening = opening_of(all, a.street) else return false
    if opening.on is some(opened) and a.on < opened { return false }
    towns_given(all, a.street, a.on).all(town => matches(town, a.town))
  })
}

fn shares_no_name(all: Batch) -> Bool {
  all_dates.all(on => {
    addresses = List.filled_by(street_count, street => address_on(all, u64(street), on))
    in_use = addresses.filter_map(address => address)
    Set.of(in_use).size == in_use.size
  })
}

// Whether what a refusal says is so, and is about the batch.
pub fn is_true(refusal: Refusal, records: Batch, batch: Batch) -> Bool {
  all = records_after(records, batch)
  match refusal {
    :blank_name(id) => blank_streets(batch).has(id)
    :unknown_street(id) => {
      is_named = batch.renamings.any(a => a.street == id)
        or batch.moves.any(a => a.street == id)
        or batch.cancellations.any(a => a.street == id)
      is_named and opening_of(all, id) is none
    }
    :opened_twice(id) => batch.openings.any(a => {
      a.street == id and all.openings.any(b => b.street == id and not is_repeat(a, b))
    })
    :renamed_before_opening(id, on) => {
      opened = opening_of(all, id)?.on else return false
      on < opened and not names_given(batch, id, on).is_empty()
    }
    :two_names(id, on) =>
      names_given(batch, id, on).any(a => { names_given(all, id, on).any(b => not is_same(a, b)) })
    :moved_before_opening(id, on) => {
      opened = opening_of(all, id)?.on else return false
      on < opened and batch.moves.any(a => a.street == id and a.on == on)
    }
    :two_towns(id, on) =>
      towns_given(batch, id, on).any(a => { towns_given(all, id, on).any(b => not matches(a, b)) })
    :renamed_and_cancelled(id, on) =>
      batch.renamings.any(a => a.street == id and a.on == on and cancels(batch, a))
    :name_taken(Clash { street, other, on }) => {
      day = on else all_dates[0]
      address = address_on(all, street, day) else return false

      // The clash starts on the day that one of the two gets the address. It's the batch that gives
      // the first one its name or town, but once that street has moves, the other may be an older
      // record. A street that keeps its name gets the address on the day that's called off.
      ours = if all.moves.any(a => a.street == street) { all } else { batch }
      is_called_off =
        records.renamings.any(a => a.street == street and a.on == on and cancels(batch, a))
      is_start = has_record(ours, street, on) or has_record(all, other, on) or is_called_off
      street != other and address_on(all, other, day) == address and is_start
    }
    :full => false
  }
}

fn names_given(all: Batch, street: StreetId, on: Date?) -> List<Text> {
  all.openings.filter(a => a.street == street and a.on == on).map(a => a.name)
    + all.renamings.filter(a => a.street == street and a.on == on).map(a => a.name)
}

// Openings come first, and then moves in the order that they were listed.
fn towns_given(all: Batch, street: StreetId, on: Date?) -> List<Text> {
  all.openings.filter(a => a.street == street and a.on == on).map(a => a.town)
    + all.moves.filter(a => a.street == street and a.on == on).map(a => a.town)
}

fn has_record(all: Batch, street: StreetId, on: Date?) -> Bool {
  not (names_given(all, street, on) + towns_given(all, street, on)).is_empty()
}

fn is_same(a: Str, b: Str) -> Bool { unicode.trim(a) == unicode.trim(b) }

fn matches(a: Str, b: Str) -> Bool { plain_key(a) == plain_key(b) }

pub fn opening_of(all: Batch, street: StreetId) -> read Opening? {
  all.openings.first_where(opening => opening.street == street)
}

pub fn name_on(all: Batch, street: StreetId, on: Date) -> Text? {
  past = all.renamings.filter(renaming => renaming.street == street and renaming.on <= on)
  if past.max_by(renaming => renaming.on) is some(latest) { return unicode.trim(latest.name) }
  unicode.trim((try opening_of(all, street)).name)
}

pub fn town_on(all: Batch, street: StreetId, on: Date) -> Text? {
  past = all.moves.filter(move => move.street == street and move.on <= on)
  if past.max_by(move => move.on) is some(latest) {
    return unicode.trim(towns_given(all, street, latest.on)[0])
  }

  unicode.trim((try opening_of(all, street)).town)
}

pub fn address_on(all: Batch, street: StreetId, on: Date) -> (Text, Text)? {
  opening = try opening_of(all, street)
  if opening.on is some(opened) and on < opened { return none }
  (plain_key(try town_on(all, street, on)), plain_key(try name_on(all, street, on)))
}
