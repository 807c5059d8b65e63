// Reads each of a batch's records, finds its street, name and town, and refuses one that's wrong by
// itself.

part of streetnames

// Records are read this many at a time, so that their waits for memory overlap.
const block_size = 32

// What's been read of a batch so far. Towns, names and streets that the index doesn't have are
// numbered on from its last.
//
// Each new street has a step in `openings`, which is the one that it gets unless the batch also
// renames or moves it, and `opening_by_id` finds that step. `last_town` is the town of the last
// record that had one.
type Draft {
  openings: List<Step> = [],
  name_records: List<NameRecord> = [],
  moves: List<MoveRecord> = [],
  skipped: List<Cancellation> = [],
  towns: Names = Names(town_spacing),
  names: Names,
  new_towns: List<NewTown> = [],
  opening_by_id: Table<1>,
  last_town: GivenTown? = none,
}

// A record that changes a street's name from the day `since`.
data NameRecord { id: StreetId, street: StreetNumber, since: Day, kind: NameRecordKind }

type NameRecordKind = renaming(GivenName) | cancellation

// A record that puts a street in a town from the day `since`.
data MoveRecord { id: StreetId, street: StreetNumber, since: Day, town: GivenTown }

// A town's key, and the first of the records in a row that spell it alike.
data GivenTown { key: NameKey, source: u32 }

inline fn Draft.with_room(batch: Batch) -> Draft {
  var draft = Draft {
    names: Names.with_room(batch.naming_count()),
    opening_by_id: Table<1>.with_room(batch.openings.size, [u64(batch.openings.size)]),
  }

  draft.openings.reserve(batch.openings.size)
  draft.name_records.reserve(batch.renamings.size + batch.cancellations.size)
  draft.moves.reserve(batch.moves.size)
  draft
}

fn Index.draft(self, batch: Batch) -> Draft fails Refusal {
  claim if succeeds { result.is_sound(self, batch) }
  claim if succeeds { result.skipped == @skipped_among(batch.cancellations) }

  var draft = Draft.with_room(batch), names = List<Wanted>()
  for first in 0..batch.size() by block_size {
    invariant draft.is_sound(self, batch)

    // The cancellations come last, so this is empty until the blocks reach them.
    invariant draft.skipped == @skipped_among(batch.cancellations_before(first))

    end = min(first + block_size, batch.size())
    names.clear()
    for source in first..end {
      invariant names.size == max(min(source, batch.first_move_source()) - first, 0)

      @streets.prefetch_id(batch.street(u32(source)))
      if source >= batch.first_move_source() { continue }
      names.push(Wanted(unicode.trim(batch.name(u32(source)))))
      @names.prefetch(names[source - first])
    }

    @prefetch_records(batch, first, end, names)
    for at, name in names {
      source = u32(first + at)
      if batch.is_opening(source) {
        draft.add_opening(self, batch, source, name)
      } else {
        draft.add_renaming(self, batch, source, name)
      }
    }

    for source in first + names.size..end {
      invariant draft.skipped == @skipped_among(batch.cancellations_before(source))

      if batch.is_cancellation(u32(source)) {
        draft.add_cancellation(self, batch, u32(source))
      } else {
        draft.add_move(self, batch, u32(source))
      }
    }
  }

  draft
}

// Starts to load what the records from `first` to `end` will need. Each loop follows one more link.
inline fn Index.prefetch_records(self, batch: Batch, first: Size, end: Size, names: [Wanted]) {
  for source in first..end {
    if source - first < names.size { @names.prefetch_text(names[source - first]) }
    if @streets.guess(batch.street(u32(source))) is some(street) { @streets.prefetch(street) }
  }

  for source in max(first, batch.openings.size)..end {
    street = @streets.get(@streets.guess(batch.street(u32(source))) else continue)
    match street.named {
      :only(name) => @meanings.prefetch(Address { town: street.town, name })
      :timeline(timeline) => @streets.prefetch_timeline(timeline)
    }
  }
}

inline fn Draft.add_opening(edit self, index: Index, batch: Batch, source: u32, name: Wanted)
    fails Refusal {
  proved require @is_sound(index, batch)
  claim if succeeds { @is_sound(index, batch) }

  opening = batch.openings[source]
  if is_blank(name.name) { fail :blank_name(opening.street) }
  town = @town_of(index, batch, source)
  since = if opening.on is some(date) { day_of(date) } else { earliest }

  if @start_of(index, batch, opening.street) is some(start) {
    first_name = match start.name {
      :stored(spelling) => index.names.text(spelling)
      :given(earlier) => index.given_text(earlier, batch)
    }

    if start.town == town.key and start.since == since and is_spelled(name.name, first_name) {
      return
    }

    fail :opened_twice(opening.street)
  }

  @opening_by_id.add(hash_number(opening.street), [u64(@openings.size)])
  @openings.push(Step {
    id: opening.street,
    street: StreetNumber(u32(index.streets.count() + @openings.size)),
    since,
    until: forever,
    name: @name_of(index, source, name),
    change: :opening,
    town: town.key,
    town_source: town.source,
  })
}

fn Draft.add_renaming(edit self, index: Index, batch: Batch, source: u32, name: Wanted)
    fails Refusal {
  proved require @is_sound(index, batch) and source >= batch.openings.size
  claim if succeeds { @is_sound(index, batch) }

  renaming = batch.renaming(source)
  if is_blank(name.name) { fail :blank_name(renaming.street) }
  start = @start_of(index, batch, renaming.street) else fail :unknown_street(renaming.street)
  since = day_of(renaming.on)
  if since < start.since { fail :renamed_before_opening(renaming.street, renaming.on) }
  kind = NameRecordKind.renaming(@name_of(index, source, name))
  @name_records.push(NameRecord { id: renaming.street, street: start.street, since, kind })
}

fn Draft.add_move(edit self, index: Index, batch: Batch, source: u32) fails Refusal {
  proved require @is_sound(index, batch)
  proved require batch.first_move_source() <= source < batch.first_cancellation_source()
  claim if succeeds { @is_sound(index, batch) }

  move = batch.move(source)
  town = @town_of(index, batch, source)
  start = @start_of(index, batch, move.street) else fail :unknown_street(move.street)
  since = day_of(move.on)
  if since < start.since { fail :moved_before_opening(move.street, move.on) }
  if since == start.since {
    if town.key == start.town { return }
    fail :two_towns(move.street, move.on)
  }

  @moves.push(MoveRecord { id: move.street, street: start.street, since, town })
}

fn Draft.add_cancellation(edit self, index: Index, batch: Batch, source: u32) fails Refusal {
  proved require @is_sound(index, batch) and source >= batch.first_cancellation_source()
  claim if succeeds { @is_sound(index, batch) }
  claim if succeeds {
    @skipped == old @skipped + index.skipped_among([batch.cancellation(source)])
  }

  cancellation = batch.cancellation(source)
  if is_blank(cancellation.name) { fail :blank_name(cancellation.street) }
  start =
    @start_of(index, batch, cancellation.street) else fail :unknown_street(cancellation.street)
  if not index.has_renaming(cancellation) {
    @skipped.push(cancellation)
    return
  }

  proof spelled_renaming_is_called_off(index, batch, cancellation)

  @name_records.push(NameRecord {
    id: cancellation.street,
    street: start.street,
    since: day_of(cancellation.on),
    kind: :cancellation,
  })
}

// Whether the index has the renaming that a cancellation names.
fn Index.has_renaming(self, cancellation: Cancellation) -> Bool {
  claim result == @has_renaming_spelled_by(cancellation)

  proof id_finds_its_timeline(@streets, cancellation.street)
  timeline = @timeline_of(@streets.find(cancellation.street) else return false)
  day = day_of(cancellation.on)
  @streets.is_renamed_on(timeline, day)
    and @names.text(@streets.name_on(timeline, day)) == unicode.trim(cancellation.name)
}

// Numbers a record's name, and notes whether its spelling has to be interned.
inline fn Draft.name_of(edit self, index: Index, source: u32, wanted: Wanted) -> GivenName {
  claim identical(self, Draft { ..old self, names: @names })
  claim if result.source is some(given) { given == source } else { index.names.has_key(result.key) }

  known = index.names.find_wanted(wanted, _ => {})
  key = known else index.names.key_after(@names.intern_wanted(wanted))
  is_usual = known is not none and index.names.text(usual(key)) == wanted.name
  GivenName { key, source: if is_usual { none } else { source } }
}

// How a street opened.
data Start { street: StreetNumber, town: NameKey, name: FirstName, since: Day }

type FirstName = stored(Spelling) | given(GivenName)

// Looks for a street in the index, and among the batch's openings so far.
inline fn Draft.start_of(self, index: Index, batch: Batch, id: StreetId) -> Start? {
  proved require @is_sound(index, batch)
  claim if result is some(start) {
    index.streets.is_numbered(start.street, id)
      or any opening in @openings { opening.id == id and opening.street == start.street }
  }

  claim if result is none {
    not index.streets.has_id(id) and every opening in @openings { opening.id != id }
  }

  if index.streets.find(id) is some(street) { return index.start_of(street) }
  entry = try @opening_by_id.find(hash_number(id), row => @openings[u32(row[0])].id == id)
  Step { street, town, name, since, .. } = @openings[u32(entry.row[0])]
  Start { street, town, name: :given(name), since }
}

fn Index.start_of(self, street: StreetNumber) -> Start {
  Dated { spelling: name, since } = @streets.first_name(@timeline_of(street))
  Start { street, town: @streets.get(street).town, name: :stored(name), since }
}

// Records mostly come a town at a time, so a town is only looked up if it differs from the last.
inline fn Draft.town_of(edit self, index: Index, batch: Batch, source: u32) -> GivenTown
    fails Refusal {
  name = batch.town(source)
  if @last_town is some(last) and batch.town(last.source) == name { return last }
  if is_blank(name) { fail :blank_name(batch.street(source)) }
  town = GivenTown { key: @number_town(index, name), source }
  @last_town = town
  town
}

fn Draft.number_town(edit self, index: Index, name: Str) -> NameKey fails Refusal {
  if index.towns.find(name) is some(known) { return known }
  town = index.towns.key_after(@towns.intern_key(name))
  if index.towns.key_count() + @towns.key_count() > max_towns { fail :full }
  if @towns.key_count() > @new_towns.size { @new_towns.push(NewTown { name, key: town }) }
  town
}

fn is_spelled(name: Str, other: Str) -> Bool { unicode.trim(name) == unicode.trim(other) }
