// Reads each of a batch's records, finds its street, name and town, and refuses one that's wrong by
// itself.

part of streetnames

// Records are read this many at a time, so that their waits for memory overlap.
const block_size = 32

// What's been read of a batch so far, with the moves and cancellations apart from the other
// `steps`. Towns, names and streets that the index doesn't have are numbered on from its last.
// `opening_steps` finds each new street's first step by the street's id, and `last_town` is the
// town of the last record that had one.
type Draft {
  steps: List<Step> = [],
  moves: List<MoveRecord> = [],
  cancellations: List<Step> = [],
  skipped: List<Cancellation> = [],
  towns: Names = Names(town_spacing),
  names: Names = Names(),
  new_towns: List<NewTown> = [],
  opening_steps: Table<1> = Table<1>.new(),
  last_town: GivenTown? = none,
}

// A street is in this town from the day `since`.
data MoveRecord { source: u32, street: StreetNumber, since: Day, town: GivenTown }

fn MoveRecord.start(self) -> Int { street_and_day(@street, @since) }

// A town's key, and the first of the records in a row that spell it alike.
data GivenTown { key: NameKey, source: u32 }

// Turns each record into a step, or refuses one that's wrong by itself.
fn Index.draft(self, batch: Batch) -> Draft fails Refusal {
  claim if succeeds { result.is_sound(self, batch) }
  claim if succeeds { result.skipped == @skipped_among(batch.cancellations) }

  var draft = Draft {}, names = List<Wanted>()
  draft.steps.reserve(batch.naming_count())
  draft.moves.reserve(batch.moves.size)
  draft.names = Names.with_room(batch.naming_count())
  draft.opening_steps = Table<1>.with_room(batch.openings.size, [u64(batch.openings.size)])

  for first in 0..batch.size() by block_size {
    invariant draft.is_sound(self, batch)

    // The cancellations come last, so this is empty until the blocks reach them.
    invariant draft.skipped == @skipped_among(batch.cancellations_before(first))

    end = min(first + block_size, batch.size())
    names.clear()
    for source in first..end {
      invariant names.size == max(min(source, batch.first_move_source()) - first, 0)

      @streets.prefetch_id(batch.street(u32(source)))
      if source >= batch.first_move_source() { continue }
      names.push(Wanted(unicode.trim(batch.name(u32(source)))))
      @names.prefetch(names[source - first])
    }

    @prefetch_records(batch, first, end, names)
    for at, name in names {
      source = u32(first + at)
      if batch.is_opening(source) {
        draft.add_opening(self, batch, source, name)
      } else {
        draft.add_renaming(self, batch, source, name)
      }
    }

    for source in first + names.size..end {
      invariant draft.skipped == @skipped_among(batch.cancellations_before(source))

      if batch.is_cancellation(u32(source)) {
        draft.add_cancellation(self, batch, u32(source))
      } else {
        draft.add_move(self, batch, u32(source))
      }
    }
  }

  draft
}

// Starts to load what the records from `first` to `end` will need. Each loop follows one more link.
inline fn Index.prefetch_records(self, batch: Batch, first: Size, end: Size, names: [Wanted]) {
  for source in first..end {
    if source - first < names.size { @names.prefetch_text(names[source - first]) }
    if @streets.guess(batch.street(u32(source))) is some(street) { @streets.prefetch(street) }
  }

  for source in max(first, batch.openings.size)..end {
    street = @streets.get(@streets.guess(batch.street(u32(source))) else continue)
    match street.named {
      :only(name) => @meanings.prefetch(Address { town: street.town, name })
      :timeline(timeline) => @streets.prefetch_timeline(timeline)
    }
  }
}

inline fn Draft.add_opening(edit self, index: Index, batch: Batch, source: u32, name: Wanted)
    fails Refusal {
  proved require @is_sound(index, batch)
  claim if succeeds { @is_sound(index, batch) }

  opening = batch.openings[source]
  if is_blank(name.name) { fail :blank_name(opening.street) }
  town = @town_of(index, batch, source)
  since = if opening.on is some(date) { day_of(date) } else { earliest }

  if @start_of(index, batch, opening.street) is some(start) {
    first_name = match start.name {
      :interned(spelling) => index.names.text(spelling)
      :in_batch(earlier) => batch.name(earlier)
    }

    if start.town == town.key and start.since == since and is_spelled(name.name, first_name) {
      return
    }

    fail :opened_twice(opening.street)
  }

  street = StreetNumber(u32(index.streets.count() + @steps.size))
  @opening_steps.add(hash_number(opening.street), [u64(@steps.size)])
  @add_step(index, source, street, town.key, name, since, town.source)
}

fn Draft.add_renaming(edit self, index: Index, batch: Batch, source: u32, name: Wanted)
    fails Refusal {
  proved require @is_sound(index, batch) and source >= batch.openings.size
  claim if succeeds { @is_sound(index, batch) }

  renaming = batch.renaming(source)
  if is_blank(name.name) { fail :blank_name(renaming.street) }
  start = @start_of(index, batch, renaming.street) else fail :unknown_street(renaming.street)
  since = day_of(renaming.on)
  if since < start.since { fail :renamed_before_opening(renaming.street, renaming.on) }
  @add_step(index, source, start.street, start.town, name, since, none)
}

fn Draft.add_move(edit self, index: Index, batch: Batch, source: u32) fails Refusal {
  proved require @is_sound(index, batch)
  proved require batch.first_move_source() <= source < batch.first_cancellation_source()
  claim if succeeds { @is_sound(index, batch) }

  move = batch.move(source)
  town = @town_of(index, batch, source)
  start = @start_of(index, batch, move.street) else fail :unknown_street(move.street)
  since = day_of(move.on)
  if since < start.since { fail :moved_before_opening(move.street, move.on) }
  if since == start.since {
    if town.key == start.town { return }
    fail :two_towns(move.street, move.on)
  }

  @moves.push(MoveRecord { source, street: start.street, since, town })
}

fn Draft.add_cancellation(edit self, index: Index, batch: Batch, source: u32) fails Refusal {
  proved require @is_sound(index, batch) and source >= batch.first_cancellation_source()
  claim if succeeds { @is_sound(index, batch) }
  claim if succeeds {
    @skipped == old @skipped + index.skipped_among([batch.cancellation(source)])
  }

  cancellation = batch.cancellation(source)
  if is_blank(cancellation.name) { fail :blank_name(cancellation.street) }
  start =
    @start_of(index, batch, cancellation.street) else fail :unknown_street(cancellation.street)
  if not index.has_renaming(cancellation) {
    @skipped.push(cancellation)
    return
  }

  proof spelled_renaming_is_called_off(index, batch, cancellation)

  // It gets its name once it's linked with the street's other namings.
  @cancellations.push(Step {
    source,
    street: start.street,
    town: start.town,
    name: NameKey(0),
    since: day_of(cancellation.on),
    until: forever,
    is_named: true,
    is_interned: false,
    town_source: none,
    cancels: true,
  })
}

// Whether the index has the renaming that a cancellation names.
fn Index.has_renaming(self, cancellation: Cancellation) -> Bool {
  claim result == @has_renaming_spelled_by(cancellation)

  proof id_finds_its_timeline(@streets, cancellation.street)
  timeline = @timeline_of(@streets.find(cancellation.street) else return false)
  day = day_of(cancellation.on)
  @streets.is_renamed_on(timeline, day)
    and @names.text(@streets.name_on(timeline, day)) == unicode.trim(cancellation.name)
}

inline fn Draft.add_step(
  edit self,
  index: Index,
  source: u32,
  street: StreetNumber,
  town: NameKey,
  wanted: Wanted,
  since: Day,
  town_source: u32?,
) {
  claim @steps.last() is some(step) and if step.is_interned { index.names.has_key(step.name) }
  claim @steps.size == old @steps.size + 1 and @steps[..old @steps.size] == old @steps
  claim @steps.last() is some(step)
    and (step.source, step.street, step.town, step.since, step.until, step.is_named, step.cancels)
      == (source, street, town, since, forever, true, false)

  known = index.names.find_wanted(wanted, _ => {})
  name = known else index.names.key_after(@names.intern_wanted(wanted))
  is_interned = known is not none and index.names.text(usual(name)) == wanted.name
  @steps.push(Step {
    source,
    street,
    town,
    name,
    since,
    until: forever,
    is_named: true,
    is_interned,
    town_source,
  })
}

// How a street opened.
data Start { street: StreetNumber, town: NameKey, name: FirstName, since: Day }

type FirstName = interned(Spelling) | in_batch(u32)

// Looks for a street in the index, and among the batch's openings so far.
inline fn Draft.start_of(self, index: Index, batch: Batch, id: StreetId) -> Start? {
  proved require @is_sound(index, batch)
  claim if result is some(start) {
    index.streets.is_numbered(start.street, id) or any step in @steps {
      batch.street(step.source) == id and step.street == start.street
    }
  }

  claim if result is none {
    not index.streets.has_id(id) and every step in @steps { batch.opened_by(step) != id }
  }

  if index.streets.find(id) is some(street) { return index.start_of(street) }
  entry = try @opening_steps.find(hash_number(id), row => {
    batch.street(@steps[u32(row[0])].source) == id
  })

  step = @steps[u32(entry.row[0])]
  Start { street: step.street, town: step.town, name: :in_batch(step.source), since: step.since }
}

fn Index.start_of(self, street: StreetNumber) -> Start {
  Dated { spelling: name, since } = @streets.first_name(@timeline_of(street))
  Start { street, town: @streets.get(street).town, name: :interned(name), since }
}

// Records mostly come a town at a time, so a town is only looked up if it differs from the last.
inline fn Draft.town_of(edit self, index: Index, batch: Batch, source: u32) -> GivenTown
    fails Refusal {
  name = batch.town(source)
  if @last_town is some(last) and batch.town(last.source) == name { return last }
  if is_blank(name) { fail :blank_name(batch.street(source)) }
  town = GivenTown { key: @number_town(index, name), source }
  @last_town = town
  town
}

fn Draft.number_town(edit self, index: Index, name: Str) -> NameKey fails Refusal {
  if index.towns.find(name) is some(known) { return known }
  town = index.towns.key_after(@towns.intern_key(name))
  if index.towns.key_count() + @towns.key_count() > max_towns { fail :full }
  if @towns.key_count() > @new_towns.size { @new_towns.push(NewTown { name, key: town }) }
  town
}

fn is_spelled(name: Str, other: Str) -> Bool { unicode.trim(name) == unicode.trim(other) }
