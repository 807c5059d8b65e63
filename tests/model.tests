// Compares the index with a plain version, written from the rules in NOTES.md. That keeps a list of
// records, and works out everything by asking what each street was called, and where it was, on
// each day.

import random
import streetnames {
  Batch, Cancellation, Candidate, Clash, Index, Move, Opening, Refusal, Renaming, StreetId,
}
import time { Date }
import unicode
import ./plain_matching { is_plainly_blank, plain_key }

// There are so few of everything that records often collide.
const street_count = 5

// The towns and names of one run. Some of each match.
data Words { towns: List<Text>, names: List<Text> }

type Style =
  | short
  | long
  | around_a_long_header
  | irregular
  | spaced
  | signed
  | pasted
  | greek
  | turkish

fn words_in(style: Style) -> Words {
  match style {
    :short => Words {
      towns: ["Eastwick", "EASTWICK", "Łódź"],
      names: ["Mill Lane", "MILL LANE", "Quay", "Église", "e\u{301}glise", "Pier", "High Street"],
    }
    :long => {
      stem = "Große Straße ".repeat(5)
      names = ["{stem}1", unicode.upper("{stem}1"), "{stem}12", "{stem}2", "{stem}É", "{stem}é"]
      Words { towns: names[..3], names }
    }
    :around_a_long_header => {
      names = [61, 62, 63, 64, 65].map(size => "a".repeat(size)) + ["A".repeat(63)]
      Words { towns: names[1..4], names }
    }
    :irregular => Words {
      towns: ["北京", "Hà Nội", "HA\u{300} NO\u{323}\u{302}I"],
      names: ["中山路", "中山", "\u{212a}ai", "kai", "ΟΔΌΣ", "οδός", "Việt", "VIỆT"],
    }
    :spaced => Words {
      towns: ["Ely", "\u{a0}ely ", "E ly"],
      names: ["Quay", " Quay", "QUAY\u{2003}", "Old Quay", "Old  Quay", "Rué ", "Rué"],
    }
    :pasted => Words {
      towns: ["St Ives", "\u{feff}St\u{a0}Ives", "StIves", "\u{2068}St Ives\u{2069}"],
      names: [
        "A B",
        "A  B",
        "a\tb",
        "\u{200b} A B",
        "A\u{ad}B",
        "AB",
        "A\u{200d}B",
        "A-B",
        "\u{202a}A\u{61c}B\u{202c}",
      ],
    }
    :greek => Words {
      towns: ["Αθήνα", "ΑΘΗΝΑ", "Ἀθῆναι"],
      names: ["Οδός", "ΟΔΟΣ", "Ὁδὸς", "Μαΐου", "ΜΑΪΟΥ", "μαι\u{301}ου", "Μᾱΐου", "Maïou"],
    }
    :turkish => Words {
      towns: ["İzmir", "IZMIR", "Ízmir"],
      names: ["Sıra", "Sira", "SIRA", "SİRA", "SI\u{307}RA", "Şıra", "Sîra", "Işık  Yolu"],
    }
    :signed => Words {
      towns: ["Bishop\u{2019}s", "BISHOP'S", "Bishops"],
      names: [
        "King's",
        "king\u{2018}s",
        "King\u{2bc}s",
        "Kings",
        "A\u{2013}Z",
        "a-z",
        "A\u{2014}Z",
      ],
    }
  }
}

// Records use these dates, and lookups also use the first of `all_dates`, which is before them.
const dates = [
  Date { year: 1969, month: 12, day: 31 },
  Date { year: 1970, month: 1, day: 1 },
  Date { year: 1970, month: 1, day: 2 },
  Date { year: 2000, month: 2, day: 29 },
  Date { year: 9999, month: 12, day: 31 },
]

const all_dates = [Date { year: 0, month: 1, day: 1 }].list() + dates

// Returns the index's records and the batch's, or none if they can't all be true.
fn combined(records: Batch, batch: Batch) -> Batch? {
  all = joined(records, batch)
  if not blank_streets(batch).is_empty() { return none }
  if batch.cancellations.any(a => opening_of(all, a.street) is none) { return none }
  if batch.renamings.any(a => cancels(batch, a)) { return none }
  is_sensible = opens_once(all) and renames_sensibly(all) and moves_sensibly(all)
  if is_sensible and shares_no_name(all) { all } else { none }
}

// Nothing is kept of a cancellation, or of the renaming that it calls off.
fn joined(records: Batch, batch: Batch) -> Batch {
  Batch {
    openings: records.openings + batch.openings,
    renamings: records.renamings.filter(a => not cancels(batch, a)) + batch.renamings,
    moves: records.moves + batch.moves,
  }
}

fn cancels(batch: Batch, renaming: Renaming) -> Bool {
  batch.cancellations.any(a => is_about(a, renaming))
}

fn is_about(a: Cancellation, b: Renaming) -> Bool {
  a.street == b.street and a.on == b.on and is_same(a.name, b.name)
}

// A renaming on the opening day only repeats the opening.
fn skipped(records: Batch, batch: Batch) -> List<Cancellation> {
  renamings = records.renamings.filter(a => opening_of(records, a.street)?.on != a.on)
  batch.cancellations.filter(a => not renamings.any(b => is_about(a, b)))
}

fn blank_streets(all: Batch) -> List<StreetId> {
  all.openings.filter(a => is_plainly_blank(a.name) or is_plainly_blank(a.town)).map(a => a.street)
    + all.renamings.filter(a => is_plainly_blank(a.name)).map(a => a.street)
    + all.moves.filter(a => is_plainly_blank(a.town)).map(a => a.street)
    + all.cancellations.filter(a => is_plainly_blank(a.name)).map(a => a.street)
}

fn opens_once(all: Batch) -> Bool {
  all.openings.all(a => all.openings.all(b => a.street != b.street or is_repeat(a, b)))
}

fn is_repeat(a: Opening, b: Opening) -> Bool {
  matches(a.town, b.town) and is_same(a.name, b.name) and a.on == b.on
}

fn renames_sensibly(all: Batch) -> Bool {
  all.renamings.all(a => {
    opening = opening_of(all, a.street) else return false
    if opening.on is some(opened)
        and (a.on < opened or (a.on == opened and not is_same(a.name, opening.name))) {
      return false
    }

    all.renamings.all(b => a.street != b.street or a.on != b.on or is_same(a.name, b.name))
  })
}

fn moves_sensibly(all: Batch) -> Bool {
  all.moves.all(a => {
    opening = opening_of(all, a.street) else return false
    if opening.on is some(opened) and a.on < opened { return false }
    towns_given(all, a.street, a.on).all(town => matches(town, a.town))
  })
}

fn shares_no_name(all: Batch) -> Bool {
  all_dates.all(on => {
    addresses = List.filled_by(street_count, street => address_on(all, u64(street), on))
    in_use = addresses.filter_map(address => address)
    Set.of(in_use).size == in_use.size
  })
}

// Whether what a refusal says is so, and is about the batch.
fn is_true(refusal: Refusal, records: Batch, batch: Batch) -> Bool {
  all = joined(records, batch)
  match refusal {
    :blank_name(id) => blank_streets(batch).has(id)
    :unknown_street(id) => {
      is_named = batch.renamings.any(a => a.street == id)
        or batch.moves.any(a => a.street == id)
        or batch.cancellations.any(a => a.street == id)
      is_named and opening_of(all, id) is none
    }
    :opened_twice(id) => batch.openings.any(a => {
      a.street == id and all.openings.any(b => b.street == id and not is_repeat(a, b))
    })
    :renamed_before_opening(id, on) => {
      opened = opening_of(all, id)?.on else return false
      on < opened and not names_given(batch, id, on).is_empty()
    }
    :two_names(id, on) =>
      names_given(batch, id, on).any(a => { names_given(all, id, on).any(b => not is_same(a, b)) })
    :moved_before_opening(id, on) => {
      opened = opening_of(all, id)?.on else return false
      on < opened and batch.moves.any(a => a.street == id and a.on == on)
    }
    :two_towns(id, on) =>
      towns_given(batch, id, on).any(a => { towns_given(all, id, on).any(b => not matches(a, b)) })
    :renamed_and_cancelled(id, on) =>
      batch.renamings.any(a => a.street == id and a.on == on and cancels(batch, a))
    :name_taken(Clash { street, other, on }) => {
      day = on else all_dates[0]
      address = address_on(all, street, day) else return false

      // The clash starts on the day that one of the two gets the address. It's the batch that gives
      // the first one its name or town, but once that street has moves, the other may be an older
      // record. A street that keeps its name gets the address on the day that's called off.
      ours = if all.moves.any(a => a.street == street) { all } else { batch }
      is_called_off =
        records.renamings.any(a => a.street == street and a.on == on and cancels(batch, a))
      is_start = has_record(ours, street, on) or has_record(all, other, on) or is_called_off
      street != other and address_on(all, other, day) == address and is_start
    }
    :full => false
  }
}

fn names_given(all: Batch, street: StreetId, on: Date?) -> List<Text> {
  all.openings.filter(a => a.street == street and a.on == on).map(a => a.name)
    + all.renamings.filter(a => a.street == street and a.on == on).map(a => a.name)
}

// Openings come first, and then moves in the order that they were listed.
fn towns_given(all: Batch, street: StreetId, on: Date?) -> List<Text> {
  all.openings.filter(a => a.street == street and a.on == on).map(a => a.town)
    + all.moves.filter(a => a.street == street and a.on == on).map(a => a.town)
}

fn has_record(all: Batch, street: StreetId, on: Date?) -> Bool {
  not (names_given(all, street, on) + towns_given(all, street, on)).is_empty()
}

fn is_same(a: Str, b: Str) -> Bool { unicode.trim(a) == unicode.trim(b) }

fn matches(a: Str, b: Str) -> Bool { plain_key(a) == plain_key(b) }

fn opening_of(all: Batch, street: StreetId) -> read Opening? {
  all.openings.first_where(opening => opening.street == street)
}

fn name_on(all: Batch, street: StreetId, on: Date) -> Text? {
  past = all.renamings.filter(renaming => renaming.street == street and renaming.on <= on)
  if past.max_by(renaming => renaming.on) is some(latest) { return unicode.trim(latest.name) }
  unicode.trim((try opening_of(all, street)).name)
}

fn town_on(all: Batch, street: StreetId, on: Date) -> Text? {
  past = all.moves.filter(move => move.street == street and move.on <= on)
  if past.max_by(move => move.on) is some(latest) {
    return unicode.trim(towns_given(all, street, latest.on)[0])
  }

  unicode.trim((try opening_of(all, street)).town)
}

fn address_on(all: Batch, street: StreetId, on: Date) -> (Text, Text)? {
  opening = try opening_of(all, street)
  if opening.on is some(opened) and on < opened { return none }
  (plain_key(try town_on(all, street, on)), plain_key(try name_on(all, street, on)))
}

fn expect_same_answers(index: Index, all: Batch, words: Words, today: Date) {
  for on in all_dates {
    for id in u64(0)..street_count {
      found = index.address_of(id, on)
      expect (found is none) == (address_on(all, id, on) is none)
      if found is some(address) {
        expect town_on(all, id, on) == address.town and name_on(all, id, on) == address.name
      }
    }
  }

  by_date = all_dates.map(on => List.filled_by(street_count, id => address_on(all, u64(id), on)))
  for town in words.towns {
    for name in words.names {
      address = some((plain_key(town), plain_key(name)))
      candidates = index.candidates(town, name, today)
      var holders = List<StreetId>()

      for at, on in all_dates {
        holder = by_date[at].find(address).map(id => u64(id))
        if holder is some(id) { holders.push_unique(id) }

        found = index.resolve(town, name, on, today)
        expect found?.id == holder
        if found is some(street) {
          expect name_on(all, street.id, today) == street.current_name
          expect town_on(all, street.id, today) == street.current_town
        }

        for candidate in candidates {
          is_covered = candidate.periods.any(period => {
            (period.since else on) <= on and (period.until.map(until => on < until) else true)
          })

          expect is_covered == (holder == candidate.id)
        }
      }

      expect candidates.map(candidate => candidate.id) == holders
      for Candidate { id, current_name, current_town, periods } in candidates {
        expect name_on(all, id, today) == current_name and town_on(all, id, today) == current_town
        for at in 1..periods.size {
          expect periods[at - 1].until is some(end)
            and periods[at].since is some(start)
            and end < start
        }
      }
    }
  }
}

// Gives a batch to both versions, and returns whether they accepted it.
fn apply_to_both(edit index: Index, edit records: Batch, batch: Batch) -> Bool {
  all = combined(records, batch) else {
    expect index.apply(batch) fails refusal and is_true(refusal, records, batch)
    return false
  }

  expect index.apply(batch) == skipped(records, batch)
  records = all
  true
}

fn pick<T: Copy>(edit rng: random.Rng, items: [T]) -> T { items[rng.below(items.size)] }

const blanks: List<Text> = [" ", "\u{200b} \u{ad}", "\u{0}", "\u{3164} \u{202a}\u{fe0f}"]

fn pick_word(edit rng: random.Rng, words: [Text]) -> Text {
  if rng.chance(0.01) { pick(edit rng, blanks) } else { pick(edit rng, words) }
}

fn random_batch(edit rng: random.Rng, records: Batch, words: Words, has_moves: Bool) -> Batch {
  var batch = Batch {}
  for _ in 0..rng.between(1, 3) {
    street = u64(rng.below(street_count))
    name = pick_word(edit rng, words.names)
    on = pick(edit rng, dates)
    other = u64(rng.below(street_count))

    if rng.chance(if opening_of(records, street) is none { 0.8 } else { 0.05 }) {
      opened = if rng.chance(0.6) { none } else { some(on) }
      town = pick_word(edit rng, words.towns)
      batch.openings.push(Opening { street, town, name, on: opened })
    } else if has_moves and rng.chance(0.5) {
      add_move(
        edit rng,
        edit batch,
        records,
        Move { street, town: pick_word(edit rng, words.towns), on },
        name,
      )
    } else if rng.chance(0.3) and name_on(records, other, on) is some(theirs) {
      // The street takes another's name, and that one usually gets its name in return.
      returned = if rng.chance(0.7) { name_on(records, street, on) else name } else { name }
      batch.renamings.push(Renaming { street, name: theirs, on })
      batch.renamings.push(Renaming { street: other, name: returned, on })
    } else {
      batch.renamings.push(Renaming { street, name, on })
    }
  }

  rng.shuffle(edit batch.renamings)
  rng.shuffle(edit batch.moves)
  batch
}

// The street may be renamed as it moves, or trade towns with another.
fn add_move(edit rng: random.Rng, edit batch: Batch, records: Batch, move: Move, name: Text) {
  Move { street, on, .. } = move
  other = u64(rng.below(street_count))
  if rng.chance(0.2) { batch.renamings.push(Renaming { street, name, on }) }
  if rng.chance(0.2) and town_on(records, other, on) is some(theirs) {
    batch.moves.push(Move { street, town: theirs, on })
    batch.moves.push(Move { street: other, town: town_on(records, street, on) else move.town, on })
  } else {
    batch.moves.push(move)
  }
}

// Most of these find a renaming, and some call off all of its street's or all of its day's. Some
// have its street and date but any name, as an old one would. The renaming may be sent again,
// replaced or given another date.
fn add_cancellations(edit rng: random.Rng, edit batch: Batch, records: Batch, words: Words) {
  for _ in 0..rng.between(1, 2) {
    if rng.chance(0.15) {
      street = u64(rng.below(street_count))
      name = pick_word(edit rng, words.names)
      batch.cancellations.push(Cancellation { street, name, on: pick(edit rng, dates) })
      continue
    }

    if records.renamings.is_empty() { continue }
    chosen = pick(edit rng, records.renamings)
    called_off = match rng.below(4) {
      0 => records.renamings.filter(a => a.street == chosen.street)
      1 => records.renamings.filter(a => a.on == chosen.on)
      else => [chosen]
    }

    for Renaming { street, name, on } in called_off {
      given: Text = match rng.below(10) {
        0 | 1 => pick_word(edit rng, words.names)
        2 => " {name}\u{a0}"
        else => name
      }

      batch.cancellations.push(Cancellation { street, name: given, on })
    }

    match rng.below(6) {
      0 => batch.renamings.push(chosen)
      1 => batch.renamings.push(Renaming { ..chosen, name: pick(edit rng, words.names) })
      2 => batch.renamings.push(Renaming { ..chosen, on: pick(edit rng, dates) })
      else => {}
    }
  }

  rng.shuffle(edit batch.renamings)
  rng.shuffle(edit batch.cancellations)
}

fn next_batch(
  edit rng: random.Rng,
  records: Batch,
  words: Words,
  has_moves: Bool,
  has_cancellations: Bool,
) -> Batch {
  var batch = random_batch(edit rng, records, words, has_moves)
  if has_cancellations and rng.chance(0.5) {
    if rng.chance(0.5) { batch = Batch {} }
    add_cancellations(edit rng, edit batch, records, words)
  }

  batch
}

fn compare(style: Style, seed: Int, has_moves: Bool = false, has_cancellations: Bool = false) {
  words = words_in(style)
  var rng = random.new(seed)
  var index = Index.new(), records = Batch {}, accepted = 0
  for _ in 0..40 {
    batch = next_batch(edit rng, records, words, has_moves, has_cancellations)
    if apply_to_both(edit index, edit records, batch) {
      expect_same_answers(index, records, words, pick(edit rng, all_dates))

      // Sending it twice in a row is the same as sending it once, and calls off nothing more.
      var twice = copy index
      expect twice.apply(batch) == batch.cancellations
      expect twice.size_in_bytes() == index.size_in_bytes()
      if has_cancellations {
        expect_same_answers(twice, records, words, pick(edit rng, all_dates))
      }

      accepted += 1
    }
  }

  // The run would show little if nearly every batch went the same way.
  expect 3 <= accepted <= 37
  expect_same_answers(index, records, words, dates[3])

  // Sending them all again changes nothing.
  before = copy index
  index.apply(records)
  expect_same_answers(index, records, words, dates[1])
  expect index.size_in_bytes() == before.size_in_bytes()

  // The same records, as one batch in another order, give the same answers.
  rng.shuffle(edit records.openings)
  rng.shuffle(edit records.renamings)
  rng.shuffle(edit records.moves)
  var rebuilt = Index.new()
  rebuilt.apply(records)
  expect_same_answers(rebuilt, records, words, dates[3])
}

test "the index accepts what the plain version does, and gives its answers" {
  set_time_limit(120s)
  compare(:short, each(0..150))
}

test "so it does with names that are long, irregular or have spaces" {
  set_time_limit(120s)
  compare(each(:long, :around_a_long_header, :irregular, :spaced), each(0..25))
}

test "so it does with names as they're printed and typed" {
  set_time_limit(120s)
  compare(each(:signed, :pasted, :greek, :turkish), each(0..25))
}

test "so it does with moves" {
  set_time_limit(120s)
  compare(:short, each(0..200), has_moves: true)
}

test "so it does with moves, however the towns are spelled" {
  set_time_limit(120s)
  compare(each(Style.all[1..]), each(0..12), has_moves: true)
}

test "so it does with cancellations" {
  set_time_limit(120s)
  compare(:short, each(0..100), has_moves: each(false, true), has_cancellations: true)
}

test "so it does with cancellations, however the names are spelled" {
  set_time_limit(120s)
  compare(each(Style.all[1..]), each(0..8), has_moves: true, has_cancellations: true)
}

// A phone that last had `index` has missed the batches that make up `missed`.
data Phone { index: Index, missed: Batch }

// Has a phone fall behind at each accepted batch, and try to catch up after each later one. Returns
// how often one did so with cancellations.
fn catch_up(style: Style, seed: Int) -> Int {
  words = words_in(style)
  var rng = random.new(seed)
  var index = Index.new(), records = Batch {}, phones = List<Phone>(), caught_up = 0
  for _ in 0..40 {
    batch = next_batch(edit rng, records, words, has_moves: true, has_cancellations: true)
    before = copy index
    if not apply_to_both(edit index, edit records, batch) { continue }

    for edit phone in phones {
      phone.missed.openings += batch.openings
      phone.missed.renamings += batch.renamings
      phone.missed.moves += batch.moves
      phone.missed.cancellations += batch.cancellations

      var updated = copy phone.index
      updated.apply(phone.missed) catch _ { continue }
      expect_same_answers(updated, records, words, pick(edit rng, all_dates))
      caught_up += Int(not phone.missed.cancellations.is_empty())
    }

    phones.push(Phone { index: before, missed: batch })
  }

  caught_up
}

test "batches that were accepted in turn, once joined, are refused or give the same answers" {
  set_time_limit(120s)
  style = each(Style.all)
  var caught_up = 0
  for seed in 0..if style == :short { 40 } else { 4 } { caught_up += catch_up(style, seed) }

  // Refusing them all would show nothing.
  expect caught_up >= 20
}
