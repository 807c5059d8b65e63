// Compares the index with a plain version that's quick enough for a whole register. It keeps each
// street's records in a Map, and works out a name's periods from them whenever it's asked.

import random
import streetnames {
  Batch, Cancellation, Candidate, Index, Move, Opening, Period, Renaming, Street, StreetAddress,
  StreetId,
}
import time { Date }
import unicode
import ../bench/register { Query, Register, Script }
import ./plain_matching { plain_key }

type Address = (Text, Text)

type Dated = List<(Date?, Text)>

// A street's towns and names, oldest first.
type Records { towns: Dated, names: Dated }

// `holders` has the streets that have had each town and name, and some that no longer do.
type PlainIndex {
  streets: Map<StreetId, Records> = Map(),
  holders: Map<Address, Set<StreetId>> = Map(),
}

fn address_of(town: Str, name: Str) -> Address { (plain_key(town), plain_key(name)) }

fn order(date: Date?) -> Int { date?.day_number() else Int.min_value() }

fn text_on(texts: Dated, on: Date?) -> Str {
  latest = texts.find_last_where(((since, _)) => order(since) <= order(on)) else 0
  unicode.trim(texts[latest].1)
}

// Returns each day on which the street gets a name or a town, and its address from then on.
fn Records.addresses(self) -> List<(Date?, Address)> {
  var days = (@towns + @names).map(((since, _)) => since).sorted_by(order)
  days.dedup()
  days.map(day => (day, address_of(text_on(@towns, day), text_on(@names, day))))
}

// Returns the index with the batch's records, or none if they can't all be true. A register doesn't
// repeat an opening, so compare_small_batches.tests covers that.
fn PlainIndex.plus(take self, batch: Batch) -> PlainIndex? {
  var next = self, changed = Set<StreetId>(), named = List<Address>()
  for Opening { street, town, name, on } in batch.openings {
    next.streets[street] = Records { towns: [(on, town)], names: [(on, name)] }
    changed.add(street)
  }

  for Cancellation { street, name, on } in batch.cancellations {
    if batch.renamings.has(Renaming { street, name, on }) { return none }
    edit records = try next.streets.get(street)
    if records.names[0].0 != on {
      records.names.retain(((since, given)) => since != on or given != name)
    }

    changed.add(street)
  }

  for Renaming { street, name, on } in batch.renamings {
    edit records = try next.streets.get(street)
    if not add(edit records.names, name, on, other => other == name) { return none }
    changed.add(street)
  }

  for Move { street, town, on } in batch.moves {
    edit records = try next.streets.get(street)
    fits = add(edit records.towns, town, on, other => plain_key(other) == plain_key(town))
    if not fits { return none }
    changed.add(street)
  }

  for id in changed {
    for (_, address) in next.records(id).addresses() {
      next.holders.get_or_insert(address, Set()).add(id)
      named.push(address)
    }
  }

  if named.all(address => next.has_one_holder_a_day(address)) { next } else { none }
}

// Returns false if the record is before the first, or another on its day isn't the same.
fn add(edit texts: Dated, text: Str, on: Date, is_same: fn(Str) -> Bool) -> Bool {
  if order(on) < order(texts[0].0) { return false }
  if texts.first_where(((since, _)) => since == on) is some((_, other)) { return is_same(other) }
  texts.push((on, text))
  texts.sort_by(((since, _)) => order(since))
  true
}

fn PlainIndex.records(self, id: StreetId) -> read Records {
  @streets.get(id) else panic("a holder has records")
}

fn PlainIndex.periods(self, address: Address) -> List<(StreetId, Period)> {
  var periods = List<(StreetId, Period)>()
  for id in @holders.get(address) else Set() {
    addresses = @records(id).addresses()
    for at, (since, held) in addresses {
      if held != address { continue }
      periods.push((id, Period { since, until: addresses.get(at + 1)?.0 }))
    }
  }

  periods.sorted_by(((_, period)) => order(period.since))
}

fn PlainIndex.has_one_holder_a_day(self, address: Address) -> Bool {
  periods = @periods(address).map(((_, period)) => period)
  for at in 1..periods.size {
    until = periods[at - 1].until else return false
    if order(periods[at].since) < order(until) { return false }
  }

  true
}

fn PlainIndex.name_on(self, id: StreetId, on: Date) -> Str { text_on(@records(id).names, on) }

fn PlainIndex.town_on(self, id: StreetId, on: Date) -> Str { text_on(@records(id).towns, on) }

fn PlainIndex.address_of(self, id: StreetId, on: Date) -> StreetAddress? {
  from self

  if order(on) < order(@records(id).names[0].0) { return none }
  StreetAddress { town: @town_on(id, on), name: @name_on(id, on) }
}

fn PlainIndex.resolve(self, town: Str, name: Str, on: Date, today: Date) -> Street? {
  from self

  for (id, Period { since, until }) in @periods(address_of(town, name)) {
    if order(since) <= order(on) and (until is none or order(on) < order(until)) {
      return Street { id, current_name: @name_on(id, today), current_town: @town_on(id, today) }
    }
  }

  none
}

fn PlainIndex.candidates(self, town: Str, name: Str, today: Date) -> List<Candidate> {
  from self

  var candidates = List<Candidate>()
  for id, held in @periods(address_of(town, name)).group_by(((id, _)) => id) {
    var periods = List<Period>()
    for (_, period) in held {
      if edit periods.last() is some(last) and last.until == period.since {
        last.until = period.until
      } else {
        periods.push(period)
      }
    }

    candidates.push(Candidate {
      id,
      current_name: @name_on(id, today),
      current_town: @town_on(id, today),
      periods,
    })
  }

  candidates
}

// Gives a batch to both versions, and returns whether they accepted it.
fn apply_to_both(edit index: Index, edit plain: PlainIndex, batch: Batch) -> Bool {
  next = plain.plus(batch) else {
    expect index.apply(batch) fails _
    return false
  }

  index.apply(batch)
  plain = next
  true
}

fn load(edit source: Register) -> (Index, PlainIndex) {
  var batches = List<Batch>()
  for first in 0..source.street_count() by 500 {
    batches.push(source.openings(first, min(first + 500, source.street_count())))
  }

  for batch in source.renamings(1500) {
    batches.push(Batch { renamings: batch.renamings + [source.mistake()] })
    batches.push(batch)
  }

  var index = Index.new(), plain = PlainIndex {}
  for batch in batches { _ = apply_to_both(edit index, edit plain, batch) }
  (index, plain)
}

fn expect_same_answers(index: Index, plain: PlainIndex, query: Query, today: Date) {
  on = query.on else today
  expect index.resolve(query.town, query.name, on, today)
    == plain.resolve(query.town, query.name, on, today)
  expect index.candidates(query.town, query.name, today)
    == plain.candidates(query.town, query.name, today)
}

// Going back in time makes many records ones that were announced ahead.
fn some_date(number: Int) -> Date { Date { year: 1880 + number % 150, month: 6, day: 1 } }

// Asks as the register's users do, and then about each street.
fn expect_same_register(index: Index, plain: PlainIndex, edit source: Register) {
  for round in 0..3000 {
    expect_same_answers(index, plain, source.query(), some_date(round))
  }

  for round, id in plain.streets.keys() {
    on = some_date(round)
    address = plain.address_of(id, on)
    expect index.address_of(id, on) == address
    StreetAddress { town, name } = address else continue
    expect_same_answers(index, plain, Query { town, name, on }, some_date(round / 7))
  }
}

test "a register gets the plain version's answers, in every script" {
  set_time_limit(120s)
  var source = Register(30, 300, each(Script.all))
  (index, plain) = load(edit source)
  for round in 0..3000 {
    expect_same_answers(index, plain, source.query(), some_date(round))
  }
}

test "a register gets the plain version's answers after towns merge, are renamed and trade streets" {
  set_time_limit(120s)
  var source = Register(30, 300, each(Script.mixed, Script.greek)), rng = random.new(1)
  var (index, plain) = load(edit source)
  ids = plain.streets.keys()
  var accepted = 0
  for round in 0..60 {
    // Streets that are neighbors in the register are mostly of one town.
    first = rng.below(ids.size - 100)
    on = some_date(50 + rng.below(100))
    other = plain.town_on(ids[rng.below(ids.size)], on)
    town: Text = match rng.below(3) {
      0 => "{other} {round}"
      1 => unicode.upper(other)
      else => other
    }

    moves = ids[first..first + 100].map(street => Move { street, town, on })
    accepted += Int(apply_to_both(edit index, edit plain, Batch { moves }))
  }

  expect 20 <= accepted < 60
  expect_same_register(index, plain, edit source)
}

test "a register gets the plain version's answers after renamings are called off and postponed" {
  set_time_limit(120s)
  var source = Register(30, 300, each(Script.mixed, Script.turkish)), rng = random.new(1)
  var (index, plain) = load(edit source)
  ids = plain.streets.keys()
  var accepted = 0
  for _ in 0..100 {
    var batch = Batch {}
    first = rng.below(ids.size - 10)
    for street in ids[first..first + 10] {
      for (since, name) in plain.records(street).names[1..] {
        on = since else panic("a renaming has a date")
        if rng.chance(0.3) { continue }
        batch.cancellations.push(Cancellation { street, name, on })
        if rng.chance(0.3) and on.plus_days(30) is some(later) {
          batch.renamings.push(Renaming { street, name, on: later })
        }
      }
    }

    accepted += Int(apply_to_both(edit index, edit plain, batch))
  }

  expect 20 <= accepted < 100
  expect_same_register(index, plain, edit source)
}
