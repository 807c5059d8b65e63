// Compares the index with a plain version that's quick enough for a whole register. It keeps each
// street's records in a Map, and works out a name's periods from them whenever it's asked.

import streetnames { Batch, Candidate, Index, Period, Street, StreetId }
import time { Date }
import unicode
import ../bench/register { Register, Script }
import ./plain_matching { plain_key }

type Address = (Text, Text)

// A street's names, oldest first.
type Records { town: Text, names: List<(Date?, Text)> }

// `holders` has the streets that have had each town and name.
type PlainIndex {
  streets: Map<StreetId, Records> = Map(),
  holders: Map<Address, Set<StreetId>> = Map(),
}

fn address_of(town: Str, name: Str) -> Address { (plain_key(town), plain_key(name)) }

fn order(date: Date?) -> Int { date?.day_number() else Int.min_value() }

// Returns the index with the batch's records, or none if they can't all be true. A register doesn't
// repeat an opening, so tests/model.tests covers that.
fn PlainIndex.plus(take self, batch: Batch) -> PlainIndex? {
  var next = self, named = List<Address>()
  for opening in batch.openings {
    next.streets[opening.street] = Records { town: opening.town, names: [] }
    named.push(try next.add(opening.street, opening.name, opening.on))
  }

  for renaming in batch.renamings {
    named.push(try next.add(renaming.street, renaming.name, renaming.on))
  }

  if named.all(address => next.has_one_holder_a_day(address)) { next } else { none }
}

fn PlainIndex.add(edit self, id: StreetId, name: Str, on: Date?) -> Address? {
  edit records = try @streets.get(id)
  if records.names.first() is some((opened, _)) and order(on) < order(opened) { return none }
  if records.names.any(((since, other)) => since == on and other != name) { return none }
  records.names.push_unique((on, name))
  records.names.sort_by(((since, _)) => order(since))

  address = address_of(records.town, name)
  @holders.get_or_insert(address, Set()).add(id)
  address
}

fn PlainIndex.periods(self, address: Address) -> List<(StreetId, Period)> {
  var periods = List<(StreetId, Period)>()
  for id in @holders.get(address) else Set() {
    Records { town, names } = @streets.get(id) else panic("a holder has records")
    for at, (since, name) in names {
      if address_of(town, name) != address { continue }
      periods.push((id, Period { since, until: names.get(at + 1)?.0 }))
    }
  }

  periods.sorted_by(((_, period)) => order(period.since))
}

fn PlainIndex.has_one_holder_a_day(self, address: Address) -> Bool {
  periods = @periods(address).map(((_, period)) => period)
  for at in 1..periods.size {
    until = periods[at - 1].until else return false
    if order(periods[at].since) < order(until) { return false }
  }

  true
}

fn PlainIndex.name_on(self, id: StreetId, on: Date) -> Str {
  records = @streets.get(id) else panic("a holder has records")
  latest = records.names.find_last_where(((since, _)) => order(since) <= order(on)) else 0
  unicode.trim(records.names[latest].1)
}

fn PlainIndex.town(self, id: StreetId) -> Str {
  records = @streets.get(id) else panic("a holder has records")
  unicode.trim(records.town)
}

fn PlainIndex.resolve(self, town: Str, name: Str, on: Date, today: Date) -> Street? {
  from self

  for (id, Period { since, until }) in @periods(address_of(town, name)) {
    if order(since) <= order(on) and (until is none or order(on) < order(until)) {
      return Street { id, current_name: @name_on(id, today), current_town: @town(id) }
    }
  }

  none
}

fn PlainIndex.candidates(self, town: Str, name: Str, today: Date) -> List<Candidate> {
  from self

  var candidates = List<Candidate>()
  for id, held in @periods(address_of(town, name)).group_by(((id, _)) => id) {
    var periods = List<Period>()
    for (_, period) in held {
      if edit periods.last() is some(last) and last.until == period.since {
        last.until = period.until
      } else {
        periods.push(period)
      }
    }

    candidates.push(Candidate {
      id,
      current_name: @name_on(id, today),
      current_town: @town(id),
      periods,
    })
  }

  candidates
}

test "a register gets the plain version's answers, in every script" {
  set_time_limit(120s)
  var source = Register(30, 300, each(Script.all)), batches = List<Batch>()
  for first in 0..source.street_count() by 500 {
    batches.push(source.openings(first, min(first + 500, source.street_count())))
  }

  for batch in source.renamings(1500) {
    batches.push(Batch { renamings: batch.renamings + [source.mistake()] })
    batches.push(batch)
  }

  var index = Index.new(), plain = PlainIndex {}
  for batch in batches {
    if plain.plus(batch) is some(next) {
      index.apply(batch)
      plain = next
    } else {
      expect index.apply(batch) fails _
    }
  }

  // Going back in time makes many renamings ones that were announced ahead.
  for round in 0..3000 {
    query = source.query()
    today = Date { year: 1880 + round % 150, month: 6, day: 1 }
    on = query.on else today
    expect index.resolve(query.town, query.name, on, today)
      == plain.resolve(query.town, query.name, on, today)
    expect index.candidates(query.town, query.name, today)
      == plain.candidates(query.town, query.name, today)
  }
}
