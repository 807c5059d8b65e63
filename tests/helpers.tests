// What the tests in this folder share. Unless a test says otherwise, a street is in Eastwick.

import streetnames {
  Batch, Cancellation, Clash, Index, Move, Opening, Period, Refusal, Renaming, StreetId,
}
import time { Date }
import unicode

pub const today = Date { year: 2027, month: 1, day: 9 }

pub fn date(text: Str) -> Date { Date.parse(text) else panic("a test's dates are valid") }

pub fn opening(street: StreetId, name: Str, on: Str? = none, town: Str = "Eastwick") -> Opening {
  Opening { street, town, name, on: on.map(text => date(text)) }
}

pub fn renaming(street: StreetId, name: Str, on: Str) -> Renaming {
  Renaming { street, name, on: date(on) }
}

pub fn move(street: StreetId, town: Str, on: Str) -> Move { Move { street, town, on: date(on) } }

pub fn cancellation(street: StreetId, name: Str, on: Str) -> Cancellation {
  Cancellation { street, name, on: date(on) }
}

pub fn index_of(take openings: List<Opening>, take renamings: List<Renaming> = []) -> Index {
  var index = Index.new()
  index.apply(Batch { openings, renamings })
  index
}

pub fn taken(street: StreetId, other: StreetId, on: Str) -> Refusal {
  :name_taken(Clash { street, other, on: date(on) })
}

// Says what an address meant on a date, as "7 High Street, Eastwick" or "nothing". The name and
// town are those that the street has `now`.
pub fn meant(index: Index, name: Str, on: Str, town: Str = "Eastwick", now: Date = today) -> Text {
  street = index.resolve(town, name, on: date(on), today: now) else return "nothing"
  "{street.id} {street.current_name}, {street.current_town}"
}

// Describes each candidate, as "7 High Street, Eastwick: 1900-01-01..1950-01-01 2000-01-01..".
pub fn candidates(index: Index, name: Str, town: Str = "Eastwick") -> List<Text> {
  index.candidates(town, name, today).map(street => {
    periods = street.periods.map(describe).join(" ")
    "{street.id} {street.current_name}, {street.current_town}: {periods}"
  })
}

fn describe(period: Period) -> Text {
  [period.since, period.until].map(end => end.map(day => "{day}") else "").join("..")
}

// Says where a street was on a date, as "High Street, Eastwick" or "nothing".
pub fn address(index: Index, street: StreetId, on: Str) -> Text {
  found = index.address_of(street, date(on)) else return "nothing"
  "{found.name}, {found.town}"
}

// Returns the characters that have a Unicode property.
pub fn chars_with(property: Str) -> List<Char> {
  ranges = unicode.property_ranges(property) else panic("a test's properties are known")
  var chars = List<Char>()
  for range in ranges.chunks(2) {
    for code in range[0]..=range[1] {
      chars.push(Char.of(u32(code)) else panic("a test's properties leave out the surrogates"))
    }
  }

  chars
}
