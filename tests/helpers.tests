import streetnames { Batch, Cancellation, Index, Move, Opening, Renaming, StreetId }
import time { Date }
import unicode

pub const today = Date { year: 2027, month: 1, day: 8 }

pub fn date(text: Str) -> Date { Date.parse(text) else panic("a test's dates are valid") }

pub fn opening(street: StreetId, name: Str, on: Str? = none, town: Str = "Eastwick") -> Opening {
  Opening { street, town, name, on: on.map(text => date(text)) }
}

pub fn renaming(street: StreetId, name: Str, on: Str) -> Renaming {
  Renaming { street, name, on: date(on) }
}

pub fn move(street: StreetId, town: Str, on: Str) -> Move { Move { street, town, on: date(on) } }

pub fn cancellation(street: StreetId, name: Str, on: Str) -> Cancellation {
  Cancellation { street, name, on: date(on) }
}

pub fn index_of(take openings: List<Opening>, take renamings: List<Renaming> = []) -> Index {
  var index = Index.new()
  index.apply(Batch { openings, renamings })
  index
}

// Says what a name meant on a date, as "7 High Street" or "nothing".
pub fn meant(index: Index, name: Str, on: Str, town: Str = "Eastwick") -> Text {
  street = index.resolve(town, name, on: date(on), today: today) else return "nothing"
  "{street.id} {street.current_name}"
}

// Says where a street was on a date, as "High Street, Eastwick" or "nothing".
pub fn address(index: Index, street: StreetId, on: Str) -> Text {
  found = index.address_of(street, date(on)) else return "nothing"
  "{found.name}, {found.town}"
}

// Returns the characters that have a Unicode property.
pub fn chars_with(property: Str) -> List<Char> {
  ranges = unicode.property_ranges(property) else panic("a test's properties are known")
  var chars = List<Char>()
  for range in ranges.chunks(2) {
    for code in range[0]..=range[1] {
      chars.push(Char.of(u32(code)) else panic("a test's properties leave out the surrogates"))
    }
  }

  chars
}
