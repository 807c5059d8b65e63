// Finds the street that an old address meant, even if names have since been changed, swapped or
// reused.
//
//     var index = Index.new()
//     index.apply(Batch { openings: [Opening { street: 7, town: "Eastwick", name: "Mill Lane" }] })
//     street = index.resolve("Eastwick", "mill lane", on: printed, today: today)

pub module

part batches, checking

import time { Date }
import unicode
import ./tables/days { Day, date_of, day_bits, day_of, earliest, forever }
import ./tables/history { Meaning, StreetNumber, count_started }
import ./tables/meanings { Meanings }
import ./tables/names { NameKey, Names }
import ./tables/slot { Address, Town, max_towns }
import ./tables/streets { Naming, Streets }

// A street's identity, such as its number in a national register. It's unique across all towns.
pub type StreetId = u64

pub type Index { towns: Names, names: Names, streets: Streets, meanings: Meanings }

// The name is borrowed from the index.
pub data Street { id: StreetId, current_name: Str }

// A street that a name may mean, and the periods when it did, oldest first.
pub data Candidate { id: StreetId, current_name: Str, periods: List<Period> }

// From `since` up to, but not including, `until`. None means that the period has no such end.
pub data Period { since: Date?, until: Date? }

pub fn Index.new() -> Index {
  Index { towns: Names(), names: Names(), streets: Streets(), meanings: Meanings() }
}

// Returns the street that had this name in this town on the date `on`, with the name that it has
// `today`. On the day of a renaming, the new name counts and the old one doesn't.
pub fn Index.resolve(self, town: Str, name: Str, on: Date, today: Date) -> Street? {
  from self

  meaning = try @meanings.on(try @address(town, name), day_of(on))
  Street { id: @streets.id(meaning.street), current_name: @name_on(meaning.street, day_of(today)) }
}

// For an address with no date. Returns every street of this town that has had the name or is due to
// get it, each once, in the order that they first got it.
pub fn Index.candidates(self, town: Str, name: Str, today: Date) -> List<Candidate> {
  from self

  address = @address(town, name) else return []
  var candidates = List<Candidate>()
  for meanings in @meanings.with_history(address, history => by_street(history)) {
    street = meanings[0].street
    current_name = @name_on(street, day_of(today))
    candidates.push(Candidate {
      id: @streets.id(street),
      current_name,
      periods: periods_of(meanings),
    })
  }

  candidates
}

pub fn Index.street_count(self) -> Size { @streets.count() }

// Returns how much memory the index's contents take. Its lists may have reserved more to grow into.
pub fn Index.size_in_bytes(self) -> Int {
  @towns.size_in_bytes()
    + @names.size_in_bytes()
    + @streets.size_in_bytes()
    + @meanings.size_in_bytes()
}

fn Index.address(self, town: Str, name: Str) -> Address? {
  Address { town: u32(try @towns.find(town)), name: try @names.find(name) }
}

fn Index.name_on(self, street: StreetNumber, day: Day) -> Str {
  @names.text(@streets.name_on(street, day))
}

// Groups a history's meanings, with the streets in the order that they first appear.
fn by_street(history: [Meaning]) -> List<List<Meaning>> {
  if history.size == 1 { return [history.list()] }
  history.group_by(meaning => meaning.street).values()
}

// Joins one street's meanings where they touch, as they do if a name was only spelled anew.
fn periods_of(meanings: [Meaning]) -> List<Period> {
  var periods = List<Period>()
  for at, meaning in meanings {
    if at > 0 and meanings[at - 1].until == meaning.since {
      periods[periods.size - 1].until = date_of(meaning.until)
    } else {
      periods.push(Period { since: date_of(meaning.since), until: date_of(meaning.until) })
    }
  }

  periods
}
