// Finds the street that an old address meant, even if names have since been changed, swapped or
// reused, or the street is now in another town.
//
//     var index = Index.new()
//     index.apply(Batch { openings: [Opening { street: 7, town: "Eastwick", name: "Mill Lane" }] })
//     street = index.resolve("Eastwick", "mill lane", on: printed, today: today)

pub module

part applying, batches, checking, clashes, combining, drafting, linking, sources, steps, writing
part proofs/checking, proofs/writing

import time { Date }
import unicode
import ./tables/days { Day, date_of, day_bits, day_of, earliest, forever }
import ./tables/hashing { hash_number }
import ./tables/history { Meaning, TimelineNumber, count_started, meaning_on }
import ./tables/matching { is_blank }
import ./tables/meanings { Meanings }
import ./tables/names { NameKey, Names, Spelling, Wanted, usual }
import ./tables/runs { Run }
import ./tables/slot { Address, Current }
import ./tables/slots { hash_address }
import ./tables/streets {
  Dated, StreetNumber, Streets, Timeline, goes_by, id_finds_its_timeline, timelines_have_own_ids,
}
import ./tables/table { Table }

// A street's identity, such as its number in a national register. It's unique across all towns.
pub type StreetId = u64

pub type Index { towns: Names, names: Names, streets: Streets, meanings: Meanings }
  // Every meaning is of a street that the index has.
  claim every address: Address {
    if @meanings.current_at(address) is some(current) {
      @streets.has_id(current.id) and @names.has_key(address.name) and @towns.has(current.town)
    }
  }
  claim every address: Address {
    every meaning in @meanings.history_at(address) { @streets.has_timeline(meaning.timeline) }
  }

  // Every name and town that a street has had is interned.
  claim every number: TimelineNumber {
    every naming in @streets.namings_at(number) { @names.has(naming.spelling) }
  }
  claim every number: TimelineNumber {
    every town in @streets.towns_at(number) { @towns.has(town.spelling) }
  }

// The name and town are borrowed from the index.
pub data Street { id: StreetId, current_name: Str, current_town: Str }

// A street that a name may mean, and the periods when it had that name in that town, oldest first.
pub data Candidate { id: StreetId, current_name: Str, current_town: Str, periods: List<Period> }

// Where a street was on some date, and what it was called. Both are borrowed from the index.
pub data StreetAddress { town: Str, name: Str }

// From `since` up to, but not including, `until`. None means that the period has no such end.
pub data Period { since: Date?, until: Date? }

// Most towns' names fit in 16 bytes, so their keys are nearly consecutive, and take two bytes a
// slot.
const town_spacing = 4

// Whether the index says that an address meant this street on a day.
spec fn Index.meant(self, address: Address, day: Day, id: StreetId) -> Bool {
  if @meanings.current_at(address) is some(current) {
    return current.id == id and current.since <= day < forever
  }

  any meaning in @meanings.history_at(address) {
    @streets.id_at(meaning.timeline) == id and meaning.since <= day < meaning.until
  }
}

// No address ever means two streets on one day.
pub proof fn names_are_never_shared(index: Index) {
  claim every address: Address, day: Day, id: StreetId, other: StreetId {
    if index.meant(address, day, id) and index.meant(address, day, other) { id == other }
  }
}

// Whether a street has an address on a day exactly if it has opened, and that's the last name and
// the last town that it has been given by then.
spec fn Index.is_address_on(self, timeline: Timeline, day: Day, address: StreetAddress?) -> Bool {
  namings = @streets.namings_in(timeline)
  towns = @streets.towns_in(timeline)
  found = address else return day < namings[0].since
  namings[0].since <= day
    and (any naming in namings {
      goes_by(namings, day, naming.spelling) and found.name.bytes == @names.text_of(naming.spelling)
    })
    and any town in towns {
      goes_by(towns, day, town.spelling) and found.town.bytes == @towns.text_of(town.spelling)
    }
}

spec fn has_each_once(candidates: [Candidate]) -> Bool {
  every at, candidate in candidates {
    every earlier in 0..at { candidates[earlier].id != candidate.id }
  }
}

pub fn Index.new() -> Index {
  Index { towns: Names(town_spacing), names: Names(), streets: Streets(), meanings: Meanings() }
}

// Returns the street that had this name in this town on the date `on`, with the name and town that
// it has `today`. On the day of a renaming or move, the new address counts and the old one doesn't.
pub fn Index.resolve(self, town: Str, name: Str, on: Date, today: Date) -> Street? {
  from self

  // It's the street that the address meant on that day, if there is one, and never another.
  claim every id: StreetId {
    (result?.id == id) == (@address(town, name) is some(found) and @meant(found, day_of(on), id))
  }

  claim never panics
  claim terminates

  address = try @address(town, name)
  day = day_of(on)
  meaning = match try @meanings.find(address) {
    :current(current) => {
      if day < current.since { return none }
      return @holder(address, current, day_of(today))
    }
    :one(only) => try meaning_on([only], day)
    :several(run) => try meaning_on(@meanings.history(run), day)
  }

  @street_on(meaning.timeline, day_of(today))
}

// For an address with no date. Returns every street that has had this name in this town or is due
// to, each once, in the order that they first did.
pub fn Index.candidates(self, town: Str, name: Str, today: Date) -> List<Candidate> {
  from self

  // They're all the streets that the address means on any day, and no others.
  claim every day: Day, id: StreetId {
    if @address(town, name) is some(found) and @meant(found, day, id) {
      result.any(each => each.id == id)
    }
  }

  claim every candidate in result {
    @address(town, name) is some(found) and any day: Day { @meant(found, day, candidate.id) }
  }

  claim has_each_once(result)
  claim never panics
  claim terminates

  address = @address(town, name) else return []
  contents = @meanings.find(address) else return []
  prove every meaning in @meanings.history_at(address) {
    @meant(address, meaning.since, @streets.id_at(meaning.timeline))
  }

  match contents {
    :current(current) => {
      Street { id, current_name, current_town } = @holder(address, current, day_of(today))
      period = Period { since: date_of(current.since), until: none }
      [Candidate { id, current_name, current_town, periods: [period] }]
    }
    :one(only) => [@candidate([only], day_of(today))]
    :several(run) => @candidates_in(@meanings.history(run), day_of(today))
  }
}

// Returns a street's town and name on the date `on`, as its records spelled them, or none if the id
// is unknown or the street hadn't opened.
pub fn Index.address_of(self, street: StreetId, on: Date) -> StreetAddress? {
  from self
  claim if @streets.find(street) is some(number) {
    @is_address_on(@timeline_of(number), day_of(on), result)
  } else {
    result is none
  }

  claim terminates

  timeline = @timeline_of(try @streets.find(street))
  naming = try @streets.names_around(timeline, day_of(on)).0
  town = @streets.town_on(timeline, day_of(on))
  StreetAddress { town: @towns.text(town), name: @names.text(naming.spelling) }
}

pub fn Index.street_count(self) -> Size { @streets.count() }

// Returns how much memory the index's contents take. Its lists may have reserved more to grow into.
pub fn Index.size_in_bytes(self) -> Int {
  @towns.size_in_bytes()
    + @names.size_in_bytes()
    + @streets.size_in_bytes()
    + @meanings.size_in_bytes()
}

// In a large index, a lookup mostly waits for memory, so this starts each read as early as it can.
// The town is found while the name's entry loads, and the slot loads along with the name's text.
inline fn Index.address(self, town: Str, name: Str) -> Address? {
  claim never panics

  town.bytes.prefetch(0)
  wanted = Wanted(name)
  @names.prefetch(wanted)
  town_key = try @towns.find_wanted(Wanted(town), _ => {})
  name_key = try @names.find_wanted(wanted, likely => {
    @meanings.prefetch(Address { town: town_key, name: likely })
  })

  Address { town: town_key, name: name_key }
}

// Returns the street of a current meaning, as it is `today`.
inline fn Index.holder(self, address: Address, current: Current, today: Day) -> Street {
  from self
  proved require @meanings.current_at(address) == current
  claim never panics
  claim result.id == current.id

  if today < current.since and @before_announced(current.id, today) is some(street) {
    return street
  }

  Street {
    id: current.id,
    current_name: @names.text(usual(address.name)),
    current_town: @towns.text(current.town),
  }
}

// For a street whose last address was announced ahead of `today`. Returns none if that's its only
// one.
fn Index.before_announced(self, id: StreetId, today: Day) -> Street? {
  from self
  proved require @streets.has_id(id)
  claim never panics
  claim if result is some(street) { street.id == id }

  match @streets.get(@number_of(id)).named {
    :only(_) => none
    :timeline(number) => @street_on(number, today)
  }
}

inline fn Index.street_on(self, number: TimelineNumber, today: Day) -> Street {
  proved require @streets.has_timeline(number)
  claim never panics
  claim result.id == @streets.id_at(number)
  claim any naming in @streets.namings_at(number) {
    goes_by(@streets.namings_at(number), today, naming.spelling)
      and result.current_name == @names.text(naming.spelling)
  }

  claim any town in @streets.towns_at(number) {
    goes_by(@streets.towns_at(number), today, town.spelling)
      and result.current_town == @towns.text(town.spelling)
  }

  timeline = @streets.timeline(number)
  name = @streets.name_on(timeline, today)
  town = @streets.town_on(timeline, today)
  prove @names.has(name) and @towns.has(town)
  Street { id: timeline.id, current_name: @names.text(name), current_town: @towns.text(town) }
}

fn Index.number_of(self, id: StreetId) -> StreetNumber {
  claim @streets.is_numbered(result, id)

  @streets.find(id) else panic("a street opens before it has a name")
}

// Returns a street's timeline, or the one that it would have.
inline fn Index.timeline_of(self, number: StreetNumber) -> Timeline {
  claim @streets.is_timeline(result) and @streets.is_numbered(number, result.id)
  claim every naming in @streets.namings_in(result) { @names.has(naming.spelling) }
  claim every town in @streets.towns_in(result) { @towns.has(town.spelling) }

  street = @streets.get(number)
  match street.named {
    :timeline(timeline) => @streets.timeline(timeline)
    :only(name) => {
      some(:current(current)) = @meanings.find(Address { town: street.town, name })
        else panic("a street with no timeline has a current meaning")
      latest = Dated { spelling: usual(name), since: current.since }
      Timeline {
        id: street.id,
        latest,
        earlier: Run { start: 0, size: 0 },
        first_town: current.town,
        moves: Run { start: 0, size: 0 },
      }
    }
  }
}

// The streets are in the order that they first appear.
fn Index.candidates_in(self, history: [Meaning], today: Day) -> List<Candidate> {
  from self
  proved require history.size <= u32.max_value()
  proved require every meaning in history { @streets.has_timeline(meaning.timeline) }
  claim every meaning in history {
    result.any(candidate => candidate.id == @streets.id_at(meaning.timeline))
  }

  claim every candidate in result {
    history.any(meaning => candidate.id == @streets.id_at(meaning.timeline))
  }

  claim has_each_once(result)
  claim never panics

  proof timelines_have_own_ids(@streets)

  // Most histories are of a name that went from one street to another.
  if history is [first, second] and first.timeline != second.timeline {
    return [@candidate([first], today), @candidate([second], today)]
  }

  groups = history.group_by(meaning => meaning.timeline)
  prove every timeline, meanings in groups {
    meanings.size > 0 and meanings[0].timeline == timeline and @streets.has_timeline(timeline)
  }

  groups.map((_, meanings) => @candidate(meanings, today))
}

// The meanings are all of one street.
inline fn Index.candidate(self, meanings: [Meaning], today: Day) -> Candidate {
  from self
  proved require meanings.size > 0 and @streets.has_timeline(meanings[0].timeline)
  claim never panics
  claim result.id == @streets.id_at(meanings[0].timeline)

  Street { id, current_name, current_town } = @street_on(meanings[0].timeline, today)
  Candidate { id, current_name, current_town, periods: periods_of(meanings) }
}

// Joins one street's meanings where they touch, as they do if its name or town was only spelled
// anew.
fn periods_of(meanings: [Meaning]) -> List<Period> {
  var periods = List<Period>()
  for at, meaning in meanings {
    if at > 0 and meanings[at - 1].until == meaning.since {
      periods[periods.size - 1].until = date_of(meaning.until)
    } else {
      periods.push(Period { since: date_of(meaning.since), until: date_of(meaning.until) })
    }
  }

  periods
}
