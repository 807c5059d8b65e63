// A history is all that one name has meant in one town, oldest first.

import ./days { Day }

// A position in the list of timelines, which has each street's id and the names that it has had.
pub type TimelineNumber = distinct u32

// The name meant this timeline's street from the day `since` up to, but not including, the day
// `until`.
pub data Meaning { timeline: TimelineNumber, since: Day, until: Day }

// Whether each meaning lasts at least a day, and ends before a later one starts.
pub spec fn is_history(meanings: [Meaning]) -> Bool {
  every i in 0..meanings.size {
    meanings[i].since < meanings[i].until
      and every j in 0..i { meanings[j].until <= meanings[i].since }
  }
}

// Returns how many of the meanings had started by `day`.
pub fn count_started(history: [Meaning], day: Day) -> Size {
  // Records mostly arrive in date order, and a long history would be slow to search for each.
  if history.last() is some(last) and last.since <= day { return history.size }
  history.partition_point(meaning => meaning.since <= day)
}

pub fn meaning_on(history: [Meaning], day: Day) -> Meaning? {
  claim if result is some(found) { history.has(found) and found.since <= day < found.until }
  claim if is_history(history) {
    every meaning in history {
      if meaning.since <= day < meaning.until { result == meaning }
    }
  }

  latest = try history.get(count_started(history, day) - 1)
  if day < latest.until { latest } else { none }
}

// Returns where a meaning goes in a history, or none if it's empty or would overlap another.
pub fn place_for(history: [Meaning], meaning: Meaning) -> Size? {
  claim if is_history(history) and result is some(at) {
    at <= history.size and is_history(history[..at] + [meaning] + history[at..])
  }

  claim if is_history(history) and result is none {
    meaning.until <= meaning.since
      or any other in history { other.since < meaning.until and meaning.since < other.until }
  }

  at = count_started(history, meaning.since)
  if history.get(at - 1) is some(before) and meaning.since < before.until { return none }
  if history.get(at) is some(after) and after.since < meaning.until { return none }
  if meaning.since < meaning.until { at } else { none }
}

pub fn Meaning.ended_by(self, day: Day) -> Meaning {
  require @since < day

  Meaning { ..self, until: min(@until, day) }
}
