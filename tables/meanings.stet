// What each name has meant in each town. Most names have only ever meant one street, and those are
// answered by their slot alone.

import ./days { Day, forever }
import ./history { Meaning, TimelineNumber, count_started, is_history, place_for }
import ./runs { Run, Runs }
import ./slot { Address, Contents, Current }
import ./slots { Found, Slots }

pub type Meanings { slots: Slots, histories: Runs<Meaning> }
  // Every history is in date order, and has no overlaps.
  claim every address: Address { is_history(history_of(@slots.at(address), @histories)) }
  claim every address: Address { is_sound(@slots.at(address), @histories) }
  claim every address: Address, other: Address {
    if @slots.at(address) is some(:several(run)) and @slots.at(other) is some(:several(theirs)) {
      address == other or run.is_apart(theirs)
    }
  }

// An address has a current meaning, or a history, or neither.
pub spec fn Meanings.current_at(self, address: Address) -> Current? {
  opaque

  claim if result is some(current) { current.since < forever and @history_at(address) == [] }

  if @slots.at(address) is some(:current(current)) { current } else { none }
}

pub spec fn Meanings.history_at(self, address: Address) -> [Meaning] {
  opaque

  claim is_history(result)

  history_of(@slots.at(address), @histories)
}

// The address's history, once any current meaning is linked to this timeline.
pub spec fn Meanings.linked_at(self, address: Address, timeline: TimelineNumber) -> [Meaning] {
  current = @current_at(address) else return @history_at(address)
  [Meaning { timeline, since: current.since, until: forever }]
}

pub spec fn Meanings.differs_only_at(self, earlier: Meanings, address: Address) -> Bool {
  every other: Address {
    other == address
      or (@current_at(other) == earlier.current_at(other)
        and @history_at(other) == earlier.history_at(other))
  }
}

pub spec fn Meanings.has_run(self, run: Run) -> Bool { @histories.has(run) }

pub fn Meanings.new() -> Meanings {
  claim every address: Address {
    result.current_at(address) is none and result.history_at(address) == []
  }

  Meanings { slots: Slots(), histories: Runs<Meaning>.new() }
}

pub inline fn Meanings.find(self, address: Address) -> Contents? {
  claim @current_at(address) == if result is some(:current(current)) { some(current) } else { none }
  claim if result is none { @history_at(address) == [] }
  claim if result is some(:one(only)) { @history_at(address) == [only] }
  claim if result is some(:several(run)) { @has_run(run) and @history_at(address) == @history(run) }

  @slots.find(address)?.contents
}

pub inline fn Meanings.history(self, run: Run) -> [Meaning] { @histories.get(run) }

pub inline fn Meanings.prefetch(self, address: Address) { @slots.prefetch(address) }

// This loads less, for an address that the table probably doesn't have.
pub inline fn Meanings.prefetch_absent(self, address: Address) { @slots.prefetch_absent(address) }

// Gives an address a current meaning, and returns true, unless it has any.
pub inline fn Meanings.start(edit self, address: Address, current: Current) -> Bool {
  require current.since < forever
  claim result == ((old self).current_at(address) is none and (old self).history_at(address) == [])
  claim if result { @current_at(address) == current } else { identical(self, old self) }
  claim @differs_only_at(old self, address)

  match @slots.find(address) {
    none => @slots.add(address, :current(current))
    some(Found { position, contents: :several(Run { size: 0, .. }) }) => {
      @slots.replace(position, address, :current(current))
    }
    else => return false
  }

  true
}

// Has a current meaning name its street by a timeline, as one that ends or is in a history must.
pub fn Meanings.link(edit self, address: Address, timeline: TimelineNumber) {
  claim @current_at(address) is none
    and @history_at(address) == (old self).linked_at(address, timeline)
  claim @differs_only_at(old self, address)

  Found { position, contents } = @existing(address)
  if contents is :current(Current { since, .. }) {
    @slots.replace(position, address, :one(Meaning { timeline, since, until: forever }))
  }
}

// Adds a meaning to an address that's new or linked, in date order. It panics rather than store an
// overlap, which the check of a batch should have refused.
pub fn Meanings.add(edit self, address: Address, meaning: Meaning) {
  spec was = (old self).history_at(address)
  require meaning.since < meaning.until
  claim @current_at(address) is none and (old self).current_at(address) is none
  claim any at in 0..=was.size { @history_at(address) == was[..at] + [meaning] + was[at..] }
  claim @differs_only_at(old self, address)

  Found { position, contents } = @slots.find(address) else {
    @slots.add(address, :one(meaning))
    prove was == [] and @history_at(address) == was[..0] + [meaning] + was[0..]
    return
  }

  run = match contents {
    :current(_) => panic("an address is linked before it gets a history")
    :one(only) => @histories.start(only)
    :several(Run { size: 0, .. }) => {
      @slots.replace(position, address, :one(meaning))
      prove was == [] and @history_at(address) == was[..0] + [meaning] + was[0..]
      return
    }
    :several(existing) => existing
  }

  place = place_for(@histories.get(run), meaning) else panic("a name has one meaning at a time")
  @slots.replace(position, address, :several(@histories.insert(run, place, meaning)))
  prove place <= was.size and @history_at(address) == was[..place] + [meaning] + was[place..]
}

// Adds days to the meaning that ends where they start. It panics unless there's one, of the same
// street, or rather than store an overlap.
pub fn Meanings.prolong(edit self, address: Address, more: Meaning) {
  spec was = (old self).history_at(address)
  require more.since < more.until
  claim @current_at(address) is none and (old self).current_at(address) is none
  claim any at, meaning in was {
    meaning.timeline == more.timeline
      and meaning.until == more.since
      and @history_at(address) == was.with_item_at(at, Meaning { ..meaning, until: more.until })
  }

  claim @differs_only_at(old self, address)

  Found { position, contents } = @existing(address)
  match contents {
    :current(_) => panic("a current meaning has no end")
    :one(only) => @slots.replace(position, address, :one(joined(only, more)))
    :several(run) => {
      history = @histories.get(run)
      place = place_for(history, more) else panic("a name has one meaning at a time")
      @histories.set(run, place - 1, joined(history[place - 1], more))
    }
  }
}

// Has the last meaning that started before `day` end by then. It panics unless that's of the street
// with this id and timeline.
pub fn Meanings.end(edit self, address: Address, id: u64, timeline: TimelineNumber, day: Day) {
  spec was = (old self).linked_at(address, timeline)
  claim if (old self).current_at(address) is some(current) { current.id == id }
  claim every meaning in was {
    if meaning.since < day < meaning.until { meaning.timeline == timeline }
  }

  claim @current_at(address) is none and @history_at(address).size == was.size
  claim every at, meaning in was {
    @history_at(address)[at] == if meaning.since < day { meaning.ended_by(day) } else { meaning }
  }

  claim @differs_only_at(old self, address)

  Found { position, contents } = @existing(address)
  only = match contents {
    :current(current) => {
      if current.id != id { panic("only a street's own record ends its address") }
      Meaning { timeline, since: current.since, until: forever }
    }
    :one(meaning) => meaning
    :several(run) => {
      history = @histories.get(run)
      last = count_started(history, day - 1) - 1
      @histories.set(run, last, given_up(history[last], timeline, day))
      return
    }
  }

  @slots.replace(position, address, :one(given_up(only, timeline, day)))
}

// Removes the meaning that starts on `day`. It panics unless there's one, of the street with this
// id and timeline.
pub fn Meanings.remove(edit self, address: Address, id: u64, timeline: TimelineNumber, day: Day) {
  spec was = (old self).linked_at(address, timeline)
  claim if (old self).current_at(address) is some(current) { current.id == id }
  claim @current_at(address) is none
  claim any at, meaning in was {
    meaning.timeline == timeline
      and meaning.since == day
      and @history_at(address) == was[..at] + was[at + 1..]
  }

  claim @differs_only_at(old self, address)

  Found { position, contents } = @existing(address)
  var rest = Run { start: 0, size: 0 }
  is_own = match contents {
    :current(current) => current.id == id and current.since == day
    :one(meaning) => meaning.timeline == timeline and meaning.since == day
    :several(run) => {
      at = count_started(@histories.get(run), day) - 1
      meaning = @histories.get(run)[at]
      rest = @histories.remove(run, at)
      meaning.timeline == timeline and meaning.since == day
    }
  }

  if not is_own { panic("only a street's own record takes its address away") }
  @slots.replace(position, address, :several(rest))
}

inline fn given_up(meaning: Meaning, timeline: TimelineNumber, day: Day) -> Meaning {
  if meaning.timeline != timeline { panic("only a street's own record ends its address") }
  meaning.ended_by(day)
}

inline fn joined(meaning: Meaning, more: Meaning) -> Meaning {
  if meaning.timeline != more.timeline or meaning.until != more.since {
    panic("a street only keeps a name that it had the day before")
  }

  Meaning { ..meaning, until: more.until }
}

// Makes room for `more` new addresses.
pub inline fn Meanings.reserve(edit self, more: Size) {
  claim every address: Address {
    @current_at(address) == (old self).current_at(address)
      and @history_at(address) == (old self).history_at(address)
  }

  @slots.reserve(more)
}

pub fn Meanings.size_in_bytes(self) -> Int { @slots.size_in_bytes() + @histories.room() * 12 }

inline fn Meanings.existing(self, address: Address) -> Found {
  @slots.find(address) else panic("every naming has a meaning")
}

spec fn history_of(contents: Contents?, histories: Runs<Meaning>) -> [Meaning] {
  match contents {
    some(:one(only)) => [only]
    some(:several(run)) => histories.items_of(run)
    else => []
  }
}

spec fn is_sound(contents: Contents?, histories: Runs<Meaning>) -> Bool {
  match contents {
    some(:current(current)) => current.since < forever
    some(:several(run)) => histories.has(run)
    else => true
  }
}
