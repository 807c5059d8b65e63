// What each name has meant in each town. Most names have only ever meant one street, and those are
// answered by their slot alone.

import ./days { Day, forever }
import ./history { Meaning, TimelineNumber, count_started, is_history, place_for }
import ./runs { Run, Runs }
import ./slot { Address, Contents, Current }
import ./slots { Found, Slots }

pub type Meanings { slots: Slots, histories: Runs<Meaning> }

pub fn Meanings.new() -> Meanings { Meanings { slots: Slots(), histories: Runs<Meaning>.new() } }

pub inline fn Meanings.find(self, address: Address) -> Contents? { @slots.find(address)?.contents }

pub inline fn Meanings.history(self, run: Run) -> [Meaning] { @histories.get(run) }

pub inline fn Meanings.prefetch(self, address: Address) { @slots.prefetch(address) }

// This loads less, for an address that the table probably doesn't have.
pub inline fn Meanings.prefetch_absent(self, address: Address) { @slots.prefetch_absent(address) }

// Adds an address that the table doesn't have.
pub inline fn Meanings.start(edit self, address: Address, contents: Contents) {
  proved require @slots.at(address) is none

  @slots.add(address, contents)
}

// Has a current meaning name its street by a timeline, as one that ends or is in a history must.
pub fn Meanings.link(edit self, address: Address, timeline: TimelineNumber) {
  Found { position, contents } = @existing(address)
  if contents is :current(Current { since, .. }) {
    @slots.replace(position, address, :one(Meaning { timeline, since, until: forever }))
  }
}

// Adds a meaning to a linked address, in date order. It panics rather than store an overlap, which
// the check of a batch should have refused.
pub fn Meanings.add(edit self, address: Address, meaning: Meaning) {
  Found { position, contents } = @existing(address)
  run = match contents {
    :current(_) => panic("an address is linked before it gets a history")
    :one(only) => @histories.start(only)
    :several(existing) => existing
  }

  place = place_for(@histories.get(run), meaning) else panic("a name has one meaning at a time")
  @slots.replace(position, address, :several(@histories.insert(run, place, meaning)))
}

// Has the last meaning that started before `day` end by then. It's of this timeline's street.
pub fn Meanings.end(edit self, address: Address, timeline: TimelineNumber, day: Day) {
  Found { position, contents } = @existing(address)
  only = match contents {
    :current(Current { since, .. }) => Meaning { timeline, since, until: forever }
    :one(meaning) => meaning
    :several(run) => {
      history = @histories.get(run)
      last = count_started(history, day - 1) - 1
      @histories.set(run, last, history[last].ended_by(day))
      return
    }
  }

  @slots.replace(position, address, :one(only.ended_by(day)))
}

// Makes room for `more` new addresses.
pub inline fn Meanings.reserve(edit self, more: Size) { @slots.reserve(more) }

pub fn Meanings.size_in_bytes(self) -> Int { @slots.size_in_bytes() + @histories.room() * 12 }

inline fn Meanings.existing(self, address: Address) -> Found {
  @slots.find(address) else panic("every naming has a meaning")
}
