// The flat hash table from a town and a name to their history. Most names have only ever meant one
// street, and those are answered by their slot alone.

import ./days { Day, forever }
import ./hashing { hash_number }
import ./history { Meaning, TimelineNumber, count_started, place_for }
import ./runs { Run, Runs }
import ./slot { Address, Contents, Current, Slot, address_of, contents_of, slot_of }
import ./table { Entry, Table }

pub type Meanings { slots: Table<4>, histories: Runs<Meaning> }

pub fn Meanings.new() -> Meanings {
  Meanings { slots: Table<4>.new(), histories: Runs<Meaning>.new() }
}

pub inline fn Meanings.find(self, address: Address) -> Contents? {
  contents_of((try @entry(address)).row)
}

pub inline fn Meanings.history(self, run: Run) -> [Meaning] { @histories.get(run) }

pub inline fn Meanings.prefetch(self, address: Address) { @slots.prefetch(hash_address(address)) }

// This loads less, for an address that the table probably doesn't have.
pub inline fn Meanings.prefetch_absent(self, address: Address) {
  @slots.prefetch_tags(hash_address(address))
}

// Adds an address that the table doesn't have.
pub inline fn Meanings.start(edit self, address: Address, contents: Contents) {
  @reserve(1)
  @slots.add(hash_address(address), slot_of(address, contents))
}

// Has a current meaning name its street by a timeline, as one that ends or is in a history must.
pub fn Meanings.link(edit self, address: Address, timeline: TimelineNumber) {
  Entry { position, row } = @existing(address)
  if contents_of(row) is :current(Current { since, .. }) {
    @slots.replace(position, slot_of(address, :one(Meaning { timeline, since, until: forever })))
  }
}

// Adds a meaning to a linked address, in date order. It panics rather than store an overlap, which
// the check of a batch should have refused.
pub fn Meanings.add(edit self, address: Address, meaning: Meaning) {
  Entry { position, row } = @existing(address)
  run = match contents_of(row) {
    :current(_) => panic("an address is linked before it gets a history")
    :one(only) => @histories.start(only)
    :several(existing) => existing
  }

  place = place_for(@histories.get(run), meaning) else panic("a name has one meaning at a time")
  @slots.replace(position, slot_of(address, :several(@histories.insert(run, place, meaning))))
}

// Has the last meaning that started before `day` end by then. It's of this timeline's street.
pub fn Meanings.end(edit self, address: Address, timeline: TimelineNumber, day: Day) {
  Entry { position, row } = @existing(address)
  only = match contents_of(row) {
    :current(Current { since, .. }) => Meaning { timeline, since, until: forever }
    :one(meaning) => meaning
    :several(run) => {
      history = @histories.get(run)
      last = count_started(history, day - 1) - 1
      @histories.set(run, last, history[last].ended_by(day))
      return
    }
  }

  @slots.replace(position, slot_of(address, :one(only.ended_by(day))))
}

// Makes room for `more` new addresses.
pub inline fn Meanings.reserve(edit self, more: Size) {
  @slots.reserve(more, hash_slot, _ => {})
}

pub fn Meanings.size_in_bytes(self) -> Int { @slots.size_in_bytes() + @histories.room() * 12 }

inline fn Meanings.entry(self, address: Address) -> Entry<4>? {
  @slots.find(hash_address(address), slot => address_of(slot) == address)
}

inline fn Meanings.existing(self, address: Address) -> Entry<4> {
  @entry(address) else panic("every naming has a meaning")
}

pub inline fn hash_address(address: Address) -> u64 {
  hash_number(u64(address.town).rotate_left(40) ^ u64(address.name))
}

inline fn hash_slot(slot: Slot) -> u64 { hash_address(address_of(slot)) }
