// The flat hash table from a town and a name to their history. Most names have only ever meant one
// street, and those are answered by their slot alone.

import ./days { Day }
import ./hashing { first_slot, hash_number, next_slot, slots_needed }
import ./history { Meaning, count_started, meaning_on }
import ./runs { Runs }
import ./slot { Address, Slot, vacant }

pub type Meanings { slots: List<Slot>, address_count: Size, histories: Runs<Meaning> }

pub fn Meanings.new() -> Meanings {
  Meanings { slots: [vacant], address_count: 0, histories: Runs<Meaning>.new() }
}

// Calls `visit` with an address's history, which is empty if the table doesn't have the address.
pub inline fn Meanings.with_history<R: Owned>(
  self,
  address: Address,
  visit: fn([Meaning]) -> R,
) -> R {
  slot = @slots[@position(address)]
  if slot.is_vacant() { return visit([]) }
  match slot.contents() {
    :one(meaning) => visit([meaning])
    :several(run) => visit(@histories.get(run))
  }
}

pub fn Meanings.on(self, address: Address, day: Day) -> Meaning? {
  @with_history(address, history => meaning_on(history, day))
}

// Adds a meaning in date order. It's for the caller to see that meanings don't overlap.
pub fn Meanings.add(edit self, address: Address, meaning: Meaning) {
  at = @position(address)
  if @slots[at].is_vacant() {
    @reserve(1)
    @slots[@position(address)] = Slot.of_meaning(address, meaning)
    @address_count += 1
    return
  }

  run = match @slots[at].contents() {
    :one(only) => @histories.start(only)
    :several(existing) => existing
  }

  place = count_started(@histories.get(run), meaning.since)
  @slots[at] = Slot.of_history(address, @histories.insert(run, place, meaning))
}

// Moves the end of the meaning that started on `since`.
pub fn Meanings.end(edit self, address: Address, since: Day, until: Day) {
  at = @position(address)
  match @slots[at].contents() {
    :one(only) => @slots[at] = Slot.of_meaning(address, Meaning { ..only, until })
    :several(run) => {
      edit history = @histories.get(run)
      history[count_started(history, since) - 1].until = until
    }
  }
}

// Makes room for `more` new addresses.
pub fn Meanings.reserve(edit self, more: Size) {
  slot_count = slots_needed(@address_count + more, @slots.size)
  if slot_count == @slots.size { return }

  for slot in replace(edit @slots, List.filled(slot_count, vacant)) {
    if not slot.is_vacant() { @slots[@position(slot.address())] = slot }
  }
}

pub fn Meanings.size_in_bytes(self) -> Int { @slots.size * 16 + @histories.room() * 12 }

// Returns the address's slot, or else the vacant one where it would go.
fn Meanings.position(self, address: Address) -> Int {
  hash = hash_number((u64(address.town) << 32) | u64(u32(address.name)))
  var at = first_slot(hash, @slots.size)
  while @slots[at].address() != address and not @slots[at].is_vacant() {
    at = next_slot(at, @slots.size)
  }

  at
}
