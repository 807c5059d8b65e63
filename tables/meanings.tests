import sim
import tasks
import ./days { forever }
import ./history { Meaning, TimelineNumber }
import ./names { NameKey, Spelling }
import ./slot { Address, Current }

fn address(town: Int, name: Int) -> Address {
  Address { town: NameKey(u64(town)), name: NameKey(u64(name)) }
}

fn meaning(timeline: Int, since: Int, until: Int) -> Meaning {
  Meaning { timeline: TimelineNumber(u32(timeline)), since: u32(since), until: u32(until) }
}

fn Meanings.all(self, at: Address) -> List<Meaning> {
  match @find(at) {
    some(:one(only)) => [only]
    some(:several(run)) => @history(run).list()
    else => []
  }
}

// Town 0 and name 0 are also what a vacant slot's bits say.
test "one meaning stays in its slot, and a second starts a sorted history" {
  here = each(address(0, 0), address(1 << 40, Int.max_value()))
  var table = Meanings()
  expect table.find(here) is none

  current = Current { id: u64.max_value(), since: 50, town: Spelling(each(0, 7)) }
  expect table.start(here, current) and not table.start(here, Current { ..current, id: 1 })
  expect table.find(here) == some(:current(current))
  table.link(here, TimelineNumber(1))
  expect table.all(here) == [meaning(1, 50, forever)]
  table.end(here, current.id, TimelineNumber(1), 60)
  expect table.all(here) == [meaning(1, 50, 60)] and table.histories.room() == 0

  table.add(here, meaning(2, 70, forever))
  table.add(here, meaning(0, 0, 50))
  table.end(here, 2, TimelineNumber(2), 80)
  expect table.all(here) == [meaning(0, 0, 50), meaning(1, 50, 60), meaning(2, 70, 80)]
}

test "a meaning is removed, however it's stored, and an empty address is as good as new" {
  here = address(0, 0)
  current = Current { id: 1, since: 50, town: Spelling(0) }
  var table = Meanings()
  meaning_count = each(0, 1, 3)
  expect table.start(here, current)
  if meaning_count > 0 { table.link(here, TimelineNumber(1)) }
  if meaning_count > 1 {
    table.add(here, meaning(2, 0, 10))
    table.add(here, meaning(3, 10, 50))
    table.remove(here, 3, TimelineNumber(3), 10)
    expect table.all(here) == [meaning(2, 0, 10), meaning(1, 50, forever)]
    table.remove(here, 2, TimelineNumber(2), 0)
  }

  expect not table.start(here, current)
  table.remove(here, 1, TimelineNumber(1), 50)
  expect table.find(here) is some(:several(run)) and run.size == 0
  if each(false, true) {
    expect table.start(here, current) and table.find(here) == some(:current(current))
  } else {
    table.add(here, meaning(4, 0, 60))
    expect table.find(here) == some(:one(meaning(4, 0, 60)))
  }
}

// Whether it panics when this street gives up a name, from a day on or else altogether.
fn Meanings.stops_end(self, at: Address, street: Int, day: Int, removes: Bool = false) -> Bool {
  sim.allow_panics(1)
  tasks.isolated(() => {
    var table = copy self
    if removes {
      table.remove(at, u64(street), TimelineNumber(u32(street)), u32(day))
    } else {
      table.end(at, u64(street), TimelineNumber(u32(street)), u32(day))
    }
  }) catch _ {
    return true
  }

  false
}

test "a street can't end another's name, however that's stored" {
  here = address(0, 0)
  var table = Meanings()
  meaning_count = each(0, 1, 2)
  expect table.start(here, Current { id: 1, since: 50, town: Spelling(0) })
  if meaning_count > 0 { table.link(here, TimelineNumber(1)) }
  if meaning_count > 1 { table.add(here, meaning(2, 0, 50)) }

  expect not table.stops_end(here, street: 1, day: 60)
  expect table.stops_end(here, street: 2, day: 60)
  expect not table.stops_end(here, street: 1, day: 50, removes: true)
  expect table.stops_end(here, street: 2, day: 50, removes: true)
  expect table.stops_end(here, street: 1, day: 60, removes: true)
}

// Returns the address's meanings with those days added, or none if that panics.
fn Meanings.prolonged(self, at: Address, more: Meaning) -> List<Meaning>? {
  sim.allow_panics(1)
  tasks.isolated(() => {
    var table = copy self
    table.prolong(at, more)
    some(table.all(at))
  }) catch _ {
    none
  }
}

test "a meaning is prolonged from its end, by its own street, and never into the next" {
  here = address(0, 0)
  var table = Meanings()
  table.add(here, meaning(1, 10, 20))
  expect table.prolonged(here, meaning(1, 20, forever)) == some([meaning(1, 10, forever)])
  expect table.prolonged(here, meaning(2, 20, 30)) is none

  table.add(here, meaning(2, 30, 40))
  expect table.prolonged(here, meaning(1, 20, 30)) == some([meaning(1, 10, 30), meaning(2, 30, 40)])
  expect table.prolonged(here, meaning(1, 20, 31)) is none
  expect table.prolonged(here, meaning(1, 21, 30)) is none
}

test "towns and names are kept apart as the table grows" {
  var table = Meanings()
  for n in 0..900 { table.add(address(n / 30, n % 30), meaning(n, 0, 10)) }

  for n in 0..900 by 7 { table.add(address(n / 30, n % 30), meaning(n + 1, 10, 20)) }

  for n in 0..900 {
    both = [meaning(n, 0, 10), meaning(n + 1, 10, 20)]
    expect table.all(address(n / 30, n % 30)) == both[..if n % 7 == 0 { 2 } else { 1 }]
    expect table.find(address(n / 30, 30 + n % 30)) is none
  }
}

// A table this small has one group, so about one address in 256 gets as far as being compared.
test "an address isn't taken for one that shares only its town or its name" {
  var table = Meanings()
  table.add(address(0, 0), meaning(1, 0, 10))
  for other in 1..5000 {
    expect table.find(address(other, 0)) is none and table.find(address(0, other)) is none
  }
}
