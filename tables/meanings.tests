import ./days { forever }
import ./history { Meaning, StreetNumber }
import ./names { NameKey }
import ./slot { Address, max_towns }

fn address(town: Int, name: Int) -> Address {
  Address { town: u32(town), name: NameKey(u32(name)) }
}

fn meaning(street: Int, since: Int, until: Int) -> Meaning {
  Meaning { street: StreetNumber(u32(street)), since: u32(since), until: u32(until) }
}

// Town 0 and name 0 are also what a vacant slot's bits say.
test "one meaning stays in its slot, and a second starts a sorted history" {
  here = each(address(0, 0), address(max_towns - 1, 0xffff_ffff))
  var table = Meanings()
  expect table.on(here, 5) is none

  table.add(here, meaning(1, 50, forever))
  table.end(here, 50, 60)
  expect table.on(here, 59) == meaning(1, 50, 60) and table.on(here, 60) is none
  expect table.histories.room() == 0

  table.add(here, meaning(2, 70, forever))
  table.add(here, meaning(0, 0, 50))
  table.end(here, 70, 80)
  expect table.with_history(here, history => history.list())
    == [meaning(0, 0, 50), meaning(1, 50, 60), meaning(2, 70, 80)]
}

test "towns and names are kept apart as the table grows" {
  var table = Meanings()
  for n in 0..900 { table.add(address(n / 30, n % 30), meaning(n, 0, 10)) }
  for n in 0..900 by 7 { table.add(address(n / 30, n % 30), meaning(n + 1, 10, 20)) }

  for n in 0..900 {
    expect table.on(address(n / 30, n % 30), 9) == meaning(n, 0, 10)
    expect (table.on(address(n / 30, n % 30), 10) == meaning(n + 1, 10, 20)) == (n % 7 == 0)
    expect table.on(address(n / 30, 30 + n % 30), 9) is none
  }
}
