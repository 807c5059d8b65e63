// Times the index on a made-up country, beside a plain Map. The argument is the number of towns.

import random
import streetnames { Index, StreetId }
import unicode
import unix { Process }
import ./country { before_reform, reform, streets_per_town }

const lookup_count = 1_000_000

// As a phone would, this loads a hundred towns at a time.
const batch_size = 10_000

data Query { town: Text, name: Text }

fn main() -> u8 {
  town_count = if Env.args() is [argument] { argument.to_int() } else { some(10_000) }
  if town_count is some(count) and count > 0 {
    run(count * streets_per_town)
    return 0
  }

  Log.line("the argument is a number of towns")
  2
}

fn run(street_count: Size) {
  index = load(street_count)
  var rng = random.new(1)
  streets = List.filled_by(lookup_count, _ => rng.below(street_count))
  queries =
    streets.map(street => Query { town: country.town_of(street), name: country.old_name(street) })

  time_each("resolve", queries, query => resolved(index, query))
  shouted = queries.map(query => Query { ..query, name: query.name.upper_ascii() })
  time_each("resolve, in another case", shouted, query => resolved(index, query))
  unknown = queries.map(query => Query { ..query, name: "{query.name}s" })
  time_each("resolve, unknown name", unknown, query => resolved(index, query))
  time_each("candidates", queries, query => index.candidates(query.town, query.name, reform).size)

  // This does less than the index, since it has no dates.
  var plain = Map<(Text, Text), (StreetId, Text)>()
  for street in 0..street_count {
    key = (unicode.name_key(country.town_of(street)), unicode.name_key(country.old_name(street)))
    plain[key] = (country.id_of(street), country.new_name(street))
  }

  time_each("plain Map", queries, query => {
    (id, name) =
      plain.get((unicode.name_key(query.town), unicode.name_key(query.name))) else return 0
    Int(id % 2) + name.size
  })
}

fn load(street_count: Size) -> Index {
  var index = Index.new(), spent = 0s
  for first in 0..street_count by batch_size {
    end = min(first + batch_size, street_count)
    for batch in [country.openings(first, end), country.renamings(first, end)] {
      start = Clock.monotonic()
      index.apply(batch)
      spent += Clock.monotonic() - start
    }
  }

  size = index.size_in_bytes()
  :ok(_, _, peak) = Process.resource_usage() else panic("a process can read its own usage")
  Console.print("{street_count.with_commas()} streets loaded in {spent.ms()} ms")
  Console.print("{size.with_commas()} bytes, or {size / street_count} a street")
  Console.print("{peak.with_commas()} bytes for the whole process at its peak")
  index
}

fn resolved(index: Index, query: Query) -> Int {
  street = index.resolve(query.town, query.name, on: before_reform, today: reform) else return 0
  Int(street.id % 2) + street.current_name.size + street.current_town.size
}

// The total is printed so that the compiler can't drop the work.
fn time_each(title: Str, queries: [Query], look_up: fn(Query) -> Int) {
  start = Clock.monotonic()
  total = queries.sum(query => look_up(query))
  nanoseconds = (Clock.monotonic() - start).micros() * 1000 / queries.size
  Console.print("{title.pad_end(26)}{nanoseconds} ns (total {total})")
}
