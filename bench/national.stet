// Times a national register that's loaded and then asked about. Only the index's calls are timed.
//
// The arguments are a number of towns, which is 10,000 if it's left out, and a `Script`. The digest
// covers every answer and refusal, so two builds that agree print the same one.

import streetnames { Batch, Index }
import time { Date }
import unix { Process }
import ./register { Query, Register, Script, today }

const batch_size = 10_000
const lookup_count = 5_000_000

// Queries are made this many at a time.
const round_size = 500_000

fn main() -> u8 {
  args = Env.args()
  town_count = if args.get(0) is some(count) { count.to_int() } else { some(10_000) }
  script = if args.get(1) is some(name) { Script.from_name(name) } else { some(Script.mixed) }
  if town_count is some(count) and 0 < count <= 10_000 and script is some(chosen) {
    run(Register(count, 2 * count, chosen))
    return 0
  }

  Log.line("the arguments are 1 to 10000 towns, and one of {Script.all}")
  2
}

fn run(take source: Register) {
  var register = source, index = Index.new(), digest: u64 = 0
  var opening = 0s, renaming = 0s, asking = 0s, refused = 0
  street_count = register.street_count()
  for first in 0..street_count by batch_size {
    batch = register.openings(first, min(first + batch_size, street_count))
    timed(edit opening, () => { refused += send(edit index, batch, edit digest) })
  }

  batches = register.renamings(street_count * 15 / 100)
  timed(edit renaming, () => {
    for batch in batches { refused += send(edit index, batch, edit digest) }
  })

  :ok(_, _, peak) = Process.resource_usage() else panic("a process can read its own usage")
  for _ in 0..lookup_count by round_size {
    queries = List.filled_by(round_size, _ => register.query())
    timed(edit asking, () => {
      for query in queries { ask(index, query, edit digest) }
    })
  }

  Console.print("{index.street_count()} streets, {refused} of {batches.size} batches refused")
  Console.print("openings {opening}, renamings {renaming}, lookups {asking}")
  Console.print("index {index.size_in_bytes() / 1000} kB, process {peak / 1000} kB once loaded")
  Console.print("total {(opening + renaming + asking).ms()} ms, digest {digest.hex(16)}")
}

// Returns 1 if the batch is refused.
fn send(edit index: Index, batch: Batch, edit digest: u64) -> Int {
  index.apply(batch) catch refusal {
    for byte in "{refusal}".bytes { note(edit digest, byte) }
    return 1
  }

  0
}

fn ask(index: Index, query: Query, edit digest: u64) {
  if query.on is some(on) {
    street = index.resolve(query.town, query.name, on, today) else return note(edit digest, 1)
    note(edit digest, street.id ^ sample(street.current_name) ^ sample(street.current_town))
    return
  }

  for candidate in index.candidates(query.town, query.name, today) {
    note(
      edit digest,
      candidate.id ^ sample(candidate.current_name) ^ sample(candidate.current_town),
    )
    for period in candidate.periods {
      note(edit digest, (number(period.since) << 32) | number(period.until))
    }
  }
}

fn sample(name: Str) -> u64 { name.bytes.load_le64_padded() ^ u64(name.size) }

fn number(date: Date?) -> u64 {
  Date { year, month, day } = date else return 0
  u64(year * 512 + month * 32 + day)
}

fn note(edit digest: u64, value: u64) {
  digest = (digest.rotate_left(5) ^ value) *% 0x100_0000_01b3
}

fn timed(edit spent: Duration, work: fn()) {
  start = Clock.monotonic()
  work()
  spent += Clock.monotonic() - start
}
