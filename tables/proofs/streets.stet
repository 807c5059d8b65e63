// What the rows of Streets may hold.

part of streets

spec fn has_its_timeline(row: [u64; 3], timelines: Rows<8>) -> Bool {
  row[1] % 2 == 0 or (row[2] < timelines.count and timelines.at(row[2])[0] == row[0])
}

spec fn is_timeline_row(row: [u64; 8]) -> Bool {
  row[2] <= forever
    and row[3] <= u32.max_value()
    and row[4] <= u32.max_value()
    and row[6] <= u32.max_value()
    and row[7] <= u32.max_value()
}

spec fn timeline_in(row: [u64; 8]) -> Timeline {
  latest = Dated { spelling: Spelling(row[1]), since: u32(min(row[2], forever)) }
  Timeline {
    id: row[0],
    latest,
    earlier: run_in(row),
    first_town: Spelling(row[5]),
    moves: moves_in(row),
  }
}

spec fn run_in(row: [u64; 8]) -> Run { Run { start: u32.wrap(row[3]), size: u32.wrap(row[4]) } }

spec fn moves_in(row: [u64; 8]) -> Run { Run { start: u32.wrap(row[6]), size: u32.wrap(row[7]) } }

spec fn moves_are_in_order(run: Run, pool: Runs<Dated>) -> Bool {
  moves = pool.items_of(run)
  pool.has(run) and is_rising(moves) and every move in moves { earliest < move.since }
}

spec fn is_in_order(timeline: Timeline, pool: Runs<Dated>) -> Bool {
  earlier = pool.items_of(timeline.earlier)
  pool.has(timeline.earlier)
    and is_rising(earlier)
    and every naming in earlier { naming.since < timeline.latest.since }
}

spec fn is_rising(entries: [Dated]) -> Bool {
  every at in 0..entries.size {
    every before in 0..at { entries[before].since < entries[at].since }
  }
}
