// Compares the index with a plain version, written from the rules in NOTES.md. That keeps a list of
// records, and works out everything by asking what each street was called on each day.

import random
import streetnames { Batch, Index, Opening, Renaming, StreetId }
import time { Date }
import unicode

// There are so few of everything that records often collide.
const street_count = 5
const towns = ["Eastwick", "EASTWICK", "Łódź"]
const names = ["Mill Lane", "MILL LANE", "Quay", "Église", "e\u{301}glise", "Pier", "High Street"]

// Records use these dates, and lookups also use the first of `all_dates`, which is before them.
const dates = [
  Date { year: 1969, month: 12, day: 31 },
  Date { year: 1970, month: 1, day: 1 },
  Date { year: 1970, month: 1, day: 2 },
  Date { year: 2000, month: 2, day: 29 },
  Date { year: 9999, month: 12, day: 31 },
]

const all_dates = [Date { year: 0, month: 1, day: 1 }].list() + dates

// Returns the index's records and the batch's, or none if they can't all be true.
fn combined(records: Batch, batch: Batch) -> Batch? {
  all = Batch {
    openings: records.openings + batch.openings,
    renamings: records.renamings + batch.renamings,
  }

  if opens_once(all) and renames_sensibly(all) and shares_no_name(all) { all } else { none }
}

fn opens_once(all: Batch) -> Bool {
  all.openings.all(a => all.openings.all(b => {
    a.street != b.street or (matches(a.town, b.town) and a.name == b.name and a.on == b.on)
  }))
}

fn renames_sensibly(all: Batch) -> Bool {
  all.renamings.all(a => {
    opening = opening_of(all, a.street) else return false
    if opening.on is some(opened)
        and (a.on < opened or (a.on == opened and a.name != opening.name)) {
      return false
    }

    all.renamings.all(b => a.street != b.street or a.on != b.on or a.name == b.name)
  })
}

fn shares_no_name(all: Batch) -> Bool {
  all_dates.all(on => {
    addresses = List.filled_by(street_count, street => address_on(all, u64(street), on))
    in_use = addresses.filter_map(address => address)
    Set.of(in_use).size == in_use.size
  })
}

fn matches(a: Str, b: Str) -> Bool { unicode.name_key(a) == unicode.name_key(b) }

fn opening_of(all: Batch, street: StreetId) -> read Opening? {
  all.openings.first_where(opening => opening.street == street)
}

fn name_on(all: Batch, street: StreetId, on: Date) -> Text? {
  past = all.renamings.filter(renaming => renaming.street == street and renaming.on <= on)
  if past.max_by(renaming => renaming.on) is some(latest) { return latest.name }
  opening_of(all, street)?.name
}

fn address_on(all: Batch, street: StreetId, on: Date) -> (Text, Text)? {
  opening = try opening_of(all, street)
  if opening.on is some(opened) and on < opened { return none }
  (unicode.name_key(opening.town), unicode.name_key(try name_on(all, street, on)))
}

fn expect_same_answers(index: Index, all: Batch, today: Date) {
  by_date = all_dates.map(on => List.filled_by(street_count, id => address_on(all, u64(id), on)))
  for town in towns {
    for name in names {
      address = some((unicode.name_key(town), unicode.name_key(name)))
      candidates = index.candidates(town, name, today)
      var holders = List<StreetId>()

      for at, on in all_dates {
        holder = by_date[at].find(address).map(id => u64(id))
        if holder is some(id) { holders.push_unique(id) }

        found = index.resolve(town, name, on, today)
        expect found?.id == holder
        if found is some(street) { expect name_on(all, street.id, today) == street.current_name }

        for candidate in candidates {
          is_covered = candidate.periods.any(period => {
            (period.since else on) <= on and (period.until.map(until => on < until) else true)
          })

          expect is_covered == (holder == candidate.id)
        }
      }

      expect candidates.map(candidate => candidate.id) == holders
      expect candidates.all(
        candidate => name_on(all, candidate.id, today) == candidate.current_name
      )
    }
  }
}

// Gives a batch to both versions, and returns whether they accepted it.
fn apply_to_both(edit index: Index, edit records: Batch, batch: Batch, today: Date) -> Bool {
  all = combined(records, batch) else {
    expect index.apply(batch) fails _
    return false
  }

  index.apply(batch)
  records = all
  expect_same_answers(index, records, today)
  true
}

fn pick<T: Copy>(edit rng: random.Rng, items: [T]) -> T { items[rng.below(items.size)] }

fn random_batch(edit rng: random.Rng, records: Batch) -> Batch {
  var batch = Batch {}
  for _ in 0..rng.between(1, 3) {
    street = u64(rng.below(street_count))
    name = pick(edit rng, names)
    on = pick(edit rng, dates)
    other = u64(rng.below(street_count))

    if rng.chance(if opening_of(records, street) is none { 0.8 } else { 0.05 }) {
      opened = if rng.chance(0.6) { none } else { some(on) }
      batch.openings.push(Opening { street, town: pick(edit rng, towns), name, on: opened })
    } else if rng.chance(0.3) and name_on(records, other, on) is some(theirs) {
      // The street takes another's name, and that one usually gets its name in return.
      returned = if rng.chance(0.7) { name_on(records, street, on) else name } else { name }
      batch.renamings.push(Renaming { street, name: theirs, on })
      batch.renamings.push(Renaming { street: other, name: returned, on })
    } else {
      batch.renamings.push(Renaming { street, name, on })
    }
  }

  rng.shuffle(edit batch.renamings)
  batch
}

test "the index accepts what the plain version does, and gives its answers" {
  set_time_limit(120s)
  var rng = random.new(each(0..150))
  var index = Index.new(), records = Batch {}, accepted = 0
  for _ in 0..40 {
    batch = random_batch(edit rng, records)
    accepted += Int(apply_to_both(edit index, edit records, batch, pick(edit rng, all_dates)))
  }

  // The run would show little if nearly every batch went the same way.
  expect 3 <= accepted <= 37
  expect_same_answers(index, records, dates[3])

  // The same records, as one batch in another order, give the same answers.
  rng.shuffle(edit records.openings)
  rng.shuffle(edit records.renamings)
  var rebuilt = Index.new()
  rebuilt.apply(records)
  expect_same_answers(rebuilt, records, dates[3])
}
