// Compares the index with the model in model.tests, on random batches about a few streets.

import random
import streetnames { Batch, Candidate, Index, StreetId }
import time { Date }
import ./model { accept, address_on, is_true, name_on, skipped, town_on }
import ./plain_matching { plain_key }
import ./random_batches { next_batch, pick }
import ./words { Style, Words, all_dates, dates, street_count, words_in }

fn expect_same_answers(index: Index, all: Batch, words: Words, today: Date) {
  for on in all_dates {
    for id in u64(0)..street_count {
      found = index.address_of(id, on)
      expect (found is none) == (address_on(all, id, on) is none)
      if found is some(address) {
        expect town_on(all, id, on) == address.town and name_on(all, id, on) == address.name
      }
    }
  }

  by_date = all_dates.map(on => List.filled_by(street_count, id => address_on(all, u64(id), on)))
  for town in words.towns {
    for name in words.names {
      address = some((plain_key(town), plain_key(name)))
      candidates = index.candidates(town, name, today)
      var holders = List<StreetId>()

      for at, on in all_dates {
        holder = by_date[at].find(address).map(id => u64(id))
        if holder is some(id) { holders.push_unique(id) }

        found = index.resolve(town, name, on, today)
        expect found?.id == holder
        if found is some(street) {
          expect name_on(all, street.id, today) == street.current_name
          expect town_on(all, street.id, today) == street.current_town
        }

        for candidate in candidates {
          is_covered = candidate.periods.any(period => {
            (period.since else on) <= on and (period.until.map(until => on < until) else true)
          })

          expect is_covered == (holder == candidate.id)
        }
      }

      expect candidates.map(candidate => candidate.id) == holders
      for Candidate { id, current_name, current_town, periods } in candidates {
        expect name_on(all, id, today) == current_name and town_on(all, id, today) == current_town
        for at in 1..periods.size {
          expect periods[at - 1].until is some(end)
            and periods[at].since is some(start)
            and end < start
        }
      }
    }
  }
}

// Gives a batch to the index and the model, and returns whether they accepted it.
fn apply_to_both(edit index: Index, edit records: Batch, batch: Batch) -> Bool {
  all = accept(records, batch) else {
    expect index.apply(batch) fails refusal and is_true(refusal, records, batch)
    return false
  }

  expect index.apply(batch) == skipped(records, batch)
  records = all
  true
}

fn compare(style: Style, seed: Int, has_moves: Bool = false, has_cancellations: Bool = false) {
  words = words_in(style)
  var rng = random.new(seed)
  var index = Index.new(), records = Batch {}, accepted = 0
  for _ in 0..40 {
    batch = next_batch(edit rng, records, words, has_moves, has_cancellations)
    if apply_to_both(edit index, edit records, batch) {
      expect_same_answers(index, records, words, pick(edit rng, all_dates))

      // Sending it twice in a row is the same as sending it once, and calls off nothing more.
      var twice = copy index
      expect twice.apply(batch) == batch.cancellations
      expect twice.size_in_bytes() == index.size_in_bytes()
      if has_cancellations {
        expect_same_answers(twice, records, words, pick(edit rng, all_dates))
      }

      accepted += 1
    }
  }

  // The run would show little if nearly every batch went the same way.
  expect 3 <= accepted <= 37
  expect_same_answers(index, records, words, dates[3])

  // Sending them all again changes nothing.
  before = copy index
  index.apply(records)
  expect_same_answers(index, records, words, dates[1])
  expect index.size_in_bytes() == before.size_in_bytes()

  // The same records, as one batch in another order, give the same answers.
  rng.shuffle(edit records.openings)
  rng.shuffle(edit records.renamings)
  rng.shuffle(edit records.moves)
  var rebuilt = Index.new()
  rebuilt.apply(records)
  expect_same_answers(rebuilt, records, words, dates[3])
}

test "the index agrees with the model on batches of openings and renamings" {
  set_time_limit(120s)
  compare(:short, each(0..150))
}

test "the index agrees with the model on names that are long, irregular or have spaces" {
  set_time_limit(120s)
  compare(each(:long, :around_a_long_header, :irregular, :spaced), each(0..25))
}

test "the index agrees with the model on names as they're printed and typed" {
  set_time_limit(120s)
  compare(each(:signed, :pasted, :greek, :turkish), each(0..25))
}

test "the index agrees with the model on batches with moves" {
  set_time_limit(120s)
  compare(:short, each(0..200), has_moves: true)
}

test "the index agrees with the model on moves, however the towns are spelled" {
  set_time_limit(120s)
  compare(each(Style.all[1..]), each(0..12), has_moves: true)
}

test "the index agrees with the model on batches with cancellations" {
  set_time_limit(120s)
  compare(:short, each(0..100), has_moves: each(false, true), has_cancellations: true)
}

test "the index agrees with the model on cancellations, however the names are spelled" {
  set_time_limit(120s)
  compare(each(Style.all[1..]), each(0..8), has_moves: true, has_cancellations: true)
}

// A phone that last had `index` has missed the batches that make up `missed`.
data Phone { index: Index, missed: Batch }

// Has a phone fall behind at each accepted batch, and try to catch up after each later one. Returns
// how often one did so with cancellations.
fn catch_up(style: Style, seed: Int) -> Int {
  words = words_in(style)
  var rng = random.new(seed)
  var index = Index.new(), records = Batch {}, phones = List<Phone>(), caught_up = 0
  for _ in 0..40 {
    batch = next_batch(edit rng, records, words, has_moves: true, has_cancellations: true)
    before = copy index
    if not apply_to_both(edit index, edit records, batch) { continue }

    for edit phone in phones {
      phone.missed.openings += batch.openings
      phone.missed.renamings += batch.renamings
      phone.missed.moves += batch.moves
      phone.missed.cancellations += batch.cancellations

      var updated = copy phone.index
      updated.apply(phone.missed) catch _ { continue }
      expect_same_answers(updated, records, words, pick(edit rng, all_dates))
      caught_up += Int(not phone.missed.cancellations.is_empty())
    }

    phones.push(Phone { index: before, missed: batch })
  }

  caught_up
}

test "batches that were accepted in turn, once joined, are refused or give the same answers" {
  set_time_limit(120s)
  style = each(Style.all)
  var caught_up = 0
  for seed in 0..if style == :short { 40 } else { 4 } { caught_up += catch_up(style, seed) }

  // Refusing them all would show nothing.
  expect caught_up >= 20
}
