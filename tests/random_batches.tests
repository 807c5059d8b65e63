// Draws small batches that often repeat, contradict or call off the model's records.

import random
import streetnames { Batch, Cancellation, Move, Opening, Renaming }
import ./model { name_on, opening_of, town_on }
import ./words { Words, blanks, dates, street_count }

pub fn pick<T: Copy>(edit rng: random.Rng, items: [T]) -> T { items[rng.below(items.size)] }

fn pick_word(edit rng: random.Rng, words: [Text]) -> Text {
  if rng.chance(0.01) { pick(edit rng, blanks) } else { pick(edit rng, words) }
}

fn random_batch(edit rng: random.Rng, records: Batch, words: Words, has_moves: Bool) -> Batch {
  var batch = Batch {}
  for _ in 0..rng.between(1, 3) {
    street = u64(rng.below(street_count))
    name = pick_word(edit rng, words.names)
    on = pick(edit rng, dates)
    other = u64(rng.below(street_count))

    if rng.chance(if opening_of(records, street) is none { 0.8 } else { 0.05 }) {
      opened = if rng.chance(0.6) { none } else { some(on) }
      town = pick_word(edit rng, words.towns)
      batch.openings.push(Opening { street, town, name, on: opened })
    } else if has_moves and rng.chance(0.5) {
      add_move(
        edit rng,
        edit batch,
        records,
        Move { street, town: pick_word(edit rng, words.towns), on },
        name,
      )
    } else if rng.chance(0.3) and name_on(records, other, on) is some(theirs) {
      // The street takes another's name, and that one usually gets its name in return.
      returned = if rng.chance(0.7) { name_on(records, street, on) else name } else { name }
      batch.renamings.push(Renaming { street, name: theirs, on })
      batch.renamings.push(Renaming { street: other, name: returned, on })
    } else {
      batch.renamings.push(Renaming { street, name, on })
    }
  }

  rng.shuffle(edit batch.renamings)
  rng.shuffle(edit batch.moves)
  batch
}

// The street may be renamed as it moves, or trade towns with another.
fn add_move(edit rng: random.Rng, edit batch: Batch, records: Batch, move: Move, name: Text) {
  Move { street, on, .. } = move
  other = u64(rng.below(street_count))
  if rng.chance(0.2) { batch.renamings.push(Renaming { street, name, on }) }
  if rng.chance(0.2) and town_on(records, other, on) is some(theirs) {
    batch.moves.push(Move { street, town: theirs, on })
    batch.moves.push(Move { street: other, town: town_on(records, street, on) else move.town, on })
  } else {
    batch.moves.push(move)
  }
}

// Most of these find a renaming, and some call off all of its street's or all of its day's. Some
// have its street and date but any name, as an old one would. The renaming may be sent again,
// replaced or given another date.
fn add_cancellations(edit rng: random.Rng, edit batch: Batch, records: Batch, words: Words) {
  for _ in 0..rng.between(1, 2) {
    if rng.chance(0.15) {
      street = u64(rng.below(street_count))
      name = pick_word(edit rng, words.names)
      batch.cancellations.push(Cancellation { street, name, on: pick(edit rng, dates) })
      continue
    }

    if records.renamings.is_empty() { continue }
    chosen = pick(edit rng, records.renamings)
    called_off = match rng.below(4) {
      0 => records.renamings.filter(a => a.street == chosen.street)
      1 => records.renamings.filter(a => a.on == chosen.on)
      else => [chosen]
    }

    for Renaming { street, name, on } in called_off {
      given: Text = match rng.below(10) {
        0 | 1 => pick_word(edit rng, words.names)
        2 => " {name}\u{a0}"
        else => name
      }

      batch.cancellations.push(Cancellation { street, name: given, on })
    }

    match rng.below(6) {
      0 => batch.renamings.push(chosen)
      1 => batch.renamings.push(Renaming { ..chosen, name: pick(edit rng, words.names) })
      2 => batch.renamings.push(Renaming { ..chosen, on: pick(edit rng, dates) })
      else => {}
    }
  }

  rng.shuffle(edit batch.renamings)
  rng.shuffle(edit batch.cancellations)
}

pub fn next_batch(
  edit rng: random.Rng,
  records: Batch,
  words: Words,
  has_moves: Bool,
  has_cancellations: Bool,
) -> Batch {
  var batch = random_batch(edit rng, records, words, has_moves)
  if has_cancellations and rng.chance(0.5) {
    if rng.chance(0.5) { batch = Batch {} }
    add_cancellations(edit rng, edit batch, records, words)
  }

  batch
}
