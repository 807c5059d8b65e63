// A cancellation is checked as a renaming would be, to the name that its street has the day before.
// It's written the same way too, except that the street's timeline loses a naming and gains none.

part of streetnames

// Refuses a batch that calls off one of its own renamings, since it can't say which came last.
fn Batch.check_own_renamings(self) fails Refusal {
  claim fails == any renaming in @renamings { @cancels(renaming) }
  claim if fails {
    fails :renamed_and_cancelled(street, on) and any renaming in @renamings {
      renaming.street == street and renaming.on == on and @cancels(renaming)
    }
  }

  if @renamings.is_empty() or @cancellations.is_empty() { return }
  called_off =
    Set.of(@cancellations.map(each => (each.street, day_of(each.on), unicode.trim(each.name))))
  for Renaming { street, name, on } in @renamings {
    if called_off.has((street, day_of(on), unicode.trim(name))) {
      fail :renamed_and_cancelled(street, on)
    }
  }
}

fn Draft.add_cancellation(edit self, index: Index, batch: Batch, source: u32) fails Refusal {
  proved require @is_sound(index, batch) and source >= batch.first_cancellation()
  claim if succeeds { @is_sound(index, batch) }
  claim if succeeds {
    @skipped == old @skipped + index.unmatched([batch.cancellation(source)])
  }

  cancellation = batch.cancellation(source)
  if is_blank(cancellation.name) { fail :blank_name(cancellation.street) }
  start =
    @start_of(index, batch, cancellation.street) else fail :unknown_street(cancellation.street)
  if not index.has_renaming(cancellation) {
    @skipped.push(cancellation)
    return
  }

  proof a_match_is_called_off(index, batch, cancellation)

  // It gets its name once it's linked with the street's other namings.
  @cancellations.push(Step {
    source,
    street: start.street,
    town: start.town,
    name: NameKey(0),
    since: day_of(cancellation.on),
    until: forever,
    is_named: true,
    is_interned: false,
    town_source: none,
    cancels: true,
  })
}

// Whether the index has the renaming that a cancellation names.
fn Index.has_renaming(self, cancellation: Cancellation) -> Bool {
  claim result == @is_matched(cancellation)

  proof id_finds_its_timeline(@streets, cancellation.street)
  timeline = @timeline_of(@streets.find(cancellation.street) else return false)
  day = day_of(cancellation.on)
  @streets.is_renamed_on(timeline, day)
    and @names.text(@streets.name_on(timeline, day)) == unicode.trim(cancellation.name)
}

// Adds the cancellations to the sorted namings. If the batch renames the street on that day too,
// that renaming takes the cancellation's place.
fn Index.merge_cancellations(
  self,
  edit namings: List<Step>,
  take cancellations: List<Step>,
  batch: Batch,
) {
  proved require opens_new_streets(namings, batch, @streets)
    and are_from(namings, batch, @streets, @names)
  proved require is_by_street(namings)
    and every step in namings { step.is_named and step.since < forever }
  proved require are_cancellations(cancellations, batch)
    and are_from(cancellations, batch, @streets, @names)
  claim opens_new_streets(namings, batch, @streets) and are_from(namings, batch, @streets, @names)
  claim is_by_street(namings) and every step in namings { step.is_named and step.since < forever }

  if cancellations.is_empty() { return }
  cancellations.sort_by_int(step => step.start())
  cancellations.dedup_by(step => step.start())

  var alone = List<Step>()
  for step in cancellations {
    invariant namings.size == old namings.size and every at, naming in namings {
      naming == Step { ..(old namings)[at], cancels: naming.cancels }
    }

    invariant are_from(namings, batch, @streets, @names)
    invariant are_cancellations(alone, batch) and are_from(alone, batch, @streets, @names)

    at = namings.partition_point(naming => naming.start() < step.start())
    if namings.get(at) is some(renaming) and renaming.start() == step.start() {
      namings[at].cancels = true
    } else {
      alone.push(step)
    }
  }

  namings.append(alone)
  namings.sort_by_int(step => step.start())
}

// Has each cancellation among the linked namings carry on the name of the day before. That's the
// last step's if it lasts until then, and otherwise the index's.
fn Index.name_cancellations(self, edit namings: List<Step>, batch: Batch) {
  proved require is_linked(namings) and every step in namings { @passes_no_naming(step) }
  proved require opens_new_streets(namings, batch, @streets)
    and are_from(namings, batch, @streets, @names)
  claim is_linked(namings) and every step in namings { @passes_no_naming(step) }
  claim opens_new_streets(namings, batch, @streets) and are_from(namings, batch, @streets, @names)

  for at in 0..namings.size {
    if not batch.is_cancellation(namings[at].source) { continue }
    step = Step { ..namings[at], is_named: false }
    if namings.get(at - 1) is some(last)
        and last.street == step.street
        and last.until == step.since {
      namings[at] = Step {
        ..step,
        source: last.source,
        name: last.name,
        is_interned: last.is_interned,
      }
    } else {
      kept = @streets.name_on(@timeline_of(step.street), step.since - 1)
      namings[at] = Step { ..step, name: @names.key(kept), is_interned: true }
    }
  }
}

// Whether a street is renamed or moved on a day.
fn Index.has_record_on(self, street: StreetNumber, day: Day) -> Bool {
  timeline = @timeline_of(street)
  @streets.is_renamed_on(timeline, day) or @streets.towns_around(timeline, day).0.since == day
}

// Adds a step's days to the meaning that its street had the day before.
fn Index.prolong_meaning(edit self, address: Address, street: StreetNumber, step: Step) {
  claim identical(self, Index { ..old self, meanings: @meanings })
  claim every other: Address, day: Day, id: StreetId {
    @meant(other, day, id)
      == ((old self).meant(other, day, id)
        or (other == address
          and @streets.is_numbered(street, id)
          and step.since <= day < step.until))
  }

  :timeline(timeline) =
    @streets.get(street).named else panic("a street that was renamed has a timeline")
  @meanings.prolong(address, Meaning { timeline, since: step.since, until: step.until })
}
