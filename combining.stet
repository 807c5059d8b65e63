// A street's names and its towns are recorded apart, and its address changes whenever either does.
// This works out the addresses that a batch's spans give, with the index filling in the rest.

part of streetnames

// Returns steps that cover the days of the spans, each with one name and town. The openings say
// which town each new street starts in. Only the claims use the batch.
fn Index.combine(
  self,
  names: [NameSpan],
  towns: [TownSpan],
  openings: [Step],
  batch: Batch,
) -> List<Step> {
  proved require @are_name_spans(names, batch) and @are_town_spans(towns, batch)
  proved require every span in names { @opens_as_drafted(span, openings) }
  claim is_linked(result) and every step in result { @agrees_with(step) }
  claim are_from(result, batch, @streets, @names)
  claim every step in result { @opens_as_drafted(step.name_span(), openings) }

  // No day of a span is lost, and on each of them the street has that span's name or town.
  claim every span in names { carries_name(result, span, span.until) }
  claim every span in towns { carries_town(result, span, span.until) }

  var steps = List<Step>(), next_name: Size = 0, next_town: Size = 0
  steps.reserve(names.size + towns.size)
  while next_name < names.size or next_town < towns.size {
    // The steps so far are already as the claims say.
    invariant is_linked(steps) and every step in steps { @agrees_with(step) }
    invariant are_from(steps, batch, @streets, @names)
    invariant every step in steps { @opens_as_drafted(step.name_span(), openings) }
    invariant outlasts(names.get(next_name)?.days(), steps.last())
      and outlasts(towns.get(next_town)?.days(), steps.last())

    invariant every span in names[..next_name] { carries_name(steps, span, span.until) }
    invariant every span in towns[..next_town] { carries_town(steps, span, span.until) }
    invariant if names.get(next_name) is some(next) {
      carries_name(steps, next, next.rest_after(steps.last()).since)
    }

    invariant if towns.get(next_town) is some(next) {
      carries_town(steps, next, next.rest_after(steps.last()).since)
    }

    decreases (1 << 54) - (steps.last()?.end() else 0)

    name = names.get(next_name).map(whole => whole.rest_after(steps.last()))
    town = towns.get(next_town).map(whole => whole.rest_after(steps.last()))
    step = @first_step(name, town, openings)
    steps.push(step)
    if name is some(rest) and step.ends_at(rest.street, rest.until) { next_name += 1 }
    if town is some(rest) and step.ends_at(rest.street, rest.until) { next_town += 1 }
  }

  steps
}

// Starts with whichever of the two comes first, and lasts until the name or the town changes.
inline fn Index.first_step(self, name: NameSpan?, town: TownSpan?, openings: [Step]) -> Step {
  proved require if name is some(named) { named.since < named.until and @passes_no_naming(named) }
  proved require if town is some(moved) { moved.since < moved.until and @passes_no_move(moved) }
  claim result.since < result.until and @agrees_with(result)
  claim result.leads(name?.days()) and result.leads(town?.days())
  claim if town is some(moved) and (moved.street, moved.since) == (result.street, result.since) {
    result.town == moved.town
  }

  claim (name is some(named) and result.name_span() == NameSpan { ..named, until: result.until })
    or (town is some(moved)
      and (result.id, result.street, result.since) == (moved.id, moved.street, moved.since)
      and result.change == :unchanged
      and result.name.source is none
      and @names.has_key(result.name.key)
      and not (name is some(other)
        and other.street == result.street
        and other.since == result.since))

  match (name, town) {
    (some(named), some(moved)) => {
      if named.start() < moved.start() {
        return @in_known_town(named, openings).ended_by(moved.street, moved.since)
      }

      if moved.start() < named.start() {
        return @with_known_name(moved).ended_by(named.street, named.since)
      }

      named.in_town(moved.town, moved.source, moved.until)
    }
    (some(named), none) => @in_known_town(named, openings)
    (none, some(moved)) => @with_known_name(moved)
    (none, none) => panic("a step starts with a name or a town")
  }
}

// Gives a name the town that the index has for its first day, until the street's next move. A new
// street is still in the town that it opened in.
inline fn Index.in_known_town(self, named: NameSpan, openings: [Step]) -> Step {
  if u32(named.street) >= @streets.count() {
    opening = openings[u32(named.street) - @streets.count()]
    source = if named.change == :opening { opening.town_source } else { none }
    return named.in_town(opening.town, source, forever)
  }

  (town, next) = @streets.towns_around(@timeline_of(named.street), named.since)
  named.in_town(@towns.key(town.spelling), none, next?.since else forever)
}

// Gives a town the name that the index has for its first day, until the street's next renaming. The
// batch's own names cover all of a new street's days, so the index has this street.
inline fn Index.with_known_name(self, moved: TownSpan) -> Step {
  TownSpan { id, street, since, until, town, source } = moved
  (current, next) = @streets.names_around(@timeline_of(street), since)
  known = current else panic("a street opens before it moves")
  Step {
    id,
    street,
    since,
    until: min(until, next?.since else forever),
    name: GivenName { key: @names.key(known.spelling), source: none },
    change: :unchanged,
    town,
    town_source: source,
  }
}

// Returns a step for the span's days before the street `leaves` the town.
inline fn NameSpan.in_town(self, town: NameKey, town_source: u32?, leaves: Day) -> Step {
  NameSpan { id, street, since, until, name, change } = self
  Step { id, street, since, until: min(until, leaves), name, change, town, town_source }
}

// Returns the days that are left after a step. If the span has begun, the rest only continues it.
inline fn NameSpan.rest_after(self, done: Step?) -> NameSpan {
  if done is some(last) and last.street == @street and @since < last.until {
    return NameSpan { ..self, since: last.until, change: :unchanged }
  }

  self
}

inline fn TownSpan.rest_after(self, done: Step?) -> TownSpan {
  if done is some(last) and last.street == @street and @since < last.until {
    return TownSpan { ..self, since: last.until, source: none }
  }

  self
}

// Ends a step by the day that the next span starts, if that's of the same street.
inline fn Step.ended_by(self, street: StreetNumber, day: Day) -> Step {
  if street == @street { Step { ..self, until: min(@until, day) } } else { self }
}

inline fn Step.ends_at(self, street: StreetNumber, day: Day) -> Bool {
  @street == street and @until == day
}
