// What the check of a batch knows about its steps.

part of streetnames

spec fn Batch.opened_by(self, step: Step) -> StreetId? { @openings.get(step.source)?.street }

spec fn Batch.opens_twice(self, step: Step, other: Step) -> Bool {
  @opened_by(step) is some(id) and @opened_by(other) == id
}

// Whether each street that the steps open is new, and is opened once.
spec fn opens_new_streets(steps: [Step], batch: Batch, streets: Streets) -> Bool {
  (every step in steps {
    if batch.opened_by(step) is some(id) { not streets.has_id(id) }
  })
    and every at, step in steps {
      every earlier in 0..at { not batch.opens_twice(steps[earlier], step) }
    }
}

spec fn Draft.is_sound(self, index: Index, batch: Batch) -> Bool {
  opens_new_streets(@steps, batch, index.streets) and every at, step in @steps {
    step.since < step.until
      and step.source < batch.size()
      and if batch.opened_by(step) is some(id) {
        @opening_steps.files(hash_number(id), [u64(at)])
          and u32(step.street) == index.streets.count() + at
      }
  }
}

spec fn is_before(step: Step, other: Step) -> Bool {
  u32(step.street) < u32(other.street) or (step.street == other.street and step.since < other.since)
}

spec fn is_by_street(steps: [Step]) -> Bool {
  every at, step in steps {
    every earlier in 0..at { not is_before(step, steps[earlier]) }
  }
}

// Whether the steps are in order of street, and each ends by the time that its street's next
// starts.
spec fn is_linked(steps: [Step]) -> Bool {
  every at, step in steps {
    step.since < step.until and every earlier in 0..at {
      u32(steps[earlier].street) < u32(step.street)
        or (steps[earlier].street == step.street and steps[earlier].until <= step.since)
    }
  }
}

// Whether a step's days include none on which the index gives its street a name.
spec fn Index.passes_no_naming(self, step: Step) -> Bool {
  opaque

  u32(step.street) >= @streets.count()
    or every naming in @streets.namings_in(@timeline_of(step.street)) {
      naming.since < step.since or step.until <= naming.since
    }
}

// Whether each step lasts at least a day, and on those days is the only name that its street is
// given.
spec fn Index.gives_one_name_a_day(self, steps: [Step]) -> Bool {
  every at, step in steps {
    step.since < step.until and @passes_no_naming(step) and every earlier in 0..at {
      steps[earlier].street != step.street
        or not step.overlaps(steps[earlier].since, steps[earlier].until)
    }
  }
}

spec fn Step.overlaps(self, since: Day, until: Day) -> Bool { @since < until and since < @until }
