// What the check of a batch knows about its steps.

part of streetnames

spec fn Batch.opened_by(self, step: Step) -> StreetId? { @openings.get(step.source)?.street }

spec fn Batch.opens_twice(self, step: Step, other: Step) -> Bool {
  @opened_by(step) is some(id) and @opened_by(other) == id
}

// Whether each street that the steps open is new, and is opened once.
spec fn opens_new_streets(steps: [Step], batch: Batch, streets: Streets) -> Bool {
  (every step in steps {
    if batch.opened_by(step) is some(id) { not streets.has_id(id) }
  })
    and every at, step in steps {
      every earlier in 0..at { not batch.opens_twice(steps[earlier], step) }
    }
}

spec fn Draft.is_sound(self, index: Index, batch: Batch) -> Bool {
  opens_new_streets(@steps, batch, index.streets) and every at, step in @steps {
    if batch.opened_by(step) is some(id) { @opening_steps.files(hash_number(id), [u64(at)]) }
  }
}
