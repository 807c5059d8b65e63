// What the large scripts share.

import streetnames { Batch, Index, Refusal }

pub fn ensure(holds: Bool, rule: Str) {
  if not holds { panic("expected that {rule}") }
}

// Applies a batch, and returns its refusal if it gets one.
pub fn refusal_of(edit index: Index, batch: Batch) -> Refusal? {
  index.apply(batch) catch refusal { return refusal }
  none
}

pub fn timed<E>(title: Str, run: fn() fails E) fails E {
  start = Clock.monotonic()
  run()
  Console.print("{title}: {(Clock.monotonic() - start).ms()} ms")
}
