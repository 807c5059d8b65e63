// What the large scripts share.

pub fn ensure(holds: Bool, rule: Str) {
  if not holds { panic("expected that {rule}") }
}

pub fn timed<E>(title: Str, run: fn() fails E) fails E {
  start = Clock.monotonic()
  run()
  Console.print("{title}: {(Clock.monotonic() - start).ms()} ms")
}
