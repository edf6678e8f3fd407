// Times the steps of the large tests and of slow/timings.stet.

// Prints how long `work` took, and panics if that's over the limit.
pub fn timed<T: Owned, E>(name: Str, work: fn() -> T fails E, limit: Duration? = none) -> T
    fails E {
  start = Clock.monotonic()
  answer = work()
  elapsed = Clock.monotonic() - start
  Console.print("  {name.pad_end(18)}{elapsed.ms()} ms")
  if limit is some(longest) and elapsed > longest { panic("it took too long") }
  answer
}
