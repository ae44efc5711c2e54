// Times calls for the programs in test/.

// On a map that is hundreds of times as large, a call that only searches takes a few times as long,
// and one that scans takes hundreds of times as long.
const max_ratio = 25

// Runs a phase once, and prints how long it took.
pub fn timed<E>(title: Str, phase: fn() fails E) fails E {
  start = Clock.monotonic()
  phase()
  Console.print("{title}: {(Clock.monotonic() - start).ms()} ms")
}

// The best of many short rounds is hardly affected by other load on the machine.
pub fn best_time<E>(round_count: Int, round: fn() fails E) -> Duration fails E {
  var best = 1h
  for _ in 0..round_count {
    start = Clock.monotonic()
    round()
    best = min(best, Clock.monotonic() - start)
  }

  best
}

// Prints a call's times on a small map and a large one, and panics if it seems to scan the map.
// Since only their ratio counts, the machine's speed doesn't matter.
pub fn check_no_scan(title: Str, on_small: Duration, on_large: Duration) {
  Console.print("{title}: {on_small} on the small map, and {on_large} on the large one")
  if on_large > on_small * max_ratio { panic("this seems to scan the map: {title}") }
}
