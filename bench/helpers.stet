// What the benchmarks share. Each one times its loads with `measure`, and panics if an answer is
// wrong or a limit is broken, so its script in test/ only has to build it and run it.

import lazyheap { Lazy, LazyHeap, Problem }

// The loads that have this limit take well under a second, unless their work has become quadratic.
pub const time_limit = 10s

// Runs a load, and prints the figures that it returns and how long it took.
pub fn measure(name: Str, limit: Duration? = none, load: fn() -> Text fails Problem) {
  start = Clock.monotonic()
  figures = load()
  time = Clock.monotonic() - start
  Console.print("{name}: {figures}, {time.ms()} ms in all")
  if limit is some(too_long) {
    check_below("{name}'s milliseconds", time.ms(), too_long.ms())
  }
}

// An optimized build leaves the values out of a panic's message, so this prints them first.
pub fn check_below(what: Str, figure: Int, limit: Int) {
  if figure < limit { return }
  Console.print("{what} came to {figure}, and had to be below {limit}")
  panic("a limit is broken")
}

pub fn plus_one(n: Int) -> Int { n + 1 }

// The items 1 to last.
pub fn count_to(last: Size) -> List<Int> { List.filled_by(last, n => n + 1) }

pub fn skip(edit heap: LazyHeap<Int>, edit list: Lazy, count: Int) {
  for _ in 0..count { _ = heap.next(edit list) }
}
