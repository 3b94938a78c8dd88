// Times three looks at the rest of a rotation after a show of a million tracks, and checks that
// only the first is slow.

import lazyheap { LazyHeap }
import ./helpers { check_below, count_to, measure, plus_one, skip }

const track_count = 1_000_000

// Beside a large list, no collection comes to shorten the way for the looks.
fn time_looks() -> List<Int> {
  var heap = LazyHeap<Int>.new()
  _ = heap.list(count_to(3 * track_count))
  heap.collect()
  (first, second) = heap.halves(heap.split_at(heap.iterate(1, plus_one), track_count))
  var show = first, rest = second, micros = List<Int>()
  skip(edit heap, edit show, track_count)
  for _ in 0..3 {
    start = Clock.monotonic()
    if not heap.coming_up(rest, 10).is_empty() { panic("a look after the show is wrong") }
    micros.push((Clock.monotonic() - start).micros())
  }

  if heap.next(edit rest) != track_count + 1 { panic("the track after the show is wrong") }
  micros
}

// A single look is timed, so the best of three runs leaves out the machine's own pauses.
fn compare_looks() -> Text {
  runs = List.filled_by(3, _ => time_looks())
  best = List.filled_by(3, n => runs.map(run => run[n]).min() else panic("there are no runs"))
  for micros in best[1..] { check_below("a later look's microseconds", micros, 1000) }
  "{best} us for the three looks"
}

fn main() { measure("after a show", load: compare_looks) }
