// How many played tracks can wait for a collection.

import lazyheap { Lazy, LazyHeap, Report }
import ./helpers { rotation }

// The limit that README.md gives for the default pace, from the report just after a collection.
fn stated_limit(_report: Report) -> Int { 4096 }

// Plays one track at a time, and checks that no more than the limit are played between collections.
fn check_waiting(edit heap: LazyHeap<Int>, count: Int, play_one: fn(edit LazyHeap<Int>)) {
  heap.collect()
  var last = heap.report(), waiting = 0
  for _ in 0..count {
    play_one(edit heap)
    report = heap.report()
    if report.collections > last.collections {
      last = report
      waiting = 0
    }

    waiting += 1
    expect waiting <= stated_limit(last)
  }
}

test "no more of a rotation's tracks wait than is stated, beside a list of titles" {
  var heap = LazyHeap<Int>.new()
  _ = heap.list(List.filled(each(0, 10_000), 0))
  var tracks = rotation(edit heap)
  check_waiting(edit heap, 100_000, playing => _ = playing.next(edit tracks))
}
