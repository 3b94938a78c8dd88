// Times the heap on long playlists and large live heaps, and checks each item, and that the live
// heap stays as small as it is for a short playlist. The argument is how many items to use.

import lazyheap { Lazy, LazyHeap }
import ./helpers { check_below, measure, plus_one }

fn is_even(n: Int) -> Bool { n % 2 == 0 }

type Load = marathon | alternation | pipeline | archive | chain

// Returns a list that starts with 0, 1, 2 and so on, for at least count items.
fn build(edit heap: LazyHeap<Int>, load: Load, count: Size) -> Lazy {
  naturals = heap.iterate(if load is :pipeline { -1 } else { 0 }, plus_one)
  match load {
    // The second half waits while all of the first is played.
    :marathon => {
      (show, rest) = heap.halves(heap.split_at(naturals, count - 1))
      heap.append(show, rest)
    }
    :alternation => {
      (even, odd) = heap.halves(heap.partition(naturals, is_even))
      heap.interleave(even, odd)
    }
    :pipeline => heap.map(naturals, plus_one)
    // A second handle keeps every item alive.
    :archive => {
      _ = heap.share(naturals)
      naturals
    }
    // One collection has to perform this whole chain of selections.
    :chain => {
      var nested = naturals
      for _ in 0..count { nested = heap.pair(heap.empty(), nested) }
      for _ in 0..count { nested = heap.second(nested) }
      heap.collect()
      nested
    }
  }
}

fn play(load: Load, count: Size) -> Text {
  start = Clock.monotonic()
  var heap = LazyHeap<Int>.new(if load is :chain { :manual } else { :automatic })
  var list = build(edit heap, load, count)
  for n in 0..count {
    if heap.next(edit list) != n { panic("item {n} of {load.name} is wrong") }
  }

  nanoseconds = F64((Clock.monotonic() - start).micros()) * 1000.0 / F64(count)
  report = heap.report()
  peak = report.peak_live_cells
  if load is not :archive { check_below("{load.name}'s live cells", peak, 17) }
  "{nanoseconds.to_fixed(1)} ns an item, {report.collections} collections, peak of {peak} live cells"
}

fn main() -> u8 {
  args = Env.args()
  if args is [text] and text.to_int() is some(count) and 1 <= count <= 100_000_000 {
    for load in Load.all { measure(load.name, load: () => play(load, count)) }
    return 0
  }

  Log.line("usage: bench ITEMS, from 1 to 100000000")
  2
}
