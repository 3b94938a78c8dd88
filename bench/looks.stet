// Times looks in a heap that holds a list of a million items, and checks what they show.

import lazyheap { Lazy, LazyHeap }
import ./helpers { count_to, measure, skip, time_limit }

const item_count = 1_000_000
const look_count = 100_000

// The looks are at the list's start, or at the second half of a split whose first half has been
// played, or at ten items that are followed by a loop of selections.
type Load = front | waiting | looped

// Returns a list whose first ten items are ready, and are 1 to 10.
fn build(edit heap: LazyHeap<Int>, load: Load, archive: Lazy) -> Lazy {
  match load {
    :front => heap.share(archive)
    // The second half is left at the far end of a chain of a million selections.
    :waiting => {
      twice = heap.append(heap.share(archive), heap.share(archive))
      (show, rest) = heap.halves(heap.split_at(heap.share(twice), item_count))
      var ahead = twice, played = show
      skip(edit heap, edit ahead, item_count + 1)
      while heap.next(edit played) is not none {}
      rest
    }
    :looped => {
      (tail, definition) = heap.declare()
      heap.define(definition, heap.first(heap.share(tail)))
      var list = tail
      for n in reverse 1..=10 { list = heap.cons(heap.item(n), list) }
      list
    }
  }
}

fn take_looks(load: Load) -> Text {
  // No collection shortens the way for the looks.
  var heap = LazyHeap<Int>.new(:manual)
  archive = heap.list(count_to(item_count))
  list = build(edit heap, load, archive)
  (count, expected) = (if load is :looped { 11 } else { 10 }, count_to(10))
  start = Clock.monotonic()
  for _ in 0..look_count {
    if heap.coming_up(list, count) != expected { panic("a look of {load.name} is wrong") }
  }

  nanoseconds = (Clock.monotonic() - start).micros() * 1000 / look_count
  if heap.coming_up(archive, 2 * item_count) != count_to(item_count) {
    panic("the look at the whole list is wrong")
  }

  "{nanoseconds} ns a look"
}

fn main() {
  for load in Load.all { measure(load.name, time_limit, () => take_looks(load)) }
}
