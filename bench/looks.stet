// Times looks in a heap that holds a list of a million items, and checks what they show.

import lazyheap { Lazy, LazyHeap }

const item_count = 1_000_000
const look_count = 100_000

// The looks are at the list's start, or at the second half of a split whose first half has been
// played, or at ten items that are followed by a loop of selections.
type Load = front | waiting | looped

fn count_to(last: Size) -> List<Int> { List.filled_by(last, n => n + 1) }

// Returns a list whose first ten items are ready, and are 1 to 10.
fn build(edit heap: LazyHeap<Int>, load: Load, archive: Lazy) -> Lazy {
  match load {
    :front => heap.share(archive)
    // The second half is left at the far end of a chain of a million selections.
    :waiting => {
      twice = heap.append(heap.share(archive), heap.share(archive))
      (show, rest) = heap.halves(heap.split_at(heap.share(twice), item_count))
      var ahead = twice, played = show
      for _ in 0..=item_count { _ = heap.next(edit ahead) }
      while heap.next(edit played) is not none {}
      rest
    }
    :looped => {
      (tail, definition) = heap.declare()
      heap.define(definition, heap.first(heap.share(tail)))
      var list = tail
      for n in reverse 1..=10 { list = heap.cons(heap.item(n), list) }
      list
    }
  }
}

fn measure(load: Load) {
  start = Clock.monotonic()

  // No collection shortens the way for the looks.
  var heap = LazyHeap<Int>.new(:manual)
  archive = heap.list(count_to(item_count))
  list = build(edit heap, load, archive)
  (count, expected) = (if load is :looped { 11 } else { 10 }, count_to(10))
  built = Clock.monotonic()
  for _ in 0..look_count {
    if heap.coming_up(list, count) != expected { panic("a look of {load.name} is wrong") }
  }

  nanoseconds = (Clock.monotonic() - built).micros() * 1000 / look_count
  if heap.coming_up(archive, 2 * item_count) != count_to(item_count) {
    panic("the look at the whole list is wrong")
  }

  Console.print(
    "{load.name}: {nanoseconds} ns a look, {(Clock.monotonic() - start).ms()} ms in all"
  )
}

fn plus_one(n: Int) -> Int { n + 1 }

// Times three looks at the rest of a rotation after a long show. Beside a large list, no collection
// comes to shorten the way for them.
fn time_looks_after_show() -> List<Int> {
  var heap = LazyHeap<Int>.new()
  _ = heap.list(count_to(3 * item_count))
  heap.collect()
  (first, second) = heap.halves(heap.split_at(heap.iterate(1, plus_one), item_count))
  var show = first, rest = second, micros = List<Int>()
  for _ in 0..item_count { _ = heap.next(edit show) }
  for _ in 0..3 {
    start = Clock.monotonic()
    if not heap.coming_up(rest, 10).is_empty() { panic("a look after the show is wrong") }
    micros.push((Clock.monotonic() - start).micros())
  }

  if heap.next(edit rest) != item_count + 1 { panic("the track after the show is wrong") }
  micros
}

fn main() {
  for load in Load.all { measure(load) }

  // A single look is timed, so the best of three runs leaves out the machine's own pauses.
  runs = List.filled_by(3, _ => time_looks_after_show())
  for n, name in ["first", "second", "third"] {
    best = runs.map(micros => micros[n]).min() else panic("there are three runs")
    Console.print("{name}: {best} us for this look after a show")
  }
}
