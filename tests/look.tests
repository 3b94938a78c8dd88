import lazyheap { Lazy, LazyHeap }
import ./helpers { live_cells, never_check, paces, play, play_all, plus, rotation, unchanged }

// Looks, and checks that none of the report's figures has changed.
fn look(edit heap: LazyHeap<Int>, list: Lazy, count: Int = 10) -> List<Int> {
  before = heap.report()
  items = heap.coming_up(list, count)
  expect heap.report() == before
  items
}

fn read_ahead(edit heap: LazyHeap<Int>, list: Lazy, count: Int) {
  var ahead = heap.share(list)
  _ = play(edit heap, edit ahead, count)
  heap.release(ahead)
}

test "a look shows at most its count, from where the handle is" {
  var heap = LazyHeap<Int>.new(each(paces))
  var list = heap.list([1, 2, 3])
  expect look(edit heap, list, 2) == [1, 2]
  expect look(edit heap, list, each(1_000_000_000_000, Int.max_value())) == [1, 2, 3]
  expect look(edit heap, list, each(0, -1)) == []
  expect heap.next(edit list) == 1 and look(edit heap, list) == [2, 3]
  expect play(edit heap, edit list, 2) == [2, 3] and look(edit heap, list) == []
}

test "a look shows what a shared handle has read ahead" {
  var heap = LazyHeap<Int>.new(each(paces))
  tracks = rotation(edit heap)
  expect look(edit heap, tracks) == [1]
  var ahead = heap.share(tracks)
  expect play(edit heap, edit ahead, 4) == [1, 2, 3, 4]
  expect heap.report().computations == 3 and heap.report().handles == 2
  expect look(edit heap, tracks) == [1, 2, 3, 4] and look(edit heap, ahead) == []
  expect heap.report().computations == 3 and heap.report().handles == 2
}

test "a look doesn't skip a track that isn't computed" {
  var heap = LazyHeap<Int>.new(each(paces))
  var list = heap.map(heap.list([1, 2, 3]), plus(_, 10))
  expect look(edit heap, list) == []
  var ahead = heap.share(list)
  expect heap.next(edit ahead) == 11
  heap.release(heap.next_lazy(edit ahead) else panic("there's a second entry"))
  expect heap.next(edit ahead) == 13
  expect look(edit heap, list) == [11]
  expect heap.next(edit list) == 11 and look(edit heap, list) == []
  expect heap.next(edit list) == 12 and look(edit heap, list) == [13]
}

test "a cycle's tracks repeat once its loop is closed" {
  var heap = LazyHeap<Int>.new(each(paces))
  list = heap.cycle(heap.list([1, 2, 3]))
  var ahead = heap.share(list)
  expect play(edit heap, edit ahead, 3) == [1, 2, 3] and look(edit heap, list, 7) == [1, 2, 3]
  expect heap.next(edit ahead) == 1 and look(edit heap, list, 7) == [1, 2, 3, 1, 2, 3, 1]
}

test "a look doesn't start a filter's search" {
  var heap = LazyHeap<Int>.new(each(paces))
  list = heap.cons(heap.item(7), heap.filter(rotation(edit heap), never_check))
  expect look(edit heap, list) == [7]
}

test "a look stops at a value until it's defined" {
  var heap = LazyHeap<Int>.new(each(paces))
  (declared, definition) = heap.declare()
  list = heap.cons(heap.item(7), declared)
  expect look(edit heap, list) == [7]
  heap.define(definition, heap.list([8, 9]))
  expect look(edit heap, list) == [7, 8, 9]
}

test "a look stops at a value of the wrong kind" {
  var heap = LazyHeap<Int>.new(each(paces))
  item = heap.item(1)
  nested = heap.cons(heap.list([1]), heap.list([2]))
  pair = heap.pair(heap.item(1), heap.list([2]))
  bad_tail = heap.cons(heap.item(7), heap.item(8))
  bad_selection = heap.second(heap.list([1, 2]))
  expect look(edit heap, item) == [] and look(edit heap, nested) == []
  expect look(edit heap, pair) == [] and look(edit heap, bad_selection) == []
  expect look(edit heap, bad_tail) == [7]
}

test "a look doesn't run a postponed function, and shows its result once it has run" {
  var heap = LazyHeap<Int>.new(each(paces))
  list = heap.postpone(heap.list([1, 2, 3]), unchanged)
  expect look(edit heap, list) == [] and heap.report().computations == 0
  read_ahead(edit heap, list, 1)
  expect look(edit heap, list) == [1, 2, 3]
}

test "a look goes past a selection whose pair is computed, for an entry or a track" {
  var heap = LazyHeap<Int>.new(each(paces), performs_selections: each(true, false))
  (track, pair) = heap.halves(heap.pair(heap.item(1), heap.pair(heap.empty(), heap.list([2]))))
  list = heap.cons(track, heap.second(pair))
  expect look(edit heap, list) == [1, 2] and play_all(edit heap, list) == [1, 2]
  expect live_cells(edit heap) == 0
}

test "a look stops at a selection until something else has computed its pair" {
  var heap = LazyHeap<Int>.new(each(paces), performs_selections: each(true, false))
  (show, rest) = heap.halves(heap.split_at(heap.list([1, 2, 3, 4]), 2))
  expect look(edit heap, show) == [] and look(edit heap, rest) == []
  read_ahead(edit heap, show, 1)
  expect look(edit heap, show) == [1] and look(edit heap, rest) == []
  read_ahead(edit heap, show, 2)
  expect look(edit heap, show) == [1, 2]
  expect look(edit heap, rest) == [3, 4] and play_all(edit heap, rest) == [3, 4]
}

fn look_at_argument(edit heap: LazyHeap<Int>, take list: Lazy) -> Lazy {
  heap.pair(heap.list(look(edit heap, list)), heap.empty())
}

test "a look inside a postponed function stops at the running work, and leaves it running" {
  var heap = LazyHeap<Int>.new(each(paces))
  (declared, definition) = heap.declare()
  (first, second) = heap.halves(heap.postpone(heap.share(declared), look_at_argument))

  // While the function runs, so does the first selection, and the second is still postponed.
  tail = heap.share(if each(true, false) { first } else { second })
  heap.define(definition, heap.cons(heap.item(7), tail))
  expect play_all(edit heap, first) == [7] and play_all(edit heap, second) == []
}

test "looks keep no played track alive" {
  var heap = LazyHeap<Int>.new(:every(10)), unwatched = LazyHeap<Int>.new(:every(10))
  var tracks = rotation(edit heap), same_tracks = rotation(edit unwatched)
  for n in 1..=1000 {
    read_ahead(edit heap, tracks, 3)
    read_ahead(edit unwatched, same_tracks, 3)
    expect look(edit heap, tracks) == [n, n + 1, n + 2]
    expect heap.next(edit tracks) == n and unwatched.next(edit same_tracks) == n
  }

  expect heap.report() == unwatched.report()
}
