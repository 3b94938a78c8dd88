import lazyheap { Lazy, LazyHeap }
import ./helpers { live_cells, paces, play, play_all }

test "a selection gives its half of the pair" {
  var heap = LazyHeap<Int>.new(each(paces))
  (first, second) = heap.halves(heap.pair(heap.item(1), heap.list([2, 3])))
  expect heap.get(first) == 1 and play_all(edit heap, second) == [2, 3]
}

test "a list can be defined in terms of itself" {
  var heap = LazyHeap<Int>.new(each(paces))
  (declared, definition) = heap.declare()
  var list = declared
  heap.define(definition, heap.cons(heap.item(1), heap.cons(heap.item(2), heap.share(list))))
  expect play(edit heap, edit list, 5) == [1, 2, 1, 2, 1]
}

test "one half of a pair can be the other half" {
  var heap = LazyHeap<Int>.new(each(paces))
  (pair, definition) = heap.declare()
  (first, second) = heap.halves(pair)
  heap.define(definition, heap.pair(second, heap.item(9)))
  expect heap.get(first) == 9
}

test "a value that was needed too early works once it's defined" {
  var heap = LazyHeap<Int>.new(each(paces))
  (pair, definition) = heap.declare()
  first = heap.first(pair)
  expect heap.get(first) fails :not_defined
  heap.define(definition, heap.pair(heap.item(4), heap.empty()))
  expect heap.get(first) == 4
}

test "a selection from something that isn't a pair fails each time that it's needed" {
  var heap = LazyHeap<Int>.new(each(paces))
  selection = heap.second(heap.first(heap.list([1])))
  expect heap.get(selection) fails :not_a_pair
  expect heap.get(selection) fails :not_a_pair
}

test "next_lazy reads a list of lists" {
  var heap = LazyHeap<Int>.new(each(paces))
  var hours = heap.cons(heap.list([1, 2]), heap.empty())
  hour = heap.next_lazy(edit hours) else panic("there's one hour")
  expect heap.next_lazy(edit hours) is none and play_all(edit heap, hour) == [1, 2]
}

// A selection can need another as its source, or turn out to be that other one.
type Link = source | half | both

// Returns a chain of selections whose innermost one needs the outermost.
fn selection_loop(edit heap: LazyHeap<Int>, link: Link, size: Int) -> Lazy {
  (start, definition) = heap.declare()
  var chain = heap.share(start)
  for n in 0..size {
    if link == :half or (link == :both and n % 2 == 0) { chain = heap.pair(chain, heap.item(n)) }
    chain = heap.first(chain)
  }

  heap.define(definition, chain)
  start
}

test "a loop of selections fails, and leaves the rest of the heap working" {
  var heap = LazyHeap<Int>.new(each(paces))
  list = heap.list([1, 2])
  looped = selection_loop(edit heap, each(Link.all), each(0..5))
  if each(false, true) { heap.collect() }
  expect heap.get(looped) fails :depends_on_itself
  heap.collect()
  expect heap.get(looped) fails :depends_on_itself
  expect play_all(edit heap, list) == [1, 2]
  heap.release(looped)
  expect live_cells(edit heap) == 0
}

test "a long loop needs no deep recursion" {
  var heap = LazyHeap<Int>.new(:manual)
  looped = selection_loop(edit heap, each(Link.all), 200_000)
  if each(false, true) { heap.collect() }
  expect heap.get(looped) fails :depends_on_itself
}

test "a look stops at a loop of selections, however long, and reading it still fails" {
  var heap = LazyHeap<Int>.new(:manual)
  looped = selection_loop(edit heap, each(Link.all), each(0, 1, 2, 3, 200_000))
  var list = heap.cons(heap.item(7), looped)
  if each(false, true) { heap.collect() }
  for _ in 0..2 { expect heap.coming_up(list, 10) == [7] }
  expect heap.next(edit list) == 7
  expect heap.next(edit list) fails :depends_on_itself
}

test "a selection that has been computed leaves nothing behind" {
  var heap = LazyHeap<Int>.new(:manual)
  selection = heap.first(heap.pair(heap.item(1), heap.list([2, 3])))
  expect heap.get(selection) == 1
  expect live_cells(edit heap) == 1 and heap.report().placeholders_skipped == 1
}

test "a shared selection or placeholder is counted once" {
  var heap = LazyHeap<Int>.new(:manual)
  (computed, waiting) = heap.halves(heap.pair(heap.item(1), heap.item(2)))
  expect heap.get(computed) == 1
  _ = heap.pair(heap.share(computed), heap.share(waiting))
  heap.collect()
  expect heap.report().placeholders_skipped == 1 and heap.report().selections_performed == 1
}

test "one collection performs a whole chain of selections, however long" {
  var heap = LazyHeap<Int>.new(:manual), size = 100_000
  var chain = heap.item(7)
  if each(false, true) {
    for n in 0..size { chain = heap.second(heap.pair(heap.item(n), chain)) }
  } else {
    for n in 0..size { chain = heap.pair(heap.item(n), chain) }
    for _ in 0..size { chain = heap.second(chain) }
  }

  expect live_cells(edit heap) == 1 and heap.report().selections_performed == size
  expect heap.get(chain) == 7
}

test "a look passes a chain of selections of any depth" {
  var heap = LazyHeap<Int>.new(:manual), size = 200_000
  var chain = heap.list([1, 2])
  for n in 0..size { chain = heap.pair(heap.item(n), chain) }
  for _ in 0..size { chain = heap.second(chain) }
  expect heap.coming_up(chain, 10) == [1, 2]
}
