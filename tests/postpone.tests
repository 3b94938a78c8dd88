import lazyheap { Lazy, LazyHeap }
import ./helpers { live_cells, naturals, paces, play }

// A list operation of the program's own: the running totals of a list.
fn totals(edit heap: LazyHeap<Int>, take list: Lazy, so_far: Int) -> Lazy {
  var rest = list
  total = so_far + (heap.next(edit rest) else return heap.empty())
  heap.cons(heap.item(total), heap.postpone(rest, totals(_, _, total)))
}

test "a program can write a lazy operation of its own" {
  var heap = LazyHeap<Int>.new(each(paces))
  var list = heap.postpone(naturals(edit heap), totals(_, _, 0))
  heap.collect()
  expect heap.report().computations == 0
  expect play(edit heap, edit list, 5) == [0, 1, 3, 6, 10]
}

fn skip(edit heap: LazyHeap<Int>, take list: Lazy, count: Int) -> Lazy {
  var rest = list
  for _ in 0..count { _ = heap.next(edit rest) }
  rest
}

test "running work doesn't keep the part of its argument that it has passed" {
  var heap = LazyHeap<Int>.new(:every(100))
  var list = heap.postpone(naturals(edit heap), skip(_, _, 10_000))
  expect heap.next(edit list) == 10_000 and heap.report().peak_live_cells <= 8
}

fn make_pair(edit heap: LazyHeap<Int>, take item: Lazy) -> Lazy {
  heap.pair(item, heap.list(List.filled(100, 0)))
}

test "a selection waits for its pair, and is performed once something else has computed it" {
  var heap = LazyHeap<Int>.new(:manual)
  (small, large) = heap.halves(heap.postpone(heap.item(5), make_pair))
  var list = large
  heap.collect()
  expect heap.report().computations == 0 and heap.report().selections_performed == 0
  expect heap.next(edit list) == 0
  heap.release(list)
  expect live_cells(edit heap) == 1 and heap.report().selections_performed == 1
  expect heap.get(small) == 5 and heap.report().computations == 1
}

// This drops its handles, whether it fails or not.
fn careless_double(edit heap: LazyHeap<Int>, take item: Lazy) -> Lazy {
  _ = heap.list([1, 2, 3])
  heap.item(2 * heap.get(item))
}

test "the handles that a computation leaves are released, and no others" {
  var heap = LazyHeap<Int>.new(each(paces))
  (vacated, other) = (heap.item(1), heap.item(2))
  good = heap.postpone(heap.postpone(heap.item(3), careless_double), careless_double)
  bad = heap.postpone(heap.empty(), careless_double)
  heap.release(vacated)
  expect heap.get(good) == 12
  expect heap.get(bad) fails :not_an_item
  expect heap.report().handles == 3 and live_cells(edit heap) == 3
  expect heap.get(heap.item(4)) == 4 and heap.get(other) == 2
}

test "vacant handle slots are still used after a computation has run" {
  var heap = LazyHeap<Int>.new(each(paces))
  vacated = List.filled_by(10, n => heap.item(n))
  last = heap.item(10)
  for handle in take vacated { heap.release(handle) }
  for n in 0..100 {
    good = heap.postpone(heap.item(n), careless_double)
    bad = heap.postpone(heap.empty(), careless_double)
    expect heap.get(good) == 2 * n
    expect heap.get(bad) fails :not_an_item
    heap.release(heap.pair(good, bad))
  }

  expect heap.report().handle_slots == 11 and heap.get(last) == 10
}

test "a computation that needs itself fails, and isn't run again" {
  var heap = LazyHeap<Int>.new(each(paces))
  (value, definition) = heap.declare()
  heap.define(definition, heap.postpone(heap.share(value), careless_double))
  expect heap.get(value) fails :depends_on_itself
  expect heap.get(value) fails :depends_on_itself
  expect heap.report().computations == 1
}

test "a computation that was read too early keeps its failure, and spoils no other" {
  var heap = LazyHeap<Int>.new()
  (y, definition) = heap.declare()
  early = heap.postpone(heap.share(y), careless_double)
  late = heap.postpone(heap.share(y), careless_double)
  expect heap.get(early) fails :not_defined
  heap.define(definition, heap.item(5))
  expect heap.get(y) == 5 and heap.get(late) == 10
  expect heap.get(early) fails :not_defined
}
