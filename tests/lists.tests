import lazyheap { Lazy, LazyHeap }
import ./helpers {
  is_below, is_multiple, live_cells, naturals, never_change, never_check, never_run, paces, play,
  play_all, plus,
}

// A list of these items in which every cell is still postponed.
fn postponed(edit heap: LazyHeap<Int>, items: [Int]) -> Lazy {
  heap.map(heap.list(items), plus(_, 0))
}

test "map and filter agree with a List's" (bytes: List<u8>) {
  var heap = LazyHeap<Int>.new(each(paces))
  items = bytes.map(Int)
  list = heap.filter(heap.map(heap.list(items), plus(_, 1)), is_multiple(_, 3))
  expect play_all(edit heap, list) == items.map(n => n + 1).filter(n => n % 3 == 0)
}

test "append and interleave agree with a List's" (one: List<Int>, other: List<Int>) {
  var heap = LazyHeap<Int>.new(each(paces))
  a = postponed(edit heap, one)
  b = postponed(edit heap, other)
  joined = heap.append(heap.share(a), heap.share(b))
  mixed = heap.interleave(a, b)
  expect play_all(edit heap, joined) == one + other

  var expected = List<Int>()
  for at in 0..max(one.size, other.size) {
    if at < one.size { expected.push(one[at]) }
    if at < other.size { expected.push(other[at]) }
  }

  expect play_all(edit heap, mixed) == expected
}

// Reads all of both halves of a pair, in either order.
fn play_halves(
  edit heap: LazyHeap<Int>,
  take pair: Lazy,
  backward: Bool,
) -> (List<Int>, List<Int>) {
  (first, second) = heap.halves(pair)
  if backward {
    back = play_all(edit heap, second)
    return (play_all(edit heap, first), back)
  }

  front = play_all(edit heap, first)
  (front, play_all(edit heap, second))
}

test "split_at agrees with a List's slices" (items: List<Int>, count: u8, backward: Bool) {
  var heap = LazyHeap<Int>.new(each(paces))
  pair = heap.split_at(postponed(edit heap, items), count)
  at = min(Int(count), items.size)
  expect play_halves(edit heap, pair, backward) == (copy items[..at], copy items[at..])
}

test "span agrees with a List's slices" (items: List<Int>, limit: Int, backward: Bool) {
  var heap = LazyHeap<Int>.new(each(paces))
  pair = heap.span(postponed(edit heap, items), is_below(_, limit))
  at = items.find_where(n => n >= limit) else items.size
  expect play_halves(edit heap, pair, backward) == (copy items[..at], copy items[at..])
}

test "partition agrees with two filters" (items: List<Int>, limit: Int, backward: Bool) {
  var heap = LazyHeap<Int>.new(each(paces))
  pair = heap.partition(postponed(edit heap, items), is_below(_, limit))
  expected = (items.filter(n => n < limit), items.filter(n => n >= limit))
  expect play_halves(edit heap, pair, backward) == expected
}

test "iterate and cycle go on without end" {
  var heap = LazyHeap<Int>.new(each(paces))
  var list = heap.interleave(heap.iterate(10, plus(_, 5)), heap.cycle(heap.list([1, 2])))
  expect play(edit heap, edit list, 8) == [10, 1, 15, 2, 20, 1, 25, 2]
}

test "an empty list can't be repeated" {
  var heap = LazyHeap<Int>.new(each(paces))
  var list = heap.cycle(heap.empty())
  expect heap.next(edit list) fails :depends_on_itself
}

test "nothing is computed before it's needed, even by a collection" {
  var heap = LazyHeap<Int>.new(each(paces))
  var list = heap.iterate(1, never_change), mapped = heap.map(heap.list([1]), never_change)
  expect heap.next(edit list) == 1
  expect heap.next_lazy(edit mapped) is not none and heap.next(edit mapped) is none
  heap.collect()
  expect heap.report().computations == 2
}

test "skipping computes the items of iterate, but not those of map" {
  var heap = LazyHeap<Int>.new(each(paces))
  var list = heap.map(naturals(edit heap), never_change)
  for _ in 0..3 { expect heap.next_lazy(edit list) is not none }
  expect heap.report().computations == 5  // Two of iterate and three of map.

  var numbers = naturals(edit heap)
  _ = heap.next_lazy(edit numbers)
  second = heap.next_lazy(edit numbers) else panic("the list is endless")
  expect heap.report().computations == 6
  expect heap.get(second) == 1 and heap.report().computations == 6
}

test "a collection calls no function of any kind, even if its input is ready and it's selected" {
  var heap = LazyHeap<Int>.new(each(paces))
  waiting = [
    heap.map(heap.list([1]), never_change),
    heap.filter(heap.list([1]), never_check),
    heap.span(heap.list([1]), never_check),
    heap.partition(heap.list([1]), never_check),
    heap.postpone(heap.list([1]), never_run),
  ]

  for value in waiting { _ = heap.halves(heap.share(value)) }
  heap.collect()
  expect heap.report().computations == 0 and heap.report().selections_performed == 0
}

test "a shared list is computed once" {
  var heap = LazyHeap<Int>.new(each(paces))
  var ahead = heap.map(naturals(edit heap), plus(_, 1))
  var behind = heap.share(ahead)
  expect play(edit heap, edit ahead, 3) == [1, 2, 3]
  expect heap.report().computations == 8  // Two of iterate, three of map and three of plus.
  expect play(edit heap, edit behind, 3) == [1, 2, 3]
  expect heap.report().computations == 8
}

test "a filter doesn't keep the items that it's skipping" {
  var heap = LazyHeap<Int>.new(:every(100))
  var list = heap.filter(naturals(edit heap), is_multiple(_, 50_000))
  expect play(edit heap, edit list, 2) == [0, 50_000]
  expect heap.report().peak_live_cells <= 8
}

test "work can wait on work to any depth" {
  var heap = LazyHeap<Int>.new()
  var list = heap.list([0, 1])
  for _ in 0..100_000 { list = heap.map(list, plus(_, 1)) }
  expect play_all(edit heap, list) == [100_000, 100_001]
  expect live_cells(edit heap) == 0
}
