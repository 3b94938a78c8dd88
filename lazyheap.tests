import sim
import ./tests/memory { has_room }

fn plus(n: Int, amount: Int) -> Int { n + amount }

test "a function is dropped with the last work that uses it" {
  var heap = LazyHeap<Int>.new(:manual)
  heap.release(heap.iterate(0, plus(_, 1)))
  var kept = heap.iterate(0, plus(_, 2))
  heap.collect()
  expect heap.functions.size == 1
  expect heap.next(edit kept) == 0 and heap.next(edit kept) == 2
}

test "memory is given back once most of a large heap has died" {
  var heap = LazyHeap<Int>.new()
  large = heap.list(List.filled(50_000, 0))
  var small = heap.list([1])
  heap.collect()
  expect heap.high_water == 100_004
  heap.release(large)
  heap.collect()
  expect heap.high_water == 3 and heap.next(edit small) == 1
}

test "both spaces and the evaluator's stack are kept while they're needed, and then freed" {
  var heap = LazyHeap<Int>.new()
  var deep = heap.list([0])
  for _ in 0..50_000 { deep = heap.map(deep, plus(_, 1)) }
  head = heap.next_lazy(edit deep) else panic("the list has an item")
  heap.collect()
  heap.collect()
  expect has_room(edit heap.spare, 50_000) and has_room(edit heap.stack, 50_000)

  heap.release(head)
  heap.release(deep)
  heap.collect()
  expect not has_room(edit heap.cells, 100)
  expect not has_room(edit heap.spare, 100)
  expect not has_room(edit heap.stack, 100)
}

test "a collection frees the table of a crowd of handles that has come and gone" {
  var heap = LazyHeap<Int>.new()
  item = heap.item(0)
  for handle in take List.filled_by(50_000, _ => heap.share(item)) { heap.release(handle) }
  heap.collect()
  expect sim.bytes_allocated(() => for _ in 0..1000 { _ = heap.share(item) }) > 0
}

test "memory that only ever held garbage is given back too" {
  var heap = LazyHeap<Int>.new(:manual)
  heap.release(heap.list(List.filled(50_000, 0)))
  heap.collect()
  expect not has_room(edit heap.cells, 100) and not has_room(edit heap.spare, 100)
}

test "memory that the pace is going to use again is kept" {
  var heap = LazyHeap<Int>.new(:every(100_000))
  for _ in 0..2 { heap.release(heap.list(List.filled(50_001, 0))) }
  heap.collect()
  expect has_room(edit heap.cells, 100_000) and has_room(edit heap.spare, 100_000)
}

// A look shortens each chain that it has to walk, so one that changes no cell has walked none.
test "only the first look after a long show walks past the played tracks" {
  var heap = LazyHeap<Int>.new(:manual)
  (first, rest) = heap.halves(heap.split_at(heap.iterate(1, plus(_, 1)), 100))
  var show = first
  for _ in 0..100 { _ = heap.next(edit show) }
  expect heap.coming_up(rest, 10) == []

  cells = copy heap.cells
  expect heap.coming_up(rest, 10) == []
  expect heap.cells == cells
}
