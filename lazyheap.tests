fn plus(n: Int, amount: Int) -> Int { n + amount }

test "a function is dropped with the last work that uses it" {
  var heap = LazyHeap<Int>.new(:manual)
  heap.release(heap.iterate(0, plus(_, 1)))
  var kept = heap.iterate(0, plus(_, 2))
  heap.collect()
  expect heap.functions.size == 1
  expect heap.next(edit kept) == 0 and heap.next(edit kept) == 2
}

test "memory is given back once most of a large heap has died" {
  var heap = LazyHeap<Int>.new()
  large = heap.list(List.filled(50_000, 0))
  var small = heap.list([1])
  heap.collect()
  expect heap.high_water == 100_004
  heap.release(large)
  heap.collect()
  expect heap.high_water == 3 and heap.next(edit small) == 1
}
