fn plus(n: Int, amount: Int) -> Int { n + amount }

test "a function is dropped with the last work that uses it" {
  var heap = LazyHeap<Int>.new(:manual)
  heap.release(heap.iterate(0, plus(_, 1)))
  var kept = heap.iterate(0, plus(_, 2))
  heap.collect()
  expect heap.functions.size == 1
  expect heap.next(edit kept) == 0 and heap.next(edit kept) == 2
}
