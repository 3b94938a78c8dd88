// The tests that have to see a heap's private fields. The others are in tests/.

import random
import ./tests/helpers { has_room, plus }

test "a function is dropped with the last work that uses it" {
  var heap = LazyHeap<Int>.new(:manual)
  heap.release(heap.iterate(0, plus(_, 1)))
  var kept = heap.iterate(0, plus(_, 2))
  heap.collect()
  expect heap.functions.size == 1
  expect heap.next(edit kept) == 0 and heap.next(edit kept) == 2
}

test "memory is given back once most of a large heap has died" {
  var heap = LazyHeap<Int>.new()
  large = heap.list(List.filled(50_000, 0))
  var small = heap.list([1])
  heap.collect()
  expect heap.high_water == 100_004
  heap.release(large)
  heap.collect()
  expect heap.high_water == 3 and heap.next(edit small) == 1
}

test "both spaces and the evaluator's stack are kept while they're needed, and then freed" {
  var heap = LazyHeap<Int>.new()
  var deep = heap.list([0])
  for _ in 0..50_000 { deep = heap.map(deep, plus(_, 1)) }
  head = heap.next_lazy(edit deep) else panic("the list has an item")
  heap.collect()
  heap.collect()
  expect has_room(edit heap.spare, 50_000) and has_room(edit heap.stack, 50_000)

  heap.release(head)
  heap.release(deep)
  heap.collect()
  expect not has_room(edit heap.cells, 100)
  expect not has_room(edit heap.spare, 100)
  expect not has_room(edit heap.stack, 100)
}

test "memory that only ever held garbage is given back too" {
  var heap = LazyHeap<Int>.new(:manual)
  heap.release(heap.list(List.filled(50_000, 0)))
  heap.collect()
  expect not has_room(edit heap.cells, 100) and not has_room(edit heap.spare, 100)
}

test "memory that the pace is going to use again is kept" {
  var heap = LazyHeap<Int>.new(:every(100_000))
  for _ in 0..2 { heap.release(heap.list(List.filled(50_001, 0))) }
  heap.collect()
  expect has_room(edit heap.cells, 100_000) and has_room(edit heap.spare, 100_000)
}

// A look shortens each chain that it has to walk, so one that changes no cell has walked none.
test "only the first look after a long show walks past the played tracks" {
  var heap = LazyHeap<Int>.new(:manual)
  (first, rest) = heap.halves(heap.split_at(heap.iterate(1, plus(_, 1)), 100))
  var show = first
  for _ in 0..100 { _ = heap.next(edit show) }
  expect heap.coming_up(rest, 10) == []

  cells = copy heap.cells
  expect heap.coming_up(rest, 10) == []
  expect heap.cells == cells
}

// Lists, pairs and selections, each made from one of the newest, and perhaps with a loop.
fn tangle(edit heap: LazyHeap<Int>, edit rng: random.Rng) -> List<Lazy> {
  (declared, definition) = heap.declare()
  var values: List<Lazy> = [declared, heap.list([1, 2])]
  for _ in 0..40 {
    a = heap.share(values[values.size - 1 - rng.below(2)])
    b = heap.share(values[rng.below(values.size)])
    value = match rng.below(6) {
      0 => heap.pair(a, b)
      1 => heap.first(heap.pair(a, b))
      2 => heap.second(heap.pair(b, a))
      3 => heap.pair(heap.first(a), b)
      4 => heap.first(heap.first(heap.pair(a, b)))
      else => heap.cons(heap.second(heap.pair(b, heap.item(0))), a)
    }

    values.push(value)
  }

  heap.define(definition, heap.share(values[rng.below(values.size)]))
  values
}

test "a look leaves no chain for a later look to walk, in any tangle of selections" (seed: u32) {
  var heap = LazyHeap<Int>.new(:manual), rng = random.new(seed)
  values = tangle(edit heap, edit rng)
  for value in reverse values {
    before = copy heap.cells
    shown = heap.coming_up(value, 5)
    after = copy heap.cells

    // Each selection that it performed points straight to the end, whoever comes to it next.
    for at, cell in after {
      if before[at] is :postponed(_) and cell is :finished(end) {
        expect after[end] is not :finished(_)
      }
    }

    expect heap.coming_up(value, 5) == shown and heap.cells == after
  }
}
