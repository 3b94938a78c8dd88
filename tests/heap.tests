// Plain values, failures and the report.

import lazyheap { LazyHeap, Problem, Report }
import ./helpers { live_cells, paces, play, play_all, rotation }

test "a list gives back its items" (items: List<Int>) {
  var heap = LazyHeap<Int>.new(each(paces))
  list = heap.list(items)
  expect play_all(edit heap, list) == items
}

test "items can own memory" {
  var heap = LazyHeap<Text>.new(each(paces))
  var list = heap.cons(heap.item("Blue in Green"), heap.list(["So What"]))
  expect heap.next(edit list) == "Blue in Green"
  heap.collect()
  expect heap.next(edit list) == "So What"
  expect heap.next(edit list) is none and heap.next(edit list) is none
}

test "each handle has its own place in a list, and keeps what's ahead of it" {
  var heap = LazyHeap<Int>.new(each(paces))
  var ahead = heap.list([1, 2, 3])
  behind = heap.share(ahead)
  expect play(edit heap, edit ahead, 2) == [1, 2]
  expect live_cells(edit heap) == 7
  expect play_all(edit heap, behind) == [1, 2, 3]
  expect live_cells(edit heap) == 3
  heap.release(ahead)
  expect live_cells(edit heap) == 0
}

test "a value of the wrong kind is refused" {
  var heap = LazyHeap<Int>.new(each(paces))
  var item = heap.item(1), nested = heap.cons(heap.empty(), heap.empty())
  expect heap.get(item) == 1
  expect heap.next(edit item) fails :not_a_list
  expect heap.get(nested) fails :not_an_item
  expect heap.next(edit nested) fails :not_an_item
  expect heap.next(edit nested) fails :not_an_item
}

test "each failure prints as a sentence" {
  expect "{Problem.depends_on_itself}" == "a value is needed in order to compute itself"
  expect "{Problem.not_defined}" == "a value was needed before it was defined"
  expect "{Problem.not_an_item}" == "an item was needed, but the value is a list or a pair"
  expect "{Problem.not_a_list}" == "a list was needed, but the value is an item or a pair"
  expect "{Problem.not_a_pair}" == "a pair was needed, but the value is an item or a list"
}

test "the report counts cells, collections and handles" {
  var heap = LazyHeap<Int>.new(:manual)
  var list = heap.list([1, 2, 3])
  heap.collect()
  _ = play(edit heap, edit list, 2)
  heap.collect()
  _ = heap.pair(heap.item(1), heap.empty())
  expect heap.report() == Report {
    collections: 2,
    live_cells: 3,
    peak_live_cells: 7,
    used_cells: 6,
    allocated_cells: 10,
    handles: 2,
    handle_slots: 3,
  }
}

test "only a collection measures the peak, so it misses what came and went in between" {
  var heap = LazyHeap<Int>.new()
  var tracks = rotation(edit heap)
  other = heap.share(tracks)
  _ = play(edit heap, edit tracks, 3000)
  heap.release(other)
  report = heap.report()
  expect report.collections == 0 and report.used_cells == 6002 and report.peak_live_cells == 0
  expect live_cells(edit heap) == 3 and heap.report().peak_live_cells == 3
}

test "the report adds up what all the collections have done" {
  var heap = LazyHeap<Int>.new(:manual)
  for round in 1..=3 {
    // The collector performs two of these selections, and the third is computed and then skipped.
    selections = List.filled_by(3, n => heap.first(heap.pair(heap.item(n), heap.empty())))
    expect heap.get(selections[2]) == 2
    heap.collect()
    expect heap.report() == Report {
      collections: round,
      live_cells: 3,
      peak_live_cells: 3,
      used_cells: 3,
      allocated_cells: 12 * round,
      selections_performed: 2 * round,
      placeholders_skipped: round,
      handles: 3,
      handle_slots: 4,
    }

    for selection in take selections { heap.release(selection) }
  }
}
