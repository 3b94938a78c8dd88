// A split at n is complete once its nth entry is computed, and no sooner.

import lazyheap { Lazy, LazyHeap }
import ./helpers { count_to, live_cells, never_run, paces, play, play_all, rotation }

test "the first ten tracks don't keep the later ones alive" {
  var heap = LazyHeap<Int>.new()
  var tracks = rotation(edit heap)
  (count, is_played_itself) = each((10, false), (10, true), (0, false))
  var top = heap.first(heap.split_at(heap.share(tracks), count))
  var reader = heap.share(top)
  expect play(edit heap, edit reader, count) == count_to(count)
  if is_played_itself { swap(edit top, edit reader) }
  heap.release(reader)

  _ = play(edit heap, edit tracks, 20_000)
  expect live_cells(edit heap) < 100
  expect play_all(edit heap, top) == count_to(if is_played_itself { 0 } else { count })
}

test "a look at the rest shows its tracks once the first part's last one is played" {
  var heap = LazyHeap<Int>.new(each(paces))
  (first, rest) = heap.halves(heap.split_at(heap.list([1, 2, 3, 4, 5]), 2))
  var show = first
  expect heap.next(edit show) == 1 and heap.coming_up(rest, 10) == []
  expect heap.next(edit show) == 2 and heap.coming_up(rest, 10) == [3, 4, 5]
}

test "reading the rest completes a split, and playing the list that was split doesn't" {
  var heap = LazyHeap<Int>.new()
  var tracks = rotation(edit heap)
  (show, second) = heap.halves(heap.split_at(heap.share(tracks), 2))
  var rest = second
  expect play(edit heap, edit tracks, 5) == [1, 2, 3, 4, 5]
  expect heap.coming_up(show, 10) == [] and heap.coming_up(rest, 10) == []
  expect heap.next(edit rest) == 3
  expect heap.coming_up(show, 10) == [1, 2] and heap.coming_up(rest, 10) == [4, 5]
}

test "a split at 0 is complete at once" {
  var heap = LazyHeap<Int>.new(each(paces))
  (show, rest) = heap.halves(heap.split_at(heap.list([1, 2, 3, 4, 5]), 0))
  expect heap.coming_up(rest, 10) == [1, 2, 3, 4, 5] and play_all(edit heap, show) == []
}

test "completing a split computes no entry after its last" {
  var heap = LazyHeap<Int>.new(each(paces))
  count = each(0..4)
  var list = heap.postpone(heap.empty(), never_run)
  for n in reverse 1..=count { list = heap.cons(heap.item(n), list) }
  (show, rest) = heap.halves(heap.split_at(list, count))
  expect play_all(edit heap, show) == count_to(count) and heap.coming_up(rest, 10) == []
}
