// Played tracks don't stay alive.

import lazyheap { Lazy, LazyHeap }
import ./helpers { is_below, is_multiple, live_cells, naturals, play, plus }

type Split = split_at | span | partition

// The pair of the first count naturals and the rest.
fn split_naturals(edit heap: LazyHeap<Int>, split: Split, count: Size) -> Lazy {
  list = naturals(edit heap)
  match split {
    :split_at => heap.split_at(list, count)
    :span => heap.span(list, is_below(_, count))
    // The list has to end, or the first half would search it forever for another item.
    :partition => heap.partition(heap.first(heap.split_at(list, count + 1)), is_below(_, count))
  }
}

// Plays a show, a jingle and the start of the next show, and returns the largest live heap. The
// request for the next show waits all through the first.
fn peak_of_show(split: Split, tracks: Size, performs_selections: Bool) -> Int {
  var heap = LazyHeap<Int>.new(:every(100), performs_selections)
  (show, rest) = heap.halves(split_naturals(edit heap, split, tracks))
  var schedule = heap.append(show, heap.cons(heap.item(-1), rest))
  expect play(edit heap, edit schedule, tracks) == List.filled_by(tracks, n => n)
  expect play(edit heap, edit schedule, 2) == [-1, tracks]
  heap.report().peak_live_cells
}

test "waiting for the second half doesn't keep the first half's past" {
  expect peak_of_show(each(Split.all), each(100, 20_000), performs_selections: true) <= 17
}

test "it would, if the collector didn't perform selections" {
  expect peak_of_show(each(Split.all), 1000, performs_selections: false) > 2 * 1000
}

test "skipping to the second half doesn't keep what's skipped" {
  var heap = LazyHeap<Int>.new(:every(100))
  var rest = heap.second(split_naturals(edit heap, each(Split.all), 20_000))
  expect heap.next(edit rest) == 20_000
  expect heap.report().peak_live_cells <= 16
}

test "the two halves of a partition can be played in turn forever" {
  var heap = LazyHeap<Int>.new(:every(100))
  (even, odd) = heap.halves(heap.partition(naturals(edit heap), is_multiple(_, 2)))
  var list = heap.interleave(even, odd)
  expect play(edit heap, edit list, 20_000) == List.filled_by(20_000, n => n)
  expect heap.report().peak_live_cells <= 20
}

test "a handle to the pair itself keeps both halves, until it's released" {
  var heap = LazyHeap<Int>.new()
  pair = split_naturals(edit heap, :split_at, 1000)
  var show = heap.first(heap.share(pair))
  _ = play(edit heap, edit show, 500)
  expect live_cells(edit heap) > 2 * 500
  heap.release(pair)
  expect live_cells(edit heap) <= 8
}

// Plays tracks in shows of 500, with a jingle after each.
fn station(edit heap: LazyHeap<Int>, take tracks: Lazy) -> Lazy {
  (show, rest) = heap.halves(heap.split_at(tracks, 500))
  heap.append(show, heap.cons(heap.item(-1), heap.postpone(rest, station)))
}

test "a station's hundredth show needs no more room than its second" {
  var heap = LazyHeap<Int>.new(:every(0))
  var schedule = station(edit heap, naturals(edit heap))
  _ = play(edit heap, edit schedule, 2 * 501)
  early_peak = heap.report().peak_live_cells
  _ = play(edit heap, edit schedule, 98 * 501)
  expect heap.next(edit schedule) == 50_000
  expect heap.report().peak_live_cells == early_peak and heap.report().handles == 1
}

// Each of these turns the naturals into the naturals, by a different route.
type Stage =
  | map
  | filter
  | split_at(u8)
  | span(u8)
  | partition
  | through_pair
  | add_and_drop_jingles
  | station

type Stages = List<Stage> where it.size <= 6

fn is_track(n: Int) -> Bool { n >= 0 }

fn add_stage(edit heap: LazyHeap<Int>, take list: Lazy, stage: Stage) -> Lazy {
  match stage {
    :map => heap.map(list, plus(_, 0))
    :filter => heap.filter(list, is_track)
    :split_at(tens) => {
      (show, rest) = heap.halves(heap.split_at(list, 10 * Int(tens)))
      heap.append(show, rest)
    }
    :span(tens) => {
      (show, rest) = heap.halves(heap.span(list, is_below(_, 10 * Int(tens))))
      heap.append(show, rest)
    }
    :partition => {
      (even, odd) = heap.halves(heap.partition(list, is_multiple(_, 2)))
      heap.interleave(even, odd)
    }
    :through_pair => heap.second(heap.pair(heap.share(list), list))
    :add_and_drop_jingles =>
      heap.filter(heap.interleave(list, heap.cycle(heap.list([-1]))), is_track)
    :station => heap.filter(heap.postpone(list, station), is_track)
  }
}

test "no combination of operations keeps played tracks alive" (stages: Stages) {
  var heap = LazyHeap<Int>.new(:every(101))
  var list = naturals(edit heap)
  for stage in stages { list = add_stage(edit heap, list, stage) }
  expect play(edit heap, edit list, 1200) == List.filled_by(1200, n => n)

  // Keeping the played tracks would take at least 2,400 cells.
  expect heap.report().collections > 0
  expect heap.report().peak_live_cells <= 5 + 20 * stages.size
}

// How the last entry of a split's first part comes to be computed.
type Reader = first_part | shared_handle | rest

test "a complete split's first part keeps just its own tracks, whatever it was split from" (
  stages: Stages,
  count: u8,
  reader: Reader,
) {
  var heap = LazyHeap<Int>.new(:every(101))
  var list = naturals(edit heap)
  for stage in stages { list = add_stage(edit heap, list, stage) }
  (first, second) = heap.halves(heap.split_at(heap.share(list), count))
  var show = first, rest = second, ahead = heap.share(show)
  match reader {
    :first_part => _ = play(edit heap, edit show, count)
    :shared_handle => _ = play(edit heap, edit ahead, count)
    :rest => _ = heap.next(edit rest)
  }

  _ = play(edit heap, edit list, Int(count) + 10)
  for other in take [list, rest, ahead] { heap.release(other) }

  // A track that's waiting for map has an item too, which is the one that it'll be made from.
  left = if reader is :first_part { 0 } else { Int(count) }
  expect heap.account().lines[0].items_alone == left
  expect play(edit heap, edit show, left) == List.filled_by(left, n => n)
  expect live_cells(edit heap) == 1
}
