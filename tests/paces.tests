// When a heap collects by itself, and how many played tracks can wait for that.

import lazyheap { Lazy, LazyHeap, Pace, Report }
import ./helpers { count_to, paces, play_all, plus, rotation }

test "each pace collects when it says" {
  (pace, collections) = each((Pace.manual, 0), (Pace.automatic, 2), (Pace.every(1000), 20))
  var heap = LazyHeap<Int>.new(pace)
  for n in 0..20_000 { heap.release(heap.item(n)) }
  expect heap.report().collections == collections
}

test "a fixed pace counts only new cells, however many are alive" {
  var heap = LazyHeap<Int>.new(:every(100))
  _ = heap.list(List.filled(1000, 0))
  for n in 0..1000 { heap.release(heap.item(n)) }
  expect heap.report().collections == 11
}

test "the automatic pace collects less often as the live heap grows" {
  var heap = LazyHeap<Int>.new()
  var list = heap.empty()
  for n in 0..100_000 { list = heap.cons(heap.item(n), list) }
  expect heap.report().collections == 3
}

test "the automatic pace collects less often while there are many handles to visit" {
  var heap = LazyHeap<Int>.new()
  item = heap.item(0)
  for _ in 0..50_000 { _ = heap.share(item) }
  heap.collect()

  // It allows twice the one live cell and the 50,001 handles.
  for n in 1..2 * 50_002 { heap.release(heap.item(n)) }
  expect heap.report().collections == 1
  heap.release(heap.item(0))
  expect heap.report().collections == 2
}

test "playing what's already computed starts no collection, at any pace" {
  var heap = LazyHeap<Int>.new(each(paces))
  list = heap.list(count_to(10_000))
  before = heap.report()
  expect play_all(edit heap, list) == count_to(10_000)
  expect heap.report().collections == before.collections and heap.report().used_cells == 20_001
}

// The limit that README.md gives for the default pace, from the report just after a collection.
fn stated_limit(report: Report) -> Int { 8192 + 3 * (report.live_cells + report.handles) }

// Plays one track at a time, and checks that no more than the limit are played between collections.
fn check_waiting(edit heap: LazyHeap<Int>, count: Int, play: fn(edit LazyHeap<Int>)) {
  heap.collect()
  var last = heap.report(), waiting = 0
  for _ in 0..count {
    play(edit heap)
    report = heap.report()
    if report.collections > last.collections {
      last = report
      waiting = 0
    }

    waiting += 1
    expect waiting <= stated_limit(last)

    // Each track that's still in memory has a cell, however it was played.
    expect report.used_cells <= stated_limit(last)
  }
}

test "no more of a rotation's tracks wait than is stated, beside a list of titles" {
  var heap = LazyHeap<Int>.new()
  _ = heap.list(List.filled(each(0, 10_000), 0))
  var tracks = rotation(edit heap)
  check_waiting(edit heap, 100_000, playing => _ = playing.next(edit tracks))
}

// A lone item takes the fewest cells, and a list that's already computed takes no new ones.
type Source = rotation | mapped | computed_list | lone_items
type Thousands = Int where 0 <= it <= 10

// Keeps a list and a crowd of handles, and returns the playlist for a source.
fn set_up(edit heap: LazyHeap<Int>, source: Source, items: Size, handles: Size) -> Lazy {
  kept = heap.list(List.filled(items, 0))
  for _ in 0..handles { _ = heap.share(kept) }
  match source {
    :rotation => rotation(edit heap)
    :mapped => heap.map(rotation(edit heap), plus(_, 1))
    :computed_list => {
      tracks = rotation(edit heap)
      _ = play_all(edit heap, heap.first(heap.split_at(heap.share(tracks), items)))
      tracks
    }
    :lone_items => heap.empty()
  }
}

fn play_one(edit heap: LazyHeap<Int>, source: Source, edit playlist: Lazy) {
  if source is :lone_items {
    track = heap.item(1)
    expect heap.get(track) == 1
    heap.release(track)
  } else {
    expect heap.next(edit playlist) is not none
  }
}

test "the limit holds however tracks are made, and whatever else is alive" (
  source: Source,
  items: Thousands,
  handles: Thousands,
) {
  var heap = LazyHeap<Int>.new()
  var playlist = set_up(edit heap, source, 1000 * items, 1000 * handles)
  check_waiting(edit heap, 70_000, playing => play_one(edit playing, source, edit playlist))
}

test "at a fixed pace, no more new tracks wait than its number of cells" {
  (source, cells) = (each(Source.all), each(1, 16, 1000))
  var heap = LazyHeap<Int>.new(:every(cells))
  var playlist = set_up(edit heap, source, items: 100, handles: 100)
  for _ in 0..3000 {
    play_one(edit heap, source, edit playlist)
    expect heap.report().used_cells - heap.report().live_cells <= cells
  }
}
