// Checks what a heap keeps, at sizes that are too large for the ordinary tests.

import lazyheap { Lazy, LazyHeap }

fn plus_one(n: Int) -> Int { n + 1 }

fn skip(edit heap: LazyHeap<Int>, edit list: Lazy, count: Int) {
  for _ in 0..count { _ = heap.next(edit list) }
}

// Keeps a rotation's first few tracks while ten million are played.
fn keep_first(count: Size, is_played_itself: Bool) {
  var heap = LazyHeap<Int>.new()
  var tracks = heap.iterate(1, plus_one)
  var top = heap.first(heap.split_at(heap.share(tracks), count))
  var reader = heap.share(top)
  skip(edit heap, edit reader, count)
  if is_played_itself { swap(edit top, edit reader) }
  heap.release(reader)

  skip(edit heap, edit tracks, 10_000_000)
  heap.collect()
  live_cells = heap.report().live_cells
  Console.print("a split at {count}: {live_cells} live cells")
  if live_cells >= 100 { panic("the first part keeps later tracks") }

  left = if is_played_itself { 0 } else { count }
  for n in 1..=left {
    if heap.next(edit top) != n { panic("track {n} of the first part is wrong") }
  }

  if heap.next(edit top) is not none { panic("the first part doesn't end") }
}

// Counts the tracks that a rotation plays between collections, beside a list of other items.
fn wait_beside(item_count: Size) {
  var heap = LazyHeap<Int>.new()
  _ = heap.list(List.filled(item_count, 0))
  var tracks = heap.iterate(1, plus_one)
  heap.collect()
  for _ in 0..2 {
    last = heap.report()
    limit = 8192 + 3 * (last.live_cells + last.handles)
    var waiting = 0
    while heap.report().collections == last.collections {
      _ = heap.next(edit tracks)
      waiting += 1
      if waiting > limit { panic("more tracks wait than README.md says") }
    }

    Console.print("beside {item_count} items: {waiting} tracks waited, with a limit of {limit}")
  }
}

// Makes a rotation once five million handles have come and gone, apart from the last.
fn outlast_crowd(name: Str, collects: Bool) {
  var heap = LazyHeap<Int>.new()
  list = heap.list([1, 2, 3])
  heap.set_name(list, name)
  crowd = List.filled_by(5_000_000, _ => heap.share(list))
  late = heap.share(list)
  heap.set_name(late, "late")
  for handle in take crowd { heap.release(handle) }
  if collects { heap.collect() }

  var tracks = heap.iterate(1, plus_one)
  heap.release(late)
  skip(edit heap, edit tracks, 1_000_000)
  heap.collect()
  report = heap.report()
  Console.print("after a crowd: {report.handles} handles in {report.handle_slots} slots")
  if report.handles != 2 or report.handle_slots >= 1000 { panic("the crowd's table is kept") }
  if heap.next(edit tracks) != 1_000_001 { panic("the rotation lost its place") }
}

fn main() {
  keep_first(10, is_played_itself: false)
  keep_first(10, is_played_itself: true)
  keep_first(0, is_played_itself: false)
  for item_count in [0, 10_000, 1_000_000] { wait_beside(item_count) }
  outlast_crowd("", collects: true)
  outlast_crowd("archive", collects: true)
  outlast_crowd("", collects: false)
}
