// Times heaps that have had millions of tracks or handles, and checks what they keep.

import lazyheap { Lazy, LazyHeap }
import ./helpers { check_below, measure, plus_one, skip }

// Keeps a rotation's first few tracks while ten million are played.
fn keep_first(count: Size, is_played_itself: Bool) -> Text {
  var heap = LazyHeap<Int>.new()
  var tracks = heap.iterate(1, plus_one)
  var top = heap.first(heap.split_at(heap.share(tracks), count))
  var reader = heap.share(top)
  skip(edit heap, edit reader, count)
  if is_played_itself { swap(edit top, edit reader) }
  heap.release(reader)

  skip(edit heap, edit tracks, 10_000_000)
  heap.collect()
  live_cells = heap.report().live_cells
  check_below("the first part's live cells", live_cells, 100)

  left = if is_played_itself { 0 } else { count }
  for n in 1..=left {
    if heap.next(edit top) != n { panic("track {n} of the first part is wrong") }
  }

  if heap.next(edit top) is not none { panic("the first part doesn't end") }
  "{live_cells} live cells"
}

// Counts the tracks that a rotation plays between collections, beside a list of other items.
fn wait_beside(item_count: Size) -> Text {
  var heap = LazyHeap<Int>.new()
  _ = heap.list(List.filled(item_count, 0))
  var tracks = heap.iterate(1, plus_one)
  heap.collect()
  var figures = List<Text>()
  for _ in 0..2 {
    last = heap.report()
    limit = 8192 + 3 * (last.live_cells + last.handles)
    var waiting = 0
    while heap.report().collections == last.collections {
      _ = heap.next(edit tracks)
      waiting += 1
      if waiting > limit { panic("more tracks wait than README.md says") }
    }

    figures.push("{waiting} tracks waited of the {limit} that may")
  }

  figures.join(", and then ")
}

// Makes a rotation once five million handles have come and gone, apart from the last.
fn outlast_crowd(name: Str, collects: Bool) -> Text {
  var heap = LazyHeap<Int>.new()
  list = heap.list([1, 2, 3])
  heap.set_name(list, name)
  crowd = List.filled_by(5_000_000, _ => heap.share(list))
  late = heap.share(list)
  heap.set_name(late, "late")
  for handle in take crowd { heap.release(handle) }
  if collects { heap.collect() }

  var tracks = heap.iterate(1, plus_one)
  heap.release(late)
  skip(edit heap, edit tracks, 1_000_000)
  heap.collect()
  report = heap.report()
  check_below("the slots after a crowd", report.handle_slots, 1000)
  if report.handles != 2 { panic("the count of handles is wrong") }
  if heap.next(edit tracks) != 1_000_001 { panic("the rotation lost its place") }
  "{report.handles} handles in {report.handle_slots} slots"
}

fn main() {
  for (count, is_played_itself) in [(10, false), (10, true), (0, false)] {
    measure("a split at {count}", load: () => keep_first(count, is_played_itself))
  }

  for item_count in [0, 10_000, 1_000_000] {
    measure("beside {item_count} items", load: () => wait_beside(item_count))
  }

  for (name, collects) in [("", true), ("archive", true), ("", false)] {
    measure("after a crowd", load: () => outlast_crowd(name, collects))
  }
}
