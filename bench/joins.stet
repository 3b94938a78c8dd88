// Times playlists that are built by many joins, and checks every track.

import lazyheap { Lazy, LazyHeap }
import ./helpers { count_to, measure, time_limit }

// Albums are added to a playlist's end or to its front, or requests to a queue that's playing.
type Load = end | front | queue

fn check_next(edit heap: LazyHeap<Int>, edit list: Lazy, track: Int?) {
  if heap.next(edit list) != track { panic("a track is wrong") }
}

fn play_albums(edit heap: LazyHeap<Int>, adds_to_end: Bool) {
  var playlist = heap.empty()
  for _ in 0..10_000 {
    album = heap.list(count_to(100))
    playlist = if adds_to_end { heap.append(playlist, album) } else { heap.append(album, playlist) }
  }

  for n in 0..1_000_000 { check_next(edit heap, edit playlist, n % 100 + 1) }
  check_next(edit heap, edit playlist, none)
}

fn play_queue(edit heap: LazyHeap<Int>) {
  var queue = heap.empty()
  for n in 1..=50_000 { queue = heap.append(queue, heap.list([n])) }
  for n in 1..=200_000 {
    queue = heap.append(queue, heap.list([50_000 + n]))
    check_next(edit heap, edit queue, n)
  }
}

fn play(load: Load) -> Text {
  var heap = LazyHeap<Int>.new()
  match load {
    :end | :front => play_albums(edit heap, adds_to_end: load is :end)
    :queue => play_queue(edit heap)
  }

  "{heap.report().computations} computations"
}

fn main() {
  for load in Load.all { measure(load.name, time_limit, () => play(load)) }
}
