// A radio station that plays a marathon show, then the news, and then goes on with its rotation.
// All through the show, "the rest of the rotation" is a postponed request for half of a pair whose
// other half is the show, which an ordinary collector has to keep from its first track on.

import lazyheap { Lazy, LazyHeap, Report }

type Slot = track(Int) | jingle | news

fn next_track(slot: Slot) -> Slot {
  :track(number) = slot else panic("the rotation only has tracks")
  :track(number + 1)
}

fn schedule(edit heap: LazyHeap<Slot>, show_tracks: Size) -> Lazy {
  rotation = heap.iterate(:track(1), next_track)
  (show, rest) = heap.halves(heap.split_at(rotation, show_tracks))
  jingles = heap.cycle(heap.list([:jingle]))
  heap.append(show, heap.cons(heap.item(:news), heap.interleave(rest, jingles)))
}

// Plays the show and a little more.
fn broadcast(show_tracks: Size, performs_selections: Bool, hear: fn(Slot)) -> Report {
  var heap = LazyHeap<Slot>.new(:automatic, performs_selections)
  var playlist = schedule(edit heap, show_tracks)
  for _ in 0..show_tracks + 4 {
    hear(heap.next(edit playlist) else panic("the schedule is endless"))
  }

  heap.report()
}

fn main() {
  var heard = List<Slot>()
  _ = broadcast(3, performs_selections: true, slot => heard.push(slot))
  Console.print("A show of three tracks: {heard}\n")

  Console.print("The most cells that a collection had to keep:")
  print_row("tracks in the show", "this collector", "without selections")
  for tracks in [10_000, 30_000, 100_000] {
    small = broadcast(tracks, performs_selections: true, _ => {}).peak_live_cells
    large = broadcast(tracks, performs_selections: false, _ => {}).peak_live_cells
    print_row(tracks.with_commas(), small.with_commas(), large.with_commas())
  }
}

fn print_row(tracks: Str, small: Str, large: Str) {
  Console.print("{tracks.pad_start(20)}{small.pad_start(20)}{large.pad_start(20)}")
}
