// A joined playlist plays in proportion to its tracks and joins, whichever end they were added to.

import lazyheap { Lazy, LazyHeap }
import sim
import ./helpers { count_to, live_cells, never_run, paces, play, play_all, unchanged }

fn followed_by(edit heap: LazyHeap<Int>, take list: Lazy, tracks: [Int]) -> Lazy {
  heap.append(list, heap.list(tracks))
}

test "a playlist that's built by adding albums to its end takes a few steps for each track" {
  var heap = LazyHeap<Int>.new()
  var playlist = heap.empty()
  for _ in 0..200 { playlist = followed_by(edit heap, playlist, count_to(100)) }
  tracks = play_all(edit heap, playlist)
  expect tracks.size == 20_000 and tracks.sum() == 200 * 5050
  expect heap.report().computations <= 4 * 20_000
}

test "a queue that's added to while it plays takes a few steps for each request" {
  var heap = LazyHeap<Int>.new()
  var queue = heap.empty()
  for n in 1..=500 { queue = followed_by(edit heap, queue, [n]) }
  for n in 1..=2000 {
    queue = followed_by(edit heap, queue, [500 + n])
    expect heap.next(edit queue) == n
  }

  expect heap.report().computations <= 8 * 2500
}

const bytes_for_each_call = 1_000_000

// A stored function can have no effects, so its calls are counted by the memory that they allocate.
fn add_ten(n: Int) -> Int { n + List.filled(bytes_for_each_call, u8(10))[n] }

test "versions of a playlist play their own tracks, and compute the ones that they share once" {
  var heap = LazyHeap<Int>.new(each(paces))
  a = followed_by(edit heap, heap.map(heap.list([1, 2]), add_ten), [3])
  b = followed_by(edit heap, heap.share(a), [4])
  c = followed_by(edit heap, heap.share(a), [5])
  bytes = sim.bytes_allocated(() => {
    expect play_all(edit heap, heap.share(b)) == [11, 12, 3, 4]
    expect play_all(edit heap, heap.share(a)) == [11, 12, 3]
    expect play_all(edit heap, heap.share(c)) == [11, 12, 3, 5]
  })

  expect bytes / bytes_for_each_call == 2
}

test "a playlist that starts with itself fails, however it's joined" {
  var heap = LazyHeap<Int>.new(each(paces))
  (declared, definition) = heap.declare()
  var x = declared
  heap.define(definition, followed_by(edit heap, followed_by(edit heap, heap.share(x), [1]), [2]))
  var longer = followed_by(edit heap, heap.share(x), [3])
  expect heap.next(edit longer) fails :depends_on_itself
  expect heap.next(edit x) fails :depends_on_itself
}

test "a playlist that ends with itself repeats" {
  var heap = LazyHeap<Int>.new(each(paces))
  (declared, definition) = heap.declare()
  var y = declared
  heap.define(definition, heap.append(followed_by(edit heap, heap.list([1]), [2]), heap.share(y)))
  expect play(edit heap, edit y, 5) == [1, 2, 1, 2, 1]
}

test "a playlist fails at a part that isn't defined, and goes on from there once it is" {
  var heap = LazyHeap<Int>.new()
  (x, definition) = heap.declare()
  var playlist = heap.append(followed_by(edit heap, heap.list([1, 2]), [3]), x)
  for n in 6..=8 { playlist = followed_by(edit heap, playlist, [n]) }
  for n in 1..=3 {
    expect (heap.next(edit playlist) catch _ { none }) == n
  }

  expect heap.next(edit playlist) fails :not_defined
  expect heap.next(edit playlist) fails :not_defined
  heap.define(definition, heap.list([4, 5]))
  expect play_all(edit heap, playlist) == [4, 5, 6, 7, 8]
}

test "no part of a joined playlist is computed before its turn" {
  var heap = LazyHeap<Int>.new(each(paces))
  (before, after) = (each(1..8), each(1..5))
  var playlist = heap.empty()
  for n in 1..=before { playlist = followed_by(edit heap, playlist, [n]) }
  for _ in 0..after {
    playlist = heap.append(playlist, heap.postpone(heap.empty(), never_run))
  }

  expect play(edit heap, edit playlist, before) == count_to(before)
}

type Few = Int where 0 <= it <= 3

// `preview` reads ahead in a longer version that's then released, and `keep` holds on to a version.
// The last two leave the tracks as they are, but put other work between two joins.
type Step =
  | add_to_end(Few)
  | add_to_front(Few)
  | play(Few)
  | preview(Few, Few)
  | keep
  | select
  | postpone

type Routine = List<Step> where it.size <= 6

// Goes through a routine many times, plays what's left, and checks each track against a List.
// Returns how many computations that took, and how many tracks were read and joins made.
fn follow_routine(routine: Routine, times: Size) -> (Int, Int) {
  var heap = LazyHeap<Int>.new(), plain = List<Int>(), size = 0
  var playlist = heap.empty()
  for time in 0..times {
    for step in routine {
      size += 1
      match step {
        :add_to_end(count) => {
          playlist = followed_by(edit heap, playlist, List.filled(count, time))
          plain += List.filled(count, time)
        }
        :add_to_front(count) => {
          playlist = heap.append(heap.list(List.filled(count, -time)), playlist)
          plain = List.filled(count, -time) + plain
        }
        :play(count) => {
          tracks = play(edit heap, edit playlist, count)
          expect tracks == plain.first_items(count)
          plain.remove_range(0, tracks.size)
          size += count
        }
        :preview(joins, count) => {
          var longer = heap.share(playlist)
          for _ in 0..joins { longer = followed_by(edit heap, longer, []) }
          expect play(edit heap, edit longer, count) == plain.first_items(count)
          heap.release(longer)
          size += joins + count
        }
        :keep => _ = heap.share(playlist)
        :select => playlist = heap.first(heap.pair(playlist, heap.empty()))
        :postpone => playlist = heap.postpone(playlist, unchanged)
      }
    }
  }

  expect play_all(edit heap, playlist) == plain
  (heap.report().computations, size + plain.size)
}

test "any way of joining and playing takes a few steps for each track and join" (routine: Routine) {
  (computations, size) = follow_routine(routine, 300)
  expect computations <= 8 * size
}

type UpToADozen = Int where 0 <= it <= 12

test "a playlist that loops before its end stays the same size, whatever it's joined to" (
  songs: UpToADozen,
  never_reached: UpToADozen,
  added_later: UpToADozen,
) {
  var heap = LazyHeap<Int>.new()
  (declared, definition) = heap.declare()
  var playlist = declared, lap = heap.append(heap.list(count_to(songs + 1)), heap.share(playlist))
  for _ in 0..never_reached { lap = followed_by(edit heap, lap, [0]) }
  heap.define(definition, lap)
  for _ in 0..added_later { playlist = followed_by(edit heap, playlist, [0]) }

  expect play(edit heap, edit playlist, 3000) == List.filled_by(3000, n => n % (songs + 1) + 1)
  expect live_cells(edit heap) <= 10 + 6 * (songs + never_reached + added_later)
}
