// A handle that's no longer good is refused, and never reads some other value. The table
// of handles is no larger than it has to be.

import lazyheap { Lazy, LazyHeap }
import sim
import ./helpers { named, outcome_of, paces, play, plus, rotation }

const refusal = "the handle has been released, or belongs to another heap"

// A Frozen can be copied whatever it holds, so an item can carry a handle.
type Entry = track(Int) | show(Frozen<Lazy>)

fn wrap_as_show(edit heap: LazyHeap<Entry>, take tracks: Lazy) -> Lazy {
  heap.item(:show(Frozen.of(tracks)))
}

test "a handle that a computation left in an item is refused, even once its slot is used again" {
  pace = each(paces)
  heard = outcome_of(() => {
    var heap = LazyHeap<Entry>.new(pace)
    entry = heap.postpone(heap.item(:track(1)), wrap_as_show)
    :show(tracks) = heap.get(entry) else panic("the entry is a show")
    _ = heap.item(:track(99))
    :track(number) = heap.get(tracks.value) else panic("the show has one track")
    "track {number}"
  })

  expect heard == refusal
}

test "a look refuses a handle that a computation left in an item, even for no tracks" {
  count = each(0, 10)
  heard = outcome_of(() => {
    var heap = LazyHeap<Entry>.new()
    entry = heap.postpone(heap.list([:track(1)]), wrap_as_show)
    :show(tracks) = heap.get(entry) else panic("the entry is a show")
    "{heap.coming_up(tracks.value, count).size} tracks"
  })

  expect heard == refusal
}

// `escape` runs a computation that makes some handles, and leaves one of them in its item.
type Step = hold | release(u8) | escape(u8) | collect

fn leave_one(edit heap: LazyHeap<Entry>, take _argument: Lazy, choice: u8) -> Lazy {
  var made = List.filled_by(1 + choice % 4, n => heap.item(:track(-1 - n)))
  wrap_as_show(edit heap, made.remove(choice / 4 % made.size))
}

// Returns the handles that are still held, each with its track, and those that escaped.
fn take_steps(
  edit heap: LazyHeap<Entry>,
  steps: [Step],
) -> (List<(Lazy, Int)>, List<Frozen<Lazy>>) {
  var held = List<(Lazy, Int)>(), escaped = List<Frozen<Lazy>>()
  for number, step in steps {
    match step {
      :hold => held.push((heap.item(:track(number)), number))
      :release(n) => if not held.is_empty() {
        (handle, _) = held.remove(n % held.size)
        heap.release(handle)
      }
      :escape(choice) => {
        entry = heap.postpone(heap.empty(), leave_one(_, _, choice))
        :show(handle) = heap.get(entry) else panic("the entry is a show")
        escaped.push(handle)
        heap.release(entry)
      }
      :collect => heap.collect()
    }
  }

  (held, escaped)
}

test "a handle gives its own value or is refused, whatever came and went" (
  before: List<Step>,
  choice: u8,
  after: List<Step>,
  which: u8,
) {
  (pace, shares) = (each(paces), each(false, true))
  heard = outcome_of(() => {
    var heap = LazyHeap<Entry>.new(pace)
    (held, escaped) = take_steps(edit heap, before + [Step.escape(choice)] + after)
    for (handle, number) in held {
      if heap.get(handle) is not :track(found) or found != number { return "a held track changed" }
    }

    stale = escaped[which % escaped.size]
    if shares { _ = heap.share(stale.value) } else { _ = heap.get(stale.value) }
    "accepted"
  })

  expect heard == refusal
}

test "another heap's handle is refused, though this one has a handle in the same slot" {
  heard = outcome_of(() => {
    var heap = LazyHeap<Int>.new(), other = LazyHeap<Int>.new()
    _ = heap.map(heap.list([1]), plus(_, 1))
    var foreign = other.list([2])
    "{heap.next(edit foreign) else 0}"
  })

  expect heard == refusal
}

test "a handle that has been released can't be named" {
  heard = outcome_of(() => {
    var heap = LazyHeap<Entry>.new()
    (_, escaped) = take_steps(edit heap, [:escape(0), :hold])
    heap.set_name(escaped[0].value, "stale")
    "accepted"
  })

  expect heard == refusal
}

test "a handle that's made after a crowd has gone doesn't keep the crowd's table" {
  var heap = LazyHeap<Int>.new()
  list = named(edit heap, each("", "archive"), heap.list([1, 2, 3]))
  crowd = List.filled_by(5000, _ => heap.share(list))
  late = named(edit heap, "late", heap.share(list))
  for handle in take crowd { heap.release(handle) }
  if each(true, false) { heap.collect() }

  var tracks = rotation(edit heap)
  heap.release(late)
  _ = play(edit heap, edit tracks, 1000)
  heap.collect()
  expect heap.report().handles == 2 and heap.report().handle_slots < 1000
  expect heap.next(edit tracks) == 1001
}

test "released handles don't slow the pace, whichever handle is kept" {
  var heap = LazyHeap<Int>.new()
  var handles = List.filled_by(50_000, n => heap.item(n))
  n = each(20, 49_999)
  kept = handles.remove(n)
  for handle in take handles { heap.release(handle) }
  heap.collect()
  expect heap.report().handles == 1 and heap.report().handle_slots == n + 1

  for _ in 0..100_000 {
    heap.release(heap.item(0))
    expect heap.report().used_cells <= 8193
  }

  expect heap.get(kept) == n
  heap.release(kept)
  expect heap.report().handle_slots == 16
}

test "a collection frees the table of a crowd of handles that has come and gone" {
  var heap = LazyHeap<Int>.new()
  item = heap.item(0)
  for handle in take List.filled_by(50_000, _ => heap.share(item)) { heap.release(handle) }
  heap.collect()
  expect sim.bytes_allocated(() => for _ in 0..1000 { _ = heap.share(item) }) > 0
}
