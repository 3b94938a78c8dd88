// A handle that's no longer good is refused, and never reads some other value.

import lazyheap { Lazy, LazyHeap }
import ./helpers { paces }
import ./panics { outcome_of }

const refusal = "the handle has been released, or belongs to another heap"

// A Frozen can be copied whatever it holds, so an item can carry a handle.
type Entry = track(Int) | show(Frozen<Lazy>)

fn wrap_as_show(edit heap: LazyHeap<Entry>, take tracks: Lazy) -> Lazy {
  heap.item(:show(Frozen.of(tracks)))
}

test "a handle that a computation left in an item is refused, even once its slot is used again" {
  pace = each(paces)
  heard = outcome_of(() => {
    var heap = LazyHeap<Entry>.new(pace)
    entry = heap.postpone(heap.item(:track(1)), wrap_as_show)
    :show(tracks) = heap.get(entry) else panic("the entry is a show")
    _ = heap.item(:track(99))
    :track(number) = heap.get(tracks.value) else panic("the show has one track")
    "track {number}"
  })

  expect heard == refusal
}
