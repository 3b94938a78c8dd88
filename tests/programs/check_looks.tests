// Checks a look against playing.

import lazyheap { Lazy, LazyHeap }
import ./items { Numbered }
import ./read { play_one }

// Checks that what a look shows is then played with no computing, and that it shows all that a look
// at one item at a time does.
pub fn check_look<Item: Owned + Copy + Numbered>(edit heap: LazyHeap<Item>, list: Lazy) {
  before = heap.report()
  shown = heap.coming_up(list, 8)
  expect heap.report() == before and shown.size <= 8

  var rest = heap.share(list)
  for item in shown { expect heap.next(edit rest)?.number() == item.number() }
  expect heap.report().computations == before.computations
  expect shown.size == 8 or heap.coming_up(rest, 1).is_empty()
  heap.release(rest)
}

// Plays one item, and checks that a look showed it just if playing it needed no computing.
pub fn look_and_play<Item: Owned + Copy + Numbered>(
  edit heap: LazyHeap<Item>,
  edit list: Lazy,
) -> Text {
  shown = heap.coming_up(list, 1).map(item => item.number())
  before = heap.report().computations
  outcome = play_one(edit heap, edit list)
  if outcome.to_int() is some(number) and heap.report().computations == before {
    expect shown == [number]
  } else {
    expect shown == []
  }

  outcome
}
