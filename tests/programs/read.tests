// Reads from a list on a real heap, and says what was heard.

import lazyheap { Lazy, LazyHeap }
import ./items { Numbered }

pub fn play_one<Item: Owned + Copy + Numbered>(edit heap: LazyHeap<Item>, edit list: Lazy) -> Text {
  next = heap.next(edit list) catch problem { return problem.name }
  if next is some(item) { "{item.number()}" } else { "end" }
}

// Passes a list's first item without computing it, and then gets it if asked to peek.
pub fn skip_one<Item: Owned + Copy + Numbered>(
  edit heap: LazyHeap<Item>,
  edit list: Lazy,
  peeks: Bool,
) -> Text {
  next = heap.next_lazy(edit list) catch problem { return problem.name }
  head = take next else return "end"
  outcome: Text = if peeks {
    "{heap.get(head).number()}" catch problem { Text(problem.name) }
  } else {
    "skipped"
  }

  heap.release(head)
  outcome
}
