// Reads from a list on a real heap, and says what was heard.

import lazyheap { Lazy, LazyHeap }
import ./draw { Step }
import ./items { Numbered }

pub fn read_value<Item: Owned + Copy + Numbered>(
  edit heap: LazyHeap<Item>,
  edit list: Lazy,
  step: Step,
) -> Text {
  if step is :play(_) {
    item = heap.next(edit list) else return "end"
    return "{item.number()}"
  }

  head = heap.next_lazy(edit list) else return "end"
  outcome: Text = if step is :peek(_) {
    "{heap.get(head).number()}" catch problem { Text(problem.name) }
  } else {
    "skipped"
  }

  heap.release(head)
  outcome
}
