// Helpers for the tests in this folder, and for those beside the code.

import lazyheap { Backlog, Holder, Lazy, LazyHeap, Pace }
import runtime
import sim
import tasks

pub const paces: List<Pace> = [:manual, :automatic, :every(0), :every(1), :every(7)]

// Takes up to count items from the front of a list.
pub fn play(edit heap: LazyHeap<Int>, edit list: Lazy, count: Int) -> List<Int> {
  var items = List<Int>()
  while items.size < count and heap.next(edit list) is some(item) { items.push(item) }
  items
}

pub fn play_all(edit heap: LazyHeap<Int>, take list: Lazy) -> List<Int> {
  var rest = list
  items = play(edit heap, edit rest, Int.max_value())
  heap.release(rest)
  items
}

pub fn live_cells(edit heap: LazyHeap<Int>) -> Int {
  heap.collect()
  heap.report().live_cells
}

pub fn plus(n: Int, amount: Int) -> Int { n + amount }
pub fn is_below(n: Int, limit: Int) -> Bool { n < limit }
pub fn is_multiple(n: Int, factor: Int) -> Bool { n % factor == 0 }

pub fn unchanged(edit _heap: LazyHeap<Int>, take value: Lazy) -> Lazy { value }

// One function of each kind that a heap can store, for work that must never be started.
pub fn never_change(_item: Int) -> Int { panic("the function ran") }
pub fn never_check(_item: Int) -> Bool { panic("the function ran") }
pub fn never_run(edit _heap: LazyHeap<Int>, take _list: Lazy) -> Lazy { panic("the function ran") }

// The items 1 to last.
pub fn count_to(last: Size) -> List<Int> { List.filled_by(last, n => n + 1) }

// The endless list 0, 1, 2, and so on.
pub fn naturals(edit heap: LazyHeap<Int>) -> Lazy { heap.iterate(0, plus(_, 1)) }

// The endless list 1, 2, 3, and so on.
pub fn rotation(edit heap: LazyHeap<Int>) -> Lazy { heap.iterate(1, plus(_, 1)) }

pub fn named(edit heap: LazyHeap<Int>, name: Str, take value: Lazy) -> Lazy {
  heap.set_name(value, name)
  value
}

pub fn held_by(holder: Holder, length: Int) -> Backlog { Backlog { length, holder } }

// A list doesn't tell its capacity, but it has to allocate if it's asked for more.
pub fn has_room<T>(edit list: List<T>, more: Int) -> Bool {
  sim.bytes_allocated(() => list.reserve(more)) == 0
}

// What a call returns, or else the message that it panics with.
pub fn outcome_of(call: concurrent fn() -> Text) -> Text {
  sim.allow_panics(1)
  tasks.isolated(() => call()) catch _ {
    runtime.last_stop()?.message else panic("the call was stopped without a message")
  }
}
