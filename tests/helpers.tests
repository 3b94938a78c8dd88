import lazyheap { Backlog, Holder, Lazy, LazyHeap, Pace }

pub const paces: List<Pace> = [:manual, :automatic, :every(0), :every(1), :every(7)]

// Takes up to count items from the front of a list.
pub fn play(edit heap: LazyHeap<Int>, edit list: Lazy, count: Int) -> List<Int> {
  var items = List<Int>()
  while items.size < count and heap.next(edit list) is some(item) { items.push(item) }
  items
}

pub fn play_all(edit heap: LazyHeap<Int>, take list: Lazy) -> List<Int> {
  var rest = list
  items = play(edit heap, edit rest, Int.max_value())
  heap.release(rest)
  items
}

pub fn live_cells(edit heap: LazyHeap<Int>) -> Int {
  heap.collect()
  heap.report().live_cells
}

pub fn plus(n: Int, amount: Int) -> Int { n + amount }
pub fn is_below(n: Int, limit: Int) -> Bool { n < limit }
pub fn is_multiple(n: Int, factor: Int) -> Bool { n % factor == 0 }

// The items 1 to last.
pub fn count_to(last: Size) -> List<Int> { List.filled_by(last, n => n + 1) }

// The endless list 0, 1, 2, and so on.
pub fn naturals(edit heap: LazyHeap<Int>) -> Lazy { heap.iterate(0, plus(_, 1)) }

// The endless list 1, 2, 3, and so on.
pub fn rotation(edit heap: LazyHeap<Int>) -> Lazy { heap.iterate(1, plus(_, 1)) }

pub fn named(edit heap: LazyHeap<Int>, name: Str, take value: Lazy) -> Lazy {
  heap.set_name(value, name)
  value
}

pub fn held_by(holder: Holder, length: Int) -> Backlog { Backlog { length, holder } }
