// The list operations. Each returns at once, and computes no more of a list than is needed.
//
// They keep the function that they're given, so it has to be a named one, such as `is_short` or
// `plus(_, 2)`, and not a closure.

part of lazyheap

// The endless list start, next(start), next(next(start)), and so on. An item is computed as soon as
// the list is read that far, even if it's skipped, since a postponed one would keep all that came
// before it alive.
pub fn LazyHeap.iterate(edit self, take start: Item, take next: fn(Item) -> Item) -> Lazy {
  head = allocate(edit @cells, :item(start))
  tail = allocate(edit @cells, :postponed(:iterate(@store(:change(next)), head)))
  @hold(allocate(edit @cells, :cons(head, tail)))
}

// Repeats a list forever. An empty one has nothing to repeat, and fails with `:depends_on_itself`
// when it's read. Every item is kept for the next time around, so an endless list never stops
// growing.
pub fn LazyHeap.cycle(edit self, take list: Lazy) -> Lazy {
  (declared, definition) = @declare()
  again = @share(declared)
  lap = @derive_from_two(list, again, (rest, start) => :postponed(:cycle(rest, start)))
  whole = @named_after(lap, declared)
  @define(definition, lap)
  whole
}

pub fn LazyHeap.map(edit self, take list: Lazy, take change: fn(Item) -> Item) -> Lazy {
  function = @store(:change(change))
  @derive(list, input => :postponed(:map(function, input)))
}

// If the list is endless and no more of its items pass, reading the result never ends.
pub fn LazyHeap.filter(edit self, take list: Lazy, take passes: fn(Item) -> Bool) -> Lazy {
  function = @store(:check(passes))
  @derive(list, input => :postponed(:filter(function, input)))
}

// Playing takes time in proportion to the tracks and the joins, whichever end they were added to.
pub fn LazyHeap.append(edit self, take front: Lazy, take back: Lazy) -> Lazy {
  @derive_from_two(front, back, (a, b) => :postponed(:append(a, b)))
}

// Takes an item from each list in turn. When one ends, the rest of the other follows.
pub fn LazyHeap.interleave(edit self, take one: Lazy, take other: Lazy) -> Lazy {
  @derive_from_two(one, other, (a, b) => :postponed(:interleave(a, b)))
}

// The pair of a list's first count items, or all of them if it's shorter, and the rest. The first
// part keeps the whole list alive until its last entry has been computed, by reading either half.
pub fn LazyHeap.split_at(edit self, take list: Lazy, count: Size) -> Lazy {
  if count == 0 { return @pair(@empty(), list) }
  left = allocate(edit @cells, :count(count))
  @derive(list, input => :postponed(:split_at(left, input)))
}

// The pair of the items before the first one that doesn't pass, and the rest. If the list is
// endless and all of it passes, reading the rest never ends.
pub fn LazyHeap.span(edit self, take list: Lazy, take passes: fn(Item) -> Bool) -> Lazy {
  function = @store(:check(passes))
  @derive(list, input => :postponed(:span(function, input)))
}

// The pair of the items that pass and those that don't. While you hold both halves and read only
// one, the other's items stay alive, since you may still play them. As with filter, the search for
// a half's next item may never end if the list doesn't.
pub fn LazyHeap.partition(edit self, take list: Lazy, take passes: fn(Item) -> Bool) -> Lazy {
  function = @store(:check(passes))
  @derive(list, input => :postponed(:partition(function, input)))
}

// Returns a cell that stands for a function, which is kept for as long as the cell is.
fn LazyHeap.store(edit self, take function: Function<Item>) -> Address {
  index = u32(@functions.size)
  @functions.push(function)
  allocate(edit @cells, :function(index))
}
