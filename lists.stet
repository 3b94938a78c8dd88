// The list operations. Each returns at once, and computes no more of a list than is needed.
//
// They keep the function that they're given, so it has to be a named one, such as `is_short` or
// `plus(_, 2)`, and not a closure.

part of lazyheap

// The endless list start, next(start), next(next(start)), and so on. An item is computed as soon as
// the list is read that far, even if it's skipped, since a postponed one would keep all that came
// before it alive.
pub fn LazyHeap.iterate(edit self, take start: Item, take next: fn(Item) -> Item) -> Lazy {
  head = allocate(edit @cells, :item(start))
  tail = allocate(edit @cells, :postponed(:iterate(@store(:change(next)), head)))
  @hold_new(:cons(head, tail))
}

// Repeats a list forever. An empty one has nothing to repeat, and fails with `:depends_on_itself`
// when it's read. Every item is kept for the next time around, so an endless list never stops
// growing.
pub fn LazyHeap.cycle(edit self, take list: Lazy) -> Lazy {
  (whole, definition) = @declare()
  @roots.set_name(whole.root, @name_of(list))
  again = @share(whole)
  @define(definition, @hold_new(:postponed(:cycle(@give_up(list), @give_up(again)))))
  whole
}

pub fn LazyHeap.map(edit self, take list: Lazy, take change: fn(Item) -> Item) -> Lazy {
  name = @name_of(list)
  @hold_new(:postponed(:map(@store(:change(change)), @give_up(list))), name)
}

// If the list is endless and no more of its items pass, reading the result never ends.
pub fn LazyHeap.filter(edit self, take list: Lazy, take passes: fn(Item) -> Bool) -> Lazy {
  name = @name_of(list)
  @hold_new(:postponed(:filter(@store(:check(passes)), @give_up(list))), name)
}

// Playing takes time in proportion to the tracks and the joins, whichever end they were added to.
pub fn LazyHeap.append(edit self, take front: Lazy, take back: Lazy) -> Lazy {
  name = @name_of(front) else @name_of(back)
  @hold_new(:postponed(:append(@give_up(front), @give_up(back))), name)
}

// Takes an item from each list in turn. When one ends, the rest of the other follows.
pub fn LazyHeap.interleave(edit self, take one: Lazy, take other: Lazy) -> Lazy {
  name = @name_of(one) else @name_of(other)
  @hold_new(:postponed(:interleave(@give_up(one), @give_up(other))), name)
}

// The pair of a list's first count items, or all of them if it's shorter, and the rest. The first
// part keeps the whole list alive until its last entry has been computed, by reading either half.
pub fn LazyHeap.split_at(edit self, take list: Lazy, count: Size) -> Lazy {
  if count == 0 { return @pair(@empty(), list) }
  name = @name_of(list)
  @hold_new(:postponed(:split_at(allocate(edit @cells, :count(count)), @give_up(list))), name)
}

// The pair of the items before the first one that doesn't pass, and the rest. If the list is
// endless and all of it passes, reading the rest never ends.
pub fn LazyHeap.span(edit self, take list: Lazy, take passes: fn(Item) -> Bool) -> Lazy {
  name = @name_of(list)
  @hold_new(:postponed(:span(@store(:check(passes)), @give_up(list))), name)
}

// The pair of the items that pass and those that don't. While you hold both halves and read only
// one, the other's items stay alive, since you may still play them. As with filter, the search for
// a half's next item may never end if the list doesn't.
pub fn LazyHeap.partition(edit self, take list: Lazy, take passes: fn(Item) -> Bool) -> Lazy {
  name = @name_of(list)
  @hold_new(:postponed(:partition(@store(:check(passes)), @give_up(list))), name)
}

// Returns a cell that stands for a function, which is kept for as long as the cell is.
fn LazyHeap.store(edit self, take function: Function<Item>) -> Address {
  index = u32(@functions.size)
  @functions.push(function)
  allocate(edit @cells, :function(index))
}
