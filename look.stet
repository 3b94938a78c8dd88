// Looking at what's ready to be played, without computing anything.

part of lazyheap

// Returns up to count items from the front of a list, and leaves the handle where it is. It stops
// where `next` would have to compute something, or would fail. A list that loops has no end to stop
// at, so its count has to fit in memory.
pub fn LazyHeap.coming_up(edit self, list: Lazy, count: Int) -> List<Item> {
  var items = List<Item>(), rest = @roots.get(list.root)
  while items.size < count {
    entry = @reach(rest) else break
    :cons(head, tail) = @cells[entry] else break
    at = @reach(head) else break
    :item(item) = @cells[at] else break
    items.push(item)
    rest = tail
  }

  items
}

// Returns the cell that an address leads to, past finished placeholders and the selections whose
// pairs are computed, or none if it leads to a selection that has to go on waiting.
//
// It performs the selections that it passes, and doesn't just read through them. A chain of them
// grows until the next collection, which is further off in a larger heap, and every look would have
// to walk all of it.
fn LazyHeap.reach(edit self, address: Address) -> Address? {
  depth = @stack.size
  var at = @follow(address)
  loop {
    match @cells[at] {
      // A loop of selections ends when it comes back to one that's running.
      :postponed(:select(side, source)) => {
        @cells[at] = :running(:select(side, source))
        @stack.push(at)
        at = @follow(source)
      }
      :pair(first, second) if @stack.size > depth => {
        selection = @newest()
        :running(:select(side, _)) = @cells[selection] else panic("a look only starts selections")
        @point(selection, side.of(first, second))
        _ = @stack.pop()
        at = @follow(selection)
      }
      else => break
    }
  }

  if @stack.size == depth { return at }
  @postpone_again(depth)
  none
}
