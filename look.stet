// Looking at what's ready to be played, without computing anything.

part of lazyheap

// Returns up to count items from the front of a list, and leaves the handle where it is. It stops
// where `next` would have to compute something, or would fail. A list that loops has no end to stop
// at, so its count has to fit in memory.
pub fn LazyHeap.coming_up(edit self, list: Lazy, count: Int) -> List<Item> {
  claim terminates
  claim LazyHeap.step never called

  // It shows all that's ready, and nothing else.
  claim @roots.held(list.root) is some(start)
    and identical(result, seen_through(old @cells).ready_items(start, count))

  // The handles, the running work and the report are as they were, and so is every value.
  claim @differs_only_in_cells(old self)
  claim @report() == (old self).report()
  claim seen_through(@cells).has_same_values(seen_through(old @cells))

  // No playlist loses, gains or reorders an item that's ready to be played.
  claim every at: Address {
    every size: Size {
      identical(
        seen_through(@cells).ready_items(at, size),
        seen_through(old @cells).ready_items(at, size),
      )
    }
  } by {
    same_ready_items(seen_through(old @cells), seen_through(@cells), at, size)
  }

  spec before = seen_through(@cells)
  var items = List<Item>(), rest = @roots.get(list.root)
  spec first = rest
  while items.size < count {
    invariant @differs_only_in_cells(old self)
    invariant seen_through(@cells).has_same_values(before)
    invariant identical(
      items + before.ready_items(rest, count - items.size),
      before.ready_items(first, count),
    )

    entry = @reach(rest) else break
    :cons(head, tail) = @cells[entry] else break
    at = @reach(head) else break
    :item(item) = @cells[at] else break
    items.push(item)
    rest = tail
  }

  items
}

// Returns the cell that an address leads to, past finished placeholders and the selections whose
// pairs are computed, or none if it leads to a selection that has to go on waiting.
fn LazyHeap.reach(edit self, address: Address) -> Address? {
  claim terminates
  claim @differs_only_in_cells(old self)
  claim seen_through(@cells).has_same_values(seen_through(old @cells))
  claim match seen_through(old @cells).value_at(address) {
    some(value) => result == value
    none => if result is some(at) { @cells.get(at) is not some(:item(_) | :cons(_, _)) }
  }

  before: ProofOnly<Snapshot<Item>> = proof_only(seen_through(@cells))
  depth = @stack.size
  end = @perform_selections(address)
  is_waiting = @stack.size > depth
  @shorten_sources(depth, before)
  proof ends_are_ahead(before, @cells, @stack[depth..])
  @shorten_way_from(address)
  @postpone_again(depth)
  proof keeps_values(before, seen_through(@cells))
  if is_waiting { none } else { end }
}

// Goes from an address as far as it can without computing, and returns the cell that it stops at.
// The selections that have to go on waiting are left running, on top of the stack.
//
// It performs the others, and doesn't just read through them. A chain of them grows until the next
// collection, which is further off in a larger heap, and every look would have to walk all of it.
inline fn LazyHeap.perform_selections(edit self, address: Address) -> Address {
  spec before = seen_through(old @cells)
  spec older = (old @stack).size
  claim terminates
  claim @is_same_below_started_work(old self) and before.may_become_in_look(@cells, @stack[older..])
  claim match before.value_at(address) {
    some(value) => @stack.size == older and result == value
    none => @stack.size > older or @cells.get(result) is not some(:item(_) | :cons(_, _))
  }

  depth = @stack.size
  var next = address
  loop {
    invariant @is_same_below_started_work(old self)
    invariant before.may_become_in_look(@cells, @stack[depth..])
    invariant before.is_trail(address, @stack[depth..], next)
    decreases (count_postponed(@cells), @stack.size)

    proof ends_are_ahead(before, @cells, @stack[depth..])
    at = @follow(next)
    proof one_step(before, at)
    proof if @stack.size > depth { one_step(before, @newest()) }
    proof ends_are_ahead(before, @cells, @stack[depth..])
    match @cells[at] {
      // A loop of selections ends when it comes back to one that's running.
      :postponed(:select(side, source)) => {
        @cells[at] = :running(:select(side, source))
        @stack.push(at)
        next = source
      }
      :pair(first, second) if @stack.size > depth => {
        selection = @newest()
        (side, source) = @selection_at(selection)
        @shorten_way_from(source)
        proof ends_are_ahead(before, @cells, @stack[depth..])
        @point(selection, side.of(first, second))
        _ = @stack.pop()
        next = selection
      }
      else => return at
    }
  }
}

// A selection that has to go on waiting may have a source that the look has just performed.
inline fn LazyHeap.shorten_sources(edit self, depth: Size, before: ProofOnly<Snapshot<Item>>) {
  proved require depth <= @stack.size and before.may_become_in_look(@cells, @stack[depth..])
  claim @differs_only_in_cells(old self) and before.may_become_in_look(@cells, @stack[depth..])

  for n in depth..@stack.size {
    invariant @differs_only_in_cells(old self)
    invariant before.may_become_in_look(@cells, @stack[depth..])

    proof ends_are_ahead(before, @cells, @stack[depth..])
    (_, source) = @selection_at(@stack[n])
    @shorten_way_from(source)
  }
}

// The selections that a look has performed from an address are now a chain of finished
// placeholders. Following that once more points each at its end, so no later look has to walk it.
inline fn LazyHeap.shorten_way_from(edit self, address: Address) { _ = @follow(address) }

inline fn LazyHeap.selection_at(self, at: Address) -> (Side, Address) {
  :running(:select(side, source)) = @cells[at] else panic("a look only starts selections")
  (side, source)
}

// A look goes past a selection whose pair is computed, even if collections don't.
spec fn seen_through<Item: Owned>(cells: [Cell<Item>]) -> Snapshot<Item> {
  Snapshot { cells, performs_selections: true }
}

// The handles, the running work and the report are as they were.
spec fn LazyHeap.differs_only_in_cells(self, before: LazyHeap<Item>) -> Bool {
  @stack.size == before.stack.size and @is_same_below_started_work(before)
}

// Nothing but the cells has changed, though more work may have been put on top of the stack.
spec fn LazyHeap.is_same_below_started_work(self, before: LazyHeap<Item>) -> Bool {
  identical(self, LazyHeap { ..before, cells: @cells, ages: @ages, stack: @stack })
    and before.stack.is_prefix_of(@stack)
}
