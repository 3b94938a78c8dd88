// The evaluator. It keeps the placeholders that it's working on in a list and doesn't recurse, so
// work can wait on other work to any depth. Their inputs stay in their cells, where a collection
// between two steps finds them.

part of lazyheap

// Runs the placeholder at an address until it has a result, which may be another placeholder. If
// there's a computed value there instead, it isn't what the caller wanted, and the call fails with
// mismatch. This may collect.
fn LazyHeap.compute(edit self, address: Address, mismatch: Problem) fails Problem {
  depth = @stack.size
  @demand(address, mismatch)
  while @stack.size > depth {
    @step() catch problem {
      @postpone_again(depth)
      fail problem
    }

    if @cells.size >= @limit { @collect() }
  }
}

// Starts the placeholder at an address, or fails with the reason that there's none to start.
inline fn LazyHeap.demand(edit self, address: Address, mismatch: Problem) fails Problem {
  match @cells[address] {
    :postponed(work) => {
      @cells[address] = :running(work)
      @stack.push(address)
    }
    :running(_) => fail Problem.depends_on_itself
    :undefined => fail Problem.not_defined
    :failed(problem) => fail problem
    else => fail mismatch
  }
}

// After a failure, the work that was waiting goes back to how it was, and can be asked for again.
fn LazyHeap.postpone_again(edit self, depth: Size) {
  for address in @stack[depth..] {
    if @cells[address] is :running(work) { @cells[address] = :postponed(work) }
  }

  @stack.truncate(depth)
}

// Takes one step of the newest running work. Work that lacks an input starts that input, and is
// stepped again afterward.
inline fn LazyHeap.step(edit self) fails Problem {
  at = @stack[@stack.size - 1]
  :running(work) = @cells[at] else panic("only running work is on the stack")
  match work {
    :select(side, source) => {
      pair = @follow(source)
      :pair(first, second) = @cells[pair] else return @demand(pair, :not_a_pair)
      @finish_as(at, side.of(first, second))
    }
  }
}

// Ends the newest work by pointing it at its result. That needn't be computed yet, so a long chain
// of selections takes no room on the stack.
inline fn LazyHeap.finish_as(edit self, at: Address, value: Address) {
  @point(at, value)
  _ = @stack.pop()
}

// This is the only place that makes a finished placeholder, and it never closes a loop of them.
inline fn LazyHeap.point(edit self, placeholder: Address, value: Address) {
  end = @follow(value)
  @cells[placeholder] = if end == placeholder {
    :failed(:depends_on_itself)
  } else {
    :finished(end)
  }
}

// Returns the cell that an address leads to, past any finished placeholders.
inline fn LazyHeap.follow(edit self, address: Address) -> Address {
  :finished(next) = @cells[address] else return address
  if @cells[next] is :finished(_) { @shorten(address) } else { next }
}

// Points each placeholder in a chain at the chain's end, so that nobody walks it twice.
fn LazyHeap.shorten(edit self, start: Address) -> Address {
  var end = start, at = start
  while @cells[end] is :finished(next) { end = next }
  while @cells[at] is :finished(next) {
    @cells[at] = :finished(end)
    at = next
  }

  end
}
