// The evaluator. It keeps the placeholders that it's working on in a list and doesn't recurse, so
// work can wait on other work to any depth. Their inputs stay in their cells, where a collection
// between two steps finds them.

part of lazyheap

// Runs the placeholder at an address until it has a result, which may be another placeholder. If
// there's a computed value there instead, it isn't what the caller wanted, and the call fails with
// mismatch. This may collect.
fn LazyHeap.compute(edit self, address: Address, mismatch: Problem) fails Problem {
  depth = @stack.size
  @demand(address, mismatch)
  while @stack.size > depth {
    @step() catch problem {
      @postpone_again(depth)
      fail problem
    }

    if @cells.size >= @limit { @collect() }
  }
}

// Starts the placeholder at an address, or fails with the reason that there's none to start.
inline fn LazyHeap.demand(edit self, address: Address, mismatch: Problem) fails Problem {
  match @cells[address] {
    :postponed(work) => {
      @cells[address] = :running(work)
      @stack.push(address)
    }
    :running(_) => fail Problem.depends_on_itself
    :undefined => fail Problem.not_defined
    :failed(problem) => fail problem
    else => fail mismatch
  }
}

// After a failure, the work that was waiting goes back to how it was, and can be asked for again.
fn LazyHeap.postpone_again(edit self, depth: Size) {
  claim @cells.size == old @cells.size and @stack == (old @stack)[..depth]
  claim every at: Address {
    if (old @cells).get(at) is some(:running(work)) and (old @stack)[depth..].has(at) {
      @cells[at] is :postponed(same) and same == work
    } else {
      identical(@cells.get(at), (old @cells).get(at))
    }
  }

  for address in @stack[depth..] {
    if @cells[address] is :running(work) { @cells[address] = :postponed(work) }
  }

  @stack.truncate(depth)
}

// Takes one step of the newest running work. Work that lacks an input starts that input, and is
// stepped again afterward.
inline fn LazyHeap.step(edit self) fails Problem {
  at = @newest()
  :running(work) = @cells[at] else panic("only running work is on the stack")
  match work {
    :select(side, source) => {
      pair = @follow(source)
      :pair(first, second) = @cells[pair] else return @demand(pair, :not_a_pair)
      @point(at, side.of(first, second))
      _ = @stack.pop()
    }
    :iterate(function, previous) => {
      head = allocate(edit @cells, :item(@changed(function, previous)))
      @finish(at, :cons(head, @later(:iterate(function, head))))
    }
    :apply(function, input) => {
      item = @need_item(input) else return
      @finish(at, :item(@changed(function, item)))
    }
    :map(function, list) => match @need_list(list) {
      :started => {}
      :empty => @finish(at, :empty)
      :cons(head, tail) => {
        @finish(at, :cons(@later(:apply(function, head)), @later(:map(function, tail))))
      }
    }
    :filter(function, list) => match @need_list(list) {
      :started => {}
      :empty => @finish(at, :empty)
      :cons(head, tail) => {
        item = @need_item(head) else return
        if @passes(function, item) {
          @finish(at, :cons(item, @later(:filter(function, tail))))
        } else {
          // The cell lets go of each item that it skips, however many that is.
          @cells[at] = :running(:filter(function, tail))
        }
      }
    }
    :span(function, list) => match @need_list(list) {
      :started => {}
      :empty => @finish(at, :pair(list, list))
      :cons(head, tail) => {
        item = @need_item(head) else return
        if @passes(function, item) {
          @finish_split(at, :first, item, rest: :span(function, tail))
        } else {
          @finish(at, :pair(allocate(edit @cells, :empty), list))
        }
      }
    }
    :partition(function, list) => match @need_list(list) {
      :started => {}
      :empty => @finish(at, :pair(list, list))
      :cons(head, tail) => {
        item = @need_item(head) else return
        side: Side = if @passes(function, item) { :first } else { :second }
        @finish_split(at, side, item, rest: :partition(function, tail))
      }
    }
    :split_at(count, list) => match @need_list(list) {
      :started => {}
      :empty => @finish(at, :pair(list, list))
      :cons(head, tail) => {
        :count(left) = @cells[count] else panic("the cell isn't a count")
        if left > 1 {
          @cells[count] = :count(left - 1)
          @finish_split(at, :first, head, rest: :split_at(count, tail))
        } else {
          // The first part ends here and now, since work that was left for later would keep tail.
          end = allocate(edit @cells, :empty)
          @finish(at, :pair(allocate(edit @cells, :cons(head, end)), tail))
        }
      }
    }
    :append(front, back) => match @need_list(front) {
      :started => {}
      :empty => @finish_as(at, back)
      :cons(head, tail) if @is_in_deep_nest() => @finish_nest(head, tail)
      :cons(head, tail) => @finish(at, :cons(head, @later(:append(tail, back))))
    }
    :interleave(one, other) => match @need_list(one) {
      :started => {}
      :empty => @finish_as(at, other)
      :cons(head, tail) => @finish(at, :cons(head, @later(:interleave(other, tail))))
    }
    :cycle(rest, whole) => match @need_list(rest) {
      :started => {}
      :empty => @finish_as(at, whole)
      :cons(head, tail) => @finish(at, :cons(head, @later(:cycle(tail, whole))))
    }
    :build(function, argument) => @run_build(at, function, argument)
    :building => panic("work was started twice")
  }
}

// The function may collect, so its placeholder is found again on the stack afterward. All the
// handles that it made are released, so one that it has put in an item is refused from then on.
fn LazyHeap.run_build(edit self, at: Address, function: Address, argument: Address) fails Problem {
  index = @index_of(function)
  :build(build) = replace(edit @functions[index], :taken) else panic("the function has been run")
  @cells[at] = :running(:building)
  older_handles = @roots.count()
  input = Lazy { root: @roots.add(argument) }
  output = build(edit self, input) catch problem {
    @roots.truncate(older_handles)
    @finish(@newest(), :failed(problem))
    fail problem
  }

  @finish_as(@newest(), @give_up(output))
  @roots.truncate(older_handles)
}

inline fn LazyHeap.newest(self) -> Address { @stack[@stack.size - 1] }

type ListInput = started | empty | cons(Address, Address)

// Reads a list's first cell, or starts the work that will compute it.
inline fn LazyHeap.need_list(edit self, list: Address) -> ListInput fails Problem {
  at = @follow(list)
  match @cells[at] {
    :empty => :empty
    :cons(head, tail) => :cons(head, tail)
    else => {
      @demand(at, :not_a_list)
      :started
    }
  }
}

// Returns where an item is, or starts the work that will compute it and returns none.
inline fn LazyHeap.need_item(edit self, item: Address) -> Address? fails Problem {
  at = @follow(item)
  if @cells[at] is :item(_) { return at }
  @demand(at, :not_an_item)
  none
}

inline fn LazyHeap.changed(self, function: Address, input: Address) -> Item {
  :change(change) = @functions[@index_of(function)] else panic("the work has the wrong function")
  :item(item) = @cells[input] else panic("the item isn't computed")
  change(item)
}

inline fn LazyHeap.passes(self, function: Address, input: Address) -> Bool {
  :check(passes) = @functions[@index_of(function)] else panic("the work has the wrong function")
  :item(item) = @cells[input] else panic("the item isn't computed")
  passes(item)
}

inline fn LazyHeap.index_of(self, function: Address) -> u32 {
  :function(index) = @cells[function] else panic("the cell isn't a function")
  index
}

inline fn LazyHeap.later(edit self, work: Work) -> Address {
  allocate(edit @cells, :postponed(work))
}

// Ends the newest work by writing a new value over it.
inline fn LazyHeap.finish(edit self, at: Address, take value: Cell<Item>) {
  proved require is_direct(value) and value is not :function(_)

  @totals.computations += 1
  @cells[at] = value
  _ = @stack.pop()
}

// Ends the newest work with the pair that rest will compute, but with head in front of one half.
// The other half is a selection from rest, which would keep all the later heads alive if the
// collector didn't perform it.
inline fn LazyHeap.finish_split(edit self, at: Address, side: Side, head: Address, rest: Work) {
  source = @later(rest)
  first = @later(:select(:first, source))
  second = @later(:select(:second, source))
  longer = allocate(edit @cells, :cons(head, side.of(first, second)))
  @finish(at, :pair(side.of(longer, first), side.of(second, longer)))
}

// Appends are nested if each is the front of another, as in (a + b) + c. A nest is regrouped if
// it's at least this deep, which is two pairs. Regrouping a single pair might not shorten anything:
// if x is (songs + x) + jingle, then x + news would come upon x's append again on each lap, and
// pile up another jingle.
const deep_nest = 4

// An append starts no work but its front, so appends that are next to each other on the stack are a
// nest, and each will pass the same entry on to the one before it.
inline fn LazyHeap.is_in_deep_nest(self) -> Bool {
  @stack.size >= deep_nest
    and @stack.last_items(deep_nest).all(at => @cells[at] is :running(:append(_, _)))
}

// Ends the whole nest of appends with the entry that the newest has found. Every second one goes
// on as rest + (back + after) in place of (rest + back) + after, so the next entry has a nest
// that's half as deep, and so has each shared version along it. Nothing is regrouped until there's
// an entry, so a loop fails as it does in any other work.
fn LazyHeap.finish_nest(edit self, head: Address, tail: Address) {
  var rest = tail
  while @back_of_newest() is some(back) {
    @finish(@newest(), :cons(head, @later(:append(rest, back))))
    after = @back_of_newest() else return
    rest = @later(:append(rest, @later(:append(back, after))))
    @finish(@newest(), :cons(head, rest))
  }
}

// The second list of the newest work, if that's an append.
inline fn LazyHeap.back_of_newest(self) -> Address? {
  :running(:append(_, back)) = @cells[try @stack.last()] else return none
  back
}

// Ends the newest work by pointing it at a value that's already in the heap.
inline fn LazyHeap.finish_as(edit self, at: Address, value: Address) {
  @totals.computations += 1
  @point(at, value)
  _ = @stack.pop()
}
