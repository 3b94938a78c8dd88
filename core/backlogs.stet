// Finds the longest stretch of a computed list that each cell reaches, and what holds it.

import ./cells { Address, Cell, Work, parts_of }

// What refers to a backlog's first entry: a handle, a pair, a list of lists or a waiting operation.
// In a tie the earliest of these wins, so those after `handle` have to be in alphabetical order.
pub type Holder =
  | handle
  | append
  | cycle
  | filter
  | first
  | halves
  | interleave
  | list
  | map
  | pair
  | partition
  | postpone
  | second
  | span
  | split_at

// A stretch of a list that's already computed. Its length is in entries.
pub data Backlog { length: Int, holder: Holder }

// The backlog that an account prefers has the lower rank.
fn Backlog.rank(self) -> (Int, Int) { (-@length, Int(@holder)) }

pub fn longer_of(one: Backlog?, other: Backlog?) -> Backlog? {
  (a, b) = (one else return other, other else return one)
  if b.rank() < a.rank() { b } else { a }
}

pub type Backlogs {
  // The length of the backlog that starts at each cell, or 0 if the cell isn't a list's entry.
  lengths: List<Int>,
  // The longest one that each cell holds, or that's held by a cell which it reaches.
  longest: List<Backlog?>,
}

// The cells are those that a collection has just kept.
pub fn Backlogs.of<Item: Owned>(cells: [Cell<Item>]) -> Backlogs {
  lengths = measure(cells)
  var held = List<(Address, Backlog)>()
  for at, cell in cells {
    (holder, a, b) = holder_of(cell) else continue
    length = max(lengths[a], lengths[b])
    if length > 0 { held.push((u32(at), Backlog { length, holder })) }
  }

  // Each backlog is passed back to all the cells that reach its holder. The longest goes first, so
  // a cell keeps the first that it's given, and is only visited once.
  held.sort_by(((_, backlog)) => backlog.rank())
  parents = Parents.of(cells)
  var longest = List<Backlog?>.filled(cells.size, none), pending = List<Address>()
  for (start, backlog) in held {
    pending.push(start)
    while pending.pop() is some(at) {
      if longest[at] is not none { continue }
      longest[at] = backlog
      pending.extend(parents.at(at))
    }
  }

  Backlogs { lengths, longest }
}

// The longest backlog that a handle with this address holds or reaches.
pub fn Backlogs.of_handle(self, address: Address) -> Backlog? {
  length = @lengths[address]
  own: Backlog? = if length > 0 { Backlog { length, holder: :handle } } else { none }
  longer_of(own, @longest[address])
}

// What a cell is called as a holder, and the one or two cells that it holds. An entry doesn't hold
// its tail, which is more of the same backlog.
fn holder_of<Item: Owned>(cell: Cell<Item>) -> (Holder, Address, Address)? {
  match cell {
    :cons(head, _) => (:list, head, head)
    :pair(first, second) => (:pair, first, second)
    :postponed(work) | :running(work) => operation_of(work)
    else => none
  }
}

fn operation_of(work: Work) -> (Holder, Address, Address)? {
  match work {
    :select(:first, source) => (:first, source, source)
    :select(:second, source) => (:second, source, source)
    :select(:first_of_halves | :second_of_halves, source) => (:halves, source, source)
    :apply(_, input) | :map(_, input) => (:map, input, input)
    :filter(_, list) => (:filter, list, list)
    :span(_, list) => (:span, list, list)
    :partition(_, list) => (:partition, list, list)
    :split_at(_, list) => (:split_at, list, list)
    :append(front, back) => (:append, front, back)
    :interleave(one, other) => (:interleave, one, other)
    :cycle(rest, whole) => (:cycle, rest, whole)
    :build(_, argument) => (:postpone, argument, argument)
    // Neither has an input that could be a list.
    :iterate(_, _) | :building => none
  }
}

// Returns the length of the backlog that starts at each cell. No entry is walked over twice.
fn measure<Item: Owned>(cells: [Cell<Item>]) -> List<Int> {
  var lengths = List.filled(cells.size, 0), is_seen = List.filled(cells.size, false)
  var path = List<Address>()
  for start in 0..cells.size {
    var end = u32(start)
    while not is_seen[end] and cells[end] is :cons(_, tail) {
      is_seen[end] = true
      path.push(end)
      end = tail
    }

    // If the list loops, all of the loop lies ahead of each entry in it.
    if path.find(end) is some(loop_start) {
      for entry in path[loop_start..] { lengths[entry] = path.size - loop_start }
      path.truncate(loop_start)
    }

    for position, entry in path { lengths[entry] = path.size - position + lengths[end] }
    path.clear()
  }

  lengths
}

// The cells that refer to cell n are addresses[starts[n]..starts[n + 1]]. This isn't a
// `graph.Graph`, which has room for fewer nodes than a heap has for cells.
type Parents { starts: List<Int>, addresses: List<Address> }

fn Parents.of<Item: Owned>(cells: [Cell<Item>]) -> Parents {
  var starts = List.filled(cells.size + 1, 0)
  for_each_link(cells, (_, child) => starts[child] += 1)
  for at in 0..cells.size { starts[at + 1] += starts[at] }

  // Each cell's range is filled from its end, which leaves `starts` at its start.
  var addresses = List.filled(starts[cells.size], u32(0))
  for_each_link(cells, (parent, child) => {
    starts[child] -= 1
    addresses[starts[child]] = parent
  })

  Parents { starts, addresses }
}

fn Parents.at(self, child: Int) -> [Address] { @addresses[@starts[child]..@starts[child + 1]] }

fn for_each_link<Item: Owned>(cells: [Cell<Item>], visit: fn(Address, Address)) {
  for parent, cell in cells {
    (first, second) = parts_of(cell)
    if first is some(child) { visit(u32(parent), child) }
    if second is some(child) { visit(u32(parent), child) }
  }
}
