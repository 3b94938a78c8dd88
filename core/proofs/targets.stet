// Lemmas about targets.

part of meaning

// An answer stays the same at any greater depth.
proof fn deeper_is_same<Item: Owned>(heap: Snapshot<Item>, at: Address, depth: Int, deeper: Int) {
  require depth <= deeper, heap.target_within(at, depth) is not none
  claim heap.target_within(at, deeper) == heap.target_within(at, depth)
  decreases max(depth, 0)

  if heap.cells.get(at) is some(:finished(next)) {
    deeper_is_same(heap, next, depth - 1, deeper - 1)
  }

  if heap.performs_selections and heap.cells.get(at) is some(:postponed(:select(side, source))) {
    deeper_is_same(heap, source, depth - 1, deeper - 1)
    if heap.target_within(source, depth - 1) is some(pair)
        and heap.cells.get(pair) is some(:pair(first, second)) {
      deeper_is_same(heap, if is_first(side) { first } else { second }, depth - 1, deeper - 1)
    }
  }
}

spec fn Snapshot.is_stable(self, depth: Int) -> Bool {
  every at: Address { @target_within(at, depth + 1) == @target_within(at, depth) }
}

// How many of the first cells have an answer at this depth.
spec fn Snapshot.answered(self, depth: Int, count: Int) -> Int {
  claim 0 <= result <= max(count, 0)

  if count <= 0 { return 0 }
  has_answer = count <= 1 << 32 and @target_within(u32(count - 1), depth) is not none
  @answered(depth, count - 1) + if has_answer { 1 } else { 0 }
}

proof fn answers_grow<Item: Owned>(heap: Snapshot<Item>, depth: Int, count: Int) {
  claim heap.answered(depth, count) <= heap.answered(depth + 1, count)
  claim heap.answered(depth, count) < heap.answered(depth + 1, count) or every at: Address {
    at >= count or heap.target_within(at, depth + 1) == heap.target_within(at, depth)
  }

  decreases max(count, 0)

  if count > 0 {
    answers_grow(heap, depth, count - 1)
    if count <= 1 << 32 and heap.target_within(u32(count - 1), depth) is not none {
      deeper_is_same(heap, u32(count - 1), depth, depth + 1)
    }
  }
}

// Each further level answers at least one more cell, until one changes nothing.
proof fn becomes_stable<Item: Owned>(heap: Snapshot<Item>, depth: Int) {
  require depth >= 1
  claim heap.is_stable(depth) or heap.answered(depth + 1, heap.cells.size) >= depth
  decreases depth

  answers_grow(heap, depth, heap.cells.size)
  if depth > 1 { becomes_stable(heap, depth - 1) }
}

// A cell without a target really is a loop, and not just a long chain.
proof fn depth_is_enough<Item: Owned>(heap: Snapshot<Item>, depth: Int) {
  require depth > heap.cells.size
  claim heap.is_stable(depth)
  claim every at: Address { heap.target_within(at, depth) == heap.target(at) }
  decreases depth

  if depth == heap.cells.size + 1 {
    becomes_stable(heap, depth)
  } else {
    depth_is_enough(heap, depth - 1)
  }
}

// The least depth at which an address has its target.
pub spec fn Snapshot.height(self, at: Address) -> Int {
  opaque

  @least_depth(at, @cells.size + 1)
}

spec fn Snapshot.least_depth(self, at: Address, depth: Int) -> Int {
  claim result <= depth and @target_within(at, result - 1) is none
  claim @target_within(at, depth) is none or @target_within(at, result) is not none

  if depth <= 0 or @target_within(at, depth - 1) is none {
    depth
  } else {
    @least_depth(at, depth - 1)
  }
}

// If one cell has a target then so has another, which is nearer to its own. So a cell that needs
// itself is a loop.
pub spec fn Snapshot.needs(self, one: Address, other: Address) -> Bool {
  @target(one) is none or (@target(other) is not none and @height(other) < @height(one))
}

proof fn needs_if_shallower<Item: Owned>(heap: Snapshot<Item>, one: Address, other: Address) {
  require heap.target(one) is none or heap.target_within(other, heap.height(one) - 1) is not none
  claim heap.needs(one, other)

  if heap.target(one) is not none {
    deeper_is_same(heap, other, heap.height(one) - 1, heap.cells.size + 1)
    if heap.height(other) >= heap.height(one) {
      deeper_is_same(heap, other, heap.height(one) - 1, heap.height(other) - 1)
    }
  }
}

// The half that a selection gives, if its source comes to a computed pair.
pub spec fn Snapshot.ready_half(self, side: Side, source: Address) -> Address? {
  :pair(first, second) = try @cells.get(try @target(source)) else return none
  if is_first(side) { first } else { second }
}

// What a cell's own contents say about its target.
pub spec fn Snapshot.follows_from_cell(self, at: Address) -> Bool {
  match @cells.get(at) {
    some(:finished(next)) => @target(at) == @target(next) and @needs(at, next)
    some(:postponed(:select(side, source))) if @performs_selections => @needs(at, source)
      and match @ready_half(side, source) {
        some(half) => @target(at) == @target(half) and @needs(at, half)
        none => @target(source) is none or @target(at) == at
      }
    else => @target(at) == at
  }
}

pub proof fn one_step<Item: Owned>(heap: Snapshot<Item>, at: Address) {
  claim heap.follows_from_cell(at)

  depth = heap.cells.size + 1
  depth_is_enough(heap, depth)
  if heap.cells.get(at) is some(:finished(next)) { needs_if_shallower(heap, at, next) }
  if heap.performs_selections and heap.cells.get(at) is some(:postponed(:select(side, source))) {
    // A selection needs its source.
    needs_if_shallower(heap, at, source)
    if heap.ready_half(side, source) is some(half) {
      if heap.target(at) is not none { deeper_is_same(heap, source, heap.height(at) - 1, depth) }

      // It also needs the half that it gives.
      needs_if_shallower(heap, at, half)
    }
  }
}
