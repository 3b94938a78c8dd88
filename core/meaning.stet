// What a heap's cells mean, for the claims about collecting and looking. None of this runs.

import ./cells { Address, Cell, Side, Work }

part proofs/look, proofs/moves, proofs/placeholders, proofs/reaching, proofs/targets

// A heap as it is between collections.
pub spec data Snapshot<Item: Owned> { cells: List<Cell<Item>>, performs_selections: Bool }

// The cell that an address comes to once finished placeholders are skipped, and the selections
// whose pairs are computed are performed. It's none for a loop, which never comes to one.
pub spec fn Snapshot.target(self, at: Address) -> Address? {
  opaque

  // No greater depth gives another answer, as `depth_is_enough` proves.
  @target_within(at, @cells.size + 1)
}

spec fn Snapshot.target_within(self, at: Address, depth: Int) -> Address? {
  if depth <= 0 { return none }
  match @cells.get(at) {
    some(:finished(next)) => @target_within(next, depth - 1)
    some(:postponed(:select(side, source))) if @performs_selections => {
      match @cells.get(try @target_within(source, depth - 1)) {
        some(:pair(first, _)) if is_first(side) => @target_within(first, depth - 1)
        some(:pair(_, second)) => @target_within(second, depth - 1)
        else => at
      }
    }
    else => at
  }
}

spec fn is_first(side: Side) -> Bool { side is :first | :first_of_halves }

// Up to count items from the front of a list, as far as they can be read without running any work.
pub spec fn Snapshot.ready_items(self, list: Address, count: Int) -> [Item] {
  if count <= 0 { return [] }
  some(:cons(head, tail)) = @cell_for(list) else return []
  some(:item(item)) = @cell_for(head) else return []
  [item] + @ready_items(tail, count - 1)
}

pub spec fn Snapshot.cell_for(self, at: Address) -> Cell<Item>? { @cells.get(try @target(at)) }

// Where an address's value is, if it can be had without running any work.
pub spec fn Snapshot.value_at(self, at: Address) -> Address? {
  if @cell_for(at) is some(:item(_) | :empty | :cons(_, _) | :pair(_, _)) {
    @target(at)
  } else {
    none
  }
}

// Every address has the computed value that it had, or still has none. No cell has changed but
// finished placeholders and selections.
pub spec fn Snapshot.has_same_values(self, before: Snapshot<Item>) -> Bool {
  @cells.size == before.cells.size
    and every at: Address { @value_at(at) == before.value_at(at) }
    and every at: Address {
      identical(@cells.get(at), before.cells.get(at))
        or (before.cells.get(at) is some(:finished(_) | :postponed(:select(_, _)))
          and @cells.get(at) is some(:finished(_) | :failed(:depends_on_itself)))
    }
}

// How the heap after a collection corresponds to the heap before it.
pub spec data Move<Item: Owned> {
  before: Snapshot<Item>,
  // The old address of each new cell, and the old position of each function that's kept.
  origins: List<Address>,
  functions: List<u32>,
}

// A new address has the value that an old one had. It's the copy of that one's target, or else both
// are loops.
pub spec fn Move.stands_for(self, new: Address, earlier: Address) -> Bool {
  origin = @origins.get(new) else return false
  match @before.target(earlier) {
    some(target) => origin == target
    none => @before.target(origin) is none
  }
}

// A new cell is an old one, with each of its addresses replaced by one that stands for it. Only a
// loop may become something else, which is the failure that reading it would give.
pub spec fn Move.is_copy(self, cell: Cell<Item>, origin: Address) -> Bool {
  if cell is :failed(:depends_on_itself) and @before.target(origin) is none { return true }
  original = @before.cells.get(origin) else return false
  match (cell, original) {
    (:cons(a, b), :cons(old_a, old_b)) | (:pair(a, b), :pair(old_a, old_b)) =>
      @stands_for(a, old_a) and @stands_for(b, old_b)
    (:function(index), :function(old_index)) => @functions.get(index) == old_index
    (:postponed(work), :postponed(old_work)) | (:running(work), :running(old_work)) =>
      @is_same_work(work, old_work)
    (:item(_) | :empty | :count(_) | :undefined | :failed(_), _) => identical(cell, original)
    else => false
  }
}

pub spec fn Move.is_same_work(self, work: Work, original: Work) -> Bool {
  match (work, original) {
    (:select(side, source), :select(old_side, old_source)) =>
      side == old_side and @stands_for(source, old_source)
    (:iterate(a, b), :iterate(old_a, old_b))
      | (:apply(a, b), :apply(old_a, old_b))
      | (:map(a, b), :map(old_a, old_b))
      | (:filter(a, b), :filter(old_a, old_b))
      | (:span(a, b), :span(old_a, old_b))
      | (:partition(a, b), :partition(old_a, old_b))
      | (:split_at(a, b), :split_at(old_a, old_b))
      | (:append(a, b), :append(old_a, old_b))
      | (:interleave(a, b), :interleave(old_a, old_b))
      | (:cycle(a, b), :cycle(old_a, old_b))
      | (:build(a, b), :build(old_a, old_b)) => @stands_for(a, old_a) and @stands_for(b, old_b)
    (:building, :building) => true
    else => false
  }
}

// Each new cell is a copy of an old one. None is copied twice, so what was shared is still shared.
pub spec fn Move.gives(self, cells: [Cell<Item>]) -> Bool {
  cells.size == @origins.size
    and every at, cell in cells { @is_copy(cell, @origins[at]) }
    and every j in 0..@origins.size {
      every i in 0..j { @origins[i] != @origins[j] }
    }
}

// No two cells stand for the same function, and each stands for one that exists.
pub spec fn functions_are_distinct<Item: Owned>(cells: [Cell<Item>], count: Int) -> Bool {
  every j, cell in cells {
    if cell is :function(index) {
      index < count and every i in 0..j {
        if cells[i] is :function(other) { other != index }
      }
    }
  }
}

// Each of the functions has a cell.
pub spec fn uses_all_functions<Item: Owned>(cells: [Cell<Item>], count: Int) -> Bool {
  every index in 0..count {
    any cell in cells { cell is :function(used) and used == index }
  }
}

pub spec fn Move.gives_roots(self, roots: [Address], old_roots: [Address]) -> Bool {
  roots.size == old_roots.size and every n, root in roots { @stands_for(root, old_roots[n]) }
}

// No postponed selection has a computed pair as its source.
pub spec fn has_no_ready_selection<Item: Owned>(cells: [Cell<Item>]) -> Bool {
  every cell in cells {
    if cell is :postponed(:select(_, source)) { cells.get(source) is not some(:pair(_, _)) }
  }
}

pub spec fn refers_to<Item: Owned>(cell: Cell<Item>, address: Int) -> Bool {
  match cell {
    :cons(a, b) | :pair(a, b) => address == a or address == b
    :postponed(work) | :running(work) => has_input(work, address)
    else => false
  }
}

pub spec fn has_input(work: Work, address: Int) -> Bool {
  match work {
    :select(_, source) => address == source
    :iterate(a, b)
      | :apply(a, b)
      | :map(a, b)
      | :filter(a, b)
      | :span(a, b)
      | :partition(a, b)
      | :split_at(a, b)
      | :append(a, b)
      | :interleave(a, b)
      | :cycle(a, b)
      | :build(a, b) => address == a or address == b
    :building => false
  }
}

// An earlier cell refers to this one. If that's so of all but the roots, there's no garbage.
pub spec fn has_parent<Item: Owned>(cells: [Cell<Item>], at: Int) -> Bool {
  any parent, cell in cells { parent < at and refers_to(cell, at) }
}

// There's a path of references, perhaps an empty one, from one cell to another.
pub spec fn reaches<Item: Owned>(cells: [Cell<Item>], start: Int, end: Int) -> Bool {
  any steps: Steps { reaches_in(cells, start, end, steps.count) }
}

// A number of steps, which has no limit as an Int's 64 bits do.
pub spec data Steps { count: Int }

pub spec fn reaches_in<Item: Owned>(cells: [Cell<Item>], start: Int, end: Int, steps: Int) -> Bool {
  if steps <= 0 { return start == end }
  any parent, cell in cells {
    refers_to(cell, end) and reaches_in(cells, start, parent, steps - 1)
  }
}
