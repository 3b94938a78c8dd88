// What's true of the two spaces while a collection is under way.

part of collector

// The address is its own target, or is a loop.
spec fn is_end<Item: Owned>(before: Snapshot<Item>, at: Address) -> Bool {
  before.target(at) is none or before.target(at) == at
}

// What a cell of the old space may be by now. A mark records a fact about the original heap.
spec fn is_true_mark<Item: Owned>(before: Snapshot<Item>, at: Address, cell: Cell<Item>) -> Bool {
  original = before.cells.get(at) else return false
  match cell {
    :moved(_) => is_end(before, at) and original is not :pair(_, _)
    :moved_pair(_, first, second) => original is :pair(a, b) and a == first and b == second
    :waiting(side, source) => before.performs_selections
      and original is :postponed(:select(a, b))
      and a == side
      and b == source
    :passing => original is not :pair(_, _)
    :bypassed(end) => before.target(end) == before.target(at) and original is not :pair(_, _)
    else => identical(cell, original)
      or (cell is :failed(:depends_on_itself)
        and before.target(at) is none
        and original is not :pair(_, _))
  }
}

// There's nothing more to skip or to perform at this address.
spec fn is_settled<Item: Owned>(before: Snapshot<Item>, from: [Cell<Item>], at: Address) -> Bool {
  is_end(before, at) and match from.get(at) {
    some(:finished(_) | :passing | :bypassed(_)) => false
    some(:postponed(:select(_, _))) => not before.performs_selections
    some(:waiting(side, source)) => before.ready_half(side, source) is none
    else => true
  }
}

// Settle has yet to come back to this cell.
spec fn is_open<Item: Owned>(before: Snapshot<Item>, from: [Cell<Item>], at: Address) -> Bool {
  from.get(at) is some(:passing | :waiting(_, _)) and not is_settled(before, from, at)
}

spec fn marks_are_true<Item: Owned>(before: Snapshot<Item>, from: [Cell<Item>]) -> Bool {
  from.size == before.cells.size and every at: Address {
    if from.get(at) is some(cell) {
      is_true_mark(before, at, cell) and if cell is :bypassed(end) { is_settled(before, from, end) }
    }
  }
}

// The address whose target a cell on the trail is waiting for.
spec fn wanted<Item: Owned>(from: [Cell<Item>], at: Address) -> Address {
  if from.get(at) is some(:waiting(_, source)) { source } else { at }
}

// A cell on the trail can't be settled before a later one is.
spec fn waits_for<Item: Owned>(
  before: Snapshot<Item>,
  from: [Cell<Item>],
  earlier: Address,
  later: Address,
) -> Bool {
  before.needs(wanted(from, earlier), later)
    or (from.get(earlier) is some(:waiting(_, source)) and source == later)
}

// Each moved cell has the address of its copy, and each copy has the address that it came from.
spec fn links_agree<Item: Owned>(from: [Cell<Item>], origins: [Address]) -> Bool {
  every at: Address {
    if from.get(at) is some(:moved(new) | :moved_pair(new, _, _)) { origins.get(new) == at }
  }
    and every n, origin in origins {
      from.get(origin) is some(:moved(new) | :moved_pair(new, _, _)) and new == n
    }
}

// A cell of the new space whose addresses are still the old ones.
spec fn is_unscanned<Item: Owned>(
  before: Snapshot<Item>,
  cell: Cell<Item>,
  origin: Address,
) -> Bool {
  original = before.cells.get(origin) else return false
  is_direct(cell)
    and (identical(cell, original)
      or (cell is :failed(:depends_on_itself) and before.target(origin) is none))
}

// If this was a selection, it couldn't be performed.
spec fn is_not_ready<Item: Owned>(
  before: Snapshot<Item>,
  cell: Cell<Item>,
  origin: Address,
) -> Bool {
  if before.performs_selections
      and cell is :postponed(_)
      and before.cells.get(origin) is some(:postponed(:select(side, source))) {
    before.ready_half(side, source) is none
  }
}

spec fn Collection.is_extension_of(self, earlier: Collection<Item>) -> Bool {
  identical(@before, earlier.before)
    and @scanned == earlier.scanned
    and @functions == earlier.functions
    and earlier.origins.size <= @origins.size
    and every at, origin in earlier.origins { @origins[at] == origin }
}

// How many cells of the old space could still be copied.
spec fn uncopied<Item: Owned>(from: [Cell<Item>]) -> Int {
  from.count(cell => cell is not (:moved(_) | :moved_pair(_, _, _)))
}

// How many more times settle can mark a cell and follow it.
spec fn steps_left<Item: Owned>(cell: Cell<Item>) -> Int {
  match cell {
    :postponed(_) => 2
    :finished(_) | :waiting(_, _) => 1
    else => 0
  }
}

// Only finished placeholders and selections have changed, and no value or other work.
spec fn spares_values_and_other_work<Item: Owned>(
  before: [Cell<Item>],
  after: [Cell<Item>],
) -> Bool {
  after.size == before.size and every at, cell in before {
    cell is :finished(_) | :postponed(:select(_, _)) | :waiting(_, _) | :passing
      or identical(after[at], cell)
  }
}
