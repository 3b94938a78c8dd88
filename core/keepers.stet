// Finds out whose handles keep each cell alive.

import ./cells { Address, Cell, parts_of }
import ./meaning { Steps, reaches, reaches_child, reaches_in, refers_to }

part proofs/keepers

// A handle's address, and the number of the account's line that it belongs to.
pub data Hold { address: Address, line: u32 }

// Whose handles reach a cell: nobody's, one line's, or those of two or more lines.
pub type Keeper = nobody | only(u32) | several

// Each cell's keeper has no line that doesn't reach the cell, and every line that does.
spec fn are_keepers<Item: Owned>(cells: [Cell<Item>], holds: [Hold], keepers: [Keeper]) -> Bool {
  keepers.size == cells.size and every at, keeper in keepers {
    is_justified(cells, holds, at, keeper) and every hold in holds {
      if reaches(cells, hold.address, at) { covers(keeper, :only(hold.line)) }
    }
  }
}

// The lines that a keeper stands for do reach the cell, though others may too.
spec fn is_justified<Item: Owned>(
  cells: [Cell<Item>],
  holds: [Hold],
  at: Int,
  keeper: Keeper,
) -> Bool {
  match keeper {
    :nobody => true
    :only(line) => any hold in holds { hold.line == line and reaches(cells, hold.address, at) }
    :several => any one in holds {
      any other in holds {
        one.line != other.line
          and reaches(cells, one.address, at)
          and reaches(cells, other.address, at)
      }
    }
  }
}

// One keeper allows for all the lines that another does.
spec fn covers(keeper: Keeper, other: Keeper) -> Bool {
  keeper == other or keeper is :several or other is :nobody
}

// Returns each cell's keeper. All the lines are traced together, and a cell is only visited when
// its keeper changes. That happens at most twice, however many lines there are.
pub fn find_keepers<Item: Owned>(cells: [Cell<Item>], holds: [Hold]) -> List<Keeper> {
  claim terminates
  claim are_keepers(cells, holds, result)

  var keepers = List.filled(cells.size, Keeper.nobody), pending = List<Address>()
  for hold in holds {
    add_keeper(edit keepers, edit pending, hold.address, :only(hold.line))
  }

  while pending.pop() is some(at) {
    // No keeper says too much, and only the pending cells have yet to pass theirs on.
    invariant every other, keeper in keepers { is_justified(cells, holds, other, keeper) }
    invariant every parent in 0..cells.size {
      is_passed_on(cells, keepers, parent) or any p in pending { p == parent }
    }

    invariant covers_holds(keepers, holds)
    invariant every p in pending { p < keepers.size and keepers[p] is not :nobody }
    decreases pending.size + 2 * keepers.sum(keeper => changes_left(keeper))

    (first, second) = parts_of(cells[at])
    prove every child: Int {
      refers_to(cells[at], child)
        == ((first is some(a) and a == child) or (second is some(b) and b == child))
    }

    keeper = keepers[at]
    prove keeper is not :nobody
    proof if first is some(child) { justifies_child(cells, holds, at, child, keeper) }
    proof if second is some(child) { justifies_child(cells, holds, at, child, keeper) }
    if first is some(child) { add_keeper(edit keepers, edit pending, child, keeper) }
    if second is some(child) { add_keeper(edit keepers, edit pending, child, keeper) }
  }

  prove every hold in holds {
    every at, keeper in keepers {
      every steps: Steps {
        if reaches_in(cells, hold.address, at, steps.count) { covers(keeper, :only(hold.line)) }
      }
    }
  } by {
    covers_paths(cells, keepers, hold.address, steps.count)
  }

  keepers
}

inline fn add_keeper(
  edit keepers: [Keeper],
  edit pending: List<Address>,
  at: Address,
  new: Keeper,
) {
  if keepers[at] == new or keepers[at] is :several { return }
  keepers[at] = if keepers[at] is :nobody { new } else { :several }
  pending.push(at)
}
