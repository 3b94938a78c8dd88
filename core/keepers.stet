// Finds out whose handles keep each cell alive.

import ./cells { Address, Cell, parts_of }

// A handle's address, and the number of the account's line that it belongs to.
pub data Hold { address: Address, line: u32 }

// Whose handles reach a cell: nobody's, one line's, or those of two or more lines.
pub type Keeper = nobody | only(u32) | several

// Returns each cell's keeper. All the lines are traced together, and a cell is only visited when
// its keeper changes. That happens at most twice, however many lines there are.
pub fn find_keepers<Item: Owned>(cells: [Cell<Item>], holds: [Hold]) -> List<Keeper> {
  claim result.size == cells.size

  var keepers = List.filled(cells.size, Keeper.nobody), pending = List<Address>()
  for hold in holds {
    add_keeper(edit keepers, edit pending, hold.address, :only(hold.line))
  }

  while pending.pop() is some(at) {
    (first, second) = parts_of(cells[at])
    keeper = keepers[at]
    if first is some(child) { add_keeper(edit keepers, edit pending, child, keeper) }
    if second is some(child) { add_keeper(edit keepers, edit pending, child, keeper) }
  }

  keepers
}

inline fn add_keeper(
  edit keepers: [Keeper],
  edit pending: List<Address>,
  at: Address,
  new: Keeper,
) {
  if keepers[at] == new or keepers[at] is :several { return }
  keepers[at] = if keepers[at] is :nobody { new } else { :several }
  pending.push(at)
}
