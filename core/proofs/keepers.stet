// Why the search for keepers ends with the right ones.

part of keepers

spec fn covers_holds(keepers: [Keeper], holds: [Hold]) -> Bool {
  every hold in holds {
    hold.address < keepers.size and covers(keepers[hold.address], :only(hold.line))
  }
}

// A cell's keeper has been passed on to the cells that it refers to.
spec fn is_passed_on<Item: Owned>(cells: [Cell<Item>], keepers: [Keeper], parent: Int) -> Bool {
  every child, keeper in keepers {
    if refers_to(cells[parent], child) { covers(keeper, keepers[parent]) }
  }
}

// How many more times a cell's keeper can change.
spec fn changes_left(keeper: Keeper) -> Int {
  match keeper {
    :nobody => 2
    :only(_) => 1
    :several => 0
  }
}

proof fn justifies_child<Item: Owned>(
  cells: [Cell<Item>],
  holds: [Hold],
  parent: Int,
  child: Int,
  keeper: Keeper,
) {
  require 0 <= parent < cells.size and refers_to(cells[parent], child)
  require is_justified(cells, holds, parent, keeper)
  claim is_justified(cells, holds, child, keeper)

  // A second line's handles reach it, if it already had another keeper.
  claim every other: Keeper {
    if is_justified(cells, holds, child, other)
        and other != keeper
        and other is not :nobody
        and keeper is not :nobody {
      is_justified(cells, holds, child, :several)
    }
  }

  prove every hold in holds {
    if reaches(cells, hold.address, parent) { reaches(cells, hold.address, child) }
  } by {
    reaches_child(cells, hold.address, parent, child)
  }
}

// Once every keeper has been passed on, it has been passed along every path.
proof fn covers_paths<Item: Owned>(cells: [Cell<Item>], keepers: [Keeper], start: Int, steps: Int) {
  require keepers.size == cells.size and 0 <= start < cells.size
  require every parent in 0..cells.size { is_passed_on(cells, keepers, parent) }
  claim every at, keeper in keepers {
    if reaches_in(cells, start, at, steps) { covers(keeper, keepers[start]) }
  }

  decreases max(steps, 0)

  if steps > 0 { covers_paths(cells, keepers, start, steps - 1) }
}
