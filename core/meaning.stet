// What a heap's cells mean, for the collector's claims. None of this runs.

import ./cells { Address, Cell, Side }

part proofs/meaning

// A heap as it is between collections.
pub spec data Snapshot<Item: Owned> { cells: List<Cell<Item>>, performs_selections: Bool }

// The cell that an address comes to once finished placeholders are skipped, and the selections
// whose pairs are computed are performed. It's none for a loop, which never comes to one.
pub spec fn Snapshot.target(self, at: Address) -> Address? {
  opaque

  // No greater depth gives another answer, as `depth_is_enough` proves.
  @target_within(at, @cells.size + 1)
}

spec fn Snapshot.target_within(self, at: Address, depth: Int) -> Address? {
  if depth <= 0 { return none }
  match @cells.get(at) {
    some(:finished(next)) => @target_within(next, depth - 1)
    some(:postponed(:select(side, source))) if @performs_selections => {
      match @cells.get(try @target_within(source, depth - 1)) {
        some(:pair(first, _)) if side is :first => @target_within(first, depth - 1)
        some(:pair(_, second)) => @target_within(second, depth - 1)
        else => at
      }
    }
    else => at
  }
}
