// Why a heap has the same items ready after a collection has moved it.

part of meaning

// The new heap of a collection, which has nothing left to skip or to perform.
pub spec fn is_collected<Item: Owned>(move: Move<Item>, after: Snapshot<Item>) -> Bool {
  move.gives(after.cells) and if after.performs_selections { has_no_ready_selection(after.cells) }
}

proof fn is_own_target<Item: Owned>(
  move: Move<Item>,
  after: Snapshot<Item>,
  at: Address,
  depth: Int,
) {
  require is_collected(move, after)
  claim after.target_within(at, depth) is none or after.target_within(at, depth) == at
  decreases max(depth, 0)

  if depth > 0 and after.cells.get(at) is some(:postponed(:select(_, source))) {
    is_own_target(move, after, source, depth - 1)
  }
}

// An address comes to an item or a list's cell just if the one that it stands for did.
proof fn same_kind<Item: Owned>(
  move: Move<Item>,
  after: Snapshot<Item>,
  new: Address,
  earlier: Address,
) {
  require is_collected(move, after), move.stands_for(new, earlier)
  claim if after.cell_for(new) is some(:item(_) | :cons(_, _))
      or move.before.cell_for(earlier) is some(:item(_) | :cons(_, _)) {
    after.target(new) == new and move.before.target(earlier) == move.origins[new]
  }

  is_own_target(move, after, new, after.cells.size + 1)
}

pub proof fn same_items<Item: Owned>(
  move: Move<Item>,
  after: Snapshot<Item>,
  new: Address,
  earlier: Address,
  count: Int,
) {
  require is_collected(move, after), move.stands_for(new, earlier)
  claim identical(after.ready_items(new, count), move.before.ready_items(earlier, count))
  decreases max(count, 0)

  if count > 0
      and after.cell_for(new) is some(:cons(head, tail))
      and move.before.cell_for(earlier) is some(:cons(old_head, old_tail)) {
    same_kind(move, after, head, old_head)
    same_items(move, after, tail, old_tail, count - 1)
  }
}
