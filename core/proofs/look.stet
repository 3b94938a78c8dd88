// What's true of a heap while a look performs its selections, and why its values stay the same.

part of meaning

// One address is on the way to another's target.
pub spec fn Snapshot.leads_to(self, one: Address, other: Address) -> Bool {
  @target(one) == @target(other) and (one == other or @needs(one, other))
}

// A cell is as it was, or else it points further along the way to its target, or it's a loop that
// has become a failure.
spec fn Snapshot.is_shortcut(self, at: Address, cell: Cell<Item>) -> Bool {
  original = @cells.get(at) else return false
  if identical(cell, original) { return true }
  original is :finished(_) | :postponed(:select(_, _)) and match cell {
    :finished(next) => @target(at) == @target(next) and @needs(at, next)
    :failed(:depends_on_itself) => @target(at) is none
    else => false
  }
}

spec fn Snapshot.is_started(self, at: Address, cells: [Cell<Item>]) -> Bool {
  @cells.get(at) is some(:postponed(:select(side, source)))
    and cells.get(at) is some(:running(:select(same_side, same_source)))
    and same_side == side
    and same_source == source
}

// What a heap may be partway through a look. The selections on the trail are running, and every
// other cell is a shortcut.
pub spec fn Snapshot.may_become_in_look(self, cells: [Cell<Item>], trail: [Address]) -> Bool {
  @performs_selections
    and cells.size == @cells.size
    and every selection in trail { @is_started(selection, cells) }
    and every at: Address {
      at >= cells.size or @is_shortcut(at, cells[at]) or trail.has(at)
    }
}

spec fn Snapshot.source_of(self, at: Address) -> Address {
  if @cells.get(at) is some(:postponed(:select(_, source))) { source } else { at }
}

// The start leads to the first selection on the trail, each one's source leads to the one after it,
// and the last one's leads to next. So to meet one again is to find a loop.
pub spec fn Snapshot.is_trail(self, start: Address, trail: [Address], next: Address) -> Bool {
  every i in 0..trail.size {
    @target(trail[i]) == @target(if i == 0 { start } else { @source_of(trail[i - 1]) })
  }
    and @target(next)
      == @target(if trail.size == 0 { start } else { @source_of(trail[trail.size - 1]) })
    and every j in 0..trail.size {
      every i in 0..j { trail[i] != trail[j] and @needs(trail[i], trail[j]) }
    }
    and every selection in trail { @needs(selection, next) }
    and every selection in trail { @value_at(start) is none or @value_at(selection) is not none }
}

proof fn end_is_ahead<Item: Owned>(
  before: Snapshot<Item>,
  now: Snapshot<Item>,
  trail: [Address],
  at: Address,
  depth: Int,
) {
  require before.may_become_in_look(now.cells, trail), not now.performs_selections
  claim if now.target_within(at, depth) is some(end) { before.leads_to(at, end) }
  decreases max(depth, 0)

  if depth > 0 and now.cells.get(at) is some(:finished(next)) {
    one_step(before, at)
    end_is_ahead(before, now, trail, next, depth - 1)
  }
}

// Each chain of finished placeholders ends on the way to the target that it had.
pub proof fn ends_are_ahead<Item: Owned>(
  before: Snapshot<Item>,
  cells: [Cell<Item>],
  trail: [Address],
) {
  require before.may_become_in_look(cells, trail)

  spec now = Snapshot { cells, performs_selections: false }
  claim every at: Address {
    if now.target(at) is some(end) { before.leads_to(at, end) }
  } by {
    end_is_ahead(before, now, trail, at, cells.size + 1)
  }
}

// An address that had a target still has that one.
proof fn keeps_target<Item: Owned>(
  before: Snapshot<Item>,
  after: Snapshot<Item>,
  at: Address,
  depth: Int,
) {
  require before.may_become_in_look(after.cells, []), after.performs_selections
  require before.target(at) is not none, before.height(at) <= depth
  claim after.target(at) == before.target(at)
  claim before.target(at) is some(end) and identical(after.cells.get(end), before.cells.get(end))
  decreases max(depth, 0)

  one_step(before, at)
  one_step(after, at)
  if after.cells.get(at) is some(:finished(next)) { keeps_target(before, after, next, depth - 1) }
  if after.cells.get(at) is some(:postponed(:select(side, source))) {
    keeps_target(before, after, source, depth - 1)
    if before.ready_half(side, source) is some(half) {
      keeps_target(before, after, half, depth - 1)
    }
  }
}

// An address that has a value now wasn't a loop before.
proof fn gains_no_value<Item: Owned>(
  before: Snapshot<Item>,
  after: Snapshot<Item>,
  at: Address,
  depth: Int,
) {
  require before.may_become_in_look(after.cells, []), after.performs_selections
  require after.value_at(at) is not none, after.height(at) <= depth
  claim before.value_at(at) == after.value_at(at)
  decreases max(depth, 0)

  one_step(before, at)
  one_step(after, at)
  if after.cells.get(at) is some(:finished(next)) { gains_no_value(before, after, next, depth - 1) }
  if after.cells.get(at) is some(:postponed(:select(side, source)))
      and after.ready_half(side, source) is some(half) {
    gains_no_value(before, after, source, depth - 1)
    gains_no_value(before, after, half, depth - 1)
  }
}

pub proof fn keeps_values<Item: Owned>(before: Snapshot<Item>, after: Snapshot<Item>) {
  require before.may_become_in_look(after.cells, []), after.performs_selections
  claim after.has_same_values(before)

  prove every at: Address { after.value_at(at) == before.value_at(at) } by {
    if before.target(at) is not none { keeps_target(before, after, at, before.height(at)) }
    if after.value_at(at) is not none { gains_no_value(before, after, at, after.height(at)) }
  }
}

pub proof fn same_ready_items<Item: Owned>(
  before: Snapshot<Item>,
  after: Snapshot<Item>,
  list: Address,
  count: Int,
) {
  require after.has_same_values(before)
  claim identical(after.ready_items(list, count), before.ready_items(list, count))
  decreases max(count, 0)

  if count > 0 and before.cell_for(list) is some(:cons(head, tail)) {
    same_ready_items(before, after, tail, count - 1)
  }
}
