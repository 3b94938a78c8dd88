// Checks an account against the report, and against what releasing its lines frees.

import lazyheap { Account, Lazy, LazyHeap }

pub fn checked_account<Item: Owned + Copy>(edit heap: LazyHeap<Item>) -> Account {
  before = heap.report()
  account = heap.account()
  after = heap.report()
  expect after.collections == before.collections + 1 and after.computations == before.computations
  expect account.lines.sum(line => line.cells_alone) + account.shared_cells == after.live_cells
  expect account.lines.sum(line => line.handles) == after.handles
  account
}

// Gives each run of five values a name, and checks what releasing each of those lines frees.
pub fn release_line_by_line<Item: Owned + Copy>(
  edit heap: LazyHeap<Item>,
  edit values: List<Lazy>,
) {
  for n, value in values { heap.set_name(value, "{n / 5}") }
  while not values.is_empty() {
    last = (values.size - 1) / 5
    account = checked_account(edit heap)
    line = account.lines.first_where(line => line.name == "{last}") else panic("it has a line")
    live_cells = heap.report().live_cells
    for value in take values.split_off(5 * last) { heap.release(value) }
    heap.collect()
    expect heap.report().live_cells == live_cells - line.cells_alone
  }
}
