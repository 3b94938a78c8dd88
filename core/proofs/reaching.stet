// Lemmas about the cells that a cell reaches, for the account.

part of meaning

proof fn reaches_by<Item: Owned>(cells: [Cell<Item>], start: Int, end: Int, steps: Steps) {
  require reaches_in(cells, start, end, steps.count)
  claim reaches(cells, start, end)
}

pub proof fn reaches_child<Item: Owned>(cells: [Cell<Item>], start: Int, parent: Int, child: Int) {
  require 0 <= parent < cells.size and refers_to(cells[parent], child)
  claim if reaches(cells, start, parent) { reaches(cells, start, child) }

  prove every steps: Steps {
    if reaches_in(cells, start, parent, steps.count) { reaches(cells, start, child) }
  } by {
    prove reaches_in(cells, start, parent, max(steps.count, 0))
    reaches_by(cells, start, child, Steps { count: max(steps.count, 0) + 1 })
  }
}
