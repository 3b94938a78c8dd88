// The terms in which following finished placeholders is proved to end, and to change no value.

part of meaning

// For each finished placeholder, how many others have been finished since.
pub spec data Ages { by_address: List<Int> = [] }

pub spec fn Ages.of(self, address: Int) -> Int { max(0, @by_address.get(address) else 0) }

pub spec fn Ages.after_finishing(self, placeholder: Address, cell_count: Int) -> Ages {
  Ages {
    by_address: range_list(0, cell_count)
      .map(at => if at == placeholder { 0 } else { @of(at) + 1 }),
  }
}

// A limit on how many finished placeholders lie ahead of an address.
pub spec fn Ages.steps_from<Item: Owned>(self, cells: [Cell<Item>], at: Address) -> Int {
  if cells.get(at) is some(:finished(_)) { @of(at) + 1 } else { 0 }
}

pub spec fn placeholders_of<Item: Owned>(cells: [Cell<Item>]) -> Snapshot<Item> {
  Snapshot { cells, performs_selections: false }
}

pub spec fn count_postponed<Item: Owned>(cells: [Cell<Item>]) -> Int {
  cells.count(cell => cell is :postponed(_))
}

// Where the chain of finished placeholders that starts at an address ends.
pub spec fn end_of<Item: Owned>(cells: [Cell<Item>], at: Address) -> Address? {
  placeholders_of(cells).target(at)
}

// All that has changed is that some finished placeholders point straight to their chain's end.
pub spec fn redirects_placeholders<Item: Owned>(before: [Cell<Item>], after: [Cell<Item>]) -> Bool {
  after.size == before.size and every at: Address {
    at >= before.size
      or identical(after[at], before[at])
      or (before[at] is :finished(_) and after[at] is :finished(end) and end_of(before, at) == end)
  }
}
