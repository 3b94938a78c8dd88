// Cheney's copying collector. It copies what the roots can reach into a new space, so its time
// depends on what's alive and not on the garbage, and it doesn't recurse.

import ./cells { Address, Cell, Work, allocate }

// One collection. The caller passes each of its roots to keep, and then calls finish.
pub type Collection<Item: Owned> { from: List<Cell<Item>>, to: List<Cell<Item>> }

pub data Collected<Item: Owned> { live: List<Cell<Item>>, spare: List<Cell<Item>> }

// The spare space is an empty one from the last collection, whose memory is used again.
pub fn Collection.new(
  take from: List<Cell<Item>>,
  take spare: List<Cell<Item>>,
) -> Collection<Item> {
  require spare.is_empty()

  Collection { from, to: spare }
}

// Copies a cell unless it has been copied already, and returns its new address.
pub fn Collection.keep(edit self, address: Address) -> Address {
  if @from[address] is :moved(new_address) { return new_address }
  allocate(edit @to, replace(edit @from[address], :moved(u32(@to.size))))
}

// Copies all that the kept cells can reach.
pub fn Collection.finish(take self) -> Collected<Item> {
  var collection = self, scanned = 0
  while scanned < collection.to.size {
    collection.keep_parts(scanned)
    scanned += 1
  }

  Collection { from, to } = take collection
  var spare = from
  spare.clear()
  Collected { live: to, spare }
}

// Keeps the cells that a copied cell refers to, and gives it their new addresses.
inline fn Collection.keep_parts(edit self, at: Int) {
  match @to[at] {
    :item(_) | :empty | :undefined | :failed(_) => {}
    :cons(head, tail) => @to[at] = :cons(@keep(head), @keep(tail))
    :pair(first, second) => @to[at] = :pair(@keep(first), @keep(second))
    :postponed(work) => @to[at] = :postponed(@keep_inputs(work))
    :running(work) => @to[at] = :running(@keep_inputs(work))
    :finished(result_at) => @to[at] = :finished(@keep(result_at))
    :moved(_) => panic("a mark was copied")
  }
}

inline fn Collection.keep_inputs(edit self, work: Work) -> Work {
  match work {
    :select(side, source) => :select(side, @keep(source))
  }
}
