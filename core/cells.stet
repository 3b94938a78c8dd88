// What the heap is made of. Every cell is the same size, which is 16 bytes if the items are Ints.

// A cell's position in the heap. A collection changes it, so none is kept outside the heap's roots.
pub type Address = u32

// The half that a selection asks for. `halves` has its own cases, so that the account can name it.
pub type Side = first | second | first_of_halves | second_of_halves

pub inline fn Side.of(self, first: Address, second: Address) -> Address {
  if self is :first | :first_of_halves { first } else { second }
}

pub type Problem = depends_on_itself | not_defined | not_an_item | not_a_list | not_a_pair

pub Problem is Shown {
  fn text(self) -> Text {
    match self {
      :depends_on_itself => "a value is needed in order to compute itself"
      :not_defined => "a value was needed before it was defined"
      :not_an_item => "an item was needed, but the value is a list or a pair"
      :not_a_list => "a list was needed, but the value is an item or a pair"
      :not_a_pair => "a pair was needed, but the value is an item or a list"
    }
  }
}

// A computation that has been postponed, with its inputs.
pub type Work =
  | select(Side, Address)
  // A function, and an item.
  | iterate(Address, Address)
  | apply(Address, Address)
  // A function, and a list.
  | map(Address, Address)
  | filter(Address, Address)
  | span(Address, Address)
  | partition(Address, Address)
  // A count, and a list.
  | split_at(Address, Address)
  // Two lists.
  | append(Address, Address)
  | interleave(Address, Address)
  // The rest of a list, and the whole cycle. It's an append that the account can tell from others.
  | cycle(Address, Address)
  // A function that builds a value, and its argument. Once it has started, it has no inputs to
  // keep.
  | build(Address, Address)
  | building

pub type Cell<Item: Owned> =
  // A computed value. Its parts may still be postponed.
  | item(Item)
  | empty
  | cons(Address, Address)
  | pair(Address, Address)
  // One of the program's functions, by its position in a list that's kept beside the cells.
  | function(u32)
  // How many items a split_at has left, which is at least 1. One placeholder at a time owns it, and
  // counts it down. It isn't in the Work, since that would make every cell larger.
  | count(Size)
  // A placeholder, at each stage of its life. A finished one only points to its result.
  | undefined
  | postponed(Work)
  | running(Work)
  | finished(Address)
  | failed(Problem)
  // The collector's marks, which are only ever in the space that it's leaving.
  | moved(Address)
  // A pair's new address and its halves' old ones, for the selections that are reached later.
  | moved_pair(Address, Address, Address)
  // A selection whose source the collector is looking at, or has found isn't a computed pair.
  | waiting(Side, Address)
  // A placeholder whose result the collector is looking for, and one whose result it has found.
  | passing
  | bypassed(Address)

pub spec fn is_mark<Item: Owned>(cell: Cell<Item>) -> Bool {
  cell is :moved(_) | :moved_pair(_, _, _) | :waiting(_, _) | :passing | :bypassed(_)
}

// A cell that's neither a finished placeholder nor one of the collector's marks.
pub spec fn is_direct<Item: Owned>(cell: Cell<Item>) -> Bool {
  cell is not :finished(_) and not is_mark(cell)
}

// The cells that a cell refers to, in a heap that has just been collected.
pub inline fn parts_of<Item: Owned>(cell: Cell<Item>) -> (Address?, Address?) {
  match cell {
    :item(_) | :empty | :function(_) | :count(_) | :undefined | :failed(_) => (none, none)
    :cons(a, b) | :pair(a, b) => (a, b)
    :postponed(work) | :running(work) => inputs_of(work)
    :finished(_) | :moved(_) | :moved_pair(_, _, _) | :waiting(_, _) | :passing | :bypassed(_) =>
      panic("a collection leaves no such cell")
  }
}

inline fn inputs_of(work: Work) -> (Address?, Address?) {
  match work {
    :select(_, source) => (source, none)
    :iterate(a, b)
      | :apply(a, b)
      | :map(a, b)
      | :filter(a, b)
      | :span(a, b)
      | :partition(a, b)
      | :split_at(a, b)
      | :append(a, b)
      | :interleave(a, b)
      | :cycle(a, b)
      | :build(a, b) => (a, b)
    :building => (none, none)
  }
}

// Adds a cell at the end of a space.
pub inline fn allocate<Item: Owned>(
  edit cells: List<Cell<Item>>,
  take cell: Cell<Item>,
) -> Address {
  address = u32.of(cells.size) else panic("the heap has more than 2^32 cells")
  cells.push(cell)
  address
}
