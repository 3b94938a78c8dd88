// A garbage-collected heap for lazy lists and pairs. Its collector performs the selections whose
// pairs are ready, and skips finished placeholders, so an endless list doesn't keep its past alive.

pub module

part evaluate, lists, look, placeholders

import ./core/account { NamedHandle, account_of, count_alone, has_each_name_once }
import ./core/backlogs
import ./core/cells { Address, Cell, Side, Work, allocate, is_direct, is_mark }
import ./core/collector { Collection }
import ./core/meaning {
  Ages, Move, Snapshot, count_postponed, end_of, ends_are_ahead, functions_are_distinct,
  has_no_ready_selection, has_parent, keeps_values, one_step, placeholders_of,
  redirects_placeholders, same_items, same_ready_items, uses_all_functions,
}
import ./core/roots { Name, RootId, Roots }

pub type Problem = cells.Problem
pub type Account = account.Account
pub type AccountLine = account.AccountLine
pub type Backlog = backlogs.Backlog
pub type Holder = backlogs.Holder

// A handle to a value that may not have been computed yet. It keeps that value alive until it's
// given to a method that takes it, or released. Use it only with the heap that it came from.
pub unique type Lazy { root: RootId }

// The right to say what a declared value is.
pub unique type Definition { placeholder: Lazy } must finish

// When the heap collects by itself. `every(n)` collects whenever n more cells have been allocated,
// and `every(0)` at each step, which is slow but suits a test.
pub type Pace = automatic | every(Size) | manual

pub data Report {
  collections: Int = 0,
  // The cells that the last collection kept, and the most that any collection kept.
  live_cells: Int = 0,
  peak_live_cells: Int = 0,
  // The cells in the heap now, garbage included, and all that were ever allocated.
  used_cells: Int = 0,
  allocated_cells: Int = 0,
  // The postponed computations that have been finished, apart from selections.
  computations: Int = 0,
  // What collections have done in passing.
  selections_performed: Int = 0,
  placeholders_skipped: Int = 0,
  // The handles that haven't been given back. If this keeps growing, some are being dropped.
  handles: Int = 0,
  // The size of the table of handles. It can't shrink below the highest slot that's in use.
  handle_slots: Int = 0,
}

// The automatic pace allocates at least this many cells between collections. With Ints as items,
// both spaces then fit in a processor's second-level cache.
const min_allowance = 8192

// A function of the program's. It isn't kept in a cell, which would make every cell as large as the
// arguments that are stored with it.
type Function<Item: Owned + Copy> =
  | change(fn(Item) -> Item)
  | check(fn(Item) -> Bool)
  | build(fn(edit LazyHeap<Item>, take Lazy) -> Lazy fails Problem)
  | taken

pub unique type LazyHeap<Item: Owned + Copy> {
  cells: List<Cell<Item>>,
  spare: List<Cell<Item>>,
  functions: List<Function<Item>>,
  roots: Roots,
  // The running placeholders. Each is waiting for the next.
  stack: List<Address>,
  pace: Pace,
  performs_selections: Bool,
  // A collection is due once there are this many cells.
  limit: Int,
  // The most cells that have been in use, garbage included, since memory was last given back.
  high_water: Size,
  // Its counts of cells and handles are as of the last collection.
  totals: Report,
  // Only the proof that there is no loop of finished placeholders uses this.
  ages: ProofOnly<Ages> = proof_only(Ages {}),
}
  claim every cell in @cells { not is_mark(cell) }
  claim functions_are_distinct(@cells, @functions.size)
  // There's no loop of finished placeholders, since one only ever leads to a younger one.
  claim every at, cell in @cells {
    if cell is :finished(next) and @cells.get(next) is some(:finished(_)) {
      @ages.of(next) < @ages.of(at)
    }
  }

// Turn performs_selections off only to measure what it saves.
pub fn LazyHeap.new(pace: Pace = :automatic, performs_selections: Bool = true) -> LazyHeap<Item> {
  claim result.pace == pace and result.performs_selections == performs_selections

  limit = next_limit(pace, live_cells: 0, root_count: 0)
  LazyHeap {
    cells: [],
    spare: [],
    functions: [],
    roots: Roots.new(),
    stack: [],
    pace,
    performs_selections,
    limit,
    high_water: 0,
    totals: Report {},
  }
}

pub fn LazyHeap.item(edit self, take item: Item) -> Lazy {
  @hold(allocate(edit @cells, :item(item)))
}

pub fn LazyHeap.empty(edit self) -> Lazy { @hold(allocate(edit @cells, :empty)) }

// The list that starts with head, and goes on with the list tail.
pub fn LazyHeap.cons(edit self, take head: Lazy, take tail: Lazy) -> Lazy {
  @derive_from_two(head, tail, (a, b) => :cons(a, b))
}

pub fn LazyHeap.list(edit self, items: [Item]) -> Lazy {
  var rest = allocate(edit @cells, :empty)
  for item in reverse items {
    head = allocate(edit @cells, :item(item))
    rest = allocate(edit @cells, :cons(head, rest))
  }

  @hold(rest)
}

pub fn LazyHeap.pair(edit self, take first: Lazy, take second: Lazy) -> Lazy {
  @derive_from_two(first, second, (a, b) => :pair(a, b))
}

// Selects a pair's first half, without computing the pair. Once something else has computed it, the
// next collection performs the selection, and this stops keeping the other half alive.
pub fn LazyHeap.first(edit self, take pair: Lazy) -> Lazy { @select(:first, pair) }

pub fn LazyHeap.second(edit self, take pair: Lazy) -> Lazy { @select(:second, pair) }

// Selects both halves of a pair, without computing it.
pub fn LazyHeap.halves(edit self, take pair: Lazy) -> (Lazy, Lazy) {
  first = @select(:first_of_halves, @share(pair))
  (first, @select(:second_of_halves, pair))
}

inline fn LazyHeap.select(edit self, side: Side, take pair: Lazy) -> Lazy {
  @derive(pair, source => :postponed(:select(side, source)))
}

// Postpones a computation of your own, which is a named function. It's called at most once, when
// its value is needed, and if it fails then that's its value. It may use the heap freely, and any
// handles that it leaves are released when it ends, even one that it has put in an item. To give it
// two values, pass a pair.
pub fn LazyHeap.postpone(
  edit self,
  take argument: Lazy,
  take build: fn(edit LazyHeap<Item>, take Lazy) -> Lazy fails Problem,
) -> Lazy {
  function = @store(:build(build))
  @derive(argument, input => :postponed(:build(function, input)))
}

// Returns a value that will be defined later, so that its definition can refer to it.
pub fn LazyHeap.declare(edit self) -> (Lazy, Definition) {
  placeholder = @hold(allocate(edit @cells, :undefined))
  (@share(placeholder), Definition { placeholder })
}

pub fn LazyHeap.define(edit self, take definition: Definition, take value: Lazy) {
  Definition { placeholder } = take definition
  @point(@give_up(placeholder), @give_up(value))
}

// Returns a second handle to the same value, which is still only computed once.
pub fn LazyHeap.share(edit self, value: Lazy) -> Lazy {
  @named_after(value, @hold(@roots.get(value.root)))
}

pub fn LazyHeap.release(edit self, take value: Lazy) { _ = @give_up(value) }

// Gives a handle the name that the account lists it under. Empty text means no name. A handle
// that a call makes from others takes the name of the first of them that has one.
pub fn LazyHeap.set_name(edit self, value: Lazy, name: Str) {
  // Only the table of handles changes, and each handle still has the same value.
  claim identical(self, LazyHeap { ..old self, roots: @roots })
  claim every id: RootId { @roots.held(id) == (old self).roots.held(id) }
  claim every id: RootId {
    id == value.root or identical(@roots.name_of(id), (old self).roots.name_of(id))
  }

  @roots.set_name(value.root, if name.is_empty() { none } else { Frozen.of(Text(name)) })
}

// Computes a value that's an item, and returns it.
pub fn LazyHeap.get(edit self, value: Lazy) -> Item fails Problem {
  loop {
    at = @follow(@roots.get(value.root))
    if @cells[at] is :item(item) { return item }
    @compute(at, :not_an_item)
  }
}

// Computes a list's first item, moves the handle past it and returns it, or returns none at the
// list's end. If it fails, the handle stays where it was.
pub fn LazyHeap.next(edit self, edit list: Lazy) -> Item? fails Problem {
  loop {
    (head, tail) = try @open(list)
    at = @follow(head)
    if @cells[at] is :item(item) {
      @roots.set(list.root, tail)
      return item
    }

    @compute(at, :not_an_item)
  }
}

// Does the same for a list of lists or pairs. What it returns may not be computed yet.
pub fn LazyHeap.next_lazy(edit self, edit list: Lazy) -> Lazy? fails Problem {
  (head, tail) = try @open(list)
  @roots.set(list.root, tail)
  @named_after(list, @hold(head))
}

// Computes a list's first cell, and returns its head and tail, or none if the list is empty.
inline fn LazyHeap.open(edit self, list: Lazy) -> (Address, Address)? fails Problem {
  loop {
    at = @follow(@roots.get(list.root))
    match @cells[at] {
      :empty => return none
      :cons(head, tail) => return (head, tail)
      else => @compute(at, :not_a_list)
    }
  }
}

// Collects now, whatever the pace.
pub fn LazyHeap.collect(edit self) {
  claim terminates
  claim LazyHeap.step never called
  claim @totals.computations == old @totals.computations
  claim @pace == old @pace and @performs_selections == old @performs_selections
  claim any move: Move<Item> { @is_copy_of(old self, move) }

  // No playlist loses, gains or reorders an item that's ready to be played.
  claim every id: RootId {
    every count: Size {
      identical(@ready_items(id, count), (old self).ready_items(id, count))
    }
  }

  claim every cell in @cells { cell is not :finished(_) }
  claim if @performs_selections { has_no_ready_selection(@cells) }

  // Every cell and function that's kept can be reached, and the report counts just those cells.
  claim every at in 0..@cells.size {
    has_parent(@cells, at) or any root in @roots.addresses + @stack { root == at }
  }

  claim uses_all_functions(@cells, @functions.size)
  claim @totals.live_cells == @cells.size
  claim @totals.peak_live_cells == max(old @totals.peak_live_cells, @cells.size)
  claim @totals.collections == old @totals.collections + 1

  @totals = @report()
  @high_water = max(@high_water, @cells.size)
  var collection = Collection.new(@cells.take(), @spare.take(), @performs_selections)
  @roots.relocate(addresses => collection.keep_all(edit addresses))
  collection.keep_all(edit @stack)
  collected = collection.finish()
  spec witness = collected.move
  @cells = take collected.live
  @spare = take collected.spare
  @functions = take_each(edit @functions, collected.functions)

  @totals.collections += 1
  @totals.selections_performed += collected.selections_performed
  @totals.placeholders_skipped += collected.placeholders_skipped
  @totals.live_cells = @cells.size
  @totals.peak_live_cells = max(@totals.peak_live_cells, @cells.size)
  @limit = next_limit(@pace, @cells.size, @roots.count())
  if @high_water > 4 * @room_needed() { @give_back_memory() }
  @roots.give_back_memory()
  prove @is_copy_of(old self, witness)
  prove every id: RootId {
    every count: Size {
      identical(@ready_items(id, count), (old self).ready_items(id, count))
    }
  } by {
    if @roots.held(id) is some(new) and (old self).roots.held(id) is some(earlier) {
      same_items(witness, @snapshot(), new, earlier, count)
    }
  }
}

spec fn LazyHeap.snapshot(self) -> Snapshot<Item> {
  Snapshot { cells: @cells, performs_selections: @performs_selections }
}

spec fn LazyHeap.ready_items(self, id: RootId, count: Int) -> [Item] {
  list = @roots.held(id) else return []
  @snapshot().ready_items(list, count)
}

// Every handle, every piece of running work and every cell means what it did, and has the same
// functions.
spec fn LazyHeap.is_copy_of(self, before: LazyHeap<Item>, move: Move<Item>) -> Bool {
  identical(move.before, before.snapshot())
    and move.gives(@cells)
    and move.gives_roots(@stack, before.stack)
    and every id: RootId {
      match before.roots.held(id) {
        some(earlier) => @roots.held(id) is some(new) and move.stands_for(new, earlier)
        none => @roots.held(id) is none
      }
    }
    and every new, earlier in move.functions {
      new < @functions.size
        and earlier < before.functions.size
        and identical(@functions[new], before.functions[earlier])
    }
}

// Moves the functions at these positions into a new list.
fn take_each<Item: Owned + Copy>(
  edit functions: [Function<Item>],
  indexes: [u32],
) -> List<Function<Item>> {
  proved require every j in 0..indexes.size {
    every i in 0..j { indexes[i] != indexes[j] }
  }

  claim result.size == indexes.size
  claim every n, index in indexes {
    index < functions.size and identical(result[n], (old functions)[index])
  }

  var taken = List<Function<Item>>()
  for done, index in indexes {
    invariant every n in done..indexes.size {
      if indexes[n] < functions.size {
        identical(functions[indexes[n]], (old functions)[indexes[n]])
      }
    }

    taken.push(replace(edit functions[index], :taken))
  }

  taken
}

// How many cells are likely to be in use by the next collection.
fn LazyHeap.room_needed(self) -> Int {
  least = @cells.size + min_allowance
  if @pace is :manual { least } else { max(least, @limit) }
}

// Otherwise both spaces would stay as large as they've ever been.
fn LazyHeap.give_back_memory(edit self) {
  @cells.shrink_to_fit()
  @spare.shrink_to_fit()
  @stack.shrink_to_fit()
  @high_water = @cells.size
}

pub fn LazyHeap.report(self) -> Report {
  claim result.live_cells == @totals.live_cells
    and result.peak_live_cells == @totals.peak_live_cells
  claim result.used_cells == @cells.size and result.handles == @roots.addresses.size

  Report {
    ..@totals,
    used_cells: @cells.size,
    allocated_cells: @totals.allocated_cells + @cells.size - @totals.live_cells,
    handles: @roots.count(),
    handle_slots: @roots.slot_count(),
  }
}

// Collects, and then says which handles keep the live cells alive.
pub fn LazyHeap.account(edit self) -> Account {
  // All that it does to the heap is one collection.
  claim LazyHeap.step never called
  claim @totals.computations == old @totals.computations
  claim @totals.collections == old @totals.collections + 1
  claim any move: Move<Item> { @is_copy_of(old self, move) }
  claim every id: RootId {
    every count: Size {
      identical(@ready_items(id, count), (old self).ready_items(id, count))
    }
  }

  claim result.lines.sum(line => line.cells_alone) + result.shared_cells == @totals.live_cells
  claim has_each_name_once(result.lines, @named_handles())
  claim every line in result.lines {
    line.cells_alone == count_alone(@cells, @named_handles(), line.name, @cells.size)
  }

  @collect()
  account_of(@cells, @named_handles())
}

fn LazyHeap.named_handles(self) -> List<NamedHandle> {
  claim result.size == @roots.addresses.size
  claim every position, handle in result {
    handle.address == @roots.addresses[position] and handle.name == @roots.name_at(position)
  }

  List.filled_by(@roots.count(), position => {
    NamedHandle { address: @roots.addresses[position], name: @roots.name_at(position) }
  })
}

// The automatic pace allows twice as much allocation as the last collection had work, so collecting
// costs a constant for each cell that's allocated, however large the heap gets. README.md's limit
// on the played tracks that can wait follows from this.
fn next_limit(pace: Pace, live_cells: Size, root_count: Size) -> Int {
  match pace {
    :automatic => live_cells + max(min_allowance, 2 * (live_cells + root_count))
    :every(allowance) => live_cells + allowance
    :manual => Int.max_value()
  }
}

// Makes a value from another handle, which it uses up, and passes that one's name on. Every
// operation takes its inputs this way, and only has to say which cell holds their addresses. This
// may collect once that cell is made.
inline fn LazyHeap.derive(edit self, take input: Lazy, cell_of: fn(Address) -> Cell<Item>) -> Lazy {
  proved require every at: Address { may_be_derived(cell_of(at)) }

  // Giving up a handle forgets its name, so the name is read first.
  name = @roots.name_of(input.root)
  cell = cell_of(@give_up(input))
  @with_name(@hold(allocate(edit @cells, cell)), name)
}

// Does the same for two inputs, and passes on the name of the first that has one.
inline fn LazyHeap.derive_from_two(
  edit self,
  take one: Lazy,
  take other: Lazy,
  cell_of: fn(Address, Address) -> Cell<Item>,
) -> Lazy {
  proved require every a: Address {
    every b: Address { may_be_derived(cell_of(a, b)) }
  }

  name = @roots.name_of(one.root) else @roots.name_of(other.root)
  cell = cell_of(@give_up(one), @give_up(other))
  @with_name(@hold(allocate(edit @cells, cell)), name)
}

// Only `point` may make a finished placeholder, and only `store` a function's cell.
spec fn may_be_derived<Item: Owned>(cell: Cell<Item>) -> Bool {
  is_direct(cell) and cell is not :function(_)
}

// Passes a name on from a handle that isn't being used up.
inline fn LazyHeap.named_after(edit self, source: Lazy, take value: Lazy) -> Lazy {
  @with_name(value, @roots.name_of(source.root))
}

// The handle has no name yet, so a program that names nothing can skip the table of names.
inline fn LazyHeap.with_name(edit self, take value: Lazy, take name: Name?) -> Lazy {
  if name is not none { @roots.set_name(value.root, name) }
  value
}

// Returns a new handle, which has no name. This may collect, so any address that the caller has is
// stale afterward.
fn LazyHeap.hold(edit self, address: Address) -> Lazy {
  root = @roots.add(address)
  if @cells.size >= @limit { @collect() }
  Lazy { root }
}

// The address is only good until the next collection.
fn LazyHeap.give_up(edit self, take value: Lazy) -> Address { @roots.remove(value.root) }
