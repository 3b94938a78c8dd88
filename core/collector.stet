// Cheney's copying collector. It copies what the roots can reach into a new space, so its time
// depends on what's alive and not on the garbage, and it doesn't recurse.
//
// Before it copies a cell, it looks past finished placeholders and performs the selections whose
// pairs are computed, as in Wadler's "Fixing some space leaks with a garbage collector". It knows
// nothing of the evaluator or of the program's functions, so it has no way to run other work.

import ./cells { Address, Cell, Side, Work, is_direct, is_mark }
import ./meaning {
  Move, Snapshot, functions_are_distinct, has_input, has_no_ready_selection, has_parent, one_step,
  refers_to, uses_all_functions,
}

part proofs/collector

// One collection. The caller passes each of its roots to keep or keep_all, and then calls finish.
pub type Collection<Item: Owned> {
  from: List<Cell<Item>>,
  to: List<Cell<Item>>,
  performs_selections: Bool,
  // How many cells of the new space have been given their parts' new addresses.
  scanned: Size = 0,
  // The cells that settle has marked and has yet to come back to.
  trail: List<Address> = [],
  functions: List<u32> = [],
  placeholders_skipped: Int = 0,
  selections_performed: Int = 0,
  // The old space as it was at first, and the old address of each cell in the new one.
  before: ProofOnly<Snapshot<Item>>,
  origins: ProofOnly<List<Address>> = proof_only([]),
}
  claim @before.performs_selections == @performs_selections and @trail.is_empty()
  claim marks_are_true(@before, @from)
  claim every at: Address { not is_open(@before, @from, at) }
  claim @scanned <= @to.size and @to.size == @origins.size and links_agree(@from, @origins)
  claim every at in 0..@scanned { @move().is_copy(@to[at], @origins[at]) }
  claim every at in @scanned..@to.size { is_unscanned(@before, @to[at], @origins[at]) }
  claim every at, cell in @to { is_not_ready(@before, cell, @origins[at]) }
  claim functions_are_distinct(@to[..@scanned], @functions.size)
  claim uses_all_functions(@to[..@scanned], @functions.size)

pub spec fn Collection.move(self) -> Move<Item> {
  Move { before: @before, origins: @origins, functions: @functions }
}

pub data Collected<Item: Owned> {
  live: List<Cell<Item>>,
  spare: List<Cell<Item>>,
  // The old positions of the functions that are still in use, in their new order.
  functions: List<u32>,
  placeholders_skipped: Int,
  selections_performed: Int,
  move: ProofOnly<Move<Item>>,
}

// The spare space is an empty one from the last collection, whose memory is used again.
pub fn Collection.new(
  take from: List<Cell<Item>>,
  take spare: List<Cell<Item>>,
  performs_selections: Bool,
) -> Collection<Item> {
  require spare.is_empty()
  proved require every cell in from { not is_mark(cell) }

  before: ProofOnly<Snapshot<Item>> = proof_only(Snapshot { cells: from, performs_selections })
  Collection { from, to: spare, performs_selections, before }
}

// Copies the value at an address unless it has been copied already, and returns its new address.
pub fn Collection.keep(edit self, address: Address) -> Address {
  claim terminates
  claim @to.size >= old @to.size
  claim every at, cell in old @to { identical(@to[at], cell) }
  claim @is_extension_of(old self) and @move().stands_for(result, address)
  claim @to.size == old @to.size or (@to.size == old @to.size + 1 and result == old @to.size)
  claim @to.size + uncopied(@from) == old @to.size + uncopied(old @from)

  at = match @from[address] {
    :finished(_) | :bypassed(_) | :postponed(:select(_, _)) => @settle(address)
    else => address
  }

  proof one_step(@before, at)
  new_address = u32(@to.size)
  match @from[at] {
    :moved(earlier) | :moved_pair(earlier, _, _) => return earlier
    :pair(first, second) => {
      @to.push(:pair(first, second))
      @from[at] = :moved_pair(new_address, first, second)
    }
    :waiting(side, source) => {
      @to.push(:postponed(:select(side, source)))
      @from[at] = :moved(new_address)
    }
    else => @to.push(replace(edit @from[at], :moved(new_address)))
  }

  @origins = proof_only(@origins + [at])
  new_address
}

// Keeps the value at each address, and changes the address to its new one.
pub fn Collection.keep_all(edit self, edit addresses: [Address]) {
  claim @is_extension_of(old self) and @move().gives_roots(addresses, old addresses)
  claim every at in old @to.size..@to.size {
    any address in addresses { address == at }
  }

  for n in 0..addresses.size {
    // An address that's done stays right, since later calls only add cells.
    invariant every done in 0..n { @move().stands_for(addresses[done], (old addresses)[done]) }
    invariant every at in old @to.size..@to.size {
      any done in 0..n { addresses[done] == at }
    }

    addresses[n] = @keep(addresses[n])
  }
}

// Returns the cell of the old space that stands for the value at an address. Each cell on the way
// is marked before it's followed, and is never followed again, so a loop can't hang this, and all
// of a collection's calls together take linear time.
fn Collection.settle(edit self, start: Address) -> Address {
  claim terminates
  claim uncopied(@from) == uncopied(old @from) and @to.size == old @to.size
  claim spares_values_and_other_work(old @from, @from)

  // It performs a selection just when the pair is computed, and gives the right half.
  claim @before.target(result) == @before.target(start) and is_settled(@before, @from, result)

  var at = start
  loop {
    invariant marks_are_true(@before, @from) and links_agree(@from, @origins)

    // The trail has the cells that are marked and not yet settled, and any that closed a loop.
    invariant every other: Address {
      if is_open(@before, @from, other) { @trail.has(other) }
    }

    invariant every marked in @trail {
      @from.get(marked) is some(:passing | :waiting(_, _))
        or (@from.get(marked) is some(:failed(_)) and @before.target(marked) is none)
    }

    // Each waits for all that come after it, so to meet one again is to find a loop.
    invariant every j in 0..@trail.size {
      every i in 0..j {
        @trail[i] != @trail[j] and waits_for(@before, @from, @trail[i], @trail[j])
      }
    }

    invariant is_settled(@before, @from, at)
      or every marked in @trail { waits_for(@before, @from, marked, at) }

    // Each has the target that the one before it wants, and `at` has the one that the last wants.
    invariant every i in 0..@trail.size {
      @before.target(@trail[i])
        == @before.target(if i == 0 { start } else { wanted(@from, @trail[i - 1]) })
    }

    invariant @before.target(at) == @before.target(
      if @trail.is_empty() { start } else { wanted(@from, @trail[@trail.size - 1]) }
    )
    decreases (@from.sum(cell => steps_left(cell)), @trail.size)

    proof one_step(@before, at)
    match @from[at] {
      :finished(target) => {
        @placeholders_skipped += 1
        @from[at] = :passing
        @trail.push(at)
        at = target
        continue
      }
      :postponed(:select(side, source)) if @performs_selections => {
        @from[at] = :waiting(side, source)
        @trail.push(at)
        at = source
        continue
      }
      :bypassed(end) => at = end
      // The way to this cell's result has led back to it.
      :passing => @from[at] = :failed(:depends_on_itself)
      else => {}
    }

    // Nothing more can be done for the cell at `at`, so it's what the last one on the trail needed.
    last = @trail.pop() else return at
    proof one_step(@before, last)
    match @from[last] {
      :passing => @from[last] = :bypassed(at)
      :waiting(side, _) if half_of(@from[at], side) is some(half) => {
        @selections_performed += 1
        @from[last] = :passing
        @trail.push(last)
        at = half
      }
      else => at = last
    }
  }
}

inline fn half_of<Item: Owned>(cell: Cell<Item>, side: Side) -> Address? {
  match cell {
    :pair(first, second) | :moved_pair(_, first, second) => side.of(first, second)
    else => none
  }
}

// Copies all that the kept cells can reach.
pub fn Collection.finish(take self) -> Collected<Item> {
  claim terminates
  claim result.live.size <= old @to.size + uncopied(old @from)
  claim every cell in result.live { is_direct(cell) }
  claim if old @performs_selections { has_no_ready_selection(result.live) }
  claim every at in old @to.size..result.live.size { has_parent(result.live, at) }
  claim result.move.gives(result.live) and result.move.functions == result.functions
  claim functions_are_distinct(result.live, result.functions.size)
  claim uses_all_functions(result.live, result.functions.size)
  claim identical(result.move.before, old @before)
  claim (old @origins).is_prefix_of(result.move.origins)

  var collection = self
  while collection.scanned < collection.to.size {
    invariant collection.to.size + uncopied(collection.from) == old @to.size + uncopied(old @from)
    invariant identical(collection.before, old @before)
    invariant (old @origins).is_prefix_of(collection.origins)
    invariant every at in old @to.size..collection.to.size {
      any parent in 0..collection.scanned { parent < at and refers_to(collection.to[parent], at) }
    }

    decreases collection.to.size + uncopied(collection.from) - collection.scanned

    collection.keep_parts()
  }

  move: ProofOnly<Move<Item>> = proof_only(collection.move())
  Collection { from, to, functions, placeholders_skipped, selections_performed, .. } =
    take collection
  var spare = from
  spare.clear()
  Collected { live: to, spare, functions, placeholders_skipped, selections_performed, move }
}

// Keeps the cells that the next copied cell refers to, and gives it their new addresses.
inline fn Collection.keep_parts(edit self) {
  proved require @scanned < @to.size
  claim @scanned == old @scanned + 1 and identical(@before, old @before)
  claim (old @origins).is_prefix_of(@origins)
  claim every at in 0..old @scanned { identical(@to[at], (old @to)[at]) }
  claim every at in old @to.size..@to.size { refers_to(@to[old @scanned], at) }
  claim @to.size + uncopied(@from) == old @to.size + uncopied(old @from)

  at = @scanned
  match @to[at] {
    :item(_) | :empty | :count(_) | :undefined | :failed(_) => {}
    :cons(head, tail) => @to[at] = :cons(@keep(head), @keep(tail))
    :pair(first, second) => @to[at] = :pair(@keep(first), @keep(second))
    :function(index) => {
      @to[at] = :function(u32(@functions.size))
      @functions.push(index)
    }
    :postponed(work) => @to[at] = :postponed(@keep_inputs(work))
    :running(work) => @to[at] = :running(@keep_inputs(work))
    :finished(_) | :moved(_) | :moved_pair(_, _, _) | :waiting(_, _) | :passing | :bypassed(_) =>
      panic("this cell should have been skipped")
  }

  @scanned += 1
}

inline fn Collection.keep_inputs(edit self, work: Work) -> Work {
  claim @is_extension_of(old self) and @move().is_same_work(result, work)
  claim every at in old @to.size..@to.size { has_input(result, at) }
  claim @to.size + uncopied(@from) == old @to.size + uncopied(old @from)
  claim every at, cell in old @to { identical(@to[at], cell) }

  match work {
    :select(side, source) => :select(side, @keep(source))
    :iterate(function, item) => :iterate(@keep(function), @keep(item))
    :apply(function, item) => :apply(@keep(function), @keep(item))
    :map(function, list) => :map(@keep(function), @keep(list))
    :filter(function, list) => :filter(@keep(function), @keep(list))
    :span(function, list) => :span(@keep(function), @keep(list))
    :partition(function, list) => :partition(@keep(function), @keep(list))
    :split_at(count, list) => :split_at(@keep(count), @keep(list))
    :append(front, back) => :append(@keep(front), @keep(back))
    :interleave(one, other) => :interleave(@keep(one), @keep(other))
    :cycle(rest, whole) => :cycle(@keep(rest), @keep(whole))
    :build(function, argument) => :build(@keep(function), @keep(argument))
    :building => :building
  }
}
