// Compares the account of arbitrary heaps with a plain one, which traces each line by itself and
// shares no code with the package.

import random
import ./backlogs { Holder }
import ./cells { Side, Work }

// Each address in a cell, with the word for what holds it. A list's tail has none.
fn links(cell: Cell<Int>) -> List<(Address, Text?)> {
  match cell {
    :cons(head, tail) => [(head, "list"), (tail, none)]
    :pair(a, b) => [(a, "pair"), (b, "pair")]
    :postponed(work) | :running(work) => match work {
      :select(:first, a) => [(a, "first")]
      :select(:second, a) => [(a, "second")]
      :select(_, a) => [(a, "halves")]
      :iterate(a, b) => [(a, "iterate"), (b, "iterate")]
      :apply(a, b) | :map(a, b) => [(a, "map"), (b, "map")]
      :filter(a, b) => [(a, "filter"), (b, "filter")]
      :span(a, b) => [(a, "span"), (b, "span")]
      :partition(a, b) => [(a, "partition"), (b, "partition")]
      :split_at(a, b) => [(a, "split_at"), (b, "split_at")]
      :append(a, b) => [(a, "append"), (b, "append")]
      :interleave(a, b) => [(a, "interleave"), (b, "interleave")]
      :cycle(a, b) => [(a, "cycle"), (b, "cycle")]
      :build(a, b) => [(a, "postpone"), (b, "postpone")]
      :building => []
    }
    else => []
  }
}

fn reached(cells: [Cell<Int>], handles: [NamedHandle]) -> List<Address> {
  var found = List<Address>(), done = 0
  for handle in handles { found.push_unique(handle.address) }
  while done < found.size {
    for (address, _) in links(cells[found[done]]) { found.push_unique(address) }
    done += 1
  }

  found
}

fn entries_from(cells: [Cell<Int>], start: Address) -> Int {
  var entries = List<Address>(), at = start
  while not entries.has(at) and cells[at] is :cons(_, tail) {
    entries.push(at)
    at = tail
  }

  entries.size
}

fn plain_backlog(cells: [Cell<Int>], handles: [NamedHandle]) -> Backlog? {
  all = reached(cells, handles)
  length = try all.map(at => entries_from(cells, at)).max()
  if length == 0 { return none }
  if handles.any(handle => entries_from(cells, handle.address) == length) {
    return Backlog { length, holder: :handle }
  }

  words = all
    .flat_map(at => links(cells[at]))
    .filter_map(((at, word)) => if entries_from(cells, at) == length { word } else { none })
  word = words.min() else panic("something refers to the first entry")
  Backlog { length, holder: Holder.from_name(word) else panic("{word} isn't a holder") }
}

fn items_among(cells: [Cell<Int>], addresses: [Address]) -> Int {
  addresses.count(at => cells[at] is :item(_))
}

fn plain_account(cells: [Cell<Int>], handles: [NamedHandle]) -> Account {
  var lines = List<AccountLine>(), shared = List<Address>()
  for name in Set.of(handles.map(handle => Text(handle.name))).keys().sorted() {
    own = handles.filter(handle => handle.name == name)
    by_others = reached(cells, handles.filter(handle => handle.name != name))
    var alone = List<Address>()
    for at in reached(cells, own) {
      if by_others.has(at) { shared.push_unique(at) } else { alone.push(at) }
    }

    line = AccountLine {
      name,
      handles: own.size,
      cells_alone: alone.size,
      items_alone: items_among(cells, alone),
      backlog: plain_backlog(cells, own),
    }

    lines.insert(lines.count(earlier => earlier.cells_alone >= alone.size), line)
  }

  Account { lines, shared_cells: shared.size, shared_items: items_among(cells, shared) }
}

// Cell 0 is a function and cell 1 an item, for the inputs that can't be anything else.
fn random_cell(edit rng: random.Rng, size: Size) -> Cell<Int> {
  (a, b) = (u32(rng.below(size)), u32(rng.below(size)))
  of_one: List<Work> = [:apply(0, a), :map(0, a), :filter(0, a), :span(0, a), :partition(0, a)]
  of_two: List<Work> = [:append(a, b), :interleave(a, b), :cycle(a, b)]
  others: List<Work> = [:split_at(0, a), :build(0, a), :iterate(0, 1), :building]
  works = of_one + of_two + others + Side.all.map(side => Work.select(side, a))
  leaves: List<Cell<Int>> = [:item(0), :empty, :count(1), :undefined, :failed(:not_a_list)]
  match rng.below(12) {
    0..=4 => :cons(1, a)
    5 => :cons(a, b)
    6 => :pair(a, b)
    7..=8 => :postponed(works[rng.below(works.size)])
    9 => :running(works[rng.below(works.size)])
    else => leaves[rng.below(leaves.size)]
  }
}

const names: List<Text> = ["", "a", "b", "c", "d"]

test "the account of any heap is the plain one" (seed: u32) {
  var rng = random.new(seed)
  for _ in 0..10 {
    size = 3 + rng.below(25)
    var cells: List<Cell<Int>> = [:function(0), :item(0)]
    while cells.size < size { cells.push(random_cell(edit rng, size)) }

    // Handles are added until there's no garbage, as after a collection.
    name_count = 1 + rng.below(names.size)
    var handles = List<NamedHandle>()
    while reached(cells, handles).size < size {
      found = reached(cells, handles)
      address = u32(rng.below(size))
      if not found.has(address) or rng.below(size) == 0 {
        handles.push(NamedHandle { address, name: names[rng.below(name_count)] })
      }
    }

    expect account_of(cells, handles) == plain_account(cells, handles)
  }
}
