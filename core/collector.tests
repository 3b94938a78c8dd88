import random

// Collects a heap, and returns its live cells and the new addresses of its roots.
fn collect(take cells: List<Cell<Int>>, roots: [Address]) -> (List<Cell<Int>>, List<Address>) {
  var collection = Collection.new(cells, [], performs_selections: true)
  new_roots = roots.map(root => collection.keep(root))
  (collection.finish().live, new_roots)
}

test "only what a root can reach is kept" {
  (live, roots) = collect([:item(1), :empty, :item(2), :cons(2, 1), :cons(0, 3)], [3])
  expect live == [:cons(1, 2), :item(2), :empty] and roots == [0]
}

test "a shared cell is copied once" {
  (live, roots) = collect([:item(7), :pair(0, 0)], [1, 0, 1])
  expect live == [:pair(1, 1), :item(7)] and roots == [0, 1, 0]
}

test "a circular list is still a circle" {
  (live, _) = collect([:item(7), :cons(0, 1)], [1])
  expect live == [:cons(1, 0), :item(7)]
}

test "a heap with no roots is emptied" {
  (live, _) = collect([:item(7), :cons(0, 1)], [])
  expect live.is_empty()
}

test "finished placeholders are skipped, from a root or from another cell" {
  (live, roots) = collect([:item(7), :finished(0), :finished(1), :pair(2, 1), :finished(3)], [4, 2])
  expect live == [:pair(1, 1), :item(7)] and roots == [0, 1]
}

test "a loop of placeholders becomes a failure" {
  (live, roots) = collect([:finished(1), :finished(2), :finished(1)], [0, 2])
  expect live == [:failed(:depends_on_itself)] and roots == [0, 0]
}

fn first_of(source: Address) -> Cell<Int> { :postponed(:select(:first, source)) }
fn second_of(source: Address) -> Cell<Int> { :postponed(:select(:second, source)) }

test "a selection from a computed pair lets go of the other half" {
  (live, _) = collect([:item(1), :item(2), :pair(0, 1), :finished(2), second_of(3)], [4])
  expect live == [:item(2)]
}

test "a selection is performed whether its pair is copied before it or after it" {
  cells: List<Cell<Int>> = [:item(1), :item(2), :pair(0, 1), second_of(2)]
  expect collect(cells, [2, 3]) == ([:pair(2, 1), :item(2), :item(1)], [0, 1])
  expect collect(cells, [3, 2]) == ([:item(2), :pair(2, 0), :item(1)], [0, 1])
}

test "a selection's source can be another selection" {
  (live, _) = collect([:item(1), :empty, :pair(0, 1), :pair(1, 2), second_of(3), first_of(4)], [5])
  expect live == [:item(1)]
}

test "a selection goes on waiting if its source isn't a computed pair" {
  source = each<Cell<Int>>(:undefined, :item(1), :empty, :failed(:not_a_list))
  (live, _) = collect([source, first_of(0), second_of(1)], [2])
  expect live == [second_of(1), first_of(2), source]
}

test "a selection that the evaluator is running is left to it" {
  (live, _) = collect([:item(1), :pair(0, 0), :running(:select(:first, 1)), first_of(2)], [3])
  expect live == [first_of(1), :running(:select(:first, 2)), :pair(3, 3), :item(1)]
}

test "a selection that's its own source goes on waiting" {
  (live, _) = collect([first_of(1), second_of(0)], [0])
  expect live == [first_of(1), second_of(0)]
}

test "a selection that selects itself becomes a failure, and lets go of the other half" {
  (live, _) = collect([first_of(1), :pair(0, 2), :item(1)], [0])
  expect live == [:failed(:depends_on_itself)]
}

// What follows checks the collector on arbitrary heaps, against a plain reading of what they mean.

// The cell that an address comes to once placeholders are skipped and ready selections performed,
// or none if that needs itself.
fn plain_target(cells: [Cell<Int>], at: Address, needed_by: [Address]) -> Address? {
  if needed_by.has(at) { return none }
  path = needed_by + [at]
  match cells[at] {
    :failed(:depends_on_itself) => none
    :finished(target) => plain_target(cells, target, path)
    :postponed(:select(side, source)) => match cells[try plain_target(cells, source, path)] {
      :pair(first, second) => plain_target(cells, if side == :first { first } else { second }, path)
      else => at
    }
    else => at
  }
}

fn meaning(cells: [Cell<Int>], at: Address, depth: Int) -> Text {
  if depth == 0 { return "…" }
  match cells[plain_target(cells, at, []) else return "loop"] {
    :item(n) => "{n}"
    :pair(a, b) => "({meaning(cells, a, depth - 1)}, {meaning(cells, b, depth - 1)})"
    :postponed(:select(side, source)) => "{side.name} of {meaning(cells, source, depth - 1)}"
    :postponed(:append(a, b)) => "[{meaning(cells, a, depth - 1)} + {meaning(cells, b, depth - 1)}]"
    else => panic("no test makes this cell")
  }
}

// Says what a collection of this heap gets wrong, if anything.
fn fault(cells: [Cell<Int>], roots: [Address]) -> Text? {
  (live, new_roots) = collect(copy cells, roots)
  for n, root in roots {
    if meaning(live, new_roots[n], 4) != meaning(cells, root, 4) { return "root {n} changed" }
  }

  for cell in live {
    if cell is :finished(_) { return "a finished placeholder is left" }
    if cell is :postponed(:select(_, source)) and live[source] is :pair(_, _) {
      return "a ready selection is left"
    }

    if cell is :item(_) and live.count(other => other == cell) > 1 { return "an item is doubled" }
  }

  var reached = Set.of(new_roots)
  for at, cell in live {
    if not reached.has(u32(at)) { return "garbage is left" }
    if cell is :pair(a, b) | :postponed(:append(a, b)) { reached.extend([a, b]) }
    if cell is :postponed(:select(_, source)) { reached.add(source) }
  }

  none
}

type Shape = item | work | finished | first | second | pair

// Items are numbered by their position, to tell them apart.
fn cell_of(shape: Shape, position: Size, a: Address, b: Address) -> Cell<Int> {
  match shape {
    :item => :item(position)
    :work => :postponed(:append(a, b))
    :finished => :finished(a)
    :first => first_of(a)
    :second => second_of(a)
    :pair => :pair(a, b)
  }
}

fn choices_at(position: Size) -> List<Cell<Int>> {
  var choices = List<Cell<Int>>()
  for shape in Shape.all {
    for n in 0..9 {
      choices.push_unique(cell_of(shape, position, u32(n / 3), u32(n % 3)))
    }
  }

  choices
}

test "every heap of three cells keeps its meaning" {
  (seconds, thirds) = (choices_at(1), choices_at(2))
  first = each(choices_at(0))
  for second in seconds {
    for third in thirds {
      expect fault([first, second, third], [0]) is none
      expect fault([first, second, third], [0, 1, 2]) is none
    }
  }
}

test "larger heaps keep their meaning" (seed: u32) {
  var rng = random.new(seed)
  for _ in 0..20 {
    size = 4 + rng.below(20)
    cells = List.filled_by(size, position => {
      // Most selections should find a pair.
      shape: Shape = if rng.below(3) == 0 { :pair } else { Shape.all[rng.below(Shape.all.size)] }
      cell_of(shape, position, u32(rng.below(size)), u32(rng.below(size)))
    })

    expect fault(cells, List.filled_by(3, _ => u32(rng.below(size)))) is none
  }
}
