// Collects a heap, and returns its live cells and the new addresses of its roots.
fn collect(take cells: List<Cell<Int>>, roots: [Address]) -> (List<Cell<Int>>, List<Address>) {
  var collection = Collection.new(cells, [], performs_selections: true)
  new_roots = roots.map(root => collection.keep(root))
  (collection.finish().live, new_roots)
}

test "only what a root can reach is kept" {
  (live, roots) = collect([:item(1), :empty, :item(2), :cons(2, 1), :cons(0, 3)], [3])
  expect live == [:cons(1, 2), :item(2), :empty] and roots == [0]
}

test "a shared cell is copied once" {
  (live, roots) = collect([:item(7), :pair(0, 0)], [1, 0, 1])
  expect live == [:pair(1, 1), :item(7)] and roots == [0, 1, 0]
}

test "a circular list is still a circle" {
  (live, _) = collect([:item(7), :cons(0, 1)], [1])
  expect live == [:cons(1, 0), :item(7)]
}

test "a heap with no roots is emptied" {
  (live, _) = collect([:item(7), :cons(0, 1)], [])
  expect live.is_empty()
}

test "finished placeholders are skipped, from a root or from another cell" {
  (live, roots) = collect([:item(7), :finished(0), :finished(1), :pair(2, 1), :finished(3)], [4, 2])
  expect live == [:pair(1, 1), :item(7)] and roots == [0, 1]
}

test "a loop of placeholders becomes a failure" {
  (live, roots) = collect([:finished(1), :finished(2), :finished(1)], [0, 2])
  expect live == [:failed(:depends_on_itself)] and roots == [0, 0]
}

fn first_of(source: Address) -> Cell<Int> { :postponed(:select(:first, source)) }
fn second_of(source: Address) -> Cell<Int> { :postponed(:select(:second, source)) }

test "a selection from a computed pair lets go of the other half" {
  (live, _) = collect([:item(1), :item(2), :pair(0, 1), :finished(2), second_of(3)], [4])
  expect live == [:item(2)]
}

test "a selection is performed whether its pair is copied before it or after it" {
  cells: List<Cell<Int>> = [:item(1), :item(2), :pair(0, 1), second_of(2)]
  expect collect(cells, [2, 3]) == ([:pair(2, 1), :item(2), :item(1)], [0, 1])
  expect collect(cells, [3, 2]) == ([:item(2), :pair(2, 0), :item(1)], [0, 1])
}

test "a selection's source can be another selection" {
  (live, _) = collect([:item(1), :empty, :pair(0, 1), :pair(1, 2), second_of(3), first_of(4)], [5])
  expect live == [:item(1)]
}

test "a selection goes on waiting if its source isn't a computed pair" {
  source = each<Cell<Int>>(:undefined, :item(1), :empty, :failed(:not_a_list))
  (live, _) = collect([source, first_of(0), second_of(1)], [2])
  expect live == [second_of(1), first_of(2), source]
}

test "a selection that the evaluator is running is left to it" {
  (live, _) = collect([:item(1), :pair(0, 0), :running(:select(:first, 1)), first_of(2)], [3])
  expect live == [first_of(1), :running(:select(:first, 2)), :pair(3, 3), :item(1)]
}

test "a selection that's its own source goes on waiting" {
  (live, _) = collect([first_of(1), second_of(0)], [0])
  expect live == [first_of(1), second_of(0)]
}

test "a selection that selects itself becomes a failure, and lets go of the other half" {
  (live, _) = collect([first_of(1), :pair(0, 2), :item(1)], [0])
  expect live == [:failed(:depends_on_itself)]
}
