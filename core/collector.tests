// Collects a heap, and returns its live cells and the new addresses of its roots.
fn collect(take cells: List<Cell<Int>>, roots: [Address]) -> (List<Cell<Int>>, List<Address>) {
  var collection = Collection.new(cells, [])
  new_roots = roots.map(root => collection.keep(root))
  (collection.finish().live, new_roots)
}

test "only what a root can reach is kept" {
  (live, roots) = collect([:item(1), :empty, :item(2), :cons(2, 1), :cons(0, 3)], [3])
  expect live == [:cons(1, 2), :item(2), :empty] and roots == [0]
}

test "a shared cell is copied once" {
  (live, roots) = collect([:item(7), :pair(0, 0)], [1, 0, 1])
  expect live == [:pair(1, 1), :item(7)] and roots == [0, 1, 0]
}

test "a circular list is still a circle" {
  (live, _) = collect([:item(7), :cons(0, 1)], [1])
  expect live == [:cons(1, 0), :item(7)]
}

test "a heap with no roots is emptied" {
  (live, _) = collect([:item(7), :cons(0, 1)], [])
  expect live.is_empty()
}

test "finished placeholders are skipped, from a root or from another cell" {
  (live, roots) = collect([:item(7), :finished(0), :finished(1), :pair(2, 1), :finished(3)], [4, 2])
  expect live == [:pair(1, 1), :item(7)] and roots == [0, 1]
}

test "a loop of placeholders becomes a failure" {
  (live, roots) = collect([:finished(1), :finished(2), :finished(1)], [0, 2])
  expect live == [:failed(:depends_on_itself)] and roots == [0, 0]
}
