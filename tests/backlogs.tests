import lazyheap { Backlog, Holder, Lazy, LazyHeap }
import ./helpers { held_by, is_below, named, naturals, paces, plus, unchanged }

// The backlog of a heap whose handles have no names.
fn backlog_in(edit heap: LazyHeap<Int>) -> Backlog? {
  lines = heap.account().lines
  expect lines.size == 1
  lines[0].backlog
}

fn hold_with(edit heap: LazyHeap<Int>, holder: Holder, take list: Lazy) -> Lazy {
  match holder {
    :handle => list
    :append => heap.append(heap.empty(), list)
    :cycle => heap.cycle(list)
    :filter => heap.filter(list, is_below(_, 1))
    :first => heap.first(list)
    :halves => {
      (first, second) = heap.halves(list)
      heap.pair(first, second)
    }
    :interleave => heap.interleave(list, heap.empty())
    :list => heap.cons(list, heap.empty())
    :map => heap.map(list, plus(_, 1))
    :pair => heap.pair(heap.empty(), list)
    :partition => heap.partition(list, is_below(_, 1))
    :postpone => heap.postpone(list, unchanged)
    :second => heap.second(list)
    :span => heap.span(list, is_below(_, 1))
    :split_at => heap.split_at(list, 1)
  }
}

test "in a tie the handle wins, and then the first word in alphabetical order" {
  var heap = LazyHeap<Int>.new(each(paces))
  (one, other) = (each(Holder.all), each(Holder.all))

  // They hold the same backlog, or two of the same length.
  list = heap.list([1, 2, 3])
  _ = hold_with(
    edit heap,
    one,
    if each(true, false) { heap.share(list) } else { heap.list([4, 5, 6]) },
  )
  _ = hold_with(edit heap, other, list)
  winner = if one is :handle or (other is not :handle and one.name < other.name) {
    one
  } else {
    other
  }

  expect backlog_in(edit heap) == held_by(winner, 3)
}

test "the longest backlog wins, whatever holds it and however deep that is" {
  var heap = LazyHeap<Int>.new(each(paces))
  holder = each(Holder.all.filter(holder => holder is not :handle))
  deep = heap.map(
    heap.pair(hold_with(edit heap, holder, heap.list([1, 2, 3])), heap.empty()),
    plus(_, 1),
  )
  _ = heap.cons(heap.item(1), heap.cons(heap.item(2), deep))
  expect backlog_in(edit heap) == held_by(holder, 3)
}

test "a holder only counts for the lines that reach it" {
  var heap = LazyHeap<Int>.new(each(paces))
  list = named(edit heap, "a", heap.list([1, 2, 3]))
  _ = named(edit heap, "b", heap.split_at(heap.share(list), 1))
  expect heap.account().lines.map(line => (line.name, line.backlog else panic("each has one")))
    == [("b", held_by(:split_at, 3)), ("a", held_by(:handle, 3))]
}

test "entries count though their items aren't computed, as far as the first waiting work" {
  var heap = LazyHeap<Int>.new(each(paces))
  list = heap.map(naturals(edit heap), plus(_, 1))
  var ahead = heap.share(list)
  for _ in 0..5 {
    heap.release(heap.next_lazy(edit ahead) else panic("the list is endless"))
  }

  expect backlog_in(edit heap) == held_by(:handle, 5)
}

test "an entry that map has yet to change is held by map" {
  var heap = LazyHeap<Int>.new(each(paces))
  var hours = heap.map(heap.cons(heap.list([1, 2]), heap.empty()), plus(_, 1))
  _ = heap.next_lazy(edit hours)
  expect backlog_in(edit heap) == held_by(:map, 2)
}

test "either of the selections that halves makes goes by that name" {
  var heap = LazyHeap<Int>.new(each(paces))
  (first, second) = heap.halves(heap.list([1, 2]))
  if each(true, false) { heap.release(first) } else { heap.release(second) }
  expect backlog_in(edit heap) == held_by(:halves, 2)
}

test "a selection is waiting work only if the collection left it" {
  performs_selections = each(true, false)
  var heap = LazyHeap<Int>.new(each(paces), performs_selections)
  _ = heap.cons(heap.item(1), heap.first(heap.pair(heap.list([2, 3]), heap.empty())))
  expect backlog_in(edit heap)
    == if performs_selections { held_by(:handle, 3) } else { held_by(:pair, 2) }
}

test "each entry of a list that loops counts once" {
  var heap = LazyHeap<Int>.new(each(paces))
  (in_loop, before_loop) = (each(1..4), each(0..3))
  (start, definition) = heap.declare()
  var body = heap.share(start), list = start
  for n in 0..in_loop { body = heap.cons(heap.item(n), body) }
  heap.define(definition, body)
  for n in 0..before_loop { list = heap.cons(heap.item(n), list) }
  expect backlog_in(edit heap) == held_by(:handle, in_loop + before_loop)
}

test "an empty list is no backlog" {
  var heap = LazyHeap<Int>.new(each(paces))
  _ = heap.pair(heap.empty(), heap.item(1))
  expect backlog_in(edit heap) is none
}
