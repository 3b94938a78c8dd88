import lazyheap { Lazy, LazyHeap }
import ./helpers { is_below, named, naturals, paces, play, plus, unchanged }

// The name of every handle, in order.
fn names_in(edit heap: LazyHeap<Int>) -> List<Text> {
  heap.account().lines.flat_map(line => List.filled(line.handles, line.name)).sorted()
}

test "renaming a handle leaves the others alone, and empty text takes its name away" {
  var heap = LazyHeap<Int>.new(each(paces))
  var one = named(edit heap, "a", naturals(edit heap))
  other = heap.share(one)
  expect play(edit heap, edit one, 3) == [0, 1, 2]
  expect names_in(edit heap) == ["a", "a"]
  heap.set_name(one, "b")
  expect names_in(edit heap) == ["a", "b"]
  heap.set_name(other, "")
  expect names_in(edit heap) == ["", "b"]
}

test "a new handle doesn't get the name of the one that had its slot" {
  var heap = LazyHeap<Int>.new(each(paces))
  heap.release(named(edit heap, "gone", heap.item(1)))
  _ = heap.item(2)
  expect names_in(edit heap) == [""]
}

test "naming a handle takes no cells, and makes no collection" {
  var heap = LazyHeap<Int>.new(each(paces))
  list = naturals(edit heap)
  before = heap.report()
  heap.set_name(list, "tracks")
  expect heap.report() == before
}

type OfOne = first | second | cycle | map | filter | split_at | span | partition | postpone

test "a handle that's made from another takes its name" {
  var heap = LazyHeap<Int>.new(each(paces))
  name = each<Text>("", "tracks")
  input = named(edit heap, name, naturals(edit heap))
  _ = match each(OfOne.all) {
    :first => heap.first(input)
    :second => heap.second(input)
    :cycle => heap.cycle(input)
    :map => heap.map(input, plus(_, 1))
    :filter => heap.filter(input, is_below(_, 1))
    :split_at => heap.split_at(input, 1)
    :span => heap.span(input, is_below(_, 1))
    :partition => heap.partition(input, is_below(_, 1))
    :postpone => heap.postpone(input, unchanged)
  }

  expect names_in(edit heap) == [name]
}

type OfTwo = cons | pair | append | interleave

test "a handle that's made from two takes the name of the first that has one" {
  var heap = LazyHeap<Int>.new(each(paces))
  (first, second, taken) =
    each<(Text, Text, Text)>(("z", "a", "z"), ("z", "", "z"), ("", "a", "a"), ("", "", ""))
  (a, b) = (named(edit heap, first, heap.empty()), named(edit heap, second, heap.empty()))
  _ = match each(OfTwo.all) {
    :cons => heap.cons(a, b)
    :pair => heap.pair(a, b)
    :append => heap.append(a, b)
    :interleave => heap.interleave(a, b)
  }

  expect names_in(edit heap) == [taken]
}

test "both halves of a pair take its name" {
  var heap = LazyHeap<Int>.new(each(paces))
  _ = heap.halves(named(edit heap, "day", heap.pair(heap.item(1), heap.item(2))))
  expect names_in(edit heap) == ["day", "day"]
}

test "an entry that's read from a list of lists takes the name that the list has by then" {
  var heap = LazyHeap<Int>.new(each(paces))
  var hours = heap.cons(named(edit heap, "hour", heap.list([1])), heap.empty())
  heap.set_name(hours, "day")
  _ = heap.next_lazy(edit hours)
  expect names_in(edit heap) == ["day", "day"]
}

// This leaves a named handle behind, whether it fails or not.
fn name_and_get(edit heap: LazyHeap<Int>, take argument: Lazy) -> Lazy {
  expect names_in(edit heap) == ["", "outer"]
  heap.set_name(argument, "left")
  named(edit heap, "returned", heap.item(heap.get(argument)))
}

test "a postponed function's argument has no name, and its own names end with it" {
  var heap = LazyHeap<Int>.new(each(paces))
  is_item = each(true, false)
  argument = if is_item { heap.item(1) } else { heap.empty() }
  value = heap.postpone(named(edit heap, "outer", argument), name_and_get)
  if is_item { expect heap.get(value) == 1 } else { expect heap.get(value) fails :not_an_item }
  expect names_in(edit heap) == ["outer"]
}
