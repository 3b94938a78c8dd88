// Runs a program on a real heap.

import lazyheap { Definition, Lazy, LazyHeap, Pace }
import ./check_accounts { checked_account, release_line_by_line }
import ./check_looks { check_look, look_and_play }
import ./draw { Make, Step }
import ./items { Numbered }
import ./plain { code_of }
import ./read { play_one, skip_one }

// Returns what each read gave, and how many computations that took.
pub fn run<Item: Owned + Copy + Numbered>(
  steps: [Step],
  pace: Pace,
  performs_selections: Bool = true,
) -> (List<Text>, Int) {
  var heap = LazyHeap<Item>.new(pace, performs_selections)
  var values = List<Lazy>(), heard = List<Text>(), undefined = List<Definition>()
  for step in steps {
    match step {
      :make(make) => {
        value = make_value(edit heap, values, edit undefined, make)
        values.push(value)
      }
      :define(a) => if undefined.pop() is some(definition) {
        heap.define(definition, heap.share(values[a]))
      }
      :forget(a) => heap.release(replace(edit values[a], heap.empty()))
      :collect => {
        before = heap.report().computations
        heap.collect()
        expect heap.report().computations == before
      }
      :name(a, name) => heap.set_name(values[a], name)
      :account => _ = checked_account(edit heap)
      :look(a) => check_look(edit heap, values[a])
      :look_and_play(a) => heard.push(look_and_play(edit heap, edit values[a]))
      :play(a) => heard.push(play_one(edit heap, edit values[a]))
      :skip(a) => heard.push(skip_one(edit heap, edit values[a], peeks: false))
      :peek(a) => heard.push(skip_one(edit heap, edit values[a], peeks: true))
    }
  }

  for definition in take undefined { heap.define(definition, heap.empty()) }
  if steps.has(:account) { release_line_by_line(edit heap, edit values) }
  for value in take values { heap.release(value) }
  heap.collect()
  expect heap.report().live_cells == 0 and heap.report().handles == 0
  (heard, heap.report().computations)
}

fn make_value<Item: Owned + Copy + Numbered>(
  edit heap: LazyHeap<Item>,
  values: [Lazy],
  edit undefined: List<Definition>,
  make: Make,
) -> Lazy {
  match make {
    :finite(size) => heap.list(List.filled_by(size, n => Item.of_number(n)))
    :naturals => heap.iterate(Item.of_number(0), plus_one<Item>)
    :declared => {
      (value, definition) = heap.declare()
      undefined.push(definition)
      value
    }
    :map(a) => heap.map(heap.share(values[a]), plus_one<Item>)
    :filter(a) => heap.filter(heap.share(values[a]), is_even<Item>)
    :append(a, b) => heap.append(heap.share(values[a]), heap.share(values[b]))
    :interleave(a, b) => heap.interleave(heap.share(values[a]), heap.share(values[b]))
    :tail(a) => heap.postpone(heap.share(values[a]), tail_of<Item>)
    :rescue(a) => heap.postpone(heap.share(values[a]), rescue<Item>)
    :head_onto(a, b) =>
      heap.cons(heap.postpone(heap.share(values[a]), head_of<Item>), heap.share(values[b]))
    :split_head(a) => heap.postpone(heap.share(values[a]), split_head<Item>)
    :swap(a) => heap.postpone(heap.share(values[a]), swap_halves<Item>)
    :first(a) => heap.first(heap.share(values[a]))
    :second(a) => heap.second(heap.share(values[a]))
    :pair(a, b) => heap.pair(heap.share(values[a]), heap.share(values[b]))
    :split_at(a, count) => heap.split_at(heap.share(values[a]), count)
    :span(a) => heap.span(heap.share(values[a]), is_below_five<Item>)
    :partition(a) => heap.partition(heap.share(values[a]), is_even<Item>)
    :cycle(a) => heap.cycle(heap.share(values[a]))
    :late_cycle(a) => heap.postpone(heap.share(values[a]), cycle_and_collect<Item>)
    :cons(a, b) => heap.cons(heap.share(values[a]), heap.share(values[b]))
  }
}

fn plus_one<Item: Numbered>(item: Item) -> Item { Item.of_number(item.number() + 1) }
fn is_even<Item: Numbered>(item: Item) -> Bool { item.number() % 2 == 0 }
fn is_below_five<Item: Numbered>(item: Item) -> Bool { item.number() < 5 }

fn tail_of<Item: Owned + Copy>(edit heap: LazyHeap<Item>, take list: Lazy) -> Lazy {
  var rest = list
  _ = heap.next_lazy(edit rest)
  rest
}

// For an empty list, this gives a value of the wrong kind.
fn head_of<Item: Owned + Copy>(edit heap: LazyHeap<Item>, take list: Lazy) -> Lazy {
  var rest = list
  heap.item(heap.next(edit rest) else return rest)
}

fn split_head<Item: Owned + Copy>(edit heap: LazyHeap<Item>, take list: Lazy) -> Lazy {
  var rest = list
  head = heap.next(edit rest) else return heap.pair(heap.empty(), rest)
  heap.pair(heap.list([head]), rest)
}

fn swap_halves<Item: Owned + Copy>(edit heap: LazyHeap<Item>, take pair: Lazy) -> Lazy {
  (first, second) = heap.halves(pair)
  heap.pair(second, first)
}

// This declares and defines a value, collects and takes an account, while work is running.
fn cycle_and_collect<Item: Owned + Copy>(edit heap: LazyHeap<Item>, take list: Lazy) -> Lazy {
  whole = heap.cycle(list)

  // The run that the others are compared with never collects.
  if heap.report().collections > 0 {
    heap.collect()
    heap.set_name(whole, "cycle")
    _ = checked_account(edit heap)
  }

  whole
}

// Copies a list. Where that fails, it puts in the failure's code, and goes on with what failed.
fn rescue<Item: Owned + Copy + Numbered>(edit heap: LazyHeap<Item>, take list: Lazy) -> Lazy {
  var rest = list
  next = heap.next(edit rest) catch problem {
    return heap.cons(heap.item(Item.of_number(code_of(problem.name))), rest)
  }

  item = next else return heap.empty()
  heap.cons(heap.item(item), heap.postpone(rest, rescue<Item>))
}
