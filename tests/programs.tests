// Random programs give the plain version's items and failures, whenever collections happen. They
// share values, define them in terms of each other, and sometimes use one of the wrong kind.

import lazyheap { Definition, Lazy, LazyHeap, Pace }
import random
import ./helpers { is_below, is_multiple, live_cells, naturals, paces, plus }
import ./plain { Node, Plain }

// A program's values are numbered in the order that they're made.
type Make =
  | finite(Size)
  | naturals
  | declared
  | map(Int)
  | filter(Int)
  | append(Int, Int)
  | interleave(Int, Int)
  | tail(Int)
  | first(Int)
  | second(Int)
  | pair(Int, Int)
  | split_at(Int, Size)
  | span(Int)
  | partition(Int)

// `define` defines the newest value that's still undefined, and `forget` puts an empty list in a
// value's place.
type Step = make(Make) | define(Int) | play(Int) | forget(Int) | collect

fn random_program(seed: Int) -> List<Step> {
  var rng = random.new(seed), steps: List<Step> = [:make(:naturals), :make(:split_at(0, 3))]
  var lists: List<Int> = [0], pairs: List<Int> = [1]
  for _ in 0..60 {
    count = lists.size + pairs.size
    (a, b) = (pick(edit rng, lists, count), pick(edit rng, lists, count))
    (pair, n) = (pick(edit rng, pairs, count), rng.below(6))
    of_lists: List<Make> = [:finite(n), :declared, :map(a), :filter(a), :tail(a)]
    of_both: List<Make> = [:append(a, b), :interleave(a, b), :first(pair), :second(pair)]
    of_pairs: List<Make> = [:pair(a, b), :split_at(a, n), :span(a), :partition(a)]
    of_nested: List<Make> = [:declared, :pair(pair, pair), :second(pair)]
    others: List<Step> = [:define(a), :define(a), :define(pair), :forget(b), :collect, :collect]
    match rng.below(12) {
      0..=3 => {
        lists.push(count)
        steps.push(:make((of_lists + of_both + of_both)[rng.below(13)]))
      }
      4..=5 => {
        pairs.push(count)
        steps.push(:make((of_pairs + of_nested)[rng.below(7)]))
      }
      6..=8 => steps.push(others[rng.below(others.size)])
      else => steps.extend(List.filled(1 + n, Step.play(a)))
    }
  }

  steps
}

// This is usually one of the newest values of the right kind.
fn pick(edit rng: random.Rng, suitable: [Int], count: Int) -> Int {
  if rng.below(20) == 0 { return rng.below(count) }
  suitable[suitable.size - 1 - rng.below(min(suitable.size, 5))]
}

// Returns what each `play` gave, and how many steps came before one that might never end.
fn run_plain(steps: [Step]) -> (List<Text>, Int) {
  var plain = Plain.new(), values = List<Int>(), undefined = List<Int>(), heard = List<Text>()
  for done, step in steps {
    match step {
      :make(make) => {
        node = plain_node(edit plain, values, make)
        values.push(plain.add(node))
        if make is :declared { undefined.push(values[values.size - 1]) }
      }
      :define(a) => if undefined.pop() is some(at) { plain.nodes[at] = :same_as(values[a]) }
      :forget(a) => values[a] = plain.add(:empty)
      :collect => {}
      :play(a) => {
        next = plain.next(values[a]) catch stuck {
          if stuck.reason == "too_long" { return (heard, done) }
          heard.push(stuck.reason)
          continue
        }

        if next is some((_, rest)) { values[a] = rest }
        heard.push(if next is some((item, _)) { "{item}" } else { "end" })
      }
    }
  }

  (heard, steps.size)
}

fn plain_node(edit plain: Plain, values: [Int], make: Make) -> Node {
  match make {
    :finite(size) => {
      var list = Node.empty
      for n in reverse 0..size { list = :cons(plain.add(:item(n)), plain.add(list)) }
      list
    }
    :naturals => :count_from(0)
    :declared => :undefined
    :map(a) => :map_plus_one(values[a])
    :filter(a) => :filter_even(values[a])
    :append(a, b) => :append(values[a], values[b])
    :interleave(a, b) => :interleave(values[a], values[b])
    :tail(a) => :postponed_tail(values[a])
    :first(a) => :first(values[a])
    :second(a) => :second(values[a])
    :pair(a, b) => :pair(values[a], values[b])
    :split_at(a, count) => :split_at(values[a], count)
    :span(a) => :span_below_five(values[a])
    :partition(a) => :partition_even(values[a])
  }
}

// Returns what each `play` gave, and how many computations that took.
fn run(steps: [Step], pace: Pace) -> (List<Text>, Int) {
  var heap = LazyHeap<Int>.new(pace), values = List<Lazy>(), heard = List<Text>()
  var undefined = List<Definition>()
  for step in steps {
    match step {
      :make(make) => {
        value = make_value(edit heap, values, edit undefined, make)
        values.push(value)
      }
      :define(a) => if undefined.pop() is some(definition) {
        heap.define(definition, heap.share(values[a]))
      }
      :forget(a) => heap.release(replace(edit values[a], heap.empty()))
      :collect => {
        before = heap.report().computations
        heap.collect()
        expect heap.report().computations == before
      }
      :play(a) => {
        next = heap.next(edit values[a]) catch problem {
          heard.push(problem.name)
          continue
        }

        heard.push(if next is some(item) { "{item}" } else { "end" })
      }
    }
  }

  for definition in take undefined { heap.define(definition, heap.empty()) }
  for value in take values { heap.release(value) }
  expect live_cells(edit heap) == 0
  (heard, heap.report().computations)
}

fn make_value(
  edit heap: LazyHeap<Int>,
  values: [Lazy],
  edit undefined: List<Definition>,
  make: Make,
) -> Lazy {
  match make {
    :finite(size) => heap.list(List.filled_by(size, n => n))
    :naturals => naturals(edit heap)
    :declared => {
      (value, definition) = heap.declare()
      undefined.push(definition)
      value
    }
    :map(a) => heap.map(heap.share(values[a]), plus(_, 1))
    :filter(a) => heap.filter(heap.share(values[a]), is_multiple(_, 2))
    :append(a, b) => heap.append(heap.share(values[a]), heap.share(values[b]))
    :interleave(a, b) => heap.interleave(heap.share(values[a]), heap.share(values[b]))
    :tail(a) => heap.postpone(heap.share(values[a]), tail_of)
    :first(a) => heap.first(heap.share(values[a]))
    :second(a) => heap.second(heap.share(values[a]))
    :pair(a, b) => heap.pair(heap.share(values[a]), heap.share(values[b]))
    :split_at(a, count) => heap.split_at(heap.share(values[a]), count)
    :span(a) => heap.span(heap.share(values[a]), is_below(_, 5))
    :partition(a) => heap.partition(heap.share(values[a]), is_multiple(_, 2))
  }
}

fn tail_of(edit heap: LazyHeap<Int>, take list: Lazy) -> Lazy {
  var rest = list
  _ = heap.next_lazy(edit rest)
  rest
}

test "a program gives the same items, for the same work, whenever collections happen" (seed: u32) {
  program = random_program(seed)
  (expected, size) = run_plain(program)
  steps = program[..size]
  (heard, computations) = run(steps.filter(step => step is not :collect), :manual)
  expect heard == expected
  for pace in paces { expect run(steps, pace) == (expected, computations) }
}

test "the random programs give many items, and meet every kind of failure" {
  heard = List.filled_by(100, seed => run_plain(random_program(seed)).0).flat_map(each => each)
  expect heard.count(text => text.to_int() is not none) > heard.size / 4
  for outcome in ["end", "depends_on_itself", "not_defined", "not_a_list", "not_a_pair"] {
    expect heard.has(outcome)
  }
}
