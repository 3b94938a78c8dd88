// Random programs give the plain version's items and failures, whenever collections happen. They
// share values, define them in terms of each other, and sometimes use one of the wrong kind. Their
// own postponed functions build values and catch failures.

import lazyheap { Account, Definition, Lazy, LazyHeap, Pace, Problem }
import random
import ./helpers { paces }
import ./plain { Node, Plain, code_of }

// Each program runs with Ints as its items, and with items that own memory.
trait Numbered {
  of_number(n: Int) -> Self
  number(self) -> Int
}

data Title { text: Text }

Int is Numbered {
  fn of_number(n: Int) -> Int { n }
  fn number(self) -> Int { self }
}

Title is Numbered {
  fn of_number(n: Int) -> Title { Title { text: "The track whose number is {n}" } }
  fn number(self) -> Int {
    @text.words().last()?.to_int() else panic("the title was damaged")
  }
}

// A program's values are numbered in the order that they're made.
type Make =
  | finite(Size)
  | naturals
  | declared
  | map(Int)
  | filter(Int)
  | append(Int, Int)
  | interleave(Int, Int)
  | tail(Int)
  | rescue(Int)
  | head_onto(Int, Int)
  | split_head(Int)
  | swap(Int)
  | first(Int)
  | second(Int)
  | pair(Int, Int)
  | split_at(Int, Size)
  | span(Int)
  | partition(Int)
  | cycle(Int)
  | late_cycle(Int)
  | cons(Int, Int)

// `define` defines the newest value that's still undefined, and `forget` puts an empty list in a
// value's place. `skip` passes a list's first item without computing it, and `peek` then gets it.
// `look_and_play` checks a look against the play that follows it.
type Step =
  | make(Make)
  | define(Int)
  | play(Int)
  | skip(Int)
  | peek(Int)
  | forget(Int)
  | collect
  | name(Int, Text)
  | account
  | look(Int)
  | look_and_play(Int)

fn random_program(seed: Int) -> List<Step> {
  var rng = random.new(seed), steps: List<Step> = [:make(:naturals), :make(:split_at(0, 3))]
  var lists: List<Int> = [0], pairs: List<Int> = [1]
  for _ in 0..70 {
    count = lists.size + pairs.size
    (a, b) = (pick(edit rng, lists, count), pick(edit rng, lists, count))
    (pair, n) = (pick(edit rng, pairs, count), rng.below(6))
    of_lists: List<Make> = [:finite(n), :declared, :map(a), :filter(a)]
    of_own: List<Make> = [:tail(a), :rescue(a), :rescue(a), :head_onto(a, b)]
    of_rare: List<Make> = [:cycle(a), :late_cycle(a), :cons(a, b)]
    of_both: List<Make> = [:append(a, b), :interleave(a, b), :first(pair), :second(pair)]
    of_pairs: List<Make> = [:pair(a, b), :split_at(a, n), :span(a), :partition(a), :split_head(a)]
    of_nested: List<Make> = [:declared, :pair(pair, pair), :second(pair), :swap(pair)]
    others: List<Step> = [:define(a), :define(a), :define(pair), :forget(b), :collect, :collect]
    match rng.below(14) {
      0..=3 => {
        lists.push(count)
        steps.push(:make((of_lists + of_own + of_both + of_both)[rng.below(16)]))
      }
      4..=5 => {
        pairs.push(count)
        steps.push(:make((of_pairs + of_nested)[rng.below(9)]))
      }
      6..=8 => steps.push(others[rng.below(others.size)])
      9 => {
        lists.push(count)
        steps.push(:make(of_rare[rng.below(of_rare.size)]))
      }
      10 => steps.extend(List.filled(1 + n, if n % 2 == 0 { Step.skip(a) } else { :peek(a) }))
      else => steps.extend(List.filled(1 + n, Step.play(a)))
    }
  }

  steps
}

// Deep nests of joins, whose versions are shared, played in any order and defined by each other.
fn random_joins(seed: Int) -> List<Step> {
  var rng = random.new(seed), steps: List<Step> = [:make(:finite(2))], made = 1
  for _ in 0..70 {
    (newest, a, b) = (made - 1 - rng.below(min(made, 2)), rng.below(made), rng.below(made))
    parts: List<Make> = [:finite(rng.below(3)), :declared, :map(a), :tail(a), :rescue(a)]
    step: Step = match rng.below(10) {
      0..=3 => :make(:append(newest, b))
      4 => :make(:append(a, newest))
      5..=6 => :make(parts[rng.below(parts.size)])
      7 => :define(a)
      else => :play(if rng.below(2) == 0 { newest } else { a })
    }

    steps.extend(List.filled(if step is :play(_) { 1 + rng.below(8) } else { 1 }, step))
    if step is :make(_) { made += 1 }
  }

  steps
}

// This is usually one of the newest values of the right kind.
fn pick(edit rng: random.Rng, suitable: [Int], count: Int) -> Int {
  if rng.below(20) == 0 { return rng.below(count) }
  suitable[suitable.size - 1 - rng.below(min(suitable.size, 5))]
}

// Returns what each read gave, and how many steps came before one that might never end.
fn run_plain(steps: [Step]) -> (List<Text>, Int) {
  var plain = Plain.new(), values = List<Int>(), undefined = List<Int>(), heard = List<Text>()
  for done, step in steps {
    match step {
      :make(make) => {
        node = plain_node(edit plain, values, make)
        values.push(plain.add(node))
        if make is :declared { undefined.push(values[values.size - 1]) }
      }
      :define(a) => if undefined.pop() is some(at) { plain.nodes[at] = :same_as(values[a]) }
      :forget(a) => values[a] = plain.add(:empty)
      :collect | :name(_, _) | :account | :look(_) => {}
      :play(a) | :look_and_play(a) | :skip(a) | :peek(a) => {
        outcome = read_plain(edit plain, edit values[a], step) catch stuck { stuck.reason }
        if outcome == "too_long" { return (heard, done) }
        heard.push(outcome)
      }
    }
  }

  (heard, steps.size)
}

fn read_plain(edit plain: Plain, edit list: Int, step: Step) -> Text {
  if step is :play(_) | :look_and_play(_) {
    (item, rest) = plain.next(list) else return "end"
    list = rest
    return "{item}"
  }

  (head, rest) = plain.open(list) else return "end"
  list = rest
  if step is :peek(_) { "{plain.number(head)}" } else { "skipped" }
}

fn plain_node(edit plain: Plain, values: [Int], make: Make) -> Node {
  match make {
    :finite(size) => {
      var list = Node.empty
      for n in reverse 0..size { list = :cons(plain.add(:item(n)), plain.add(list)) }
      list
    }
    :naturals => :count_from(0)
    :declared => :undefined
    :map(a) => :map_plus_one(values[a])
    :filter(a) => :filter_even(values[a])
    :append(a, b) => :append(values[a], values[b])
    :interleave(a, b) => :interleave(values[a], values[b])
    :tail(a) => :postponed_tail(values[a])
    :rescue(a) => :postponed_rescue(values[a])
    :head_onto(a, b) => :cons(plain.add(:postponed_head(values[a])), values[b])
    :split_head(a) => :postponed_split(values[a])
    :swap(a) => :postponed_swap(values[a])
    :first(a) => :first(values[a])
    :second(a) => :second(values[a])
    :pair(a, b) => :pair(values[a], values[b])
    :split_at(a, count) => :split_at(values[a], count)
    :span(a) => :span_below_five(values[a])
    :partition(a) => :partition_even(values[a])
    :cycle(a) => :same_as(plain.add_cycle(values[a]))
    :late_cycle(a) => :postponed_cycle(values[a])
    :cons(a, b) => :cons(values[a], values[b])
  }
}

// Returns what each read gave, and how many computations that took.
fn run<Item: Owned + Copy + Numbered>(
  steps: [Step],
  pace: Pace,
  performs_selections: Bool = true,
) -> (List<Text>, Int) {
  var heap = LazyHeap<Item>.new(pace, performs_selections)
  var values = List<Lazy>(), heard = List<Text>(), undefined = List<Definition>()
  for step in steps {
    match step {
      :make(make) => {
        value = make_value(edit heap, values, edit undefined, make)
        values.push(value)
      }
      :define(a) => if undefined.pop() is some(definition) {
        heap.define(definition, heap.share(values[a]))
      }
      :forget(a) => heap.release(replace(edit values[a], heap.empty()))
      :collect => {
        before = heap.report().computations
        heap.collect()
        expect heap.report().computations == before
      }
      :name(a, name) => heap.set_name(values[a], name)
      :account => _ = checked_account(edit heap)
      :look(a) => check_look(edit heap, values[a])
      :look_and_play(a) => heard.push(look_and_play(edit heap, edit values[a]))
      :play(a) | :skip(a) | :peek(a) => {
        heard.push(read_value(edit heap, edit values[a], step) catch problem { Text(problem.name) })
      }
    }
  }

  for definition in take undefined { heap.define(definition, heap.empty()) }
  if steps.has(:account) { release_line_by_line(edit heap, edit values) }
  for value in take values { heap.release(value) }
  heap.collect()
  expect heap.report().live_cells == 0 and heap.report().handles == 0
  (heard, heap.report().computations)
}

fn checked_account<Item: Owned + Copy>(edit heap: LazyHeap<Item>) -> Account {
  before = heap.report()
  account = heap.account()
  after = heap.report()
  expect after.collections == before.collections + 1 and after.computations == before.computations
  expect account.lines.sum(line => line.cells_alone) + account.shared_cells == after.live_cells
  expect account.lines.sum(line => line.handles) == after.handles
  account
}

// Gives each run of five values a name, and checks what releasing each of those lines frees.
fn release_line_by_line<Item: Owned + Copy>(edit heap: LazyHeap<Item>, edit values: List<Lazy>) {
  for n, value in values { heap.set_name(value, "{n / 5}") }
  while not values.is_empty() {
    last = (values.size - 1) / 5
    account = checked_account(edit heap)
    line = account.lines.first_where(line => line.name == "{last}") else panic("it has a line")
    live_cells = heap.report().live_cells
    for value in take values.split_off(5 * last) { heap.release(value) }
    heap.collect()
    expect heap.report().live_cells == live_cells - line.cells_alone
  }
}

// Checks that what a look shows is then played with no computing, and that it shows all that a look
// at one item at a time does.
fn check_look<Item: Owned + Copy + Numbered>(edit heap: LazyHeap<Item>, list: Lazy) {
  before = heap.report()
  shown = heap.coming_up(list, 8)
  expect heap.report() == before and shown.size <= 8

  var rest = heap.share(list)
  for item in shown { expect heap.next(edit rest)?.number() == item.number() }
  expect heap.report().computations == before.computations
  expect shown.size == 8 or heap.coming_up(rest, 1).is_empty()
  heap.release(rest)
}

// Plays one item, and checks that a look showed it just if playing it needed no computing.
fn look_and_play<Item: Owned + Copy + Numbered>(
  edit heap: LazyHeap<Item>,
  edit list: Lazy,
) -> Text {
  shown = heap.coming_up(list, 1).map(item => item.number())
  before = heap.report().computations
  outcome = read_value(edit heap, edit list, :play(0)) catch problem { Text(problem.name) }
  if outcome.to_int() is some(number) and heap.report().computations == before {
    expect shown == [number]
  } else {
    expect shown == []
  }

  outcome
}

fn read_value<Item: Owned + Copy + Numbered>(
  edit heap: LazyHeap<Item>,
  edit list: Lazy,
  step: Step,
) -> Text {
  if step is :play(_) {
    item = heap.next(edit list) else return "end"
    return "{item.number()}"
  }

  head = heap.next_lazy(edit list) else return "end"
  outcome: Text = if step is :peek(_) {
    "{heap.get(head).number()}" catch problem { Text(problem.name) }
  } else {
    "skipped"
  }

  heap.release(head)
  outcome
}

fn make_value<Item: Owned + Copy + Numbered>(
  edit heap: LazyHeap<Item>,
  values: [Lazy],
  edit undefined: List<Definition>,
  make: Make,
) -> Lazy {
  match make {
    :finite(size) => heap.list(List.filled_by(size, n => Item.of_number(n)))
    :naturals => heap.iterate(Item.of_number(0), plus_one<Item>)
    :declared => {
      (value, definition) = heap.declare()
      undefined.push(definition)
      value
    }
    :map(a) => heap.map(heap.share(values[a]), plus_one<Item>)
    :filter(a) => heap.filter(heap.share(values[a]), is_even<Item>)
    :append(a, b) => heap.append(heap.share(values[a]), heap.share(values[b]))
    :interleave(a, b) => heap.interleave(heap.share(values[a]), heap.share(values[b]))
    :tail(a) => heap.postpone(heap.share(values[a]), tail_of<Item>)
    :rescue(a) => heap.postpone(heap.share(values[a]), rescue<Item>)
    :head_onto(a, b) =>
      heap.cons(heap.postpone(heap.share(values[a]), head_of<Item>), heap.share(values[b]))
    :split_head(a) => heap.postpone(heap.share(values[a]), split_head<Item>)
    :swap(a) => heap.postpone(heap.share(values[a]), swap_halves<Item>)
    :first(a) => heap.first(heap.share(values[a]))
    :second(a) => heap.second(heap.share(values[a]))
    :pair(a, b) => heap.pair(heap.share(values[a]), heap.share(values[b]))
    :split_at(a, count) => heap.split_at(heap.share(values[a]), count)
    :span(a) => heap.span(heap.share(values[a]), is_below_five<Item>)
    :partition(a) => heap.partition(heap.share(values[a]), is_even<Item>)
    :cycle(a) => heap.cycle(heap.share(values[a]))
    :late_cycle(a) => heap.postpone(heap.share(values[a]), cycle_and_collect<Item>)
    :cons(a, b) => heap.cons(heap.share(values[a]), heap.share(values[b]))
  }
}

fn plus_one<Item: Numbered>(item: Item) -> Item { Item.of_number(item.number() + 1) }
fn is_even<Item: Numbered>(item: Item) -> Bool { item.number() % 2 == 0 }
fn is_below_five<Item: Numbered>(item: Item) -> Bool { item.number() < 5 }

fn tail_of<Item: Owned + Copy>(edit heap: LazyHeap<Item>, take list: Lazy) -> Lazy {
  var rest = list
  _ = heap.next_lazy(edit rest)
  rest
}

// For an empty list, this gives a value of the wrong kind.
fn head_of<Item: Owned + Copy>(edit heap: LazyHeap<Item>, take list: Lazy) -> Lazy {
  var rest = list
  heap.item(heap.next(edit rest) else return rest)
}

fn split_head<Item: Owned + Copy>(edit heap: LazyHeap<Item>, take list: Lazy) -> Lazy {
  var rest = list
  head = heap.next(edit rest) else return heap.pair(heap.empty(), rest)
  heap.pair(heap.list([head]), rest)
}

fn swap_halves<Item: Owned + Copy>(edit heap: LazyHeap<Item>, take pair: Lazy) -> Lazy {
  (first, second) = heap.halves(pair)
  heap.pair(second, first)
}

// This declares and defines a value, collects and takes an account, while work is running.
fn cycle_and_collect<Item: Owned + Copy>(edit heap: LazyHeap<Item>, take list: Lazy) -> Lazy {
  whole = heap.cycle(list)

  // The run that the others are compared with never collects.
  if heap.report().collections > 0 {
    heap.collect()
    heap.set_name(whole, "cycle")
    _ = checked_account(edit heap)
  }

  whole
}

// Copies a list. Where that fails, it puts in the failure's code, and goes on with what failed.
fn rescue<Item: Owned + Copy + Numbered>(edit heap: LazyHeap<Item>, take list: Lazy) -> Lazy {
  var rest = list
  next = heap.next(edit rest) catch problem {
    return heap.cons(heap.item(Item.of_number(code_of(problem.name))), rest)
  }

  item = next else return heap.empty()
  heap.cons(heap.item(item), heap.postpone(rest, rescue<Item>))
}

test "a program gives the same items, for the same work, whenever collections happen" (seed: u32) {
  check_against_plain(random_program(seed))
}

test "so does a program that's mostly joins" (seed: u32) { check_against_plain(random_joins(seed)) }

fn check_against_plain(program: [Step]) {
  (expected, size) = run_plain(program)
  steps = program[..size]
  (heard, computations) = run<Int>(steps.filter(step => step is not :collect), :manual)
  expect heard == expected
  for pace in paces {
    expect run<Int>(steps, pace) == (expected, computations)
    expect run<Title>(steps, pace) == (expected, computations)
    expect run<Int>(steps, pace, performs_selections: false) == (expected, computations)
  }
}

// Puts names and accounts between a program's steps.
fn with_accounts(steps: [Step], seed: Int) -> List<Step> {
  var rng = random.new(seed), mixed = List<Step>(), made = 0
  for step in steps {
    mixed.push(step)
    if step is :make(_) { made += 1 }
    if rng.below(3) == 0 { mixed.push(:name(rng.below(made), "x".repeat(rng.below(4)))) }
    if rng.below(10) == 0 { mixed.push(:account) }
  }

  mixed + [Step.account]
}

test "names and accounts change nothing that a program gives, and each account is true" (
  seed: u32,
) {
  program = random_program(seed)
  (expected, size) = run_plain(program)
  (_, computations) = run<Int>(program[..size].filter(step => step is not :collect), :manual)
  steps = with_accounts(program[..size], seed)
  for pace in paces {
    expect run<Int>(steps, pace) == (expected, computations)
    expect run<Title>(steps, pace, performs_selections: false) == (expected, computations)
  }
}

// Puts looks between a program's steps, and before some of its plays.
fn with_looks(steps: [Step], seed: Int) -> List<Step> {
  var rng = random.new(seed), mixed = List<Step>(), made = 0
  for step in steps {
    mixed.push(if step is :play(a) and rng.below(2) == 0 { :look_and_play(a) } else { step })
    if step is :make(_) { made += 1 }
    if rng.below(2) == 0 { mixed.push(:look(rng.below(made))) }
  }

  mixed
}

test "a look shows just what can be played with no computing, and changes nothing" (seed: u32) {
  program = random_program(seed)
  (expected, size) = run_plain(program)
  (_, computations) = run<Int>(program[..size].filter(step => step is not :collect), :manual)
  steps = with_looks(program[..size], seed)
  expect run<Int>(steps.filter(step => step is not :collect), :manual) == (expected, computations)
  for pace in paces {
    expect run<Int>(steps, pace) == (expected, computations)
    expect run<Title>(steps, pace, performs_selections: false) == (expected, computations)
  }
}

test "the random programs give many items, and meet every kind of failure" {
  heard = List.filled_by(100, seed => run_plain(random_program(seed)).0).flat_map(each => each)
  expect heard.count(text => text.to_int() is not none) > heard.size / 4
  expect heard.has("end")
    and heard.has("skipped")
    and Problem.all.all(problem => heard.has(problem.name))

  // These are failures that a program's function caught.
  for problem in [Problem.depends_on_itself, :not_defined, :not_a_list] {
    expect heard.has("{code_of(problem.name)}")
  }
}

// The steps that make a value, and then define the newest undefined one as that. The first three
// values are the declared ones, and `count` have been made so far.
fn definitions(count: Int) -> List<List<Step>> {
  var makes: List<Make> = [:finite(1)]
  for a in 0..3 {
    makes.extend([:first(a), :second(a)])
    for b in 0..3 { makes.push(:pair(a, b)) }
  }

  made = makes.map(make => List<Step>() + [:make(make), :define(count)])
  made + List.filled_by(3, a => List<Step>() + [:make(:finite(0)), :define(a)])
}

test "any three values that are defined by each other can be read, loops and all" {
  start = List.filled(3, Step.make(:declared)) + each(definitions(3))
  (middles, lasts) = (definitions(4), definitions(5))
  for middle in middles {
    for last in lasts {
      steps = start + middle + last + [:play(0), :play(1), :play(2), :play(0)]
      (expected, size) = run_plain(steps)
      expect size == steps.size
      expect run<Int>(steps, :manual).0 == expected and run<Int>(steps, :every(0)).0 == expected

      looks: List<Step> = [:look(2), :look_and_play(0), :look_and_play(1), :look_and_play(2)]
      expect run<Int>(start + middle + last + looks + [:play(0)], :manual).0 == expected
    }
  }
}
