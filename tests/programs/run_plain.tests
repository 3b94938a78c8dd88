// Runs a program on the plain version.

import ./draw { Make, Step }
import ./plain { Node, Plain }

// Returns what each read gave, and how many steps came before one that might never end.
pub fn run_plain(steps: [Step]) -> (List<Text>, Int) {
  var plain = Plain.new(), values = List<Int>(), undefined = List<Int>(), heard = List<Text>()
  for done, step in steps {
    match step {
      :make(make) => {
        node = plain_node(edit plain, values, make)
        values.push(plain.add(node))
        if make is :declared { undefined.push(values[values.size - 1]) }
      }
      :define(a) => if undefined.pop() is some(at) { plain.nodes[at] = :same_as(values[a]) }
      :forget(a) => values[a] = plain.add(:empty)
      :collect | :name(_, _) | :account | :look(_) => {}
      :play(a) | :look_and_play(a) | :skip(a) | :peek(a) => {
        outcome = read_plain(edit plain, edit values[a], step) catch stuck { stuck.reason }
        if outcome == "too_long" { return (heard, done) }
        heard.push(outcome)
      }
    }
  }

  (heard, steps.size)
}

fn read_plain(edit plain: Plain, edit list: Int, step: Step) -> Text {
  if step is :play(_) | :look_and_play(_) {
    (item, rest) = plain.next(list) else return "end"
    list = rest
    return "{item}"
  }

  (head, rest) = plain.open(list) else return "end"
  list = rest
  if step is :peek(_) { "{plain.number(head)}" } else { "skipped" }
}

fn plain_node(edit plain: Plain, values: [Int], make: Make) -> Node {
  match make {
    :finite(size) => {
      var list = Node.empty
      for n in reverse 0..size { list = :cons(plain.add(:item(n)), plain.add(list)) }
      list
    }
    :naturals => :count_from(0)
    :declared => :undefined
    :map(a) => :map_plus_one(values[a])
    :filter(a) => :filter_even(values[a])
    :append(a, b) => :append(values[a], values[b])
    :interleave(a, b) => :interleave(values[a], values[b])
    :tail(a) => :postponed_tail(values[a])
    :rescue(a) => :postponed_rescue(values[a])
    :head_onto(a, b) => :cons(plain.add(:postponed_head(values[a])), values[b])
    :split_head(a) => :postponed_split(values[a])
    :swap(a) => :postponed_swap(values[a])
    :first(a) => :first(values[a])
    :second(a) => :second(values[a])
    :pair(a, b) => :pair(values[a], values[b])
    :split_at(a, count) => :split_at(values[a], count)
    :span(a) => :span_below_five(values[a])
    :partition(a) => :partition_even(values[a])
    :cycle(a) => :same_as(plain.add_cycle(values[a]))
    :late_cycle(a) => :postponed_cycle(values[a])
    :cons(a, b) => :cons(values[a], values[b])
  }
}
