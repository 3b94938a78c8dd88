// A plain version of the heap, for tests to compare with. It recurses, never frees anything, and
// shares no code with the package.

// Values are named by their position in a list of nodes.
pub type Node =
  | item(Int)
  | empty
  | cons(Int, Int)
  | pair(Int, Int)
  | undefined
  | same_as(Int)
  | broken(Text)
  | first(Int)
  | second(Int)
  | count_from(Int)
  | plus_one(Int)
  | map_plus_one(Int)
  | filter_even(Int)
  | append(Int, Int)
  | interleave(Int, Int)
  | split_at(Int, Int)
  | span_below_five(Int)
  | partition_even(Int)
  | postponed_tail(Int)
  | postponed_head(Int)
  | postponed_split(Int)
  | postponed_swap(Int)
  | postponed_rescue(Int)
  | postponed_cycle(Int)

// The name of the package's Problem, or "too_long" for a search that may never end.
pub data Stuck { reason: Text }

// The item that stands for a failure which a program has caught.
pub fn code_of(reason: Str) -> Int { -reason.bytes.sum(byte => Int(byte)) }

pub type Plain { pub nodes: List<Node>, busy: Set<Int> }

pub fn Plain.new() -> Plain { Plain { nodes: [], busy: Set() } }

pub fn Plain.add(edit self, take node: Node) -> Int {
  @nodes.push(node)
  @nodes.size - 1
}

pub fn Plain.add_cycle(edit self, list: Int) -> Int { @add(:append(list, @nodes.size)) }

// A list's first item and the rest of it.
pub fn Plain.next(edit self, list: Int) -> (Int, Int)? {
  (head, tail) = try @open(list)
  (@number(head), tail)
}

pub fn Plain.open(edit self, list: Int) -> (Int, Int)? {
  match @value(list) {
    :empty => none
    :cons(head, tail) => (head, tail)
    else => fail Stuck { reason: "not_a_list" }
  }
}

pub fn Plain.number(edit self, item: Int) -> Int {
  :item(n) = @value(item) else fail Stuck { reason: "not_an_item" }
  n
}

fn Plain.halves(edit self, pair: Int) -> (Int, Int) {
  :pair(first, second) = @value(pair) else fail Stuck { reason: "not_a_pair" }
  (first, second)
}

fn Plain.value(edit self, at: Int) -> Node {
  if @busy.has(at) { fail Stuck { reason: "depends_on_itself" } }
  if @busy.size > 100 { fail Stuck { reason: "too_long" } }
  @busy.add(at)
  node = @work_out(at) catch stuck {
    _ = @busy.swap_remove(at)
    fail stuck
  }

  _ = @busy.swap_remove(at)
  @nodes[at] = node
  node
}

fn Plain.work_out(edit self, at: Int) -> Node {
  node = copy @nodes[at]
  match node {
    :item(_) | :empty | :cons(_, _) | :pair(_, _) => node
    :undefined => fail Stuck { reason: "not_defined" }
    :broken(reason) => fail Stuck { reason }
    :same_as(other) => @value(other)
    :first(pair) => @value(@halves(pair).0)
    :second(pair) => @value(@halves(pair).1)
    :count_from(n) => :cons(@add(:item(n)), @add(:count_from(n + 1)))
    :plus_one(item) => :item(@number(item) + 1)
    :map_plus_one(list) => {
      (head, tail) = @open(list) else return :empty
      :cons(@add(:plus_one(head)), @add(:map_plus_one(tail)))
    }
    :filter_even(list) => {
      (head, tail) = @open(list) else return :empty
      rest = @add(:filter_even(tail))
      if @number(head) % 2 == 0 { :cons(head, rest) } else { @value(rest) }
    }
    :append(front, back) => {
      (head, tail) = @open(front) else return @value(back)
      :cons(head, @add(:append(tail, back)))
    }
    :interleave(one, other) => {
      (head, tail) = @open(one) else return @value(other)
      :cons(head, @add(:interleave(other, tail)))
    }
    :split_at(list, count) => {
      if count == 0 { return :pair(@add(:empty), list) }
      (head, tail) = @open(list) else return :pair(@add(:empty), @add(:empty))
      (front, back) = @select_both(:split_at(tail, count - 1))
      :pair(@add(:cons(head, front)), back)
    }
    :span_below_five(list) => {
      (head, tail) = @open(list) else return :pair(@add(:empty), @add(:empty))
      if @number(head) >= 5 { return :pair(@add(:empty), list) }
      (front, back) = @select_both(:span_below_five(tail))
      :pair(@add(:cons(head, front)), back)
    }
    :partition_even(list) => {
      (head, tail) = @open(list) else return :pair(@add(:empty), @add(:empty))
      (even, odd) = @select_both(:partition_even(tail))
      if @number(head) % 2 == 0 { return :pair(@add(:cons(head, even)), odd) }
      :pair(even, @add(:cons(head, odd)))
    }
    // A program's own computation runs once, even if it fails.
    else => {
      built = @build(node) catch stuck {
        @nodes[at] = :broken(stuck.reason)
        fail stuck
      }

      @nodes[at] = built
      @work_out(at)
    }
  }
}

fn Plain.build(edit self, node: Node) -> Node {
  match node {
    :postponed_tail(list) => if @open(list) is some((_, tail)) { :same_as(tail) } else { :empty }
    :postponed_head(list) => if @next(list) is some((n, _)) { :item(n) } else { :empty }
    :postponed_split(list) => {
      (n, tail) = @next(list) else return :pair(@add(:empty), @add(:empty))
      :pair(@add(:cons(@add(:item(n)), @add(:empty))), tail)
    }
    :postponed_swap(pair) => :pair(@add(:second(pair)), @add(:first(pair)))
    :postponed_rescue(list) => {
      next = @next(list) catch stuck {
        if stuck.reason == "too_long" { fail stuck }
        return :cons(@add(:item(code_of(stuck.reason))), list)
      }

      (n, tail) = next else return :empty
      :cons(@add(:item(n)), @add(:postponed_rescue(tail)))
    }
    :postponed_cycle(list) => :same_as(@add_cycle(list))
    else => panic("the node isn't a program's own computation")
  }
}

fn Plain.select_both(edit self, take pair: Node) -> (Int, Int) {
  source = @add(pair)
  (@add(:first(source)), @add(:second(source)))
}
