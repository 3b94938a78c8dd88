// The steps that a program is made of, and the ways of drawing one.

import random

// A program's values are numbered in the order that they're made.
pub type Make =
  | finite(Size)
  | naturals
  | declared
  | map(Int)
  | filter(Int)
  | append(Int, Int)
  | interleave(Int, Int)
  | tail(Int)
  | rescue(Int)
  | head_onto(Int, Int)
  | split_head(Int)
  | swap(Int)
  | first(Int)
  | second(Int)
  | pair(Int, Int)
  | split_at(Int, Size)
  | span(Int)
  | partition(Int)
  | cycle(Int)
  | late_cycle(Int)
  | cons(Int, Int)

// `define` defines the newest value that's still undefined, and `forget` puts an empty list in a
// value's place. `skip` passes a list's first item without computing it, and `peek` then gets it.
// `look_and_play` checks a look against the play that follows it.
pub type Step =
  | make(Make)
  | define(Int)
  | play(Int)
  | skip(Int)
  | peek(Int)
  | forget(Int)
  | collect
  | name(Int, Text)
  | account
  | look(Int)
  | look_and_play(Int)

pub fn random_program(seed: Int) -> List<Step> {
  var rng = random.new(seed), steps: List<Step> = [:make(:naturals), :make(:split_at(0, 3))]
  var lists: List<Int> = [0], pairs: List<Int> = [1]
  for _ in 0..70 {
    count = lists.size + pairs.size
    (a, b) = (pick(edit rng, lists, count), pick(edit rng, lists, count))
    (pair, n) = (pick(edit rng, pairs, count), rng.below(6))
    of_lists: List<Make> = [:finite(n), :declared, :map(a), :filter(a)]
    of_own: List<Make> = [:tail(a), :rescue(a), :rescue(a), :head_onto(a, b)]
    of_rare: List<Make> = [:cycle(a), :late_cycle(a), :cons(a, b)]
    of_both: List<Make> = [:append(a, b), :interleave(a, b), :first(pair), :second(pair)]
    of_pairs: List<Make> = [:pair(a, b), :split_at(a, n), :span(a), :partition(a), :split_head(a)]
    of_nested: List<Make> = [:declared, :pair(pair, pair), :second(pair), :swap(pair)]
    others: List<Step> = [:define(a), :define(a), :define(pair), :forget(b), :collect, :collect]
    match rng.below(14) {
      0..=3 => {
        lists.push(count)
        steps.push(:make(one_of(edit rng, of_lists + of_own + of_both + of_both)))
      }
      4..=5 => {
        pairs.push(count)
        steps.push(:make(one_of(edit rng, of_pairs + of_nested)))
      }
      6..=8 => steps.push(one_of(edit rng, others))
      9 => {
        lists.push(count)
        steps.push(:make(one_of(edit rng, of_rare)))
      }
      10 => steps.extend(List.filled(1 + n, if n % 2 == 0 { Step.skip(a) } else { :peek(a) }))
      else => steps.extend(List.filled(1 + n, Step.play(a)))
    }
  }

  steps
}

// Deep nests of joins, whose versions are shared, played in any order and defined by each other.
pub fn random_joins(seed: Int) -> List<Step> {
  var rng = random.new(seed), steps: List<Step> = [:make(:finite(2))], made = 1
  for _ in 0..70 {
    (newest, a, b) = (made - 1 - rng.below(min(made, 2)), rng.below(made), rng.below(made))
    parts: List<Make> = [:finite(rng.below(3)), :declared, :map(a), :tail(a), :rescue(a)]
    step: Step = match rng.below(10) {
      0..=3 => :make(:append(newest, b))
      4 => :make(:append(a, newest))
      5..=6 => :make(one_of(edit rng, parts))
      7 => :define(a)
      else => :play(if rng.below(2) == 0 { newest } else { a })
    }

    steps.extend(List.filled(if step is :play(_) { 1 + rng.below(8) } else { 1 }, step))
    if step is :make(_) { made += 1 }
  }

  steps
}

fn one_of<T: Copy>(edit rng: random.Rng, choices: [T]) -> T { choices[rng.below(choices.size)] }

// This is usually one of the newest values of the right kind.
fn pick(edit rng: random.Rng, suitable: [Int], count: Int) -> Int {
  if rng.below(20) == 0 { return rng.below(count) }
  suitable[suitable.size - 1 - rng.below(min(suitable.size, 5))]
}

// Puts names and accounts between a program's steps.
pub fn with_accounts(steps: [Step], seed: Int) -> List<Step> {
  var rng = random.new(seed), mixed = List<Step>(), made = 0
  for step in steps {
    mixed.push(step)
    if step is :make(_) { made += 1 }
    if rng.below(3) == 0 { mixed.push(:name(rng.below(made), "x".repeat(rng.below(4)))) }
    if rng.below(10) == 0 { mixed.push(:account) }
  }

  mixed + [Step.account]
}

// Puts looks between a program's steps, and before some of its plays.
pub fn with_looks(steps: [Step], seed: Int) -> List<Step> {
  var rng = random.new(seed), mixed = List<Step>(), made = 0
  for step in steps {
    mixed.push(if step is :play(a) and rng.below(2) == 0 { :look_and_play(a) } else { step })
    if step is :make(_) { made += 1 }
    if rng.below(2) == 0 { mixed.push(:look(rng.below(made))) }
  }

  mixed
}

// The steps that make a value, and then define the newest undefined one as that. The first three
// values are the declared ones, and `count` have been made so far.
pub fn definitions(count: Int) -> List<List<Step>> {
  var makes: List<Make> = [:finite(1)]
  for a in 0..3 {
    makes.extend([:first(a), :second(a)])
    for b in 0..3 { makes.push(:pair(a, b)) }
  }

  made = makes.map(make => List<Step>() + [:make(make), :define(count)])
  made + List.filled_by(3, a => List<Step>() + [:make(:finite(0)), :define(a)])
}
