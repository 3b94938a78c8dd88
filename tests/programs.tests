// Random programs give the plain version's items and failures, whenever collections happen. They
// share values, define them in terms of each other, and sometimes use one of the wrong kind. Their
// own postponed functions build values and catch failures.

import lazyheap { Problem }
import ./helpers { paces }
import ./programs/draw {
  Step, definitions, random_joins, random_program, with_accounts, with_looks,
}
import ./programs/items { Title }
import ./programs/plain { code_of }
import ./programs/run_heap { run }
import ./programs/run_plain { run_plain }

// Cuts a program short before any read that might never end. Returns those steps, and what every
// run of them has to give: the plain version's items and failures, and the computations of a heap
// that never collects.
fn prepare(program: [Step]) -> (List<Step>, (List<Text>, Int)) {
  (expected, size) = run_plain(program)
  steps = copy program[..size]
  (heard, computations) = run_uncollected(steps)
  expect heard == expected
  (steps, (expected, computations))
}

fn run_uncollected(steps: [Step]) -> (List<Text>, Int) {
  run<Int>(steps.filter(step => step is not :collect), :manual)
}

test "a program gives the same items, for the same work, whenever collections happen" (seed: u32) {
  check_against_plain(random_program(seed))
}

test "so does a program that's mostly joins" (seed: u32) { check_against_plain(random_joins(seed)) }

fn check_against_plain(program: [Step]) {
  (steps, expected) = prepare(program)
  for pace in paces {
    expect run<Int>(steps, pace) == expected
    expect run<Title>(steps, pace) == expected
    expect run<Int>(steps, pace, performs_selections: false) == expected
  }
}

test "names and accounts change nothing that a program gives, and each account is true" (
  seed: u32,
) {
  (program, expected) = prepare(random_program(seed))
  steps = with_accounts(program, seed)
  for pace in paces {
    expect run<Int>(steps, pace) == expected
    expect run<Title>(steps, pace, performs_selections: false) == expected
  }
}

test "a look shows just what can be played with no computing, and changes nothing" (seed: u32) {
  (program, expected) = prepare(random_program(seed))
  steps = with_looks(program, seed)
  expect run_uncollected(steps) == expected
  for pace in paces {
    expect run<Int>(steps, pace) == expected
    expect run<Title>(steps, pace, performs_selections: false) == expected
  }
}

test "the random programs give many items, and meet every kind of failure" {
  heard = List.filled_by(100, seed => run_plain(random_program(seed)).0).flat_map(each => each)
  expect heard.count(text => text.to_int() is not none) > heard.size / 4
  expect heard.has("end")
    and heard.has("skipped")
    and Problem.all.all(problem => heard.has(problem.name))

  // These are failures that a program's function caught.
  for problem in [Problem.depends_on_itself, :not_defined, :not_a_list] {
    expect heard.has("{code_of(problem.name)}")
  }
}

test "any three values that are defined by each other can be read, loops and all" {
  start = List.filled(3, Step.make(:declared)) + each(definitions(3))
  (middles, lasts) = (definitions(4), definitions(5))
  for middle in middles {
    for last in lasts {
      steps = start + middle + last + [:play(0), :play(1), :play(2), :play(0)]
      (expected, size) = run_plain(steps)
      expect size == steps.size
      expect run<Int>(steps, :manual).0 == expected and run<Int>(steps, :every(0)).0 == expected

      looks: List<Step> = [:look(2), :look_and_play(0), :look_and_play(1), :look_and_play(2)]
      expect run<Int>(start + middle + last + looks + [:play(0)], :manual).0 == expected
    }
  }
}
