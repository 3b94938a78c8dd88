// Times the account on large heaps with many names, and checks what it says.

import lazyheap { Account, AccountLine, Backlog, Lazy, LazyHeap }
import ./helpers { measure, skip, time_limit }

const item_count = 1_000_000
const name_count = 100_000

// Every name holds the start of a list, or each a different place in it, or each a different place
// in a loop, or each a different depth in a nest of pairs that has the list at its bottom.
type Load = crowd | queue | ring | nest

fn name_for(n: Int) -> Text { "show {n.zero_pad(6)}" }

fn build(edit heap: LazyHeap<Int>, load: Load) {
  var value = heap.list(List.filled_by(item_count, n => n))
  if load is :ring {
    value = heap.cycle(value)
    skip(edit heap, edit value, item_count + 1)
  }

  for n in reverse 0..name_count {
    for _ in 0..item_count / name_count {
      match load {
        :crowd => {}
        :queue | :ring => if n < name_count - 1 { _ = heap.next(edit value) }
        :nest => value = heap.pair(value, heap.empty())
      }
    }

    heap.set_name(heap.share(value), name_for(n))
  }

  heap.release(value)
}

fn expected(load: Load) -> Account {
  var lines = List.filled_by(name_count, n => {
    length = if load is :queue { 10 * (n + 1) } else { item_count }
    backlog = Backlog { length, holder: if load is :nest { :pair } else { :handle } }
    AccountLine { name: name_for(n), handles: 1, backlog }
  })

  match load {
    :crowd => Account { lines, shared_cells: 2_000_001, shared_items: 1_000_000 }
    :ring => Account { lines, shared_cells: 2_000_000, shared_items: 1_000_000 }
    // The handle that's furthest behind keeps ten entries alone.
    :queue => {
      last = lines.remove(name_count - 1)
      lines.insert(0, AccountLine { ..last, cells_alone: 20, items_alone: 10 })
      Account { lines, shared_cells: 1_999_981, shared_items: 999_990 }
    }
    // The outermost handle keeps ten pairs alone.
    :nest => {
      lines[0].cells_alone = 20
      Account { lines, shared_cells: 3_999_981, shared_items: 1_000_000 }
    }
  }
}

fn take_account(load: Load) -> Text {
  var heap = LazyHeap<Int>.new()
  build(edit heap, load)
  start = Clock.monotonic()
  account = heap.account()
  time = Clock.monotonic() - start
  if account != expected(load) { panic("the account of {load.name} is wrong") }
  "{time.ms()} ms for the account"
}

// Gives one handle a million long names, for its caller to measure the memory.
fn rename() {
  var heap = LazyHeap<Int>.new()
  handle = heap.item(0)
  for n in 0..1_000_000 { heap.set_name(handle, n.zero_pad(1000)) }
  if heap.account().lines[0].name != 999_999.zero_pad(1000) { panic("the last name is wrong") }
}

fn main() -> u8 {
  match Env.args() {
    [] => for load in Load.all { measure(load.name, time_limit, () => take_account(load)) }
    ["rename"] => rename()
    else => {
      Log.line("usage: accounts [rename]")
      return 2
    }
  }

  0
}
