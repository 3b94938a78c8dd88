// Laws that are stated from a program's side of the heap.

import ./lazyheap { Account, Lazy, LazyHeap }

fn own_change(item: Int) -> Int { item }
fn own_check(_item: Int) -> Bool { true }
fn own_build(edit _heap: LazyHeap<Int>, take value: Lazy) -> Lazy { value }

// After this, the prover has to allow that a heap holds a program's function of each kind.
pub fn postpone_each_kind(edit heap: LazyHeap<Int>, take list: Lazy) -> Lazy {
  heap.postpone(heap.filter(heap.map(list, own_change), own_check), own_build)
}

// A collection calls none of them, by any route.
pub fn collect(edit heap: LazyHeap<Int>, take list: Lazy) -> Lazy {
  claim own_change never called
  claim own_check never called
  claim own_build never called

  postponed = postpone_each_kind(edit heap, list)
  heap.collect()
  postponed
}

// Nor does naming a handle, or taking an account.
pub fn name_and_account(edit heap: LazyHeap<Int>, take list: Lazy, name: Str) -> Account {
  claim own_change never called
  claim own_check never called
  claim own_build never called

  heap.set_name(postpone_each_kind(edit heap, list), name)
  heap.account()
}

// Nor does a look at what's coming up.
pub fn look(edit heap: LazyHeap<Int>, take list: Lazy, count: Int) -> List<Int> {
  claim own_change never called
  claim own_check never called
  claim own_build never called

  heap.coming_up(postpone_each_kind(edit heap, list), count)
}
