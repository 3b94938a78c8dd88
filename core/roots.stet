// The addresses that the program holds. Its handles name slots here, so that a collection can move
// a cell without finding the handles.

import ./cells { Address }

// The vacant slots form a linked list.
type Slot = held(Address) | vacant(u32?)

pub type Roots { slots: List<Slot>, first_vacant: u32?, pub readonly count: Size }

pub fn Roots.new() -> Roots { Roots { slots: [], first_vacant: none, count: 0 } }

// Returns the slot that now holds the address.
pub fn Roots.add(edit self, address: Address) -> u32 {
  @count += 1
  if @first_vacant is some(slot) {
    :vacant(next) = replace(edit @slots[slot], :held(address)) else panic("a held slot was listed")
    @first_vacant = next
    return slot
  }

  slot = u32.of(@slots.size) else panic("the heap has more than 2^32 handles")
  @slots.push(:held(address))
  slot
}

pub inline fn Roots.get(self, slot: u32) -> Address {
  some(:held(address)) = @slots.get(slot) else panic("the handle belongs to another heap")
  address
}

pub inline fn Roots.set(edit self, slot: u32, address: Address) { @slots[slot] = :held(address) }

pub fn Roots.remove(edit self, slot: u32) -> Address {
  address = @get(slot)
  @slots[slot] = :vacant(@first_vacant)
  @first_vacant = slot
  @count -= 1
  address
}

// What close_scope needs to remove all the roots that were added since open_scope.
pub type Scope { slot_count: Size, first_vacant: u32?, count: Size }

// Until the scope is closed, new roots go after the existing slots, and older ones have to stay.
pub fn Roots.open_scope(edit self) -> Scope {
  Scope { slot_count: @slots.size, first_vacant: @first_vacant.take(), count: @count }
}

pub fn Roots.close_scope(edit self, scope: Scope) {
  @slots.truncate(scope.slot_count)
  @first_vacant = scope.first_vacant
  @count = scope.count
}

// How many slots a collection has to visit, vacant ones included.
pub fn Roots.slot_count(self) -> Size { @slots.size }

pub fn Roots.relocate(edit self, new_address: fn(Address) -> Address) {
  for edit slot in @slots {
    if slot is :held(address) { slot = :held(new_address(address)) }
  }
}
