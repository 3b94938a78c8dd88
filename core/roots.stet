// The addresses that the program holds. Its handles name slots here, so that a collection can move
// a cell without finding the handles.

import ./cells { Address }

// The held addresses are packed together, so a collection never visits a vacant slot.
pub type Roots {
  pub readonly addresses: List<Address>,
  // The slots of those addresses, and after them the vacant ones.
  slots: List<u32>,
  // Where each slot is in those lists.
  positions: List<u32>,
  // The most slots that there have been since memory was last given back.
  high_water: Size,
}
  // Every slot is listed exactly once, so no vacant one is lost and no two handles share one.
  claim @addresses.size <= @slots.size and @slots.size == @positions.size
  claim every position, slot in @slots { slot < @positions.size and @positions[slot] == position }
  claim every slot, position in @positions { position < @slots.size and @slots[position] == slot }

// The address that a slot holds, or none if it's vacant.
pub spec fn Roots.held(self, slot: u32) -> Address? { @addresses.get(try @positions.get(slot)) }

// No other slot has changed.
pub spec fn Roots.differs_only_at(self, before: Roots, slot: u32) -> Bool {
  every other: u32 { other == slot or @held(other) == before.held(other) }
}

// The table isn't shrunk below this size, so handles that come and go don't keep resizing it.
const min_slots = 16

pub fn Roots.new() -> Roots {
  Roots { addresses: [], slots: [], positions: [], high_water: 0 }
}

pub fn Roots.count(self) -> Size { @addresses.size }

// How many slots there are, vacant ones included.
pub fn Roots.slot_count(self) -> Size { @slots.size }

// Returns the slot that now holds the address.
pub inline fn Roots.add(edit self, address: Address) -> u32 {
  claim (old self).held(result) is none and @held(result) == address
  claim @differs_only_at(old self, result) and @count() == (old self).count() + 1

  // The table only grows when it has no vacant slot.
  claim @slot_count() == max((old self).slot_count(), @count())

  position = u32.of(@addresses.size) else panic("the heap has more than 2^32 handles")
  if position == @slots.size {
    @slots.push(position)
    @positions.push(position)
    @high_water = max(@high_water, @slots.size)
  }

  @addresses.push(address)
  @slots[position]
}

pub inline fn Roots.get(self, slot: u32) -> Address {
  claim @held(slot) == result

  @addresses[@position_of(slot)]
}

pub inline fn Roots.set(edit self, slot: u32, address: Address) {
  claim @held(slot) == address and @differs_only_at(old self, slot)

  @addresses[@position_of(slot)] = address
}

pub inline fn Roots.remove(edit self, slot: u32) -> Address {
  claim (old self).held(slot) == result and @held(slot) is none
  claim @differs_only_at(old self, slot) and @count() == (old self).count() - 1

  position = @position_of(slot)
  if position < @addresses.size - 1 { @swap_slots(position, @addresses.size - 1) }
  address = @addresses.swap_remove(position)
  @drop_vacant_end()
  address
}

// Removes all the roots that were added since there were this many. The older ones have to have
// stayed in the meantime.
pub fn Roots.truncate(edit self, count: Size) {
  claim @count() == min(count, (old self).count())
  claim every slot: u32 { @held(slot) is none or @held(slot) == (old self).held(slot) }

  @addresses.truncate(count)
  @drop_vacant_end()
}

// Lets a collection give all the held addresses their new values.
pub fn Roots.relocate(edit self, update: fn(edit [Address])) { update(edit @addresses) }

// Frees the table's spare room, if that's most of it.
pub fn Roots.give_back_memory(edit self) {
  claim @addresses == old @addresses and @positions == old @positions

  if @high_water <= 4 * max(@slots.size, min_slots) { return }
  @high_water = @slots.size
  @addresses.shrink_to_fit()
  @slots.shrink_to_fit()
  @positions.shrink_to_fit()
}

inline fn Roots.position_of(self, slot: u32) -> u32 {
  if @positions.get(slot) is some(position) and position < @addresses.size { return position }
  panic("the handle belongs to another heap")
}

inline fn Roots.swap_slots(edit self, one: Size, other: Size) {
  @positions.swap(@slots[one], @slots[other])
  @slots.swap(one, other)
}

// A handle can't be given another slot, so only the vacant ones after the last held one can go.
inline fn Roots.drop_vacant_end(edit self) {
  claim @addresses == old @addresses
  claim every slot: u32 { @held(slot) == (old self).held(slot) }

  while @slots.size > min_slots {
    last = @slots.size - 1
    if @positions[last] < @addresses.size { return }
    @swap_slots(@positions[last], last)
    _ = @slots.pop()
    _ = @positions.pop()
  }
}
