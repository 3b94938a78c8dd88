// The addresses that the program holds. Its handles name slots here, so that a collection can move
// a cell without finding the handles.

import ./cells { Address }

part proofs/roots

// Names one root. A slot is used again, but a serial number never is.
pub data RootId { slot: u32, serial: Int }

// Roots that took their name from one another share its text, which is freed with the last of them.
pub type Name = Frozen<Text>

// The held addresses are packed together, so a collection never visits a vacant slot.
pub type Roots {
  pub readonly addresses: List<Address>,
  // The serial numbers of those addresses' roots, and the one that the next root will get.
  serials: List<Int>,
  next_serial: Int,
  // The slots of those addresses, and after them the vacant ones.
  slots: List<u32>,
  // Where each slot is in those lists.
  positions: List<u32>,
  // Only the roots that have a name are here, so a program that names nothing looks nothing up.
  names: Map<RootId, Name>,
  // The most slots that there have been since memory was last given back.
  high_water: Size,
}
  // Every slot is listed exactly once, so no vacant one is lost and no two handles share one.
  claim @addresses.size <= @slots.size and @slots.size == @positions.size
  claim every position, slot in @slots { slot < @positions.size and @positions[slot] == position }
  claim every slot, position in @positions { position < @slots.size and @slots[position] == slot }
  claim @serials.size == @addresses.size and every serial in @serials { serial < @next_serial }
  // A name is never kept for a root that has gone.
  claim every id: RootId { @held(id) is not none or not @names.has(id) }
  // A root that has been removed never comes back, so its handle can't read some other value.
  claim every pub method {
    every id: RootId {
      if (old self).is_gone(id) { @is_gone(id) }
    }
  }

// The address that a root holds, or none if there's no such root.
pub spec fn Roots.held(self, id: RootId) -> Address? {
  position = try @positions.get(id.slot)
  if @serials.get(position) == id.serial { @addresses.get(position) } else { none }
}

// There's no such root, and it isn't one that's still to be added.
spec fn Roots.is_gone(self, id: RootId) -> Bool { @held(id) is none and id.serial < @next_serial }

spec fn Roots.is_among_first(self, id: RootId, count: Size) -> Bool {
  @positions.get(id.slot) is some(position) and position < count
}

// No other root has changed.
pub spec fn Roots.differs_only_at(self, before: Roots, id: RootId) -> Bool {
  every other: RootId { other == id or @held(other) == before.held(other) }
}

// The table isn't shrunk below this size, so handles that come and go don't keep resizing it.
const min_slots = 16

pub fn Roots.new() -> Roots {
  Roots {
    addresses: [],
    serials: [],
    next_serial: 0,
    slots: [],
    positions: [],
    names: Map(),
    high_water: 0,
  }
}

pub fn Roots.count(self) -> Size { @addresses.size }

// How many slots there are, vacant ones included.
pub fn Roots.slot_count(self) -> Size { @slots.size }

pub inline fn Roots.add(edit self, address: Address) -> RootId {
  claim terminates
  claim (old self).held(result) is none and @held(result) == address
  claim @differs_only_at(old self, result) and @count() == (old self).count() + 1

  // The table only grows when it has no vacant slot.
  claim @slot_count() == max((old self).slot_count(), @count())

  // A root that's added while few others exist can't keep a large table.
  claim result.slot <= (old self).count()

  position = u32.of(@addresses.size) else panic("the heap has more than 2^32 handles")
  if position == @slots.size {
    @slots.push(position)
    @positions.push(position)
    @high_water = max(@high_water, @slots.size)
  }

  // Trade a high slot for the vacant one at its own position, until a low one turns up. A slot
  // stays at its own position until a removal disturbs it, so there are few trades for each root.
  while @slots[position] > position {
    decreases count_displaced(@slots, @slots.size)

    spec before = @slots
    swap_slots(edit @slots, edit @positions, position, @slots[position])
    proof fewer_are_displaced(before, @slots, before[position], @slots.size)
  }

  @addresses.push(address)
  @serials.push(@next_serial)
  @next_serial += 1
  @id_at(position)
}

pub inline fn Roots.get(self, id: RootId) -> Address {
  claim @held(id) == result

  @addresses[@position_of(id)]
}

pub inline fn Roots.set(edit self, id: RootId, address: Address) {
  claim @held(id) == address and @differs_only_at(old self, id)

  @addresses[@position_of(id)] = address
}

pub inline fn Roots.name_of(self, id: RootId) -> Name? {
  if @names.is_empty() { none } else { @names.get(id) }
}

// The name of the root at a position in `addresses`, or empty text if it has none.
pub fn Roots.name_at(self, position: Size) -> Str {
  if @names.get(@id_at(position)) is some(name) { name.value } else { "" }
}

pub fn Roots.set_name(edit self, id: RootId, take name: Name?) {
  claim @addresses == old @addresses
    and every other: RootId { @held(other) == (old self).held(other) }
  claim identical(@name_of(id), old name)
  claim every other: RootId {
    other == id or identical(@name_of(other), (old self).name_of(other))
  }

  _ = @position_of(id)
  match take name {
    some(text) => @names[id] = text
    none => @names.swap_remove(id)
  }
}

pub inline fn Roots.remove(edit self, id: RootId) -> Address {
  claim (old self).held(id) == result and @is_gone(id)
  claim @differs_only_at(old self, id) and @count() == (old self).count() - 1

  position = @position_of(id)
  if not @names.is_empty() { @names.swap_remove(id) }
  if position < @addresses.size - 1 {
    swap_slots(edit @slots, edit @positions, position, @addresses.size - 1)
  }

  address = @addresses.swap_remove(position)
  _ = @serials.swap_remove(position)
  @drop_vacant_end()
  address
}

// Removes all the roots that were added since there were this many. The older ones have to have
// stayed in the meantime.
pub fn Roots.truncate(edit self, count: Size) {
  claim @count() == min(count, (old self).count())
  claim every id: RootId {
    @held(id) == if (old self).is_among_first(id, count) { (old self).held(id) } else { none }
  }

  if not @names.is_empty() {
    for position in count..@addresses.size { @names.swap_remove(@id_at(position)) }
  }

  @addresses.truncate(count)
  @serials.truncate(count)
  @drop_vacant_end()
}

// Lets a collection give all the held addresses their new values.
pub fn Roots.relocate(edit self, update: fn(edit [Address])) { update(edit @addresses) }

// Frees the table's spare room, if that's most of it.
pub fn Roots.give_back_memory(edit self) {
  claim @addresses == old @addresses and @serials == old @serials and @positions == old @positions

  if @high_water <= 4 * max(@slots.size, min_slots) { return }
  @high_water = @slots.size
  @addresses.shrink_to_fit()
  @serials.shrink_to_fit()
  @slots.shrink_to_fit()
  @positions.shrink_to_fit()
  @names.shrink_to_fit()
}

inline fn Roots.id_at(self, position: Size) -> RootId {
  RootId { slot: @slots[position], serial: @serials[position] }
}

inline fn Roots.position_of(self, id: RootId) -> u32 {
  if @positions.get(id.slot) is some(position) and @serials.get(position) == id.serial {
    return position
  }

  panic("the handle has been released, or belongs to another heap")
}

inline fn swap_slots(edit slots: [u32], edit positions: [u32], one: Size, other: Size) {
  positions.swap(slots[one], slots[other])
  slots.swap(one, other)
}

// A handle can't be given another slot, so only the vacant ones after the last held one can go.
inline fn Roots.drop_vacant_end(edit self) {
  claim @addresses == old @addresses
  claim every id: RootId { @held(id) == (old self).held(id) }

  while @slots.size > min_slots {
    last = @slots.size - 1
    if @positions[last] < @addresses.size { return }
    swap_slots(edit @slots, edit @positions, @positions[last], last)
    _ = @slots.pop()
    _ = @positions.pop()
  }
}
