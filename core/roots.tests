import sim
import ../tests/helpers { has_room }

// `scope` adds some roots, names one and removes one, as a program's function might, and then
// truncates.
type Step = add(Address) | remove(u8) | set(u8, Address) | name(u8, Text?) | scope(u8) | relocate

test "the roots agree with Maps from ids to addresses and names" (steps: List<Step>) {
  var roots = Roots.new(), plain = Map<RootId, Address>(), names = Map<RootId, Text>()

  // The table starts with as many slots as it always keeps.
  for n in 0..min_slots { plain[roots.add(u32(n))] = u32(n) }
  for step in steps {
    held = plain.keys()
    match step {
      :add(address) => {
        id = roots.add(address)
        expect not plain.has(id)
        plain[id] = address
      }
      :remove(n) => if not held.is_empty() {
        id = held[n % held.size]
        expect roots.remove(id) == plain.swap_remove(id)
        names.swap_remove(id)
      }
      :set(n, address) => if not held.is_empty() {
        roots.set(held[n % held.size], address)
        plain[held[n % held.size]] = address
      }
      :name(n, name) => if not held.is_empty() {
        id = held[n % held.size]
        roots.set_name(id, name.map(text => Frozen.of(text)))
        if name is some(text) { names[id] = text } else { names.swap_remove(id) }
      }
      :scope(n) => {
        added = List.filled_by(1 + n % 4, _ => roots.add(0))
        roots.set_name(added[n / 16 % added.size], Frozen.of("passing"))
        _ = roots.remove(added[n / 4 % added.size])
        roots.truncate(held.size)
      }
      :relocate => {
        roots.relocate(addresses => for edit address in addresses { address +%= 1 })
        for id in held { plain[id] +%= 1 }
      }
    }

    expect roots.count() == plain.size and plain.all((id, address) => roots.get(id) == address)
    expect roots.slot_count() == max(min_slots, Int(plain.map((id, _) => id.slot).max() else 0) + 1)
    expect roots.names.size == names.size
    expect plain.all((id, _) => roots.name_of(id)?.value == names.get(id))
  }
}

test "a table's memory is given back once most of its slots have gone" {
  var roots = Roots.new()
  for _ in 0..50_000 { roots.set_name(roots.add(0), Frozen.of("show")) }
  roots.truncate(20_000)
  roots.give_back_memory()
  expect has_room(edit roots.slots, 30_000)

  roots.truncate(1)
  roots.give_back_memory()
  expect not has_room(edit roots.addresses, 100)
  expect not has_room(edit roots.serials, 100)
  expect not has_room(edit roots.slots, 100)
  expect not has_room(edit roots.positions, 100)
  expect sim.bytes_allocated(() => roots.names.reserve(100)) > 0

  // It's only done once, so the room that has_room just made is kept.
  roots.give_back_memory()
  expect has_room(edit roots.slots, 100)
}
