import ../tests/memory { has_room }

// `scope` adds some roots and removes one of them, as a program's function might, and then
// truncates.
type Step = add(Address) | remove(u8) | set(u8, Address) | scope(u8) | relocate

test "the roots agree with a Map from ids to addresses" (steps: List<Step>) {
  var roots = Roots.new(), plain = Map<RootId, Address>()

  // The table starts with as many slots as it always keeps.
  for n in 0..min_slots { plain[roots.add(u32(n))] = u32(n) }
  for step in steps {
    held = plain.keys()
    match step {
      :add(address) => {
        id = roots.add(address)
        expect not plain.has(id)
        plain[id] = address
      }
      :remove(n) => if not held.is_empty() {
        id = held[n % held.size]
        expect roots.remove(id) == plain.swap_remove(id)
      }
      :set(n, address) => if not held.is_empty() {
        roots.set(held[n % held.size], address)
        plain[held[n % held.size]] = address
      }
      :scope(n) => {
        added = List.filled_by(1 + n % 4, _ => roots.add(0))
        _ = roots.remove(added[n / 4 % added.size])
        roots.truncate(held.size)
      }
      :relocate => {
        roots.relocate(addresses => for edit address in addresses { address +%= 1 })
        for id in held { plain[id] +%= 1 }
      }
    }

    expect roots.count() == plain.size and plain.all((id, address) => roots.get(id) == address)
    expect roots.slot_count() == max(min_slots, Int(plain.map((id, _) => id.slot).max() else 0) + 1)
  }
}

test "a table's memory is given back once most of its slots have gone" {
  var roots = Roots.new()
  for _ in 0..50_000 { _ = roots.add(0) }
  roots.truncate(20_000)
  roots.give_back_memory()
  expect has_room(edit roots.slots, 30_000)

  roots.truncate(1)
  roots.give_back_memory()
  expect not has_room(edit roots.addresses, 100)
  expect not has_room(edit roots.serials, 100)
  expect not has_room(edit roots.slots, 100)
  expect not has_room(edit roots.positions, 100)

  // It's only done once, so the room that has_room just made is kept.
  roots.give_back_memory()
  expect has_room(edit roots.slots, 100)
}
