import sim

// A list doesn't tell its capacity, but it has to allocate if it's asked for more.
pub fn has_room<T>(edit list: List<T>, more: Int) -> Bool {
  sim.bytes_allocated(() => list.reserve(more)) == 0
}
