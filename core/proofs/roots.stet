// Why the search for a low slot ends.

part of roots

// How many of the first positions don't have their own slot.
spec fn count_displaced(slots: [u32], count: Int) -> Int {
  claim result >= 0

  if count <= 0 { return 0 }
  is_displaced = slots.get(count - 1) is some(slot) and slot != count - 1
  count_displaced(slots, count - 1) + if is_displaced { 1 } else { 0 }
}

proof fn fewer_are_displaced(before: [u32], after: [u32], returned: u32, count: Int) {
  require count <= before.size, after.size == before.size, returned < before.size
  require before[returned] != returned, after[returned] == returned
  require every at, slot in before { slot != at or after[at] == at }
  claim count_displaced(after, count) + (if returned < count { 1 } else { 0 })
    <= count_displaced(before, count)
  decreases max(count, 0)

  if count > 0 { fewer_are_displaced(before, after, returned, count - 1) }
}
