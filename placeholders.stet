// Finished placeholders, which only point to their results. One may point to another, and so form a
// chain, but never a loop. Reading, defining and looking all make and follow them here.

part of lazyheap

// Finishes a placeholder. Its value needn't be computed yet, so a long chain of selections takes no
// room on the stack.
inline fn LazyHeap.point(edit self, placeholder: Address, value: Address) {
  end = @follow(value)
  if end == placeholder {
    @cells[placeholder] = :failed(:depends_on_itself)
  } else {
    @cells[placeholder] = :finished(end)
    @ages = proof_only(@ages.after_finishing(placeholder, @cells.size))
  }
}

// Returns the cell that an address leads to, past any finished placeholders.
inline fn LazyHeap.follow(edit self, address: Address) -> Address {
  claim terminates
  claim @cells.get(result) is not some(:finished(_))
  claim result == end_of(old @cells, address) and redirects_placeholders(old @cells, @cells)
  claim count_postponed(@cells) == count_postponed(old @cells)

  :finished(next) = @cells[address] else return address
  if @cells[next] is :finished(_) { @shorten(address) } else { next }
}

// Points each placeholder in a chain at the chain's end, so that nobody walks it twice.
fn LazyHeap.shorten(edit self, start: Address) -> Address {
  claim @cells.get(result) is not some(:finished(_))
  claim result == end_of(old @cells, start) and redirects_placeholders(old @cells, @cells)
  claim count_postponed(@cells) == count_postponed(old @cells)

  var end = start, at = start
  while @cells[end] is :finished(next) {
    invariant end_of(@cells, end) == end_of(@cells, start)
    decreases @ages.steps_from(@cells, end)

    proof one_step(placeholders_of(@cells), end)
    end = next
  }

  while @cells[at] is :finished(next) {
    invariant end_of(old @cells, at) == end and redirects_placeholders(old @cells, @cells)
    decreases @ages.steps_from(@cells, at)

    proof one_step(placeholders_of(old @cells), at)
    @cells[at] = :finished(end)
    at = next
  }

  end
}
