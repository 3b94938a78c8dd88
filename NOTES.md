# Notes

## Open questions
- SPEC.md doesn't say what a loop of selections is worth. Here, whoever asks for it gets the failure
  `:depends_on_itself`, whether or not a collection came first, and the rest of the heap still works.
- SPEC.md doesn't say which list operations it wants. The package has enough to build, change, join
  and split an endless list, and a program can postpone a computation of its own.

## Rules that must always hold
1. My playlist gives exactly the same items, whenever collections happen.
2. A collection never runs my postponed work. It only performs a selection whose pair is already
   computed.
3. A chain of selections that loops back on itself never hangs a collection.
4. Tracks that I've played don't stay alive. After a collection, no finished placeholder is left,
   and no waiting selection whose pair is ready, however long the chain.
5. Nothing is computed before I need it, and nothing is computed twice.
6. The report tells me the truth about how small the live heap is.

## Other rules
- A failure isn't remembered, so a value that failed with `:not_defined` works once it's defined. The
  exception is a function given to `postpone`, which is never run twice, and keeps its failure.
- A value's kind is only checked when it's needed, so `cons` accepts a tail that isn't a list.
- `split_at`, `span` and `partition` compute no more of the list than the half that's read needs.
- The package's own operations can wait on each other to any depth. Functions given to `postpone` that
  wait on each other use the native stack, and a chain of much more than 100,000 of them panics.
- The report's `live_cells` and `peak_live_cells` are measured by collections, and are 0 until the first.
- A collection gives memory back once the heap has room for four times what it's likely to need,
  whether that room held live cells or only garbage.
- A handle that a function given to `postpone` puts in an item, by way of a `Frozen`, is released with
  its others. Using it afterward panics.
- A handle that's used with another heap panics, unless that heap holds one with the same slot and
  serial number, as two new heaps do for their first handles. Then it stands for that one.
