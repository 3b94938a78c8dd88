# Notes

## Open questions
- SPEC.md doesn't say what a loop of selections is worth. Here, whoever asks for it gets the failure
  `:depends_on_itself`, whether or not a collection came first, and the rest of the heap still works.
- SPEC.md doesn't say which list operations it wants. The package has enough to build, change, join
  and split an endless list, and a program can postpone a computation of its own.
- Should a skipped item of `iterate` be computed? SPEC.md wants items computed only when they're needed,
  and also no past kept alive. Here it's computed. Postponing it would keep every skipped track alive
  until a later one is played.
- Should the automatic pace weigh items? It only counts cells, so about 4,000 played tracks can wait for
  a collection, which is 800 MB if each owns 200 KB. Here the program chooses `:every(n)`. The
  alternative is for it to supply a function that gives an item's size.
- Should another heap's handle always be refused? It's accepted if this heap holds one with the same
  slot and serial number, as two new heaps do for their first handles. It then reads or releases that
  one. Telling heaps apart would take a name from the program, or the port `Random`.
- Should dropping a handle be a compile error? Here it silently keeps its value alive, and only the
  report's `handles` shows it. With `must finish`, a program would have to release its handles on every
  path, even where a read fails.
- Should a function given to `postpone` be tried again after `:not_defined`? Here it isn't, so one read
  that comes too early spoils the value for good. Trying again would repeat work, and keep its argument
  alive while it runs.

## Rules that must always hold
1. My playlist gives exactly the same items, whenever collections happen.
2. A collection never runs my postponed work. It only performs a selection whose pair is already
   computed.
3. A chain of selections that loops back on itself never hangs a collection.
4. Tracks that I've played don't stay alive. After a collection, no finished placeholder is left,
   and no waiting selection whose pair is ready, however long the chain.
5. Nothing is computed before I need it, apart from the items of `iterate` that I skip, and nothing is
   computed twice.
6. The report tells me the truth about how small the live heap is.

## Other rules
- A failure isn't remembered, so a value that failed with `:not_defined` works once it's defined. The
  exception is a function given to `postpone`, which is never run twice, and keeps its failure.
- A value's kind is only checked when it's needed, so `cons` accepts a tail that isn't a list.
- `split_at`, `span` and `partition` compute no more of the list than the half that's read needs.
- The package's own operations can wait on each other to any depth. Functions given to `postpone` that
  wait on each other use the native stack, and a chain of much more than 100,000 of them panics.
- The report's `live_cells` and `peak_live_cells` are measured by collections, and are 0 until the first.
- A collection gives memory back once the heap has room for four times what it's likely to need,
  whether that room held live cells or only garbage.
- A handle that a function given to `postpone` puts in an item, by way of a `Frozen`, is released with
  its others. Using it afterward panics.
- A handle that's used with another heap panics, except as the open question says.
