# Notes

## Open questions
None.

## Rules that must always hold
1. My playlist gives exactly the same items, whenever collections happen.
2. Collecting, naming a handle, asking for an account and looking at what's coming up change nothing
   that a playlist gives. They call none of my functions, and add nothing to the report's computations.
   The only postponed work that they may perform is a selection whose pair is already computed.
3. A chain of selections that loops back on itself never hangs a collection.
4. Tracks that I've played don't stay alive. After a collection, no finished placeholder is left, and
   no waiting selection whose pair is ready, however long the chain. Once a split is complete, its first
   part keeps no later track alive.
5. Nothing is computed before I need it, apart from the items of `iterate` that I skip, and nothing is
   computed twice, apart from the joins of a shared earlier version of a playlist.
6. The report and the account tell me the truth about the live heap, as a collection measured it. What
   the account's lines keep alone and the shared cells add up to the live cells, and releasing all of
   one line's handles frees exactly the cells that it kept alone.
7. The tracks that a look shows me are exactly the ones that the handle plays next, in the same order.
8. Playing a joined playlist takes time roughly in proportion to its tracks and joins, whichever end
   they were added to, and even if I add to it while it plays.

## Other rules
These are the ones that neither SPEC.md nor README.md gives.

Computing:
- Reading a loop of selections fails with `:depends_on_itself`, whether or not a collection came first.
- A failure isn't remembered, so a value that failed with `:not_defined` works once it's defined. The
  exception is a function given to `postpone`, which is never run twice, and keeps its failure. So one
  read that comes too early spoils its value for good.
- A value's kind is only checked when it's needed, so `cons` accepts a tail that isn't a list.
- `split_at`, `span` and `partition` compute no more of the list than the half that's read needs.
- Once a split is complete, a look at the rest shows what's ready in it. With selections turned off, a
  first part that hasn't been read keeps the whole pair even then.
- The package's own operations can wait on each other to any depth. Functions given to `postpone` that
  wait on each other use the native stack, and a chain that outgrows it panics. The depth depends on the
  item's size, and on the functions. With Ints, 100,000 work. With 1 KB stored in the item itself,
  25,000 simple ones work and 30,000 panic.

Memory:
- The report's `live_cells` and `peak_live_cells` are 0 until the first collection.
- A collection gives memory back once the heap has room for four times what it's likely to need,
  whether that room held live cells or only garbage.

Handles:
- A handle keeps the table of handles no larger than the number of handles that there were when it was
  made, counting itself. The table never shrinks below 16 slots.
- Any call panics if it's given a handle that has been released. That includes one that a function given
  to `postpone` put in an item, by way of a `Frozen`, since it's released with the function's others.
- A handle that's used with another heap panics, unless that heap holds one with the same slot and
  serial number, as two new heaps do for their first handles. It then stands for that one.
- Dropping a handle isn't a compile error. It shows in the report's `handles` and in the account.

Names:
- A handle's name is any text, and can be changed. Empty text means no name. Several handles may have
  the same name.
- The name stays with the handle as it's played, and if it's dropped.
- A shared handle, both halves of a pair and an entry read from a list of lists take their names as any
  other new handle does. A postponed function's argument arrives with no name, and `define` makes no
  handle, so it passes no name on.
- Names take no cells, and one that no handle has any more gives its memory back.

The account:
- The report counts the account's collection, and the account describes the heap as that left it. It
  works at every pace, with selections turned off, and inside a postponed function, where the running
  work is kept by the handles that are being read.
- The unnamed handles share one line, if there are any. A `Definition` that hasn't been used counts as
  an unnamed handle, as it counts in the report.
- A line's items are the computed ones among the cells that it keeps alone, and its backlog is the
  longest that it reaches, shared or not. Cells that two or more lines reach are shared, and the account
  counts them and their computed items.
- Lines that keep more cells alone come first. Ties go by name in code point order, with the unnamed
  line first.
- A backlog's length is the number of a list's entries that follow one another with no waiting work
  between, whether or not their items are computed. In a list that loops, each counts once. A line that
  reaches no computed entry has none.
- What holds a backlog is whatever refers to its first entry, of the things that the line has or
  reaches. A waiting operation goes by the name that the program called, such as "cycle" or "halves". In
  a tie, "handle" wins, and then the first word in alphabetical order. The same goes for a tie between
  two backlogs, and any entry of a loop can be its first.
- No depth or loop in the heap stops an account.

A look at what's coming up:
- A count of 0 or less shows none.
- A look never skips a track that isn't ready, to show a later one.
- It shows the same whenever collections happen, and with selections turned off. It performs selections
  as a read would, so they aren't in the report's `selections_performed`.
- It makes no handle, cell or collection, and keeps nothing alive. It works inside a postponed function,
  where it stops at the work that's running.
- After the first look at the rest of a split, a later one takes microseconds, and pays only for the
  tracks that were played in between. Apart from those tracks, a look's time doesn't depend on the rest
  of the heap.
