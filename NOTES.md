# Notes

## Open questions
None.

## Rules that must always hold
1. My playlist gives exactly the same items, whenever collections happen.
2. A collection never runs my postponed work. It only performs a selection whose pair is already
   computed.
3. A chain of selections that loops back on itself never hangs a collection.
4. Tracks that I've played don't stay alive. After a collection, no finished placeholder is left,
   and no waiting selection whose pair is ready, however long the chain.
5. Nothing is computed before I need it, apart from the items of `iterate` that I skip, and nothing is
   computed twice, apart from the joins of a shared earlier version of a playlist.
6. The report tells me the truth about how small the live heap is.
7. The account is true. What the lines keep alone and the shared cells add up to the live cells, and
   releasing all of one line's handles frees exactly the cells that it kept alone.
8. Naming handles and asking for an account run none of my postponed work, and change nothing that a
   playlist gives.
9. The tracks that a look shows me are exactly the ones that the handle plays next, in the same order.
10. Looking calls none of my functions, and adds nothing to the report's computations.
11. Once a split is complete, its first part keeps no later track alive.
12. Playing a joined playlist takes time roughly in proportion to its tracks and joins, whichever end
    they were added to, and even if I add to it while it plays.

## Other rules
- Whoever asks for a loop of selections gets the failure `:depends_on_itself`, whether or not a
  collection came first, and the rest of the heap still works.
- The list operations are those that build, change, join and split an endless list. For any other, a
  program postpones a computation of its own.
- A skipped item of `iterate` is computed, since postponing it would keep every skipped track alive.
- A failure isn't remembered, so a value that failed with `:not_defined` works once it's defined. The
  exception is a function given to `postpone`, which is never run twice, and keeps its failure. So one
  read that comes too early spoils its value for good.
- A value's kind is only checked when it's needed, so `cons` accepts a tail that isn't a list.
- `split_at`, `span` and `partition` compute no more of the list than the half that's read needs.
- A split at n is complete as soon as its own nth entry is computed, by reading either half, or at once
  if n is 0. A look at the rest then shows what's ready in it. Playing the list that was split doesn't
  complete it. With selections turned off, a first part that hasn't been read still keeps the whole pair.
- Playing a joined playlist may bypass the joins of a shared earlier version. That version then pays for
  them when it's played itself, and until then a look at it may show fewer tracks.
- The package's own operations can wait on each other to any depth. Functions given to `postpone` that
  wait on each other use the native stack, and a chain of much more than 100,000 of them panics.
- The report's `live_cells` and `peak_live_cells` are measured by collections, and are 0 until the first.
- A collection gives memory back once the heap has room for four times what it's likely to need,
  whether that room held live cells or only garbage.
- A handle keeps the table of handles no larger than the number of handles that there were when it was
  made, counting itself. The table never shrinks below 16 slots.
- A handle that a function given to `postpone` puts in an item, by way of a `Frozen`, is released with
  its others. Using it afterward panics.

Limits:
- The automatic pace counts cells, and doesn't weigh items, so up to 8,192 + 3 × the live heap's size
  played tracks can wait for a collection. The size is the report's `live_cells` + `handles` at the last
  one. A program with large items chooses `:every(n)`, and pays for copying the live heap that often.
- A handle that's used with another heap panics, unless that heap holds one with the same slot and
  serial number, as two new heaps do for their first handles. It then stands for that one.
- Dropping a handle isn't a compile error. It keeps its value alive, and shows in the report's `handles`
  and in the account.

Names:
- A handle's name is any text, and can be changed. Empty text means no name. Several handles may have
  the same name, and renaming one leaves the others alone.
- The name stays with the handle as it's played, and if it's dropped.
- A shared handle, both halves of a pair and an entry read from a list of lists take their names as any
  other new handle does, from the first of the call's handles that has one. A postponed function's
  argument arrives with no name, and `define` makes no handle, so it passes no name on.
- Names take no cells, and one that no handle has any more gives its memory back.
- A program that names nothing and asks for no account isn't slowed by either.

The account:
- Asking for it makes one collection, which the report counts, and it describes the heap as that left
  it. It works at every pace, with selections turned off, and inside a postponed function, where the
  running work is kept by the handles that are being read.
- It has a line for each name in use, and one for all the unnamed handles if there are any. A
  `Definition` that hasn't been used counts as an unnamed handle, as it counts in the report.
- A line gives its handles, the cells that no other line's handles reach, the computed items among
  those, and the longest backlog that it reaches, shared or not. Cells that two or more lines reach are
  shared, and the account counts them and their computed items.
- Lines that keep more cells alone come first. Ties go by name in code point order, with the unnamed
  line first.
- A backlog's length is the number of a list's entries that follow one another with no waiting work
  between, whether or not their items are computed. In a list that loops, each counts once. A line that
  reaches no computed entry has none.
- What holds a backlog is whatever refers to its first entry, of the things that the line has or
  reaches: "handle", "pair", "list" for an entry in a list of lists, or a waiting operation, by the name
  that the program called, such as "cycle" or "halves". In a tie, "handle" wins, and then the first word
  in alphabetical order. The same goes for a tie between two backlogs, and any entry of a loop can be
  its first.
- Many names don't multiply the time that it takes, and no depth or loop in the heap stops it.

A look at what's coming up:
- It shows at most the count that's asked for, starting with the track that would be played next. A
  count of 0 or less shows none. A list that loops repeats up to the count, so that has to fit in memory.
- It stops at the list's end, before the first entry or track that would need computing, and wherever
  playing would fail, as in a loop of selections. It never fails, and never skips ahead. A handle that
  has been released still panics, as it does in any call.
- A selection whose pair is computed needs no computing, so a look goes past it. It shows the same
  whenever collections happen, and with selections turned off.
- It performs those selections as a read would, so they aren't in the report's `selections_performed`.
- It leaves the handle where it is, makes no handle, cell or collection, and keeps nothing alive. It
  works inside a postponed function, where it stops at the work that's running.
- The first look at the rest of a split may pay once for the tracks that were played from its first part
  since the last collection, which can be many in a large heap. A later look takes microseconds, and pays
  only for tracks that were played in between. Otherwise a look's time doesn't depend on the rest of the
  heap.
