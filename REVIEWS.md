# Reviews

## 2027-01-07, at 4c092fc
No wrong item, look or account turned up. The three bugs are about memory and time.

Tried, from a separate program that imports the package, in an optimized build:
- 20,000 random programs (2.4 million steps) against a newly written model, at five paces and with
  selections on and off. They mix all the list operations, loops, late definitions, wrong kinds, and
  looks and accounts inside postponed functions. Every item, failure and look agreed, and with
  selections on so did each account's handles, items and backlogs.
- Ten million tracks with a look before each, 2 million nested maps, 100,000 nested postponed
  functions, a million names, odd names, extreme counts, and items that are optionals, NaN or Text.

### Bugs, worst first
1. **Far more played tracks wait for a collection than is promised, if the heap holds anything else.**
   - Input: a `LazyHeap<Text>` at the default pace. Keep a `list` of 10,000 short titles, and play
     30,000 tracks from an `iterate` whose items are 200 KB each.
   - Right: about 800 MB. NOTES.md says that "about 4,000 played tracks can wait for a collection",
     and README.md says "a few thousand" and 800 MB. Neither says that it depends on what else is alive.
   - Seen: 3,822 MB, against 786 MB without the titles. With Ints, beside a list of 10,000, 100,000 or
     a million items, 20,006, 200,006 or 2,000,006 tracks were played between two collections.
     `peak_live_cells` doesn't show it. At `:every(16)` the first program takes 13 MB.
2. **A playlist that's built by appending to its end takes quadratic time to play.**
   - Input: start with `empty()`, do `playlist = heap.append(playlist, heap.list(album))` for 10,000
     albums of 100 tracks, and play it all.
   - Right: a second or so. Joined from the other end, as many albums play in 0.1 s. Lazy lists often
     have this cost, but it's the obvious way to build a playlist, and nothing here warns of it.
   - Seen: 81 s. 1,000 albums take 0.5 s, and 40,000 single tracks take 10 s.
3. **Minor: two looks after a long show are slow in a large heap.**
   - Input: at the default pace, keep an unrelated list of 3 million items, and collect. Take
     `(show, rest) = halves(split_at(rotation, 1_000_000))`, play all of `show`, and then call
     `coming_up(rest, 10)` three times.
   - Right: microseconds, at least after the first. The ticket and NOTES.md say that a look's time
     doesn't depend on the rest of the heap. README.md excuses the first look, and says that "later
     ones don't walk the chain again".
   - Seen: about 20 ms, 48 ms and 0.001 ms. Without the unrelated list, each takes 0.005 ms or less.

### For the owner to decide
README.md or NOTES.md names the first four. Each was tried, and could hurt a user.
- **Another heap's handle can give the wrong tracks, with no warning.** Make [1, 2, 3] in one new heap
  and [7, 8, 9] in another. A look in the second, with the first's handle, shows 7, 8, 9. Two stations
  that are set up by the same code have matching handles, so the mix-up wouldn't be caught.
- **A huge look at a list that loops eats all memory.** Case 1 of the ticket uses a count of 10^12 to
  mean "all". On a cycle of 1, 2, 3 with four tracks played, that look had taken 2.8 GB when it
  was stopped after 3 s. So a display that works at first can end the station later.
- **One early read spoils a postponed function for good.** Postpone a function that reads a declared
  value, read the result, and then define the value. It still fails with `:not_defined`.
- **Postponed functions that wait on each other end the program if the chain is long.** 150,000
  worked, and a million stopped with "The recursion is too deep".
- **`cycle` isn't the only way for the live heap to grow,** as README.md had it. Interleaving the
  halves of a partition by "is a multiple of 10" reached 7.6 million live cells in a million tracks.
  Skipping a million tracks of `xs = cons(0, map(xs, add_one))` by `split_at` reached 970,000.
- **Playing what's already computed never starts a collection, at any pace.** After all of a `list` of
  100,000 items was played at `:every(16)`, all 200,001 cells were still in use.
