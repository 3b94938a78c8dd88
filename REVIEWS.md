# Reviews

## 2027-01-07, at 4c092fc
No wrong item, look or account turned up. The three bugs are about memory and time.

Tried, from a separate program that imports the package, in an optimized build:
- 20,000 random programs (2.4 million steps) against a newly written model, at five paces and with
  selections on and off. They mix all the list operations, loops, late definitions, wrong kinds, and
  looks and accounts inside postponed functions. Every item, failure and look agreed, and with
  selections on so did each account's handles, items and backlogs.
- Ten million tracks with a look before each, 2 million nested maps, 100,000 nested postponed
  functions, a million names, odd names, extreme counts, and items that are optionals, NaN or Text.

### Bugs, worst first
1. **Far more played tracks wait for a collection than is promised, if the heap holds anything else.**
   - Input: a `LazyHeap<Text>` at the default pace. Keep a `list` of 10,000 short titles, and play
     30,000 tracks from an `iterate` whose items are 200 KB each.
   - Right: about 800 MB. NOTES.md says that "about 4,000 played tracks can wait for a collection",
     and README.md says "a few thousand" and 800 MB. Neither says that it depends on what else is alive.
   - Seen: 3,822 MB, against 786 MB without the titles. With Ints, beside a list of 10,000, 100,000 or
     a million items, 20,006, 200,006 or 2,000,006 tracks were played between two collections.
     `peak_live_cells` doesn't show it. At `:every(16)` the first program takes 13 MB.
2. **A playlist that's built by appending to its end takes quadratic time to play.**
   - Input: start with `empty()`, do `playlist = heap.append(playlist, heap.list(album))` for 10,000
     albums of 100 tracks, and play it all.
   - Right: a second or so. Joined from the other end, as many albums play in 0.1 s. Lazy lists often
     have this cost, but it's the obvious way to build a playlist, and nothing here warns of it.
   - Seen: 81 s. 1,000 albums take 0.5 s, and 40,000 single tracks take 10 s.
3. **Minor: two looks after a long show are slow in a large heap.**
   - Input: at the default pace, keep an unrelated list of 3 million items, and collect. Take
     `(show, rest) = halves(split_at(rotation, 1_000_000))`, play all of `show`, and then call
     `coming_up(rest, 10)` three times.
   - Right: microseconds, at least after the first. The ticket and NOTES.md say that a look's time
     doesn't depend on the rest of the heap. README.md excuses the first look, and says that "later
     ones don't walk the chain again".
   - Seen: about 20 ms, 48 ms and 0.001 ms. Without the unrelated list, each takes 0.005 ms or less.

### For the owner to decide
README.md or NOTES.md names the first four. Each was tried, and could hurt a user.
- **Another heap's handle can give the wrong tracks, with no warning.** Make [1, 2, 3] in one new heap
  and [7, 8, 9] in another. A look in the second, with the first's handle, shows 7, 8, 9. Two stations
  that are set up by the same code have matching handles, so the mix-up wouldn't be caught.
- **A huge look at a list that loops eats all memory.** Case 1 of the ticket uses a count of 10^12 to
  mean "all". On a cycle of 1, 2, 3 with four tracks played, that look had taken 2.8 GB when it
  was stopped after 3 s. So a display that works at first can end the station later.
- **One early read spoils a postponed function for good.** Postpone a function that reads a declared
  value, read the result, and then define the value. It still fails with `:not_defined`.
- **Postponed functions that wait on each other end the program if the chain is long.** 150,000
  worked, and a million stopped with "The recursion is too deep".
- **`cycle` isn't the only way for the live heap to grow,** as README.md had it. Interleaving the
  halves of a partition by "is a multiple of 10" reached 7.6 million live cells in a million tracks.
  Skipping a million tracks of `xs = cons(0, map(xs, add_one))` by `split_at` reached 970,000.
- **Playing what's already computed never starts a collection, at any pace.** After all of a `list` of
  100,000 items was played at `:every(16)`, all 200,001 cells were still in use.

## 2027-01-07, at ef5b971
A second review of the same code, of what the first left out. Again no wrong item, look or account
turned up. The two new bugs are about memory. The first review's are still open.

Tried, from a separate program that adds the package with `stet add`, in an optimized build:
- README.md's three examples and the demo, which print what it says. `stet release` passes for the
  package, and for a program that uses it.
- Items that are Bools, u32s, empty records, tuples, trees, Maps, Frozens, functions and `Problem`s,
  at four paces. Four tasks that play and look at one shared heap, for 400,000 tracks.
- 50,000 hours of 60 tracks as a list of lists, with 0, 1, 59 or 60 tracks of each hour played.
- Functions that store a Set or a List of a million entries, and items of 1 MB. Neither is copied by
  filtering, splitting, collecting or an account. A handle can't be stored with a function.
- The benchmark before and after `coming_up` was added. Playing is as fast as it was.

### Bugs, worst first
1. **The first n tracks of a playlist keep all its later tracks alive, even once all n are computed.**
   - Input: `tracks = iterate(1, add_one)`, and `top = first(split_at(share(tracks), 10))`. Play ten
     tracks from a shared handle to `top` and release that, so that a look at `top` shows 1 to 10. Keep
     `top`, play ten million tracks from `tracks`, and collect.
   - Right: a few dozen live cells. No handle can ever give tracks 11 to 10,000,000 again. NOTES.md's
     rule 4 says that played tracks don't stay alive, and README.md says that the live heap only grows
     "if tracks are still needed". It's the leak that SPEC.md describes: a request for one half of a
     pair keeps the other.
   - Seen: 20,000,005 live cells and 628 MB, growing with each track. The account does show it, as a
     backlog held by `split_at`. It's the same if `top` itself has played its ten tracks and has none
     left, or if the count is 0. In those two cases, an extra `next` on `top` returns none and frees
     it all, but nothing tells a user to read past the last track.
2. **Minor: the table for a crowd of handles outlasts every handle that was made with the crowd.**
   - Input: share a list 5 million times, and then once more as `late`. Release the 5 million in order,
     and collect. Make a new list `fresh`, release `late`, play a million tracks, and collect. Two
     handles are left, and each was made when at most two others existed.
   - Right: about 1 MB. README.md says that a handle "that you made while millions of others existed
     keeps their table, at 20 bytes a slot, until you release it", and `late` has been released.
   - Seen: 5,000,001 `handle_slots` and 103 MB, until `fresh` is released too. If the shared list had a
     name, it's 327 MB, or 65 bytes a slot, though only one named handle is left.

### For the owner to decide
README.md or NOTES.md touches on each of these. Each was tried, and could hurt a user.
- **`peak_live_cells` can be far below the real peak,** though README.md's example prints it as "at
  most". Keep a shared handle while tracks are played, then release it and collect. After 100,000
  tracks, 200,000 cells had been alive, and it said 73,744. After 3,000 tracks it said 3. NOTES.md
  does say that collections measure it, but its rule 6 says that the report tells the truth.
- **The pace that README.md advises for large items is very slow in a large heap.** At `:every(16)`,
  30,000 tracks took 2.4 s beside a list of 100,000 Ints, and 32 s beside a million, against 0.4 ms at
  the default. So it's a poor way around the first review's bug 1.
- **How long a chain of postponed functions can be depends on the item's type.** NOTES.md says "much
  more than 100,000". If an item is a record with a `[u8; 1024]` in it, 25,000 worked and 30,000 ended
  the program, as 20,000 did in a `--dev` build. A record of eight ordinary fields managed 200,000,
  but not 100,000 in a `--dev` build.
