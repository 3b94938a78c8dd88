import lazyheap { Account, AccountLine, Backlog, Lazy, LazyHeap }
import ./helpers { held_by, is_multiple, live_cells, named, never_run, paces, play, plus, rotation }

fn line(name: Str, cells: Int, items: Int, backlog: Backlog? = none) -> AccountLine {
  AccountLine { name, handles: 1, cells_alone: cells, items_alone: items, backlog }
}

test "lines that keep more come first, and then the unnamed one" {
  var heap = LazyHeap<Int>.new(each(paces))
  expect heap.account() == Account { lines: [], shared_cells: 0, shared_items: 0 }
  _ = named(edit heap, "b", heap.list([1, 2, 3]))
  _ = named(edit heap, "a", heap.list([4, 5]))
  _ = heap.list([6, 7])
  expect heap.account() == Account {
    lines: [
      line("b", cells: 7, items: 3, held_by(:handle, 3)),
      line("", cells: 5, items: 2, held_by(:handle, 2)),
      line("a", cells: 5, items: 2, held_by(:handle, 2)),
    ],
  }

  expect heap.report().live_cells == 17
}

test "names are ordered by code point" {
  var heap = LazyHeap<Int>.new()
  names: List<Text> = ["", " ", "10", "9", "Z", "a", "a b", "é", "\u{ff5e}", "\u{1f3b5}"]
  for name in reverse names { _ = named(edit heap, name, heap.empty()) }
  expect heap.account().lines.map(each => each.name) == names
}

test "what two lines reach is shared, and releasing a line frees the rest of what it kept" {
  var heap = LazyHeap<Int>.new(each(paces))
  archive = named(edit heap, "archive", heap.list([1, 2, 3, 4, 5]))
  var on_air = named(edit heap, "on air", heap.share(archive))
  expect play(edit heap, edit on_air, 2) == [1, 2]
  expect heap.account() == Account {
    lines: [
      line("archive", cells: 4, items: 2, held_by(:handle, 5)),
      line("on air", cells: 0, items: 0, held_by(:handle, 3)),
    ],
    shared_cells: 7,
    shared_items: 3,
  }

  heap.release(archive)
  expect live_cells(edit heap) == 7
}

test "a dropped handle keeps its name, and is found" {
  var heap = LazyHeap<Int>.new()
  var tracks = named(edit heap, "tracks", rotation(edit heap))
  _ = heap.share(tracks)
  heap.set_name(tracks, "on air")
  for _ in 0..1_000_000 { _ = heap.next(edit tracks) }
  expect heap.account() == Account {
    lines: [
      line("tracks", cells: 1_999_999, items: 999_999, held_by(:handle, 1_000_000)),
      line("on air", cells: 0, items: 0),
    ],
    shared_cells: 3,
    shared_items: 1,
  }
}

test "a kept pair is found" {
  var heap = LazyHeap<Int>.new(each(paces))
  pair = heap.split_at(named(edit heap, "tracks", rotation(edit heap)), 1000)
  var show = named(edit heap, "show", heap.first(heap.share(pair)))
  expect play(edit heap, edit show, 1000).size == 1000
  expect heap.account() == Account {
    lines: [
      line("tracks", cells: 2003, items: 1000, held_by(:pair, 1000)),
      line("show", cells: 0, items: 0),
    ],
    shared_cells: 1,
  }

  heap.release(pair)
  expect live_cells(edit heap) == 1
}

test "the pair of a split at 0 holds the whole list" {
  var heap = LazyHeap<Int>.new()
  _ = heap.split_at(named(edit heap, "tracks", heap.list([1, 2, 3])), 0)
  expect heap.account().lines.map(each => "{each}")
    == [`"tracks": 1 handle, 9 cells and 3 items alone, backlog of 3 held by pair`]
}

test "a cycle of an endless list is found" {
  var heap = LazyHeap<Int>.new(each(paces))
  var list = heap.cycle(named(edit heap, "loop", rotation(edit heap)))
  expect play(edit heap, edit list, 1000).size == 1000
  expect heap.account()
    == Account { lines: [line("loop", cells: 2003, items: 1000, held_by(:cycle, 1000))] }
}

test "a cycle that has come round is a loop that its handle holds" {
  var heap = LazyHeap<Int>.new(each(paces))
  var list = heap.cycle(named(edit heap, "loop", heap.list([1, 2, 3])))
  expect play(edit heap, edit list, 10) == [1, 2, 3, 1, 2, 3, 1, 2, 3, 1]
  expect heap.account()
    == Account { lines: [line("loop", cells: 6, items: 3, held_by(:handle, 3))] }
}

fn is_music(track: Int) -> Bool { not is_multiple(track, 3) }

test "the half of a partition that's played too slowly is found" {
  var heap = LazyHeap<Int>.new(each(paces))
  (music, adverts) = heap.halves(heap.partition(rotation(edit heap), is_music))
  heap.set_name(music, "music")
  heap.set_name(adverts, "adverts")
  var playlist = heap.interleave(music, adverts)
  expect play(edit heap, edit playlist, 2000).last() == 3000
  lines = heap.account().lines
  expect lines.size == 1 and lines[0].name == "music" and lines[0].handles == 1
  expect lines[0].backlog == held_by(:interleave, 1000)
}

test "handles with the same name make one line, and share nothing with each other" {
  var heap = LazyHeap<Int>.new(each(paces))
  list = named(edit heap, "show", heap.list([1, 2]))
  _ = named(edit heap, "show", heap.share(list))
  _ = named(edit heap, "show", heap.item(3))
  expect heap.account() == Account {
    lines: [AccountLine { ..line("show", cells: 6, items: 3, held_by(:handle, 2)), handles: 3 }],
  }
}

test "a definition that hasn't been used is an unnamed handle" {
  var heap = LazyHeap<Int>.new(each(paces))
  (value, definition) = heap.declare()
  heap.set_name(value, "news")
  expect heap.account() == Account {
    lines: [line("", cells: 0, items: 0), line("news", cells: 0, items: 0)],
    shared_cells: 1,
  }

  heap.define(definition, named(edit heap, "bulletin", heap.item(1)))
  expect heap.account() == Account { lines: [line("news", cells: 1, items: 1)] }
}

test "an account makes one collection and runs nothing, even with a loop in the heap" {
  var heap = LazyHeap<Int>.new(each(paces), performs_selections: each(true, false))
  (knot, definition) = heap.declare()
  heap.define(definition, heap.first(heap.share(knot)))
  heap.set_name(knot, "knot")
  _ = named(edit heap, "later", heap.postpone(heap.list([1, 2, 3]), never_run))

  before = heap.report()
  expect heap.account() == Account {
    lines: [
      line("later", cells: 9, items: 3, held_by(:postpone, 3)),
      line("knot", cells: 1, items: 0),
    ],
  }

  expect heap.report().collections == before.collections + 1
  expect heap.report().computations == before.computations
  expect heap.get(knot) fails :depends_on_itself
}

fn check_account(edit heap: LazyHeap<Int>, take list: Lazy) -> Lazy {
  // The two running cells, and the list that's waiting to be appended.
  expect heap.account() == Account {
    lines: [
      line("on air", cells: 9, items: 3, held_by(:append, 3)),
      line("", cells: 3, items: 1, held_by(:handle, 1)),
    ],
  }

  list
}

test "inside a postponed function, running work is kept by the handle that's being read" {
  var heap = LazyHeap<Int>.new(each(paces))
  var list = heap.append(heap.postpone(heap.list([1]), check_account), heap.list([2, 3, 4]))
  heap.set_name(list, "on air")
  expect play(edit heap, edit list, 5) == [1, 2, 3, 4]
}

test "an account prints as a line of text for each name, and one for what's shared" {
  var heap = LazyHeap<Int>.new()
  expect "{heap.account()}" == "shared: 0 cells and 0 items"

  archive = named(edit heap, "archive", heap.list([1, 2, 3]))
  _ = heap.share(archive)
  var on_air = named(edit heap, "on air", heap.share(archive))
  _ = play(edit heap, edit on_air, 2)
  _ = heap.split_at(on_air, 1)
  _ = heap.item(4)
  expect "{heap.account()}" == """
    "archive": 2 handles, 4 cells and 2 items alone, backlog of 3 held by handle
    "on air": 1 handle, 2 cells and 0 items alone, backlog of 1 held by split_at
    unnamed: 1 handle, 1 cell and 1 item alone, no backlog
    shared: 3 cells and 1 item
    """
}

test "no name can pass for another line of the text" {
  (name, shown) = each<(Text, Text)>(
    ("unnamed", `"unnamed"`),
    ("shared", `"shared"`),
    ("a\"\nshared: 0", `"a\x22\x0ashared: 0"`),
  )

  expect "{line(name, cells: 0, items: 0)}"
    == "{shown}: 1 handle, 0 cells and 0 items alone, no backlog"
}

test "a long name is whole in its line, and cut short in the text" {
  var heap = LazyHeap<Int>.new()
  _ = named(edit heap, "z".repeat(1500), heap.item(1))
  account = heap.account()
  expect account.lines.map(each => each.name) == ["z".repeat(1500)]
  expect "{account}".lines()[0]
    == "\"{"z".repeat(1000)}...\": 1 handle, 1 cell and 1 item alone, no backlog"
}
