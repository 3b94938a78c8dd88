// Why counting cells by their keepers counts them by name.

part of account

// Each handle belongs to the line that has its name, and no two lines have the same one.
spec fn is_grouping(handles: [NamedHandle], lines: [AccountLine], holds: [Hold]) -> Bool {
  holds.size == handles.size
    and every n, hold in holds {
      hold.address == handles[n].address
        and hold.line < lines.size
        and lines[hold.line].name == handles[n].name
    }
    and every j in 0..lines.size {
      every i in 0..j { lines[i].name != lines[j].name }
    }
}

proof fn keeps_alone_if_only<Item: Owned>(
  cells: [Cell<Item>],
  handles: [NamedHandle],
  lines: [AccountLine],
  holds: [Hold],
  keepers: [Keeper],
  number: Int,
  at: Int,
) {
  require is_grouping(handles, lines, holds) and are_keepers(cells, holds, keepers)
  require 0 <= number < lines.size and 0 <= at < keepers.size
  claim (keepers[at] is :only(only) and only == number)
    == is_kept_alone(cells, handles, lines[number].name, at)

  prove every n, hold in holds {
    (hold.line == number) == (handles[n].name == lines[number].name)
  }
}
