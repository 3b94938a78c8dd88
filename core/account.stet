// An account of who keeps a heap's cells alive. Like the collector, it knows nothing of the
// evaluator or of the program's functions.

import ./backlogs { Backlog, Backlogs, longer_of }
import ./cells { Address, Cell }
import ./keepers { Hold, find_keepers }
import ./meaning { reaches }

pub data Account {
  // Those that keep more cells alone come first, and ties go by name.
  lines: List<AccountLine> = [],
  // The cells that two or more lines reach, and how many of those are computed items.
  shared_cells: Int = 0,
  shared_items: Int = 0,
}

// What the handles with one name keep alive. The name is empty for those that have none.
pub data AccountLine {
  name: Text,
  handles: Int = 0,
  // The cells that no other line reaches, which releasing these handles would free, and how many of
  // those are computed items.
  cells_alone: Int = 0,
  items_alone: Int = 0,
  // The longest that these handles reach, shared or not.
  backlog: Backlog? = none,
}

// One line of text for each of the account's lines, and a last one for the shared cells.
pub Account is Shown {
  fn text(self) -> Text {
    var text = ""
    for line in @lines { text.add("{line}\n") }
    text + "shared: {amount(@shared_cells, @shared_items)}"
  }
}

// A LogLine quotes and escapes the name, so that no name can pass for some other part of the log.
pub AccountLine is Shown {
  fn text(self) -> LogLine {
    name: LogLine = if @name.is_empty() { "unnamed" } else { "{@name}" }
    backlog: LogLine = match @backlog {
      some(backlog) => "backlog of {backlog.length} held by {backlog.holder.name}"
      none => "no backlog"
    }

    alone = amount(@cells_alone, @items_alone)
    "{name}: {counted(@handles, "handle")}, {alone} alone, {backlog}"
  }
}

fn amount(cells: Int, items: Int) -> LogLine {
  "{counted(cells, "cell")} and {counted(items, "item")}"
}

// A LogLine would put quotes around what `with_noun` returns.
fn counted(count: Int, noun: Str) -> LogLine {
  if count == 1 { "1 {noun}" } else { "{count} {noun}s" }
}

pub data NamedHandle { address: Address, name: Str }

// The cells are those that a collection has just kept.
pub fn account_of<Item: Owned>(cells: [Cell<Item>], handles: [NamedHandle]) -> Account {
  claim result.lines.sum(line => line.cells_alone) + result.shared_cells == cells.size
  claim has_each_name_once(result.lines, handles)
  claim every line in result.lines {
    line.cells_alone == count_alone(cells, handles, line.name, cells.size)
  }

  (lines, holds) = group_by_name(handles)
  var account = Account { lines }
  spec named = account.lines
  for at, keeper in find_keepers(cells, holds) {
    invariant every number, line in account.lines {
      line.name == named[number].name
        and line.cells_alone == count_alone(cells, handles, line.name, at)
    }

    items = if cells[at] is :item(_) { 1 } else { 0 }
    match keeper {
      :only(line) => {
        account.lines[line].cells_alone += 1
        account.lines[line].items_alone += items
      }
      :several => {
        account.shared_cells += 1
        account.shared_items += items
      }
      // Running work is no exception, since it's reached from the handle that's being read.
      :nobody => panic("no handle reaches a live cell")
    }
  }

  backlogs = Backlogs.of(cells)
  for hold in holds {
    edit line = account.lines[hold.line]
    line.backlog = longer_of(line.backlog, backlogs.of_handle(hold.address))
  }

  // Text is ordered by its UTF-8 bytes, which is the order of its code points.
  account.lines.sort_by(line => (-line.cells_alone, line.name[..]))
  account
}

// Returns a line for each name, with just its handles counted, and says which line has each handle.
fn group_by_name(handles: [NamedHandle]) -> (List<AccountLine>, List<Hold>) {
  claim is_grouping(handles, result.0, result.1)
  claim every line in result.0 { line.cells_alone == 0 }

  var lines = List<AccountLine>(), holds = List<Hold>(), numbers = Map<Str, u32>()
  for handle in handles {
    invariant every name, number in numbers { number < lines.size and lines[number].name == name }
    invariant every number, line in lines {
      numbers.get(line.name) is some(found) and found == number
    }

    line = numbers.get_or_insert(handle.name, u32(lines.size))
    if line == lines.size { lines.push(AccountLine { name: handle.name }) }
    lines[line].handles += 1
    holds.push(Hold { address: handle.address, line })
  }

  (lines, holds)
}

// Each handle belongs to the line that has its name, and no two lines have the same one.
spec fn is_grouping(handles: [NamedHandle], lines: [AccountLine], holds: [Hold]) -> Bool {
  holds.size == handles.size
    and every n, hold in holds {
      hold.address == handles[n].address
        and hold.line < lines.size
        and lines[hold.line].name == handles[n].name
    }
    and every j in 0..lines.size {
      every i in 0..j { lines[i].name != lines[j].name }
    }
}

pub spec fn has_each_name_once(lines: [AccountLine], handles: [NamedHandle]) -> Bool {
  every handle in handles { lines.count(line => line.name == handle.name) == 1 }
}

// A handle with this name reaches the cell, and no other handle does. So it's alive now, and can't
// be reached once those handles have been released.
pub spec fn is_kept_alone<Item: Owned>(
  cells: [Cell<Item>],
  handles: [NamedHandle],
  name: Str,
  at: Int,
) -> Bool {
  any handle in handles { handle.name == name and reaches(cells, handle.address, at) }
    and every handle in handles {
      handle.name == name or not reaches(cells, handle.address, at)
    }
}

// How many of the first cells a name keeps alone.
pub spec fn count_alone<Item: Owned>(
  cells: [Cell<Item>],
  handles: [NamedHandle],
  name: Str,
  end: Int,
) -> Int {
  if end <= 0 { return 0 }
  count_alone(cells, handles, name, end - 1)
    + if is_kept_alone(cells, handles, name, end - 1) { 1 } else { 0 }
}
