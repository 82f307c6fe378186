// Keeps track of which rows have been written on, so that erasing below visits only those.

import ./row { Row }

// It lists those of the first `listed_count` rows that aren't new. The rest are listed at the next
// erasure below, so a log without one pays nothing.
pub type WrittenRows { lowest_first: Heap<Size> = Heap(), listed_count: Size = 0 }
  claim is_heap(@lowest_first.items(), is_below)

fn is_below(row: Size, other: Size) -> Bool { row > other }

pub spec fn WrittenRows.tracks(self, rows: [Row]) -> Bool {
  @listed_count <= rows.size
    and (every row in @lowest_first.items() { row < rows.size })
    and every row in 0..@listed_count { rows[row].is_new() or @lowest_first.items().has(row) }
}

pub fn WrittenRows.new() -> WrittenRows { WrittenRows {} }

// Starts again with no row listed, for when the rows' numbers change.
pub fn WrittenRows.reset(edit self) {
  @listed_count = 0
  @lowest_first.clear()
}

// Notes that a row is no longer new.
pub fn WrittenRows.add(edit self, row: Size) {
  if row < @listed_count { @lowest_first.push(row, is_below) }
}

pub fn WrittenRows.erase_below(edit self, cursor_row: Size, edit rows: [Row]) {
  proved require @tracks(rows)
  claim @tracks(rows)
  claim every row in cursor_row + 1..rows.size { rows[row].is_new() }

  for row in @listed_count..rows.size {
    if not rows[row].is_new() { @lowest_first.push(row, is_below) }
  }

  @listed_count = rows.size
  while @lowest_first.peek() is some(lowest) and lowest > cursor_row {
    rows[lowest] = Row()
    @lowest_first.pop(is_below)
  }
}
