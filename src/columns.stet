// Ranges and sets of a line's columns, which count from 0.

import sorted { SortedMap }

// The columns from `start` up to but not including `end`.
pub data Columns { start: Size, end: Size }

pub const all_columns = Columns { start: 0, end: 1 << 56 }
pub const no_columns = Columns { start: 0, end: 0 }

// Returns the column that's `distance` to the right. Past column 1,000, a byte of a log moves the
// cursor right by at most 8, except in a repeat, and those stop at column 2^53.
pub fn right_of(column: Size, distance: Size) -> Size {
  Size.of(column + distance) else panic("no log is long enough to reach column 2^56")
}

pub fn Columns.contains(self, other: Columns) -> Bool {
  @start <= other.start and other.end <= @end
}

pub fn Columns.overlap(self, other: Columns) -> Columns {
  Columns { start: max(@start, other.start), end: min(@end, other.end) }
}

// A set that's made to be reused. Its two forms give the same answers. A flag a column is faster
// for ordinary text with gaps, but ranges cost the same however wide or far right they are.
// `Screen.needs_ranges` chooses between them.
pub type ColumnSet = flags(Flags) | ranges(Ranges)

pub fn ColumnSet.new() -> ColumnSet { :flags(Flags {}) }

pub fn ColumnSet.of_ranges() -> ColumnSet { :ranges(Ranges {}) }

// Changes the form of a set that's empty.
pub fn ColumnSet.use_ranges(edit self) {
  if self is :flags(_) { self = ColumnSet.of_ranges() }
}

pub fn ColumnSet.add(edit self, columns: Columns) {
  match edit self {
    :flags(flags) => flags.add(columns)
    :ranges(ranges) => ranges.add(columns)
  }
}

// Returns the first stretch of `columns` that isn't in the set.
pub fn ColumnSet.first_gap(self, columns: Columns) -> Columns? {
  claim if result is some(gap) { columns.start <= gap.start < gap.end <= columns.end }

  match self {
    :flags(flags) => flags.first_gap(columns)
    :ranges(ranges) => ranges.first_gap(columns)
  }
}

pub fn ColumnSet.clear(edit self) {
  match edit self {
    :flags(flags) => flags.clear()
    :ranges(ranges) => ranges.start_by_end.clear()
  }
}

// Clearing these costs only as much as setting them did, so one character in the millionth column
// of every line doesn't cost a million steps a line.
type Flags { is_member: List<Bool> = [], added: List<Columns> = [] }
  claim every columns in @added { columns.end <= @is_member.size }

fn Flags.add(edit self, columns: Columns) {
  @is_member.grow_to(columns.end, false)
  for column in columns.start..columns.end { @is_member[column] = true }
  @added.push(columns)
}

fn Flags.first_gap(self, columns: Columns) -> Columns? {
  flags_end = min(columns.end, @is_member.size)
  var start = columns.start
  while start < flags_end and @is_member[start] { start += 1 }
  if start >= columns.end { return none }

  for end in start + 1..flags_end {
    if @is_member[end] { return Columns { start, end } }
  }

  Columns { ..columns, start }
}

fn Flags.clear(edit self) {
  while @added.pop() is some(columns) {
    for column in columns.start..columns.end { @is_member[column] = false }
  }
}

// No two of these overlap or touch.
type Ranges { start_by_end: SortedMap<Size, Size> = SortedMap() }
  claim @start_by_end.is_valid()

fn Ranges.add(edit self, columns: Columns) {
  var joined = columns
  while @first_ending_from(joined.start) is some(next) and next.start <= joined.end {
    decreases @start_by_end.size

    if next.contains(joined) { return }

    joined = Columns { start: min(joined.start, next.start), end: max(joined.end, next.end) }
    _ = @start_by_end.remove(next.end)
  }

  _ = @start_by_end.put(joined.end, joined.start)
}

fn Ranges.first_gap(self, columns: Columns) -> Columns? {
  var gap = columns, next = @first_ending_from(gap.start + 1)
  if next is some(range) and range.start <= gap.start {
    gap.start = range.end
    next = @first_ending_from(gap.start + 1)
  }

  if next is some(range) { gap.end = min(gap.end, range.start) }
  if gap.start < gap.end { gap } else { none }
}

fn Ranges.first_ending_from(self, end: Int) -> Columns? {
  entry = try @start_by_end.iter().at_least(try Size.of(end)).first()
  Columns { start: entry.value, end: entry.key }
}
