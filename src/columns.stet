// Ranges and sets of a line's columns, which count from 0.

// The columns from `start` up to but not including `end`.
pub data Columns { start: Size, end: Size }

pub const all_columns = Columns { start: 0, end: 1 << 56 }
pub const no_columns = Columns { start: 0, end: 0 }

// Returns the column that's `distance` to the right. Past column 1,000, a byte of a log moves the
// cursor right by at most 8.
pub fn right_of(column: Size, distance: Size) -> Size {
  Size.of(column + distance) else panic("no log is long enough to reach column 2^56")
}

pub fn Columns.contains(self, other: Columns) -> Bool {
  @start <= other.start and other.end <= @end
}

pub fn Columns.overlap(self, other: Columns) -> Columns {
  Columns { start: max(@start, other.start), end: min(@end, other.end) }
}

// A set that's made to be reused. Clearing it costs only as much as filling it did, so one
// character in the millionth column of every line doesn't cost a million steps a line.
pub type ColumnSet { is_member: List<Bool> = [], added: List<Columns> = [] }
  claim every columns in @added { columns.end <= @is_member.size }

pub fn ColumnSet.new() -> ColumnSet { ColumnSet {} }

pub fn ColumnSet.add(edit self, columns: Columns) {
  @is_member.grow_to(columns.end, false)
  for column in columns.start..columns.end { @is_member[column] = true }
  @added.push(columns)
}

// Returns the first stretch of `columns` that isn't in the set.
pub fn ColumnSet.first_gap(self, columns: Columns) -> Columns? {
  flags_end = min(columns.end, @is_member.size)
  var start = columns.start
  while start < flags_end and @is_member[start] { start += 1 }
  if start >= columns.end { return none }

  for end in start + 1..flags_end {
    if @is_member[end] { return Columns { start, end } }
  }

  Columns { ..columns, start }
}

pub fn ColumnSet.clear(edit self) {
  while @added.pop() is some(columns) {
    for column in columns.start..columns.end { @is_member[column] = false }
  }
}
