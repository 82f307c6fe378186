// One row of the terminal, while the log is still being read.
//
// A row keeps the strokes of text that were written on it, and not a cell for each column, so blank
// columns take no memory and an erasure takes one step. A character shows in the end unless
// something later wrote on or erased one of its columns.

import unicode
import ./columns { ColumnSet, Columns, all_columns, right_of }
import ./finished_row { FinishedRow }
import ./line { Line }
import ./printable { Printable, SpacingChar }
import ./stroke { Stroke }
import ./style { Style }

// About what a stroke takes in memory besides its text. For a spinner, that's nearly all of it.
const stroke_bytes = 72

// A row is settled whenever it has doubled, plus this many bytes. So redraws don't pile up in
// memory, and the time that settling takes stays in proportion to what's written.
const slack_bytes = 1024

// Where repeats stop, so that no count can overflow a column or a line's size in bytes.
pub const repeat_stop = 1 << 53

pub type Row {
  // Later strokes cover earlier ones. The row's newest character ends the last stroke, as text, so
  // that `add_marks` can join an accent to it. The last is a blank only if that character was
  // erased. To keep it so, add strokes only by `push` or `push_under_newest`.
  strokes: List<Stroke> = [],
  bytes_until_settling: i128 = slack_bytes,
}

pub fn Row.new() -> Row { Row {} }

// Whether nothing was written on the row. One that's been erased can be empty without being new.
pub fn Row.is_new(self) -> Bool { @strokes.is_empty() }

// Writes text at a column, and returns the column after it.
pub fn Row.write(
  edit self,
  column: Size,
  take text: Printable,
  style: Style,
  edit covered: ColumnSet,
) -> Size {
  (marks, rest) = unicode.split_prefix_where(text.text, char => unicode.char_width(char) == 0)
  if not marks.is_empty() {
    @add_marks(column, Printable.of(marks))
    text = Printable.of(rest)
  }

  end = right_of(column, text.width())
  if end == column { return end }

  columns = Columns { start: column, end }
  @push(Stroke { columns, content: :text(text, style) }, edit covered)
  end
}

// Writes copies of a character without spelling them out, and returns the column after them.
pub fn Row.repeat(
  edit self,
  column: Size,
  char: SpacingChar,
  count: Size,
  style: Style,
  edit covered: ColumnSet,
) -> Size {
  width = unicode.char_width(char)
  copy_count = min(count, (repeat_stop - column) / width)
  if copy_count <= 0 { return column }

  end = column + copy_count * width
  run = Columns { start: column, end: end - width }
  if copy_count > 1 {
    @push(Stroke { columns: run, content: :run(char, style) }, edit covered)
  }

  // The last copy is the newest character, so it has to be text.
  columns = Columns { start: run.end, end }
  @push(Stroke { columns, content: :text(Printable.of("{char}"), style) }, edit covered)
  end
}

// An accent can be parted from its letter by a control, as when grep highlights just the letter.
fn Row.add_marks(edit self, column: Size, marks: Printable) {
  edit last = @strokes.last() else return
  if last.columns.end == column and edit last.content is :text(text, _) {
    text.add(marks)
    @bytes_until_settling -= marks.text.size
  }
}

pub fn Row.erase_all_but(edit self, spared: Columns) {
  edit last = @strokes.last() else return
  last.spared = last.spared.overlap(spared)
}

// Erases columns that may have text on both sides, by covering them with a blank.
pub fn Row.erase(edit self, columns: Columns, edit covered: ColumnSet) {
  claim if (old self).is_new() { @is_new() }

  if not @is_new() {
    @push_under_newest(Stroke { columns, content: :blank }, edit covered)
  }
}

// Adds a stroke on top of the others. It's inline for the same reason as `Screen.run`.
inline fn Row.push(edit self, take stroke: Stroke, edit covered: ColumnSet) {
  // Settling reorders the strokes, so it has to come first.
  if @bytes_until_settling < 0 { @settle(edit covered) }
  @bytes_until_settling -= stroke_bytes + stroke.stored_size()
  if @strokes.is_empty() { @strokes.reserve_exact(1) }  // Most rows never get a second.
  @strokes.push(stroke)
}

// Adds a stroke that has no character of its own, and leaves the newest one last unless the stroke
// covers it.
inline fn Row.push_under_newest(edit self, take stroke: Stroke, edit covered: ColumnSet) {
  require not @is_new()

  last = @strokes[@strokes.size - 1]
  touched = last.columns.overlap(stroke.columns)
  newest = if touched.start < touched.end {
    last.tail_from(stroke.columns.end)
  } else {
    @strokes.pop()
  }

  @push(stroke, edit covered)

  // `push` would count the text as newly written. If it's long, every other erasure would then
  // settle the whole row.
  if newest is some(kept) { @strokes.push(kept) }
}

// Drops all that no longer shows. That leaves strokes that don't overlap, from left to right.
fn Row.settle(edit self, edit covered: ColumnSet) {
  // Until the cursor first went back, no stroke covered an earlier one.
  var in_order_count = 0, reached = 0
  for stroke in @strokes {
    if stroke.columns.start < reached { break }
    (in_order_count, reached) = (in_order_count + 1, stroke.columns.end)
  }

  var visible = List<Stroke>(), spared = all_columns
  while @strokes.pop() is some(stroke) {
    columns = stroke.columns
    spared = spared.overlap(stroke.spared)
    unerased = columns.overlap(spared)
    if stroke.content is not :blank and covered.first_gap(unerased) is some(gap) {
      if gap == columns {
        visible.push(Stroke { ..stroke, spared: all_columns })
      } else {
        visible.append(stroke.visible_parts(Columns { ..unerased, start: gap.start }, covered))
      }
    }

    if @strokes.size >= in_order_count { covered.add(columns) }
  }

  covered.clear()
  visible.sort_by(stroke => stroke.columns.start)
  @bytes_until_settling = slack_bytes
  for stroke in visible { @bytes_until_settling += stroke_bytes + stroke.stored_size() }

  @strokes = visible
}

pub fn Row.is_empty(edit self, edit covered: ColumnSet) -> Bool {
  @settle(edit covered)
  @strokes.is_empty()
}

pub fn Row.finish(take self, edit covered: ColumnSet) -> FinishedRow {
  if not @is_new() { @settle(edit covered) }
  FinishedRow(take @strokes)
}

// Returns the row as a line, and takes its size out of `room`. Returns none if it doesn't fit.
pub fn Row.into_line(take self, edit room: Size, edit covered: ColumnSet) -> Line? {
  claim if result is some(line) { room == old room - line.size() } else { room == old room }
  claim if (old self).is_new() and result is some(line) { line.spans.is_empty() }

  // Finishing a new row gives the same line, but makes a log of empty lines much slower.
  if @is_new() {
    room = try Size.of(room - 1)
    return Line()
  }

  finished = @finish(edit covered)
  room = try Size.of(room - finished.size)
  finished.into_line()
}
