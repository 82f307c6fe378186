// One row of the terminal, while the log is still being read.
//
// A row keeps the strokes of text that were written on it, and not a cell for each column, so blank
// columns take no memory and an erasure takes one step. A character shows in the end unless
// something later wrote on or erased one of its columns.

import unicode
import ./columns { ColumnSet, Columns, all_columns, right_of }
import ./finished_row { FinishedRow }
import ./line { Line }
import ./printable { Printable, SpacingChar }
import ./stroke { Stroke }
import ./style { Style, plain }

// About what a stroke takes in memory besides its text. For a spinner, that's nearly all of it.
const stroke_bytes = 72

// A row is settled whenever it has doubled, plus this many bytes. So redraws don't pile up in
// memory, and the time that settling takes stays in proportion to what's written.
const slack_bytes = 1024

// Where repeats stop, so that no count can overflow a column or a line's size in bytes.
pub const repeat_stop = 1 << 53

pub type Row { strokes: List<Stroke> = [], bytes_until_settling: i128 = slack_bytes }

pub fn Row.new() -> Row { Row {} }

// Whether nothing was written on the row. One that's been erased can be empty without being new.
pub fn Row.is_new(self) -> Bool { @strokes.is_empty() }

// Writes text at a column, and returns the column after it.
pub fn Row.write(
  edit self,
  column: Size,
  take text: Printable,
  style: Style,
  edit covered: ColumnSet,
) -> Size {
  (marks, rest) = unicode.split_prefix_where(text.text, char => unicode.char_width(char) == 0)
  if not marks.is_empty() {
    @add_marks(column, Printable.of(marks))
    text = Printable.of(rest)
  }

  end = right_of(column, text.width())
  if end == column { return end }

  @push(Stroke { columns: Columns { start: column, end }, text, style }, edit covered)
  end
}

// Writes copies of a character without spelling them out, and returns the column after them.
pub fn Row.repeat(
  edit self,
  column: Size,
  char: SpacingChar,
  count: Size,
  style: Style,
  edit covered: ColumnSet,
) -> Size {
  width = unicode.char_width(char)
  copy_count = min(count, (repeat_stop - column) / width)
  if copy_count <= 0 { return column }

  // The cursor may now be too far right for flags, and it can take that column to any other row.
  covered = ColumnSet.of_ranges()

  text = Printable.of("{char}")
  end = column + copy_count * width
  run = Columns { start: column, end: end - width }
  if copy_count > 1 {
    @push(Stroke { columns: run, text, style, period: u8(width) }, edit covered)
  }

  // The last copy is ordinary text, since an accent may join it.
  @push(Stroke { columns: Columns { start: run.end, end }, text, style }, edit covered)
  end
}

// It's inline for the same reason as `Screen.run`.
inline fn Row.push(edit self, take stroke: Stroke, edit covered: ColumnSet) {
  // Settling reorders the strokes, so it comes first: `add_marks` needs the newest to be last.
  if @bytes_until_settling < 0 { @settle(edit covered) }
  @bytes_until_settling -= stroke_bytes + stroke.text.text.size
  if @strokes.is_empty() { @strokes.reserve_exact(1) }  // Most rows never get a second.
  @strokes.push(stroke)
}

// An accent can be parted from its letter by a control, as when grep highlights just the letter.
fn Row.add_marks(edit self, column: Size, marks: Printable) {
  edit last = @strokes.last() else return
  if last.columns.end != column or last.is_blank() { return }

  last.text.add(marks)
  @bytes_until_settling -= marks.text.size
}

pub fn Row.erase_all_but(edit self, spared: Columns) {
  edit last = @strokes.last() else return
  last.spared = last.spared.overlap(spared)
}

// Erases columns that may have text on both sides, by covering them with a blank.
pub fn Row.erase(edit self, columns: Columns, edit covered: ColumnSet) {
  claim if (old self).is_new() { @is_new() }

  touched = (@strokes.last() else return).columns.overlap(columns)

  // A blank may be too wide for flags.
  covered = ColumnSet.of_ranges()

  // The newest character goes back on top unless it's erased, since an accent may still join it.
  newest = if touched.start < touched.end {
    @strokes[@strokes.size - 1].tail_from(columns.end)
  } else {
    @strokes.pop()
  }

  @push(Stroke { columns, text: Printable(), style: plain }, edit covered)
  if newest is some(stroke) { @strokes.push(stroke) }
}

// Drops all that no longer shows. That leaves strokes that don't overlap, from left to right.
fn Row.settle(edit self, edit covered: ColumnSet) {
  // Until the cursor first went back, no stroke covered an earlier one.
  var in_order_count = 0, reached = 0
  for stroke in @strokes {
    if stroke.columns.start < reached { break }
    (in_order_count, reached) = (in_order_count + 1, stroke.columns.end)
  }

  var visible = List<Stroke>(), spared = all_columns
  while @strokes.pop() is some(stroke) {
    columns = stroke.columns
    spared = spared.overlap(stroke.spared)
    unerased = columns.overlap(spared)
    if not stroke.is_blank() and covered.first_gap(unerased) is some(gap) {
      if gap == columns {
        visible.push(Stroke { ..stroke, spared: all_columns })
      } else {
        visible.append(stroke.visible_parts(Columns { ..unerased, start: gap.start }, covered))
      }
    }

    if @strokes.size >= in_order_count { covered.add(columns) }
  }

  covered.clear()
  visible.sort_by(stroke => stroke.columns.start)
  @bytes_until_settling = slack_bytes
  for stroke in visible {
    @bytes_until_settling += stroke_bytes + stroke.text.text.size
  }

  @strokes = visible
}

pub fn Row.is_empty(edit self, edit covered: ColumnSet) -> Bool {
  @settle(edit covered)
  @strokes.is_empty()
}

pub fn Row.finish(take self, edit covered: ColumnSet) -> FinishedRow {
  if not @is_new() { @settle(edit covered) }
  FinishedRow(take @strokes)
}

// Returns the row as a line, and takes its size out of `room`. Returns none if it doesn't fit.
pub fn Row.into_line(take self, edit room: Size, edit covered: ColumnSet) -> Line? {
  claim if result is some(line) { room == old room - line.size() } else { room == old room }
  claim if (old self).is_new() and result is some(line) { line.spans.is_empty() }

  finished = @finish(edit covered)
  room = try Size.of(room - finished.size)
  finished.into_line()
}
