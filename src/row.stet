// One row of the terminal, while the log is still being read.
//
// A row keeps the strokes of text that were written on it, and not a cell for each column, so blank
// columns take no memory and an erasure takes one step. A character shows in the end unless
// something later wrote on or erased one of its columns.

import unicode
import ./columns { ColumnSet, Columns, all_columns, right_of }
import ./line { Line }
import ./printable { Printable, SpacingChar }
import ./style { Style, plain }

type Stroke {
  columns: Columns,
  // If this is empty, the stroke is a blank: it covers its columns, and shows nothing.
  text: Printable,
  style: Style,
  // If this isn't 0, the stroke is a run: its text is one character of this width, which stands for
  // as many copies as fill the columns.
  period: u8 = 0,
  // What was spared by the erasures between this stroke and the next. They apply to all the earlier
  // strokes too.
  spared: Columns = all_columns,
}

fn Stroke.is_blank(self) -> Bool { @text.text.is_empty() }

// About what a stroke takes in memory besides its text. For a spinner, that's nearly all of it.
const stroke_bytes = 72

// A row is settled whenever it has doubled, plus this many bytes. So redraws don't pile up in
// memory, and the time that settling takes stays in proportion to what's written.
const slack_bytes = 1024

// Where repeats stop, so that no count can overflow a column or a line's size in bytes.
pub const repeat_stop = 1 << 53

pub type Row { strokes: List<Stroke> = [], bytes_until_settling: i128 = slack_bytes }

pub fn Row.new() -> Row { Row {} }

// Whether nothing was written on the row. One that's been erased can be empty without being new.
pub fn Row.is_new(self) -> Bool { @strokes.is_empty() }

// Writes text at a column, and returns the column after it.
pub fn Row.write(
  edit self,
  column: Size,
  take text: Printable,
  style: Style,
  edit covered: ColumnSet,
) -> Size {
  (marks, rest) = unicode.split_prefix_where(text.text, char => unicode.char_width(char) == 0)
  if not marks.is_empty() {
    @add_marks(column, Printable.of(marks))
    text = Printable.of(rest)
  }

  end = right_of(column, text.width())
  if end == column { return end }

  @push(Stroke { columns: Columns { start: column, end }, text, style }, edit covered)
  end
}

// Writes copies of a character without spelling them out, and returns the column after them.
pub fn Row.repeat(
  edit self,
  column: Size,
  char: SpacingChar,
  count: Size,
  style: Style,
  edit covered: ColumnSet,
) -> Size {
  width = unicode.char_width(char)
  copy_count = min(count, (repeat_stop - column) / width)
  if copy_count <= 0 { return column }

  // The cursor may now be too far right for flags, and it can take that column to any other row.
  covered = ColumnSet.of_ranges()

  text = Printable.of("{char}")
  end = column + copy_count * width
  run = Columns { start: column, end: end - width }
  if copy_count > 1 {
    @push(Stroke { columns: run, text, style, period: u8(width) }, edit covered)
  }

  // The last copy is ordinary text, since an accent may join it.
  @push(Stroke { columns: Columns { start: run.end, end }, text, style }, edit covered)
  end
}

// It's inline for the same reason as `Screen.run`.
inline fn Row.push(edit self, take stroke: Stroke, edit covered: ColumnSet) {
  // Settling reorders the strokes, so it comes first: `add_marks` needs the newest to be last.
  if @bytes_until_settling < 0 { @settle(edit covered) }
  @bytes_until_settling -= stroke_bytes + stroke.text.text.size
  if @strokes.is_empty() { @strokes.reserve_exact(1) }  // Most rows never get a second.
  @strokes.push(stroke)
}

// An accent can be parted from its letter by a control, as when grep highlights just the letter.
fn Row.add_marks(edit self, column: Size, marks: Printable) {
  edit last = @strokes.last() else return
  if last.columns.end != column or last.is_blank() { return }

  last.text.add(marks)
  @bytes_until_settling -= marks.text.size
}

pub fn Row.erase_all_but(edit self, spared: Columns) {
  edit last = @strokes.last() else return
  last.spared = last.spared.overlap(spared)
}

// Erases columns that may have text on both sides, by covering them with a blank.
pub fn Row.erase(edit self, columns: Columns, edit covered: ColumnSet) {
  claim if (old self).is_new() { @is_new() }

  touched = (@strokes.last() else return).columns.overlap(columns)

  // A blank may be too wide for flags.
  covered = ColumnSet.of_ranges()

  // The newest character goes back on top unless it's erased, since an accent may still join it.
  newest = if touched.start < touched.end {
    @strokes[@strokes.size - 1].tail_from(columns.end)
  } else {
    @strokes.pop()
  }

  @push(Stroke { columns, text: Printable(), style: plain }, edit covered)
  if newest is some(stroke) { @strokes.push(stroke) }
}

// Copies the last character or two, if they start at `column` or later. Copying all from there on
// would make each erasure in a long line read that line again.
fn Stroke.tail_from(self, column: Size) -> Stroke? {
  within = Columns { ..@columns, start: max(column, @columns.end - 2) }
  var parts = @visible_text(within, ColumnSet())
  Stroke { ..try parts.pop(), spared: @spared }
}

// Drops all that no longer shows. That leaves strokes that don't overlap, from left to right.
fn Row.settle(edit self, edit covered: ColumnSet) {
  // Until the cursor first went back, no stroke covered an earlier one.
  var in_order_count = 0, reached = 0
  for stroke in @strokes {
    if stroke.columns.start < reached { break }
    (in_order_count, reached) = (in_order_count + 1, stroke.columns.end)
  }

  var visible = List<Stroke>(), spared = all_columns
  while @strokes.pop() is some(stroke) {
    columns = stroke.columns
    spared = spared.overlap(stroke.spared)
    unerased = columns.overlap(spared)
    if not stroke.is_blank() and covered.first_gap(unerased) is some(gap) {
      if gap == columns {
        visible.push(Stroke { ..stroke, spared: all_columns })
      } else {
        visible.append(stroke.visible_parts(Columns { ..unerased, start: gap.start }, covered))
      }
    }

    if @strokes.size >= in_order_count { covered.add(columns) }
  }

  covered.clear()
  visible.sort_by(stroke => stroke.columns.start)
  @bytes_until_settling = slack_bytes
  for stroke in visible {
    @bytes_until_settling += stroke_bytes + stroke.text.text.size
  }

  @strokes = visible
}

// Keeps the characters that are wholly `within` some columns, and not covered.
fn Stroke.visible_parts(self, within: Columns, covered: ColumnSet) -> List<Stroke> {
  if @period == 0 { @visible_text(within, covered) } else { @visible_runs(within, covered) }
}

fn Stroke.visible_runs(self, within: Columns, covered: ColumnSet) -> List<Stroke> {
  require @period > 0

  var parts = List<Stroke>(), rest = within
  while covered.first_gap(rest) is some(gap) {
    decreases rest.end - rest.start

    // Either edge of the gap may cut a wide character in half.
    start = gap.start + (@columns.start - gap.start).floor_mod(@period)
    end = gap.end - (gap.end - @columns.start).floor_mod(@period)
    if start < end {
      parts.push(Stroke { ..self, columns: Columns { start, end }, spared: all_columns })
    }

    rest.start = gap.end
  }

  parts
}

fn Stroke.visible_text(self, within: Columns, covered: ColumnSet) -> List<Stroke> {
  var parts = List<Stroke>(), column = @columns.start, is_showing = false
  var gap = covered.first_gap(within) else return parts
  for char in @text.text.chars {
    columns = Columns { start: column, end: right_of(column, unicode.char_width(char)) }
    column = columns.end

    // A mark has no width, and goes the same way as the character before it.
    if columns.end > columns.start {
      if columns.start >= gap.end {
        gap = covered.first_gap(Columns { ..within, start: columns.start }) else break
      }

      was_showing = is_showing
      is_showing = gap.contains(columns)
      if is_showing and not was_showing {
        parts.push(Stroke { columns, text: Printable(), style: @style })
      }
    }

    if is_showing and edit parts.last() is some(part) {
      part.text.add_unless_control(char)
      part.columns.end = columns.end
    }
  }

  parts
}

pub fn Row.is_empty(edit self, edit covered: ColumnSet) -> Bool {
  @settle(edit covered)
  @strokes.is_empty()
}

// A row that won't change again. Its gaps and runs aren't filled in yet, so a huge one costs
// nothing unless its line is kept.
pub type FinishedRow {
  strokes: List<Stroke>,
  // What its line counts for against the caller's limit.
  pub readonly size: Size,
}
  claim @size == line_size(@strokes)

// A byte for each column and for the line's end, adjusted for text that isn't a byte a column.
spec fn line_size(strokes: [Stroke]) -> Int {
  end_column(strokes)
    + 1
    + strokes.sum(stroke => stroke.spelled_size() - (stroke.columns.end - stroke.columns.start))
}

spec fn Stroke.spelled_size(self) -> Int { @text.text.size * @copy_count() }

fn Stroke.copy_count(self) -> Size {
  if @period == 0 { 1 } else { max(@columns.end - @columns.start, 0) / @period }
}

fn Stroke.spelled_out(take self) -> Printable {
  if @period == 0 { take @text } else { @text.repeated(@copy_count()) }
}

spec fn end_column(strokes: [Stroke]) -> Int { strokes.last()?.columns.end else 0 }

pub fn Row.finish(take self, edit covered: ColumnSet) -> FinishedRow {
  if not @is_new() { @settle(edit covered) }

  var size: Size = 1, column: Size = 0
  for at, stroke in @strokes {
    invariant size == line_size(@strokes[..at]) and column == end_column(@strokes[..at])

    text_size = i128(stroke.text.text.size) * stroke.copy_count()
    size = Size.of(size + stroke.gap_after(column) + text_size)
      else panic("no log is long enough for a line of 2^56 bytes")
    column = stroke.columns.end
  }

  FinishedRow { strokes: take @strokes, size }
}

fn Stroke.gap_after(self, column: Size) -> Size {
  Size.of(@columns.start - column) else panic("settled strokes don't overlap")
}

// Frees the room for more strokes, which is most of what a short row holds.
pub fn FinishedRow.shrink_to_fit(edit self) { @strokes.shrink_to_fit() }

// Returns the row as a line, with spaces for its gaps.
pub fn FinishedRow.into_line(take self) -> Line {
  claim result.size() == (old self).size

  var line = Line(), column: Size = 0
  spec strokes = @strokes
  for at, stroke in take @strokes {
    invariant line.size() == line_size(strokes[..at]) and column == end_column(strokes[..at])

    gap = stroke.gap_after(column)
    if gap > 0 { line.add(Printable.spaces(gap), plain) }
    column = stroke.columns.end
    style = stroke.style
    line.add(stroke.spelled_out(), style)
  }

  line
}

// Returns the row as a line, and takes its size out of `room`. Returns none if it doesn't fit.
pub fn Row.into_line(take self, edit room: Size, edit covered: ColumnSet) -> Line? {
  claim if result is some(line) { room == old room - line.size() } else { room == old room }
  claim if (old self).is_new() and result is some(line) { line.spans.is_empty() }

  finished = @finish(edit covered)
  room = try Size.of(room - finished.size)
  finished.into_line()
}
