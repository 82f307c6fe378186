// What one command put on a row, and which parts of it still show.

import unicode
import ./columns { ColumnSet, Columns, all_columns, right_of }
import ./printable { Printable }
import ./style { Style }

pub data Stroke {
  columns: Columns,
  // If this is empty, the stroke is a blank: it covers its columns, and shows nothing.
  text: Printable,
  style: Style,
  // If this isn't 0, the stroke is a run: its text is one character of this width, which stands for
  // as many copies as fill the columns.
  period: u8 = 0,
  // What was spared by the erasures between this stroke and the next. They apply to all the earlier
  // strokes too.
  spared: Columns = all_columns,
}

pub fn Stroke.is_blank(self) -> Bool { @text.text.is_empty() }

// Keeps the characters that are wholly `within` some columns, and not covered.
pub fn Stroke.visible_parts(self, within: Columns, covered: ColumnSet) -> List<Stroke> {
  if @period == 0 { @visible_text(within, covered) } else { @visible_runs(within, covered) }
}

fn Stroke.visible_runs(self, within: Columns, covered: ColumnSet) -> List<Stroke> {
  require @period > 0

  var parts = List<Stroke>(), rest = within
  while covered.first_gap(rest) is some(gap) {
    decreases rest.end - rest.start

    // Either edge of the gap may cut a wide character in half.
    start = gap.start + (@columns.start - gap.start).floor_mod(@period)
    end = gap.end - (gap.end - @columns.start).floor_mod(@period)
    if start < end {
      parts.push(Stroke { ..self, columns: Columns { start, end }, spared: all_columns })
    }

    rest.start = gap.end
  }

  parts
}

fn Stroke.visible_text(self, within: Columns, covered: ColumnSet) -> List<Stroke> {
  var parts = List<Stroke>(), column = @columns.start, is_showing = false
  var gap = covered.first_gap(within) else return parts
  for char in @text.text.chars {
    columns = Columns { start: column, end: right_of(column, unicode.char_width(char)) }
    column = columns.end

    // A mark has no width, and goes the same way as the character before it.
    if columns.end > columns.start {
      if columns.start >= gap.end {
        gap = covered.first_gap(Columns { ..within, start: columns.start }) else break
      }

      was_showing = is_showing
      is_showing = gap.contains(columns)
      if is_showing and not was_showing {
        parts.push(Stroke { columns, text: Printable(), style: @style })
      }
    }

    if is_showing and edit parts.last() is some(part) {
      part.text.add_unless_control(char)
      part.columns.end = columns.end
    }
  }

  parts
}

// Copies the last character or two, if they start at `column` or later. Copying all from there on
// would make each erasure in a long line read that line again.
pub fn Stroke.tail_from(self, column: Size) -> Stroke? {
  within = Columns { ..@columns, start: max(column, @columns.end - 2) }
  var parts = @visible_text(within, ColumnSet())
  Stroke { ..try parts.pop(), spared: @spared }
}

pub spec fn Stroke.spelled_size(self) -> Int { @text.text.size * @copy_count() }

pub fn Stroke.copy_count(self) -> Size {
  if @period == 0 { 1 } else { max(@columns.end - @columns.start, 0) / @period }
}

pub fn Stroke.spelled_out(take self) -> Printable {
  if @period == 0 { take @text } else { @text.repeated(@copy_count()) }
}

pub fn Stroke.gap_after(self, column: Size) -> Size {
  Size.of(@columns.start - column) else panic("settled strokes don't overlap")
}
