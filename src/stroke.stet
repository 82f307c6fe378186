// What one command put on a row, and which parts of it still show.

import unicode
import ./columns { ColumnSet, Columns, all_columns, no_columns, right_of }
import ./line { Line }
import ./printable { Printable, SpacingChar }
import ./style { Style }

pub type Content =
  | text(Printable, Style)
  // As many copies of one character as fill the stroke's columns.
  | run(SpacingChar, Style)
  // It covers what was in its columns, and shows nothing.
  | blank

pub data Stroke {
  columns: Columns,
  content: Content,
  // What was spared by the erasures between this stroke and the next. They apply to all the earlier
  // strokes too.
  spared: Columns = all_columns,
}

// The bytes of text that the stroke keeps in memory.
pub fn Stroke.stored_size(self) -> Size {
  match @content {
    :text(text, _) => text.text.size
    :run(_, _) | :blank => 0
  }
}

// The bytes of text that it adds to a line.
pub spec fn Stroke.spelled_size(self) -> Int {
  match @content {
    :text(text, _) => text.text.size
    :run(char, _) => char.utf8_size() * copy_count(char, @columns)
    :blank => 0
  }
}

pub fn Stroke.spell_out(take self, edit line: Line) {
  claim line.size() == (old line).size() + (old self).spelled_size()

  match take @content {
    :text(text, style) => line.add(text, style)
    :run(char, style) => line.add(Printable.copies(char, copy_count(char, @columns)), style)
    :blank => {}
  }
}

// How many copies a run has.
pub fn copy_count(char: SpacingChar, columns: Columns) -> Size {
  max(columns.end - columns.start, 0) / unicode.char_width(char)
}

pub fn Stroke.gap_after(self, column: Size) -> Size {
  Size.of(@columns.start - column) else panic("settled strokes don't overlap")
}

// Keeps the characters that are wholly `within` some columns, and not covered.
pub fn Stroke.visible_parts(self, within: Columns, covered: ColumnSet) -> List<Stroke> {
  match @content {
    :text(text, style) => @visible_text(text, style, within, covered)
    :run(char, _) => @visible_runs(char, within, covered)
    :blank => []
  }
}

fn Stroke.visible_runs(
  self,
  char: SpacingChar,
  within: Columns,
  covered: ColumnSet,
) -> List<Stroke> {
  width = unicode.char_width(char)
  var parts = List<Stroke>(), rest = within
  while covered.first_gap(rest) is some(gap) {
    decreases rest.end - rest.start

    // Either edge of the gap may cut a wide character in half.
    start = gap.start + (@columns.start - gap.start).floor_mod(width)
    end = gap.end - (gap.end - @columns.start).floor_mod(width)
    if start < end {
      parts.push(Stroke { ..self, columns: Columns { start, end }, spared: all_columns })
    }

    rest.start = gap.end
  }

  parts
}

fn Stroke.visible_text(
  self,
  text: Printable,
  style: Style,
  within: Columns,
  covered: ColumnSet,
) -> List<Stroke> {
  var parts = List<Stroke>(), column = @columns.start
  var gap = covered.first_gap(within) else return parts
  var part = Printable(), part_columns = no_columns
  for char in text.text.chars {
    columns = Columns { start: column, end: right_of(column, unicode.char_width(char)) }
    column = columns.end

    // A mark has no width, and goes the same way as the character before it.
    if columns.end == columns.start {
      if not part.text.is_empty() { part.add_unless_control(char) }
      continue
    }

    if columns.start >= gap.end {
      gap = covered.first_gap(Columns { ..within, start: columns.start }) else break
    }

    if gap.contains(columns) {
      if part.text.is_empty() { part_columns.start = columns.start }
      part_columns.end = columns.end
      part.add_unless_control(char)
    } else if not part.text.is_empty() {
      parts.push(Stroke { columns: part_columns, content: :text(part, style) })
      part = Printable()
    }
  }

  if not part.text.is_empty() {
    parts.push(Stroke { columns: part_columns, content: :text(part, style) })
  }

  parts
}

// Copies the last character or two, if they start at `column` or later. Copying all from there on
// would make each erasure in a long line read that line again.
pub fn Stroke.tail_from(self, column: Size) -> Stroke? {
  within = Columns { ..@columns, start: max(column, @columns.end - 2) }
  var parts = @visible_parts(within, ColumnSet())
  Stroke { ..try parts.pop(), spared: @spared }
}
