// A row that won't change again. Its gaps and runs aren't filled in yet, so a huge one costs
// nothing unless its line is kept.

import ./line { Line }
import ./printable { Printable }
import ./stroke { Stroke, copy_count }
import ./style { plain }

pub type FinishedRow {
  strokes: List<Stroke>,
  // What its line counts for against the caller's limit.
  pub readonly size: Size,
}
  claim @size == line_size(@strokes)

// A byte for each column and for the line's end, adjusted for text that isn't a byte a column.
spec fn line_size(strokes: [Stroke]) -> Int {
  end_column(strokes)
    + 1
    + strokes.sum(stroke => stroke.spelled_size() - (stroke.columns.end - stroke.columns.start))
}

spec fn end_column(strokes: [Stroke]) -> Int { strokes.last()?.columns.end else 0 }

// The strokes have to be settled, so that they go from left to right and don't overlap.
pub fn FinishedRow.new(take strokes: List<Stroke>) -> FinishedRow {
  var size: Size = 1, column: Size = 0
  for at, stroke in strokes {
    invariant size == line_size(strokes[..at]) and column == end_column(strokes[..at])

    text_size = match stroke.content {
      :text(_, _) | :blank => stroke.stored_size()
      :run(char, _) => char.utf8_size() * copy_count(char, stroke.columns)
    }

    size = Size.of(size + stroke.gap_after(column) + text_size)
      else panic("no log is long enough for a line of 2^56 bytes")
    column = stroke.columns.end
  }

  FinishedRow { strokes, size }
}

// Frees the room for more strokes, which is most of what a short row holds.
pub fn FinishedRow.shrink_to_fit(edit self) { @strokes.shrink_to_fit() }

// Returns the row as a line, with spaces for its gaps.
pub fn FinishedRow.into_line(take self) -> Line {
  claim result.size() == (old self).size

  var line = Line(), column: Size = 0
  spec strokes = @strokes
  for at, stroke in take @strokes {
    invariant line.size() == line_size(strokes[..at]) and column == end_column(strokes[..at])

    gap = stroke.gap_after(column)
    if gap > 0 { line.add(Printable.spaces(gap), plain) }
    column = stroke.columns.end
    stroke.spell_out(edit line)
  }

  line
}
