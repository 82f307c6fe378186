// Turns captured terminal output into its final styled lines, and writes any range of them.

// A panic would end the server that calls this, so each index and sum has to be proved safe.
must only panic explicitly

import ./src/display { displays, line_cells }
import ./src/html
import ./src/line { Line, Span }
import ./src/page { line_marks, renders }
import ./src/reader { ends_unstyled }
import ./src/screen { Screen }
import ./src/style { plain }
import ./src/terminal

// The final lines of a log, which count from 0. Nothing changes them once they're made.
pub type Log { lines: List<Line>, omitted_line_count: Size }

// The lines that were asked for aren't all in the log, or their range is backward.
pub data BadRange { line_count: Size }

// Applies the colors, carriage returns, backspaces, tabs, moves up, down and sideways, and erasures
// in a line or below the cursor in `captured`, which can be any bytes. Discards its other controls.
//
// The result's text takes at most `max_bytes`, counting one byte for each line's end. If there's
// more, it has the first lines that fit, so check `omitted_line_count` and tell your reader.
export fn flatten(captured: [u8], max_bytes: u64) -> Log {
  claim result.lines.sum(line => line.spans.sum(span => span.text.size) + 1) <= max_bytes
  claim terminates

  // No text is too large for a Size, so a higher limit is the same as none.
  room = Size(min(max_bytes, 1 << 56))
  (lines, omitted_line_count) = Screen.after(captured).into_lines(room)
  Log { lines, omitted_line_count }
}

export fn Log.line_count(self) -> Size { @lines.size }

// Returns how many more lines the log would have had without its limit.
export fn Log.omitted_line_count(self) -> Size { @omitted_line_count }

// Returns a line's spans from left to right, which the log still owns. An empty line has none.
export fn Log.spans(self, line: Int) -> [Span] fails BadRange {
  claim succeeds == (0 <= line < @line_count())
  claim if succeeds { result == @lines[line].spans }

  if not 0 <= line < @lines.size { fail BadRange { line_count: @lines.size } }
  @lines[line].spans
}

// Writes the lines from `start` up to but not including `end` for a terminal, each span in its own
// style. Its only controls are newlines and style sequences, and styling is off at the end of each
// line.
export fn Log.terminal_text(self, start: Int, end: Int) -> Text fails BadRange {
  claim succeeds == (0 <= start <= end <= @line_count())
  claim if succeeds { ends_unstyled(result) }
  claim if succeeds {
    displays(result, @lines[start..end].flat_map(line => line_cells(line)), plain)
  }

  @check_range(start, end)
  terminal.write(@lines[start..end])
}

// Writes the lines from `start` up to but not including `end` as HTML, to go inside a `<pre>`. Its
// only elements are spans, and it closes them all.
export fn Log.html(self, start: Int, end: Int) -> Text fails BadRange {
  claim succeeds == (0 <= start <= end <= @line_count())
  claim if succeeds {
    renders(result, @lines[start..end].flat_map(line => line_marks(line)), :between_lines)
  }

  @check_range(start, end)
  html.write(@lines[start..end])
}

fn Log.check_range(self, start: Int, end: Int) {
  if not 0 <= start <= end <= @lines.size { fail BadRange { line_count: @lines.size } }
}
