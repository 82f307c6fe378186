// Turns captured terminal output into its final styled lines, and writes any range of them.

// A panic would end the server that calls this, so each index and sum has to be proved safe.
must only panic explicitly

import ./src/display { displays, line_cells }
import ./src/ends { Ends }
import ./src/html
import ./src/line { KeptLines, Line, Span }
import ./src/page { line_marks, renders }
import ./src/reader { ends_unstyled }
import ./src/row { repeat_stop }
import ./src/screen { Screen }
import ./src/style { plain }
import ./src/terminal

// The final lines that were kept of a log, which count from 0 with no break where others were left
// out. Nothing changes them once they're made.
pub type Log { lines: List<Line>, line_count_before_cut: Size, omitted_line_count: Size }

// The lines that were asked for aren't all in the log, or their range is backward.
pub data BadRange { line_count: Size }

// Applies the colors and their resets, line feeds, repeats, carriage returns, backspaces, tabs,
// moves up, down and sideways, and erasures in a line or below the cursor in `captured`, which can
// be any bytes. Discards its other controls.
//
// The result's text takes at most `max_bytes`, counting one byte for each line's end. If there's
// more, it has the first lines that fit, so check `omitted_line_count` and tell your reader.
export fn flatten(captured: [u8], max_bytes: u64) -> Log {
  claim result.lines.sum(line => line.spans.sum(span => span.text.size) + 1) <= max_bytes
  claim terminates

  Log.of(Screen.after(captured).into_lines(as_limit(max_bytes)))
}

// Flattens as `flatten` does, but if the text takes more than `max_bytes`, cuts lines out of its
// middle. The result has the first lines that fit in `beginning_share` bytes, and then the last
// that fit in what those leave of `max_bytes`. A share above the limit counts as the limit.
//
// Memory doesn't grow with the lines that are left out, unless the cursor goes more than 1,000
// lines above the lowest that it has reached.
export fn flatten_ends(captured: [u8], max_bytes: u64, beginning_share: u64) -> Log {
  claim result.lines.sum(line => line.spans.sum(span => span.text.size) + 1) <= max_bytes
  claim terminates

  keep_ends(captured, as_limit(max_bytes), as_limit(beginning_share), usual_reach)
}

// How far above its lowest line a log's cursor can go without costing memory for every line.
const usual_reach = 1000

// The result is the same for any `reach`, which only decides how much memory is needed.
fn keep_ends(captured: [u8], max_bytes: Size, share: Size, reach: u16) -> Log {
  var ends = Ends(max_bytes, share)
  if take Screen.after_scrolling(captured, reach, edit ends) is some(screen) {
    screen.finish(edit ends)
  } else {
    // A row that was taken as finished may be redrawn, so this starts again and holds them all.
    ends = Ends(max_bytes, share)
    Screen.after(captured).finish(edit ends)
  }

  Log.of(ends.into_lines())
}

fn Log.of(take kept: KeptLines) -> Log {
  KeptLines { lines, count_before_cut, omitted_count } = take kept
  Log { lines, line_count_before_cut: count_before_cut, omitted_line_count: omitted_count }
}

// No machine can hold this much text. A line whose repeats were stopped is longer still, so it's
// left out whatever the limit.
fn as_limit(bytes: u64) -> Size { Size(min(bytes, repeat_stop / 2)) }

export fn Log.line_count(self) -> Size { @lines.size }

// Returns how many more lines the log would have had without its limit.
export fn Log.omitted_line_count(self) -> Size { @omitted_line_count }

// Returns how many of the kept lines come before those that were left out, or all of them if none
// was.
export fn Log.line_count_before_cut(self) -> Size { @line_count_before_cut }

// Returns the number that a kept line would have had without the limit, counting from 0.
export fn Log.line_number(self, line: Int) -> Int fails BadRange {
  claim succeeds == (0 <= line < @line_count())

  @check_line(line)
  if line < @line_count_before_cut { line } else { line + @omitted_line_count }
}

// Kept lines' numbers are in order, with none twice, and none past the last line of the full log.
pub proof fn line_numbers_rise(log: Log, line: Int, later: Int) {
  require 0 <= line < later < log.line_count()
  claim 0 <= log.line_number(line) < log.line_number(later)
  claim log.line_number(later) < log.line_count() + log.omitted_line_count()
}

// Returns a line's spans from left to right, which the log still owns. An empty line has none.
export fn Log.spans(self, line: Int) -> [Span] fails BadRange {
  claim succeeds == (0 <= line < @line_count())
  claim if succeeds { result == @lines[line].spans }

  @check_line(line)
  @lines[line].spans
}

// Writes the lines from `start` up to but not including `end` for a terminal, each span in its own
// style. Its only controls are newlines and style sequences, and styling is off at the end of each
// line.
export fn Log.terminal_text(self, start: Int, end: Int) -> Text fails BadRange {
  claim succeeds == (0 <= start <= end <= @line_count())
  claim if succeeds { ends_unstyled(result) }
  claim if succeeds {
    displays(result, @lines[start..end].flat_map(line => line_cells(line)), plain)
  }

  @check_range(start, end)
  terminal.write(@lines[start..end])
}

// Writes the lines from `start` up to but not including `end` as HTML, to go inside a `<pre>`. Its
// only elements are spans, and it closes them all.
export fn Log.html(self, start: Int, end: Int) -> Text fails BadRange {
  claim succeeds == (0 <= start <= end <= @line_count())
  claim if succeeds {
    renders(result, @lines[start..end].flat_map(line => line_marks(line)), :between_lines)
  }

  @check_range(start, end)
  html.write(@lines[start..end])
}

fn Log.check_line(self, line: Int) {
  if not 0 <= line < @lines.size { fail BadRange { line_count: @lines.size } }
}

fn Log.check_range(self, start: Int, end: Int) {
  if not 0 <= start <= end <= @lines.size { fail BadRange { line_count: @lines.size } }
}
