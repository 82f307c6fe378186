// A terminal that's endlessly wide and tall, so nothing wraps, and the cursor can reach any line.

import unicode
import ./columns { ColumnSet, Columns, all_columns, no_columns, right_of }
import ./commands { Command, CommandReader, Erasure }
import ./ends { Ends }
import ./line { KeptLines, Line }
import ./printable { Printable, SpacingChar }
import ./row { Row }
import ./style { Style, plain }
import ./written_rows { WrittenRows }

const tab_width = 8

// Column 1,000, where a move right stops, so that one damaged number can't fill the caller's limit
// with spaces. Text, repeats and tabs carry on past it.
const right_stop = 999

// A line may begin this many columns in before a flag for each of them costs too much.
const max_indent_for_flags = 999

pub type Screen {
  // The last is the lowest that the cursor has been on.
  rows: List<Row> = [Row()],
  // Where the cursor is.
  row: Size = 0,
  column: Size = 0,
  style: Style = plain,
  written: WrittenRows = WrittenRows(),
  // Every row borrows this to settle, and leaves it empty. But its form lasts: it has flags until a
  // command `needs_ranges`, and ranges for the rest of the log.
  covered: ColumnSet = ColumnSet(),
} where row < rows.size
  claim @written.tracks(@rows)

// Returns the screen as it is once all of the output has been sent to it.
pub fn Screen.after(output: [u8]) -> Screen {
  var screen = Screen {}, reader = CommandReader(output)
  while not reader.is_done() { screen.run(reader.next()) }

  screen
}

// Does the same in little memory, by giving `ends` the rows that are more than `reach` above the
// lowest. Returns none if the cursor goes back to one of those, and `ends` is then of no use.
pub fn Screen.after_scrolling(output: [u8], reach: u16, edit ends: Ends) -> Screen? {
  // Scrolling visits every row, so it waits until it can take a fifth of them.
  last_row = Int(reach) + reach / 4
  var screen = Screen {}, reader = CommandReader(output), has_scrolled = false
  while not reader.is_done() {
    command = reader.next()
    if has_scrolled and screen.passes_top(command) { return none }

    screen.run(command)
    if screen.row > last_row {
      screen.scroll(screen.row - reach, edit ends)
      has_scrolled = true
    }
  }

  screen
}

fn Screen.passes_top(self, command: Command) -> Bool {
  command is :up(count) | :up_to_line_start(count) and count > @row
}

// Moves the first rows to `ends`. They're above the cursor, so even empty ones are lines of the
// log.
fn Screen.scroll(edit self, count: Size, edit ends: Ends) {
  require count <= @row

  // No row is lost, and the cursor stays on the same one.
  claim ends.rows.size == (old ends).rows.size + count and identical(@rows, (old @rows)[count..])
  claim @row == old @row - count and @column == old @column and @style == old @style

  @row -= count
  @written.reset()
  for at in 0..count {
    ends.add(replace(edit @rows[at], Row()).finish(edit @covered))
  }

  @rows.remove_range(0, count)
}

spec fn is_move(command: Command) -> Bool {
  command is :up(_) | :up_to_line_start(_) | :down(_) | :down_to_line_start(_)
    or command is :left(_) | :right(_) | :to_column(_)
}

// It's inline because a call for each command would slow `flatten` by about 5%.
inline fn Screen.run(edit self, take command: Command) {
  // No line is lost to a redraw that didn't touch it, and erasing below leaves no old text there.
  claim every row, before in old @rows {
    if command is :erase_below and row > old @row {
      @rows[row].is_new()
    } else {
      row == old @row or identical(@rows[row], before)
    }
  }

  // Only a newline or a line feed adds a line, and nothing removes one.
  claim @rows.size
    == if command is :newline | :line_feed {
      max(old @rows.size, old @row + 2)
    } else {
      old @rows.size
    }

  // Both leave the line that they end, so what comes next can't overwrite it.
  claim if command is :newline | :line_feed {
    @row == old @row + 1 and @column == if command is :newline { 0 } else { old @column }
  }

  // A move changes no text and no style, and never takes the cursor further past column 1,000.
  claim if is_move(command) {
    identical(@rows, old @rows) and @style == old @style and @column < max(1000, old @column + 1)
  }

  claim if command is :erase(_) | :erase_columns(_) | :erase_below {
    @row == old @row and @column == old @column and @style == old @style
  }

  // A repeat moves the cursor as far as its text would, but no count takes it past column 2^53.
  claim if command is :repeat(char, count) {
    end = old @column + count * unicode.char_width(char)
    @row == old @row
      and @style == old @style
      and if end <= 1 << 53 { @column == end } else { @column <= max(old @column, 1 << 53) }
  }

  if @needs_ranges(command) { @covered.use_ranges() }

  match take command {
    :print(text) => @print(text)
    :repeat(char, count) => @repeat(char, count)
    :set_style(parameters) => @style.apply(parameters)
    :newline => {
      // Output from a pipe has no carriage returns, so a newline does that job too.
      @column = 0
      @feed_line()
    }
    :line_feed => @feed_line()
    :carriage_return => @column = 0
    :backspace => @column = max(@column - 1, 0)
    :tab => @column = right_of(@column, tab_width - @column % tab_width)
    :up(count) => @row = max(@row - count, 0)
    :up_to_line_start(count) => (@row, @column) = (max(@row - count, 0), 0)
    :down(count) => @row = min(@row + count, @rows.size - 1)
    :down_to_line_start(count) => (@row, @column) = (min(@row + count, @rows.size - 1), 0)
    :left(count) => @column = max(@column - count, 0)
    :right(count) => @move_toward(@column + count)
    :to_column(column) => @move_toward(column)
    :erase(erasure) => @rows[@row].erase_all_but(spared_by(erasure, @column))
    :erase_columns(count) => {
      erased = Columns { start: @column, end: min(@column + count, all_columns.end) }
      @rows[@row].erase(erased, edit @covered)
    }
    :erase_below => {
      @rows[@row].erase_all_but(spared_by(:to_end, @column))
      @written.erase_below(@row, edit @rows)
    }
    :discard => {}
  }
}

// Whether a command can reach or cover far more columns than the bytes of the rows on the screen
// pay for. A flag for each would then break the rules on time and memory (7, 9 and 12 in NOTES.md).
// There's no going back to flags, since the cursor can take such a column to any other row.
inline fn Screen.needs_ranges(self, command: Command) -> Bool {
  // There's no `else`, so that each new command has to be decided here.
  match command {
    :repeat(_, _) => true
    // A new row has nothing to erase, and so gets no blank.
    :erase_columns(_) => not @rows[@row].is_new()
    // The column can grow with every line of the log, including those that have scrolled off.
    :line_feed => @column > max_indent_for_flags
    :print(_) | :set_style(_) | :newline | :carriage_return | :backspace | :tab => false
    :up(_) | :up_to_line_start(_) | :down(_) | :down_to_line_start(_) => false
    :left(_) | :right(_) | :to_column(_) | :erase(_) | :erase_below | :discard => false
  }
}

fn Screen.print(edit self, take text: Printable) {
  was_new = @rows[@row].is_new()
  @column = @rows[@row].write(@column, text, @style, edit @covered)
  if was_new and not @rows[@row].is_new() { @written.add(@row) }
}

fn Screen.repeat(edit self, char: SpacingChar, count: Size) {
  // `written` already has this row, since the character was just printed on it.
  if @rows[@row].is_new() { panic("a repeat follows text on its row") }
  @column = @rows[@row].repeat(@column, char, count, @style, edit @covered)
}

inline fn Screen.feed_line(edit self) {
  if @row + 1 == @rows.size { @rows.push(Row()) }
  @row += 1
}

fn Screen.move_toward(edit self, column: Int) {
  require column >= 0

  @column = min(column, max(@column, right_stop))
}

fn spared_by(erasure: Erasure, cursor: Size) -> Columns {
  match erasure {
    :to_end => Columns { ..all_columns, end: cursor }
    :through_cursor => Columns { ..all_columns, start: right_of(cursor, 1) }
    :whole_line => no_columns
  }
}

// Returns the rows that are lines of the log, and the set to finish them with.
fn Screen.into_rows(take self) -> (List<Row>, ColumnSet) {
  var rows = take @rows, covered = take @covered

  // Empty rows from the cursor down are where the prompt would go, and aren't part of the log.
  while rows.size > @row and rows[rows.size - 1].is_empty(edit covered) { rows.pop() }

  (rows, covered)
}

// Returns the first lines that fit in `max_bytes`, so the cut is at their end.
pub fn Screen.into_lines(take self, max_bytes: Size) -> KeptLines {
  claim result.lines.sum(line => line.size()) <= max_bytes

  var (rows, covered) = @into_rows()
  line_count = rows.size
  var lines = List<Line>(), room = max_bytes
  for row in take rows {
    invariant lines.sum(line => line.size()) == max_bytes - room

    line = row.into_line(edit room, edit covered) else break
    lines.push(line)
  }

  omitted_count = line_count - lines.size
  count_before_cut = lines.size
  KeptLines { lines, count_before_cut, omitted_count }
}

// Gives `ends` each of the log's lines that's on the screen.
pub fn Screen.finish(take self, edit ends: Ends) {
  var (rows, covered) = @into_rows()
  for row in take rows { ends.add(row.finish(edit covered)) }
}
