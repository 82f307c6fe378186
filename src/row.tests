import ./line { Span }
import ./style { plain }

const bold = Style { is_bold: true }

fn Row.put(edit self, column: Size, text: Str, style: Style = plain) {
  var covered = ColumnSet()
  _ = @write(column, Printable.of(text), style, edit covered)
}

fn row_of(writes: [(Size, Str)]) -> Row {
  var row = Row {}
  for (column, text) in writes { row.put(column, text) }
  row
}

fn line_of(row: Row) -> Line? {
  var room: Size = 100, covered = ColumnSet()
  row.into_line(edit room, edit covered)
}

fn room_after(row: Row, before: Size) -> Size? {
  var room = before, covered = ColumnSet()
  _ = try row.into_line(edit room, edit covered)
  room
}

fn text_of(row: Row) -> Text? { (try line_of(row)).spans.map(span => span.text).join("") }

test "later text covers earlier text, and gaps are spaces" {
  expect text_of(row_of([(0, "abcdef"), (2, "XY"), (8, "z"), (3, "!")])) == "abX!ef  z"
}

test "neighbors in the same style are one span, and a gap has no style" {
  var row = Row {}
  for column in [3, 0, 2] { row.put(column, "x", bold) }
  expect line_of(row)?.spans == [
    Span { text: "x", style: bold },
    Span { text: " ", style: plain },
    Span { text: "xx", style: bold },
  ]
}

test "an erasure takes only what was written before it" {
  var row = row_of([(0, "abc"), (3, "def")])
  row.erase_all_but(Columns { start: 1, end: 4 })
  row.put(5, "z")
  expect text_of(row) == " bcd z"
}

test "a wide character goes if either half is covered" {
  expect text_of(row_of([(0, "世界!"), (1, "x")])) == " x界!"
  expect text_of(row_of([(0, "世界!"), (2, "x")])) == "世x !"
  expect text_of(row_of([(0, "ab"), (0, "世"), (1, "x")])) == " x"
}

test "an accent stays or goes with its letter" {
  expect text_of(row_of([(0, "e\u{301}a\u{300}"), (0, "x")])) == "xa\u{300}"
  expect text_of(row_of([(0, "e"), (1, "\u{301}a")])) == "e\u{301}a"
  expect text_of(row_of([(0, "e"), (1, "\u{301}a"), (0, "x")])) == "xa"
  expect text_of(row_of([(0, "\u{301}"), (2, "\u{301}a")])) == "  a"
}

test "a line needs room for its bytes, its gaps and its end" {
  expect room_after(row_of([(3, "é")]), 6) == 0
  expect room_after(row_of([(3, "é")]), 5) is none
  expect room_after(Row {}, 1) == 0
  expect room_after(Row {}, 0) is none
}

fn Row.put_copies(edit self, column: Size, char: SpacingChar, count: Size) -> Size {
  var covered = ColumnSet.of_ranges()
  @repeat(column, char, count, plain, edit covered)
}

test "a run of wide characters loses just those that are touched" {
  var row = Row {}
  expect row.put_copies(1, '世', 7) == 15
  row.put(6, "xy")
  row.erase_all_but(Columns { start: 2, end: 12 })
  expect text_of(row) == "   世 xy 世"
}

test "an accent joins the last copy" {
  var row = Row {}
  end = row.put_copies(0, 'e', each(1, 3))
  row.put(end, "\u{301}")
  expect text_of(row) == "{"e".repeat(end)}\u{301}"
}

test "a run is measured without spelling it out" {
  var row = Row {}, covered = ColumnSet.of_ranges()
  _ = row.put_copies(0, '世', 1 << 40)
  row.put(3, "x")
  expect row.finish(edit covered).size == 3 << 40
}

test "repeats stop before a column or a size can overflow" {
  var row = Row {}, covered = ColumnSet.of_ranges()
  expect row.put_copies(0, '𝄞', 1 << 56) == 1 << 53
  expect row.put_copies((1 << 53) + 5, 'x', 1 << 56) == (1 << 53) + 5
  expect row.finish(edit covered).size == (1 << 55) + 1
}

test "redraws don't pile up" {
  var row = row_of([(0, "wait "), (6, "!")])
  for _ in 0..5000 {
    row.put(5, "e")
    row.put(6, "\u{301}")
    expect row.strokes.size < 300
      and row.strokes.last()?.content == :text(Printable.of("e\u{301}"), plain)
  }

  expect text_of(row) == "wait e\u{301}!"
}

// Text, a run and a blank each take 72 bytes in the row's list. Only text holds more besides.
fn Row.held_bytes(self) -> Int {
  @strokes.sum(stroke => if stroke.content is :text(text, _) { 72 + text.text.size } else { 72 })
}

data Write { column: u8, letter_count: u8, accent_count: u8 }
type Frame = List<Write> where it.size <= 8

test "however a row is redrawn, it holds little more than a few frames" (frame: Frame) {
  frame_bytes = frame.sum(write => 72 + Int(write.letter_count) + 2 * Int(write.accent_count))
  var row = Row {}
  for _ in 0..100 {
    for write in frame {
      row.put(write.column, "e".repeat(write.letter_count))
      row.put(Int(write.column) + write.letter_count, "\u{301}".repeat(write.accent_count))
      expect row.held_bytes() <= 5 * frame_bytes + 2048
    }
  }
}
