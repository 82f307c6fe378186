import ./columns { ColumnSet }
import ./row { Row }

test "a row is measured without filling its gaps" {
  var row = Row(), covered = ColumnSet()
  for (column, text) in [(3, "é"), (1000, "世界"), (1003, "x")] {
    _ = row.write(column, Printable.of(text), plain, edit covered)
  }

  finished = row.finish(edit covered)
  expect finished.size == 1007 and finished.strokes.sum(stroke => stroke.stored_size()) == 6
  expect finished.into_line().spans.map(span => span.text) == ["   é{" ".repeat(996)}世 x"]
}
