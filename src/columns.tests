data Stretch { start: u8, width: u8 }

fn Stretch.columns(self) -> Columns {
  start = @start % 40
  Columns { start, end: start + @width % 12 + 1 }
}

fn plain_gaps(added: [Columns], within: Columns) -> List<Columns> {
  var gaps = List<Columns>()
  for column in within.start..within.end {
    if added.any(columns => columns.start <= column < columns.end) { continue }

    if edit gaps.last() is some(gap) and gap.end == column {
      gap.end += 1
    } else {
      gaps.push(Columns { start: column, end: column + 1 })
    }
  }

  gaps
}

test "a set has just the columns that were added since it was cleared" (stretches: List<Stretch>) {
  var set = each(ColumnSet(), ColumnSet.of_ranges())
  set.add(Columns { start: 5, end: 30 })
  set.clear()

  added = stretches.map(stretch => stretch.columns())
  for columns in added { set.add(columns) }
  for start in 0..55 {
    for width in [1, 2, 7, 55] {
      within = Columns { start, end: start + width }
      expect set.first_gap(within) == plain_gaps(added, within).first()
      expect set.first_gap(Columns { start: within.end, end: start }) is none
    }
  }
}

test "ranges can be of any width, and join when they touch" {
  var set = ColumnSet.of_ranges()
  set.add(Columns { start: 0, end: 1 << 40 })
  set.add(Columns { start: 1 << 41, end: 1 << 55 })
  between = Columns { start: 1 << 40, end: 1 << 41 }
  expect set.first_gap(all_columns) == between

  set.add(between)
  expect set.first_gap(all_columns) == Columns { ..all_columns, start: 1 << 55 }
}
