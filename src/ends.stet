// Chooses the beginning and the end of a log. It's given each row in turn, and holds only those
// that would be kept if the log ended there.

import ./line { Line }
import ./row { FinishedRow }

// No row becomes a line until the log is over. Filling the gaps of one that isn't kept after all
// could take far more time and memory than reading the log does.
pub type Ends {
  beginning: List<FinishedRow> = [],
  omitted_count: Size = 0,
  end: Deque<FinishedRow> = Deque(),
  end_bytes: Size = 0,
  // What the beginning leaves of the limit, and of its share.
  room: Size,
  share_left: Size,
}
  claim @share_left <= @room
  claim @end_bytes == @end.items().sum(row => row.size) and @end_bytes <= @room

pub fn Ends.new(max_bytes: Size, share: Size) -> Ends {
  Ends { room: max_bytes, share_left: min(share, max_bytes) }
}

pub fn Ends.add(edit self, take row: FinishedRow) {
  row.shrink_to_fit()
  is_in_beginning = @omitted_count == 0 and @end.is_empty()
  if is_in_beginning and row.size <= @share_left {
    @share_left -= row.size
    @room -= row.size
    @beginning.push(row)
    return
  }

  while row.size > @room - @end_bytes and @end.pop_front() is some(oldest) {
    @end_bytes -= oldest.size
    @omitted_count += 1
  }

  if row.size <= @room - @end_bytes {
    @end_bytes += row.size
    @end.push_back(row)
  } else {
    @omitted_count += 1
  }
}

// Returns the kept lines, how many of them come before the cut, and how many were left out there.
pub fn Ends.into_lines(take self) -> (List<Line>, Size, Size) {
  Ends { beginning, omitted_count, end, .. } = take self
  var lines = List<Line>(), rows_left = end
  lines.reserve_exact(beginning.size + rows_left.size)
  for row in take beginning { lines.push(row.into_line()) }
  before_end = lines.size
  while rows_left.pop_front() is some(row) { lines.push(row.into_line()) }

  cut = if omitted_count == 0 { lines.size } else { before_end }
  (lines, cut, omitted_count)
}
