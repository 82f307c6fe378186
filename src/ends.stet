// Chooses the beginning and the end of a log. It's given each row in turn, and holds only those
// that would be kept if the log ended there.

import ./finished_row { FinishedRow }
import ./line { KeptLines, Line }

// No row becomes a line until the log is over. Filling the gaps of one that isn't kept after all
// could take far more time and memory than reading the log does.
pub type Ends {
  pub readonly max_bytes: Size,
  pub readonly share: Size,
  beginning: List<FinishedRow> = [],
  beginning_bytes: Size = 0,
  omitted_count: Size = 0,
  end: Deque<FinishedRow> = Deque(),
  end_bytes: Size = 0,
  // Every row so far.
  pub readonly rows: ProofOnly<List<FinishedRow>> = proof_only([]),
}
  claim @beginning_bytes == size_of(@beginning) and @end_bytes == size_of(@end.items())
  claim @beginning_bytes <= @share <= @max_bytes and @beginning_bytes + @end_bytes <= @max_bytes
  claim @beginning.size + @omitted_count + @end.size == @rows.size
  claim identical(@beginning, @rows[..@beginning.size])
  claim identical(@end.items(), @rows[@beginning.size + @omitted_count..])
  // Neither side has room for the next row.
  claim if @rows.size > @beginning.size { @beginning_bytes + @rows[@beginning.size].size > @share }
  claim if @omitted_count > 0 {
    @beginning_bytes + @rows[@beginning.size + @omitted_count - 1].size + @end_bytes > @max_bytes
  }

spec fn size_of(rows: [FinishedRow]) -> Int { rows.sum(row => row.size) }

pub fn Ends.new(max_bytes: Size, share: Size) -> Ends {
  claim result.max_bytes == max_bytes and result.share == min(share, max_bytes)
  claim result.rows.is_empty()

  Ends { max_bytes, share: min(share, max_bytes) }
}

pub fn Ends.add(edit self, take row: FinishedRow) {
  claim identical(@rows, old @rows + [old row])
  claim @max_bytes == old @max_bytes and @share == old @share

  row.shrink_to_fit()
  @rows = proof_only(@rows + [row])
  is_in_beginning = @omitted_count == 0 and @end.is_empty()
  if is_in_beginning and @beginning_bytes + row.size <= @share {
    @beginning_bytes += row.size
    @beginning.push(row)
    return
  }

  room = @max_bytes - @beginning_bytes
  while @end_bytes + row.size > room and @end.pop_front() is some(oldest) {
    @end_bytes -= oldest.size
    @omitted_count += 1
  }

  if @end_bytes + row.size <= room {
    @end_bytes += row.size
    @end.push_back(row)
  } else {
    @omitted_count += 1
  }
}

pub fn Ends.into_lines(take self) -> KeptLines {
  claim result.lines.sum(line => line.size()) <= old @max_bytes

  // The lines are those of the first rows and the last, and the rest are counted.
  spec rows = old @rows
  spec kept = result.lines
  spec cut_start = result.count_before_cut
  spec cut_end = cut_start + result.omitted_count
  claim cut_start <= kept.size and kept.size + result.omitted_count == rows.size
  claim every at, line in kept {
    line == rows[if at < cut_start { at } else { at + result.omitted_count }].into_line()
  }

  // Nothing is left out of a log that fits.
  claim if size_of(rows) <= old @max_bytes { cut_start == rows.size }

  // Otherwise the beginning keeps to its share, and neither side could have had another line.
  claim if cut_end > cut_start {
    size_of(rows[..cut_start]) <= old @share < size_of(rows[..cut_start + 1])
      and size_of(rows[..cut_start]) + size_of(rows[cut_end - 1..]) > old @max_bytes
  }

  Ends { beginning, omitted_count, end, .. } = take self
  var lines = List<Line>(), rows_left = end
  lines.reserve_exact(beginning.size + rows_left.size)
  for at, row in take beginning {
    invariant lines.sum(line => line.size()) == size_of((old @beginning)[..at])

    lines.push(row.into_line())
  }

  before_end = lines.size
  while rows_left.pop_front() is some(row) {
    invariant lines.sum(line => line.size()) + size_of(rows_left.items()) <= old @max_bytes

    lines.push(row.into_line())
  }

  count_before_cut = if omitted_count == 0 { lines.size } else { before_end }
  KeptLines { lines, count_before_cut, omitted_count }
}
