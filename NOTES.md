# Notes

## Open questions
None.

## Rules that must always hold
1. I see what the terminal showed in the end, with each progress bar in its last state, if the log
   moves the cursor and erases only by the controls that are applied. No line is lost to a redraw
   that didn't touch it.
2. An excerpt shows the same characters and styles as those lines in the full log.
3. Terminal text can only change styles in my terminal, and always leaves styling off.
4. Nothing in a log becomes markup in my page.
5. No cursor movement, or anything else in a log, grows the result past my limit. A beginning and an
   end share that one limit.
6. No log, however damaged, crashes or hangs my server.
7. Time stays in proportion to the log and its result however it moves and erases, and redraws of the
   same lines don't pile up in memory.
8. Every kept line has the same characters and styles as the line of its number in the full log, which
   is what `flatten` gives with no limit. Kept lines are in order, none is there twice, and with those
   left out they add up to the full log.
9. A runaway build's length doesn't use up my heap in `flatten_ends`. If the cursor never goes more than
   1,000 lines above the lowest that it has reached, memory doesn't grow with the lines left out. Any
   other log still gives the right lines, in about the memory that `flatten` takes.
10. A bar that's drawn with repeats looks the same as one that's spelled out.
11. Discarding a complete control never takes the text after it.
12. A log of a kind that README.md lists fits in the heap that it gives for that kind.

## Other rules
- Tabs, moves down and sideways, `ESC[J` and repeats are applied, though SPEC.md doesn't list them.
  Columns count from 1 here.
- The terminal is endlessly wide and tall. Nothing wraps, and a move up stops at the first line.
- A newline also returns to the first column. A move up by `ESC[nA` or `ESC M` keeps its column, and
  one by `ESC[nF` doesn't.
- `ESC E` does what a newline does. So do `ESC D`, a form feed and a vertical tab, except that they keep
  the column, however far right that is.
- `ESC[nB` moves down and keeps its column, and `ESC[nE` goes to column 1 too. Both stop at the lowest
  line that the cursor has ever been on, even if that has been erased. So neither adds a line.
- `ESC[nD` moves left, and stops at column 1. `ESC[nC` moves right, and `ESC[nG` goes to column n. Both
  stop at column 1,000, or at the cursor's own column if that's further right. Text and tabs go past it.
- In a move, a missing or zero n means 1, n may be of any size, and only the first parameter counts.
  A move writes nothing, erases nothing and keeps the style.
- `ESC[nX` erases n columns, from the cursor's own to the right. The cursor and the style stay, and
  nothing shifts. Its n is read as a move's is.
- `ESC[J` and `ESC[0J` erase from the cursor to the end of its line, and all of every line below. The
  cursor stays, and the erased lines remain as empty ones. Here too only the first parameter counts.
- `ESC[1J`, `ESC[2J` and `ESC[3J` are discarded, so that a watcher that clears its screen can't wipe
  the log.
- `ESC[nb` writes the character just before it n more times, as if the log had spelled them out. A
  missing or zero n means 1, n has no cap, and only the first parameter counts.
- A repeat is discarded unless it comes directly after a character that takes a column, which may be a
  space or U+FFFD. So it does nothing after an accent, a discarded character or any control, including a
  style or another repeat.
- Repeats are only spelled out in a line that's kept, so rules 5, 7 and 9 hold for any n. They stop at
  column 2^53, and a limit above 2^52 bytes counts as 2^52, so a line that reaches the stop is never kept.
- A tab moves to the next multiple of 8 columns, and erases nothing.
- A gap left by a tab, a move or an erasure becomes unstyled spaces, or nothing at a line's end.
  Spaces that a program wrote are kept.
- Empty lines at the end are dropped, from the cursor's last line down.
- The limit counts the final text and not its tags, and `flatten` keeps the first lines that fit. A
  line that doesn't fit is left out whole, along with all that follow it.
- `flatten_ends` keeps all of a log that fits in the limit. Otherwise it keeps the first lines that fit
  in the share, and then the last that fit in what those leave of the limit. A share above the limit
  counts as the limit. Each side stops at the first line that doesn't fit, so there's one cut, and
  either side of it may be empty.
- Only the final text decides which lines are kept, however far up a late redraw reaches. A style that's
  set in a line that's left out carries on.
- Kept lines count from 0 with no break at the cut, and an excerpt that crosses it has nothing there.
  If no line was left out, or the log came from `flatten`, all of them come before the cut.
- A call that runs out of its heap is refused whole. Rule 6 relies on the server calling inside
  `flatlog_TRY` with a capped heap, as both samples do.
- The styles are 16, 256 and 24-bit colors, bold, dim, italic, underline, inverse, hidden and
  strikethrough. Blinking, an underline's shape and color, and colors that are out of range are ignored.
- `ESC c` and `ESC[!p` turn all styling off, as `ESC[0m` does. They erase nothing, and leave the cursor
  where it is.
- Dim text may fade its background in HTML.
- Bytes that aren't UTF-8 become U+FFFD. U+0080 to U+009F, the Unicode line separators and the marks
  that reorder text are discarded, each by itself.
- A wide character takes two columns, and disappears if either is overwritten or erased.
- An accent or other character with no width joins the one that was last written on its line, if the
  cursor is just after that. Otherwise it's dropped.
- A link keeps its text and loses its address.
- A sequence that's cut off is discarded, and never hides the next line. A control in the middle of a
  sequence cuts it off, so a NUL inside `ESC[31m` leaves the rest as text.
- A control string, such as a title or a picture, can span lines only if `ESC \` closes it. Any other
  ends at a bell, or is taken to be cut off at a newline, a form feed or a vertical tab, whichever
  comes first.
- `ESC]R` is a whole control, and so is `ESC]P` with seven hexadecimal digits in either case. Just that
  much is discarded, whatever follows. Without seven such digits, `ESC]P` begins a control string.
- Every line of an excerpt ends with a newline. Terminal text assumes that styling is off before it,
  so unstyled lines have no escapes at all.
