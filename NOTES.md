# Notes

## Rules that must always hold
1. I see what an endlessly wide and tall terminal would show in the end, with each progress bar in its
   last state, if the log moves the cursor and erases only by the controls that are applied. No line is
   lost to a redraw that didn't touch it.
2. An excerpt shows the same characters and styles as those lines in the full log.
3. Terminal text can only change styles in my terminal, and always leaves styling off.
4. Nothing in a log becomes markup in my page.
5. No cursor movement, or anything else in a log, grows the result past my limit. A beginning and an
   end share that one limit.
6. No log, however damaged, crashes or hangs my server.
7. Time stays in proportion to the log and its result however it moves and erases, and redraws of the
   same lines don't pile up in memory.
8. Every kept line has the same characters and styles as the line of its number in the full log, which
   is what `flatten` gives with no limit. Kept lines are in order, none is there twice, and with those
   left out they add up to the full log.
9. A runaway build's length doesn't use up my heap in `flatten_ends`. If the cursor never goes more than
   1,000 lines above the lowest that it has reached, memory doesn't grow with the lines left out. Any
   other log still gives the right lines, in about the memory that `flatten` takes.
10. A bar that's drawn with repeats looks the same as one that's spelled out.
11. Discarding a complete control never takes the text after it.
12. A log of a kind that README.md lists fits in the heap that it gives for that kind.

## Other rules
Columns count from 1 here.

### Moves, erasures and repeats
- In all of these only the first parameter counts. Where that's a count or a column, n, it may be of any
  size, and a missing or zero n means 1.
- `ESC[nA` and `ESC M` move up, and `ESC[nB` down, in the same column. `ESC[nF` and `ESC[nE` also go to
  column 1. A move down stops at the lowest line that the cursor has been on, even if that was erased.
- `ESC[nD` moves left, and stops at column 1. `ESC[nC` moves right, and `ESC[nG` goes to column n. Text,
  tabs, repeats and a new line that keeps its column don't stop at column 1,000 as those two do.
- A tab moves to the next multiple of 8 columns, and erases nothing.
- `ESC[nX` erases n columns, from the cursor's own to the right, and shifts nothing. `ESC[J` and `ESC[0J`
  erase the rest of the cursor's line as well as the lines below. No erasure changes the style.
- A gap left by a tab, a move or an erasure becomes unstyled spaces, or nothing at a line's end.
  Spaces that a program wrote are kept.
- `ESC[nb` writes the character just before it n more times. That has to take a column, and may be a space
  or U+FFFD. So a repeat does nothing after an accent, a discarded character or any control, including a
  style or another repeat.

### The lines that are kept
- Empty lines at the end are dropped, from the cursor's last line down.
- Only the final text decides which lines are kept, however far up a late redraw reaches.
- A share above the limit counts as the limit. A limit above 2^52 bytes counts as 2^52, so a line whose
  repeats stopped at column 2^53 is never kept.
- If no line was left out, all of them come before the cut.

### Characters
- Bytes that aren't UTF-8 become U+FFFD. U+0080 to U+009F are each discarded alone, and begin no sequence.
- A wide character takes two columns, and disappears if either is overwritten or erased.
- An accent or other character with no width joins the one that was last written on its line, if the
  cursor is just after that. Otherwise it's dropped.

### Discarded controls
- A link keeps its text and loses its address.
- A sequence that's cut off is discarded. A control in the middle of a sequence cuts it off, so a NUL
  inside `ESC[31m` leaves the rest as text.
- A control string that `ESC \` doesn't close ends at a bell, or is taken to be cut off at a newline, a
  form feed or a vertical tab, whichever comes first. But if the next escape is a stray `ESC \`, that
  closes it, and the lines in between are lost.
- `ESC]P` begins a control string unless seven hexadecimal digits follow it, in either case.

### Styles and excerpts
- Blinking, an underline's shape and color, and colors that are out of range are ignored.
- Dim text may fade its background in HTML.
- Every line of an excerpt ends with a newline. In terminal text, unstyled lines have no escapes at all.
