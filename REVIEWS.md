# Reviews

## 2027-01-07, at d979108
I found no wrong line, crash or slow case, and one minor bug in the heap that README.md says to allow.
`\e` is ESC.

### What I tried
All of it went through the released C library.
- 209,000 random logs against a new model written from NOTES.md, mixing repeats, wide characters, accents,
  bad UTF-8, styles, moves and erasures. 2,100 were made thousands of lines tall. Each was flattened both
  ways, with no limit, an exact one, one a byte short and a random one. Spans, line numbers, cuts and the
  HTML's text all matched, and terminal text flattened back to the same spans.
- As many logs of damaged sequences and huge numbers. None stopped a call.
- A repeat of every character from U+00A0 up, against the same text spelled out.
- Captures of gcc, cargo, git, grep, ls and curses bars. Their text matched what tmux showed.
- 23 kinds of hostile log, at 250,000 and a million steps. Time grew about in proportion, to a second at most.
- The heap that 14 kinds of log need, and four threads reading one log while half their calls ran out.

### Bugs
1. **Minor: some ordinary logs are refused in the heap that README.md says they fit in.** For plain lines
   of about 60 bytes it gives 8 times the log's size, plus 32 KB. So each of these should be written whole
   by `excerpt html`, built with `-DMAX_MEMORY=` that size. Each gives "the library stopped (Memory)".

   | The log, from bash | README.md's heap | What it needs |
   |-|-:|-:|
   | `seq -f $'ok  \texample.org/project/internal/storage/package%05g\t0.012s' 10000` | 4992768 | 8.5 MB |
   | `seq -f '<testcase name="t%06g" class="a.b" time="0.1"></testcase>' 4100` | 2000768 | 2.1 MB |

   The first is what `go test` prints. The allowance for gaps doesn't cover it, since with its two tabs
   spelled out as spaces it needs only 4.1 MB.

### For the owner to decide
NOTES.md or README.md allows each of these, but each could hurt a reader.
- **One long line near the end costs `flatten_ends` all of the end before it.** `seq 5000`, then
  `error\n=\e[99999b\n`, with a limit of 64 KiB and a share of 8 KiB, keeps the first 1,859 lines and no
  end. "error" is left out, with 56 KiB unused. Should such a line be shortened or skipped?
- **One damaged count costs `flatten` the rest of the log,** as NOTES.md asks. `ok\n=\e[999999999b\nerror\n`
  gives just "ok" in the sample caller, which says that two lines were left out.
- **A terminal reset doesn't end a style.** `\e[8mhid\nerror\n\ecafter reset\n` leaves "after reset" hidden,
  though `\ec` turns styling off in a terminal. `\e[!p` is discarded too.
- **Some edits within a line are discarded, and leave wrong text with no warning,** though they need no
  screen size. `downloading foo\r\e[15Xdone` gives "doneloading foo" for "done", and `abcdef\r\e[3P` gives
  "abcdef" for "def". `step \e710%\e8100%` gives "step 10%100%" for "step 100%", as do `\e[s` and `\e[u`.
- **A cut-off title hides whole lines if the next escape is a stray `\e\`.**
  `a\e]0;cut\nerror: x\nmore\n\e\z` gives "az", and no line counts as left out.
- **The title sequence of screen and tmux shows as text.** `\ekmake\e\hello` gives "makehello".

## 2027-01-07, a second look, at 49cd74f
I found one minor bug, which loses a line of a log that was captured with `TERM=linux`. The findings above
still stand, since the code hasn't changed.

### What I tried
All of it went through the released C library. I had no browser or Linux console.
- Styles against tmux, on 10,000 random lines of style codes, overwrites and repeats. tmux showed the log
  and its terminal text alike. The library read tmux's captures back for that comparison.
- Captures of rich, curl, dd and gdb, whose text matched tmux. A curses bar and `tput` under eight values of
  `TERM`, and redraws that depend on the screen's width or height.
- Every character's width against glibc's. They differ for 146 rare ones, such as U+2630 and U+0600.
- Two million short logs that begin or end at an unreadable page, on a 96 KB stack, all in one 200 KB heap
  and again with none. Each excerpt, split in three at random, joined up to the whole. Valgrind found
  nothing in 10,000 of them. A null input, extreme line numbers and a caller in C++ worked too.
- Logs and a control string of over 4 GiB, a column past 2^32, and 50 MB of random bytes. The slowest was
  76 million lines, which `flatten_ends` read in 8 seconds and a 4 MiB heap.
- How the heap changes with length, for 11 kinds of long log and 7 of redraw. It grew only with the lines
  held, or with accents added endlessly to one letter.

### Bugs
1. **Minor: the Linux console's palette controls take the rest of their line with them.**
   `\e]Rerror: x\nnext\n` should give "error: x" and "next". It gives an empty line and "next", and nothing
   counts as left out. `\e]P200cc00` does the same. By console_codes(4) each is a whole control with no
   terminator, so it isn't the cut-off string of NOTES.md, and SPEC.md has only the control discarded.

   Real programs send these under `TERM=linux`. A capture of `tput reset; echo "error: x"` loses its error,
   and so does a curses program that calls `init_color` and prints an error after it ends. Both keep it
   under `TERM=xterm-256color`.

### For the owner to decide
NOTES.md or README.md allows each of these, but each could hurt a reader. tmux was 80 by 24.
- **A large move up and `\e[J` wipe the whole log,** though README.md says that a watcher can't. `seq 500`,
  then `\e[999A\e[Jdone\n`, gives just "done", and nothing counts as left out. tmux keeps the 500 lines in
  its history, since its cursor stops at the top of the screen.
- **Redrawing a line that wrapped erases the line above it.** `one\ntwo\nerror\n`, 100 `x` and
  `\n\e[2A\e[Jdone\n` loses "error", which tmux keeps. Only applied controls are used, and README.md doesn't
  say that nothing wraps. Should the caller give the screen's size, for this and the case above?
- **One long line can use up the heap of `flatten_ends`, even though it's left out.** `start\n`, 200,000
  times `\e[32m.\e[0m` and `\nerror\n` is 2 MB of a test runner's dots. With a limit of 64 KiB and a heap of
  32 MiB it's refused whole. With a newline after each dot it fits.
- **Other ways to make a new line are discarded, so text is overwritten.** `error\r\eDok` gives "okror" for
  tmux's two lines, as does a form feed or a vertical tab in place of `\eD`. `error\eEok` gives "errorok",
  and `error\n\e[A\e[Lok\e[K` loses "error".
- **Line drawing shows as letters.** Curses sends it for `ACS_CKBOARD` and `ACS_HLINE` in the C locale, with
  repeats. `[\e(0a\e[2bq\e[3b\e(B]` gives "[aaaqqqq]" for "[▒▒▒────]".
- **Some HTML has the color of a plain page.** `\e[97merror` is `#ffffff` with no background, and `\e[30m` is
  `#000000`. README.md doesn't say which background the colors are meant for.
