# Reviews

## 2027-01-07, at d979108
I found no wrong line, crash or slow case, and one minor bug in the heap that README.md says to allow.
`\e` is ESC.

### What I tried
All of it went through the released C library.
- 209,000 random logs against a new model written from NOTES.md, mixing repeats, wide characters, accents,
  bad UTF-8, styles, moves and erasures. 2,100 were made thousands of lines tall. Each was flattened both
  ways, with no limit, an exact one, one a byte short and a random one. Spans, line numbers, cuts and the
  HTML's text all matched, and terminal text flattened back to the same spans.
- As many logs of damaged sequences and huge numbers. None stopped a call.
- A repeat of every character from U+00A0 up, against the same text spelled out.
- Captures of gcc, cargo, git, grep, ls and curses bars. Their text matched what tmux showed.
- 23 kinds of hostile log, at 250,000 and a million steps. Time grew about in proportion, to a second at most.
- The heap that 14 kinds of log need, and four threads reading one log while half their calls ran out.

### Bugs
1. **Minor: some ordinary logs are refused in the heap that README.md says they fit in.** For plain lines
   of about 60 bytes it gives 8 times the log's size, plus 32 KB. So each of these should be written whole
   by `excerpt html`, built with `-DMAX_MEMORY=` that size. Each gives "the library stopped (Memory)".

   | The log, from bash | README.md's heap | What it needs |
   |-|-:|-:|
   | `seq -f $'ok  \texample.org/project/internal/storage/package%05g\t0.012s' 10000` | 4992768 | 8.5 MB |
   | `seq -f '<testcase name="t%06g" class="a.b" time="0.1"></testcase>' 4100` | 2000768 | 2.1 MB |

   The first is what `go test` prints. The allowance for gaps doesn't cover it, since with its two tabs
   spelled out as spaces it needs only 4.1 MB.

### For the owner to decide
NOTES.md or README.md allows each of these, but each could hurt a reader.
- **One long line near the end costs `flatten_ends` all of the end before it.** `seq 5000`, then
  `error\n=\e[99999b\n`, with a limit of 64 KiB and a share of 8 KiB, keeps the first 1,859 lines and no
  end. "error" is left out, with 56 KiB unused. Should such a line be shortened or skipped?
- **One damaged count costs `flatten` the rest of the log,** as NOTES.md asks. `ok\n=\e[999999999b\nerror\n`
  gives just "ok" in the sample caller, which says that two lines were left out.
- **A terminal reset doesn't end a style.** `\e[8mhid\nerror\n\ecafter reset\n` leaves "after reset" hidden,
  though `\ec` turns styling off in a terminal. `\e[!p` is discarded too.
- **Some edits within a line are discarded, and leave wrong text with no warning,** though they need no
  screen size. `downloading foo\r\e[15Xdone` gives "doneloading foo" for "done", and `abcdef\r\e[3P` gives
  "abcdef" for "def". `step \e710%\e8100%` gives "step 10%100%" for "step 100%", as do `\e[s` and `\e[u`.
- **A cut-off title hides whole lines if the next escape is a stray `\e\`.**
  `a\e]0;cut\nerror: x\nmore\n\e\z` gives "az", and no line counts as left out.
- **The title sequence of screen and tmux shows as text.** `\ekmake\e\hello` gives "makehello".
