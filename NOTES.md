# Notes

## Open questions
- **Should downward and sideways moves be applied too?** SPEC.md lists only upward moves, so
  `ESC[nB`, `ESC[nC`, `ESC[nD`, `ESC[nH` and `ESC[J` are discarded. But `docker pull` goes up to
  redraw a line and comes back by `ESC[nB`. Its redraws will climb over the lines above them.
- **Is "go to column 1" a carriage return?** It's taken as one (`ESC[G`, `ESC[0G`, `ESC[1G`), since
  npm and yarn redraw that way. A move to any other column is discarded.
- **Is a tab one of the controls to discard?** It's kept, since words would run together without it.
- **What does the limit count, and what happens there?** It counts the bytes of the final text, with
  one for each line's end. The first lines that fit are kept whole, and the caller is told how many
  were left out. A failed build's last lines may matter more than its first.

## Rules that must always hold
1. I see what the terminal showed in the end, with each progress bar in its last state.
2. An excerpt shows the same characters and styles as those lines in the full log.
3. Terminal text can only change styles in my terminal, and always leaves styling off.
4. Nothing in a log becomes markup in my page.
5. No cursor movement, or anything else in a log, grows the result past my limit.
6. No log, however damaged, crashes or hangs my server.
