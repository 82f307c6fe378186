// Checks how much memory each kind of log takes, by flattening it and writing all of it as HTML in a
// capped heap. These budgets are up to a quarter above what was measured, to notice a log that starts to
// take more. README.md's tables cover whole kinds of log, and test_tables.c checks those.
#include "testing.h"

#include <string.h>

enum { fixed_bytes = 32 * 1000 };

typedef struct {
  const char *name;
  const char *repeated;
  double bytes_per_byte;  // The heap's cap for each byte of the log, on top of `fixed_bytes`.
} Kind;

#define TEN(text) text text text text text text text text text text

static const Kind kinds[] = {
    {"plain lines", "gcc -O2 -Wall -c src/some/module.c -o build/some/module.o\n", 8},
    {"colored lines", "\033[1;32m   Compiling\033[0m some-crate v1.2.3 (crates/some-crate)\n", 17},
    {"one bar", "\033[36mBuilding\033[0m [████████░░░░░░░░] 12/99\r", 0},
    {"two bars", "\033[2Ka 50%\n\033[2Kb 50%\n\033[2A", 0},
    {"two bars that move down", "\n\033[A\033[2Ka 50%\r\033[B\033[2Kb 50%\033[F", 0},
    {"a bar that moves sideways", "\033[1000D50%\033[9C|\033[999G/", 0},
    {"two bars that are erased from the top", "a 50%\nb 50%\n\033[2A\033[J", 0},
    {"two bars that erase below themselves", "\033[2Ka 50%\nb 50%\033[J\033[F", 0},
    {"a stray accent above an erasure", "\u0301\n\033[J\033[F", 0},
    {"a bar that's drawn with repeats", "\r[.\033[39b]\033[2G#\033[11b", 0},
    {"huge repeats that are erased", "x\033[999999999999by\r\033[K", 0},
    {"a bar that erases its characters", "\r\033[15Xdownloading foo\033[5G\033[3X", 0},
    {"huge erasures of characters", "\rab\b\033[999999999999X", 0},
    {"a spinner", "|\b/\b", 0},
    {"two spinners", "|\n/\n\033[2A", 0},
    {"two spinners that keep their column", "|\b\f/\b\033D\033[2A", 0},
    {"a redrawn letter with many accents", "e\033[m" TEN(TEN("\u0301")) "\r", 0},
    {"discarded controls", "\033[?25l\033]0;title\a", 0},
    {"resets and palette controls", "\033c\033]R\033[!p\033]P200cc00", 0},
    {"one long line", "x", 3.5},
    {"a color for each letter", "\033[31mx\033[32my", 64},
    {"empty lines", "\n", 150},
    {"form feeds", "\f", 150},
    {"one-letter lines", "x\n", 150},
    {"a tab before each letter", "\tx", 190},
};

int main(void) {
  bool all_fit = true;

  // Lists grow by doubling, so these sizes cover a whole doubling.
  for (const Kind *kind = kinds; kind < kinds + sizeof kinds / sizeof *kinds; kind++) {
    for (size_t wanted = million / 2; wanted <= million; wanted += million / 32) {
      start_log(kind->name);
      add(kind->repeated, wanted / strlen(kind->repeated));
      all_fit &= fits(first_lines(UINT64_MAX), fixed_bytes + (size_t)(kind->bytes_per_byte * size));
    }
  }

  // Erasing below makes a list of the lines that have text, which has to fit in their budget too.
  for (size_t wanted = million / 2; wanted <= million; wanted += million / 32) {
    start_log("one-letter lines and an erasure");
    add("x\n", wanted / 2);
    add("\033[J", 1);
    all_fit &= fits(first_lines(UINT64_MAX), fixed_bytes + 150 * size);
  }

  // Erasures don't pile up, even with no text between them.
  start_log("erasures of the same characters");
  add("downloading", 1);
  add("\033[2G\033[X\033[5G\033[2X", 200 * 1000);
  all_fit &= fits(first_lines(UINT64_MAX), fixed_bytes);

  // This asks for 400 MB of gaps by moving right.
  start_log("moving right");
  add("\033[999Cx\n", 400 * 1000);
  all_fit &= fits(first_lines(2 * million), 70 * million);

  // This asks for 80 GB of gaps, and those past the limit are never made.
  start_log("climbing");
  add("\n", 100 * 1000);
  add("\t", 100 * 1000);
  add("\033[Ax\b", 100 * 1000);
  all_fit &= fits(first_lines(2 * million), 22 * million);

  // This asks for a terabyte of repeats, and for as wide a gap on the line above.
  start_log("a huge repeat");
  add("ok\n\nx\033[999999999999b\033[Ay", 1);
  all_fit &= fits(first_lines(2 * million), fixed_bytes);

  return all_fit ? 0 : 1;
}
