// Keeps the beginning and the end of long logs, in capped heaps.
#include "testing.h"

#include <assert.h>
#include <string.h>
#include <unistd.h>

static void expect_counts(int64_t before_cut, int64_t omitted, int64_t after_cut) {
  assert(flatlog_Log_line_count_before_cut(&kept) == before_cut);
  assert(flatlog_Log_omitted_line_count(&kept) == omitted);
  assert(flatlog_Log_line_count(&kept) == before_cut + after_cut);
}

static void expect_line(int64_t line, int64_t number, const char *expected) {
  assert(flatlog_Log_line_number(&kept, line).ok == number);
  flatlog_Text text = flatlog_Log_terminal_text(&kept, line, line + 1).ok;
  assert(text.size == strlen(expected) && memcmp(text.data, expected, text.size) == 0);
  flatlog_drop_Text(&text);
}

static void test_runaway_job(const char *repeated) {
  start_log("a runaway job");
  add("start\n", 1);
  add(repeated, 12 * million);
  add("\033[31merror\n", 1);
  assert(fits(both_ends(65536, 1024), 32 << 20));
  expect_counts(510, 11967238, 32764 - 510);
  expect_line(0, 0, "start\n");
  expect_line(510, 11967748, "y\n");
  expect_line(32763, 12000001, "\033[0;31merror\033[0m\n");
  assert(flatlog_Log_line_number(&kept, 32764).kind == flatlog_IntOrBadRange_failed);
}

static void test_cursor_that_stays_within_reach(void) {
  // After every line, the one that's 1,000 above is redrawn.
  start_log("redraws 1,000 lines up");
  add("y\n\033[1000Fz\033[1000E", million);
  assert(fits(both_ends(2002, 2), 2 * million));
  expect_counts(1, million - 1001, 1000);
  expect_line(1, million - 1000, "z\n");
  expect_line(2, million - 999, "y\n");

  // A huge move only counts for as far as it goes.
  start_log("a huge move near the top");
  add("y\n", 1000);
  add("\033[99999999Fz\033[99999999E", 1);
  add("y\n", million);
  assert(fits(both_ends(4, 2), 2 * million));
  expect_counts(1, million + 998, 1);
  expect_line(0, 0, "z\n");
}

static void test_repeats_that_are_left_out(void) {
  start_log("long repeats");
  add("start\n", 1);
  add("=\033[59999b\n=\033[999999999999b\n", million / 2);
  add("!\033[2b\n", 1);
  assert(fits(both_ends(65536, 1024), 2 * million));
  expect_counts(1, million, 1);
  expect_line(1, million + 1, "!!!\n");
}

// Each line begins where the last one ended, and is redrawn there.
static void test_lines_that_keep_their_column(void) {
  start_log("lines that keep their column");
  add("start\n", 1);
  add("wait |\b/\fwait |\b/\vwait |\b/\033D", million);
  add("\rerror\n", 1);
  assert(fits(both_ends(65536, 6), 2 * million));
  expect_counts(1, 3 * million, 1);
  expect_line(1, 3 * million + 1, "error\n");
}

// These have the budget that test_memory.c gives `flatten`.
static void test_cursor_that_goes_further(void) {
  start_log("a redraw of the first line");
  add("y\n", million / 2);
  add("\033[99999999Fz", 1);
  assert(fits(both_ends(4, 2), 150 * size));
  expect_counts(1, million / 2 - 2, 1);
  expect_line(0, 0, "z\n");
  assert(fits(both_ends(UINT64_MAX, 2), 150 * size));
  expect_counts(million / 2, 0, 0);

  // A beginning with 800 MB of gaps, which is erased long after it seemed to be finished.
  start_log("gaps that are erased late");
  add("\n", 1000);
  add("\t", 100 * 1000);
  add("\033[Ax\b", 1000);
  add("\n", 10 * 1000);
  add("\033[99999999F\033[Jok", 1);
  assert(fits(both_ends(UINT64_MAX, UINT64_MAX), 150 * size));
  expect_counts(1, 0, 0);
}

// These are tighter than README.md's table, since each is for one log and not for a whole kind.
static void test_budgets(void) {
  static const struct {
    const char *name, *line;
    size_t bytes_per_byte;
  } kinds[] = {
      {"plain lines", "gcc -O2 -Wall -c src/some/module.c -o build/some/module.o\n", 8},
      {"colored lines", "\033[1;32m   Compiling\033[0m some-crate v1.2.3 (crates/some-crate)\n", 17},
      {"empty lines", "\n", 130},
      {"one-letter lines", "y\n", 130},
      {"spinners", "|\b/\b-\b\\\b|\b/\b-\b\\\b|\b/\b-\b\\\b|\b/\b.\n", 130},
      {"a color for each letter", "\033[31mx\033[32my\033[31mx\033[32my\033[31mx\033[32my\n", 190},
  };
  enum { fixed_bytes = 3 * million, screen_lines = 1250 };

  // Lists grow by doubling, so these limits cover a whole doubling.
  for (size_t kind = 0; kind < sizeof kinds / sizeof *kinds; kind++) {
    start_log(kinds[kind].name);
    add(kinds[kind].line, million / 4);
    for (size_t limit = 100 * 1000; limit <= 200 * 1000; limit += 100 * 1000 / 3) {
      size_t text_bytes = limit + screen_lines * strlen(kinds[kind].line);
      for (size_t share = 0; share <= limit; share += limit / 2) {
        assert(fits(both_ends(limit, share), fixed_bytes + kinds[kind].bytes_per_byte * text_bytes));
        assert(flatlog_Log_omitted_line_count(&kept) > 0);
      }
    }
  }
}

int main(void) {
  alarm(120);
  test_runaway_job("y\n");
  test_runaway_job("bar\n\033[A\033[Jy\n");
  test_runaway_job("bar\r\033[3Xy\033E");
  test_cursor_that_stays_within_reach();
  test_repeats_that_are_left_out();
  test_lines_that_keep_their_column();
  test_cursor_that_goes_further();
  test_budgets();
}
