// Keeps the beginning and the end of long logs, in capped heaps.
#include "flatlog.h"

#include <assert.h>
#include <stdio.h>
#include <stdlib.h>
#include <string.h>
#include <unistd.h>

enum { million = 1000 * 1000, capacity = 150 * million };

static uint8_t *captured;
static size_t size;
static flatlog_Heap heap;
static flatlog_Log kept;

static void add(const char *text, size_t count) {
  size_t length = strlen(text);
  assert(size + length * count <= capacity);
  for (size_t i = 0; i < count; i++, size += length) memcpy(captured + size, text, length);
}

static void flatten_and_write(uint64_t max_bytes, uint64_t share) {
  flatlog_flatten_ends((flatlog_Bytes){captured, size}, max_bytes, share, &kept);
  assert(flatlog_Log_html(&kept, 0, flatlog_Log_line_count(&kept)).kind == flatlog_TextOrBadRange_ok);
}

// Flattens what was added into `kept`, and writes it as HTML. Exits if that takes too much memory.
static void keep(const char *name, uint64_t max_bytes, uint64_t share, size_t max_memory) {
  flatlog_free_heap(&heap);
  heap = (flatlog_Heap){.limit = max_memory};
  if (flatlog_TRY(&heap, flatten_and_write(max_bytes, share)) != flatlog_RETURNED) {
    fprintf(stderr, "%zu bytes of %s don't fit in %zu\n", size, name, max_memory);
    exit(1);
  }
}

static void expect_counts(int64_t before_cut, int64_t omitted, int64_t after_cut) {
  assert(flatlog_Log_line_count_before_cut(&kept) == before_cut);
  assert(flatlog_Log_omitted_line_count(&kept) == omitted);
  assert(flatlog_Log_line_count(&kept) == before_cut + after_cut);
}

static void expect_line(int64_t line, int64_t number, const char *expected) {
  assert(flatlog_Log_line_number(&kept, line).ok == number);
  flatlog_Text text = flatlog_Log_terminal_text(&kept, line, line + 1).ok;
  assert(text.size == strlen(expected) && memcmp(text.data, expected, text.size) == 0);
  flatlog_drop_Text(&text);
}

static void test_runaway_job(const char *repeated) {
  size = 0;
  add("start\n", 1);
  add(repeated, 12 * million);
  add("\033[31merror\n", 1);
  keep("a runaway job", 65536, 1024, 32 << 20);
  expect_counts(510, 11967238, 32764 - 510);
  expect_line(0, 0, "start\n");
  expect_line(510, 11967748, "y\n");
  expect_line(32763, 12000001, "\033[0;31merror\033[0m\n");
  assert(flatlog_Log_line_number(&kept, 32764).kind == flatlog_IntOrBadRange_failed);
}

static void test_cursor_that_stays_within_reach(void) {
  // After every line, the one that's 1,000 above is redrawn.
  size = 0;
  add("y\n\033[1000Fz\033[1000E", million);
  keep("redraws 1,000 lines up", 2002, 2, 2 * million);
  expect_counts(1, million - 1001, 1000);
  expect_line(1, million - 1000, "z\n");
  expect_line(2, million - 999, "y\n");

  // A huge move only counts for as far as it goes.
  size = 0;
  add("y\n", 1000);
  add("\033[99999999Fz\033[99999999E", 1);
  add("y\n", million);
  keep("a huge move near the top", 4, 2, 2 * million);
  expect_counts(1, million + 998, 1);
  expect_line(0, 0, "z\n");
}

static void test_repeats_that_are_left_out(void) {
  size = 0;
  add("start\n", 1);
  add("=\033[59999b\n=\033[999999999999b\n", million / 2);
  add("!\033[2b\n", 1);
  keep("long repeats", 65536, 1024, 2 * million);
  expect_counts(1, million, 1);
  expect_line(1, million + 1, "!!!\n");
}

// Each line begins where the last one ended, and is redrawn there.
static void test_lines_that_keep_their_column(void) {
  size = 0;
  add("start\n", 1);
  add("wait |\b/\fwait |\b/\vwait |\b/\033D", million);
  add("\rerror\n", 1);
  keep("lines that keep their column", 65536, 6, 2 * million);
  expect_counts(1, 3 * million, 1);
  expect_line(1, 3 * million + 1, "error\n");
}

// These have the budget that test_memory.c gives `flatten`.
static void test_cursor_that_goes_further(void) {
  size = 0;
  add("y\n", million / 2);
  add("\033[99999999Fz", 1);
  keep("a redraw of the first line", 4, 2, 150 * size);
  expect_counts(1, million / 2 - 2, 1);
  expect_line(0, 0, "z\n");
  keep("a redraw of the first line, with no limit", UINT64_MAX, 2, 150 * size);
  expect_counts(million / 2, 0, 0);

  // A beginning with 800 MB of gaps, which is erased long after it seemed to be finished.
  size = 0;
  add("\n", 1000);
  add("\t", 100 * 1000);
  add("\033[Ax\b", 1000);
  add("\n", 10 * 1000);
  add("\033[99999999F\033[Jok", 1);
  keep("gaps that are erased late", UINT64_MAX, UINT64_MAX, 150 * size);
  expect_counts(1, 0, 0);
}

// These are tighter than README.md's table, since each is for one log and not for a whole kind.
static void test_budgets(void) {
  static const struct {
    const char *name, *line;
    size_t bytes_per_byte;
  } kinds[] = {
      {"plain lines", "gcc -O2 -Wall -c src/some/module.c -o build/some/module.o\n", 8},
      {"colored lines", "\033[1;32m   Compiling\033[0m some-crate v1.2.3 (crates/some-crate)\n", 17},
      {"empty lines", "\n", 130},
      {"one-letter lines", "y\n", 130},
      {"spinners", "|\b/\b-\b\\\b|\b/\b-\b\\\b|\b/\b-\b\\\b|\b/\b.\n", 130},
      {"a color for each letter", "\033[31mx\033[32my\033[31mx\033[32my\033[31mx\033[32my\n", 190},
  };
  enum { fixed_bytes = 3 * million, screen_lines = 1250 };

  // Lists grow by doubling, so these limits cover a whole doubling.
  for (size_t kind = 0; kind < sizeof kinds / sizeof *kinds; kind++) {
    size = 0;
    add(kinds[kind].line, million / 4);
    for (size_t limit = 100 * 1000; limit <= 200 * 1000; limit += 100 * 1000 / 3) {
      size_t text_bytes = limit + screen_lines * strlen(kinds[kind].line);
      for (size_t share = 0; share <= limit; share += limit / 2) {
        keep(kinds[kind].name, limit, share, fixed_bytes + kinds[kind].bytes_per_byte * text_bytes);
        assert(flatlog_Log_omitted_line_count(&kept) > 0);
      }
    }
  }
}

int main(void) {
  alarm(120);
  captured = malloc(capacity);
  assert(captured);

  test_runaway_job("y\n");
  test_runaway_job("bar\n\033[A\033[Jy\n");
  test_runaway_job("bar\r\033[3Xy\033E");
  test_cursor_that_stays_within_reach();
  test_repeats_that_are_left_out();
  test_lines_that_keep_their_column();
  test_cursor_that_goes_further();
  test_budgets();

  flatlog_free_heap(&heap);
  free(captured);
}
