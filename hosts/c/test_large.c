// Flattens very large logs, and logs that are built to waste time or memory. Each takes about a
// second or less, and would take hours if its cost grew with the square of its size.
#include "flatlog.h"

#include <assert.h>
#include <stdio.h>
#include <stdlib.h>
#include <string.h>
#include <unistd.h>

enum { million = 1000 * 1000, capacity = 100 * million };

static uint8_t *captured;
static size_t size;

static void add(const char *text, size_t count) {
  size_t length = strlen(text);
  assert(size + length * count <= capacity);
  for (size_t i = 0; i < count; i++, size += length) memcpy(captured + size, text, length);
}

static size_t bytes_in(const flatlog_Log *log) {
  size_t total = 0;
  for (int64_t line = 0; line < flatlog_Log_line_count(log); line++) {
    flatlog_SpanSlice spans = flatlog_Log_spans(log, line).ok;
    for (size_t i = 0; i < spans.size; i++) total += spans.data[i].text.size;
    total += 1;
  }

  return total;
}

// Keeps the ends of what was added, with half of the limit as the share, and checks the result's size.
static void expect_ends(uint64_t max_bytes, int64_t line_count, int64_t omitted_count, size_t bytes) {
  flatlog_Log log;
  flatlog_flatten_ends((flatlog_Bytes){captured, size}, max_bytes, max_bytes / 2, &log);
  assert(flatlog_Log_line_count(&log) == line_count);
  assert(flatlog_Log_omitted_line_count(&log) == omitted_count);
  assert(bytes_in(&log) == bytes);
  flatlog_drop_Log(&log);
}

// Flattens what was added, checks how large the result is, and starts a new log.
static void expect(uint64_t max_bytes, int64_t line_count, int64_t omitted_count, size_t bytes) {
  if (omitted_count == 0) expect_ends(max_bytes, line_count, 0, bytes);

  flatlog_Log log;
  flatlog_flatten((flatlog_Bytes){captured, size}, max_bytes, &log);
  assert(flatlog_Log_line_count(&log) == line_count);
  assert(flatlog_Log_omitted_line_count(&log) == omitted_count);
  assert(bytes_in(&log) == bytes);

  flatlog_TextOrBadRange excerpts[] = {flatlog_Log_html(&log, 0, line_count),
                                       flatlog_Log_terminal_text(&log, 0, line_count)};
  for (int i = 0; i < 2; i++) {
    assert(excerpts[i].kind == flatlog_TextOrBadRange_ok && excerpts[i].ok.size >= bytes);
    flatlog_drop_Text(&excerpts[i].ok);
  }

  flatlog_drop_Log(&log);
  size = 0;
}

int main(void) {
  alarm(120);
  captured = malloc(capacity);
  assert(captured);

  // A long build.
  add("\033[1;32m   Compiling\033[0m some-crate v1.2.3 (crates/some-crate)\n", million);
  expect(UINT64_MAX, million, 0, 51 * million);

  // One bar, redrawn over and over.
  add("\033[36mBuilding\033[0m [████████░░░░░░░░] 12/99\r", million);
  add("\033[Kdone\n", 1);
  expect(5, 1, 0, 5);

  // A spinner at the end of a very long line.
  add("x", million);
  add("|\b/\b", million);
  expect(UINT64_MAX, 1, 0, million + 2);

  // Redraws that never return to the left.
  add("\033[2K50%", million);
  expect(UINT64_MAX, 1, 0, 3 * million + 1);

  // A climb that asks for a gap of eight million columns on each of a million lines.
  add("\n", million);
  add("\t", million);
  add("\033[Ax\b", million);
  expect_ends(20 * million, 2, million - 2, 2 * (8 * million + 2));
  expect(20 * million, 2, million - 2, 2 * (8 * million + 2));

  // The same, but each gap is erased again.
  add("x\n", million);
  add("\t", million);
  add("\033[Ax\b\033[K", million);
  expect(2 * million, million, 0, 2 * million);

  // A staircase of a million lines, which asks for a terabyte of gaps, and then one with each step erased.
  add("ab\bc\f", million);
  expect_ends(15, 1, million - 1, 3);
  expect(15, 3, million - 3, 15);
  add("\tx\by\033[2K\v", million);
  expect(million, million, 0, million);

  // Redraws of the first and last of a million lines in turn.
  add("x\n", million);
  add("\033[1000000Fy\033[999999Bz\033[99999999999E", million);
  expect(UINT64_MAX, million, 0, 2 * million + 1);

  // A redraw of the first line after each of a million lines is added.
  add("x\n\033[9999999Fy\033[9999999E", million);
  expect(UINT64_MAX, million, 0, 2 * million);

  // Redraws at the end of a very long line, and then of each of its columns from right to left.
  add("x", million);
  add("\033[Dy", million);
  add("\033[2Dz", million);
  expect(UINT64_MAX, 1, 0, million + 1);

  // A million lines that each ask for a huge gap, and then the same with each gap erased again.
  add("\033[99999999999999999999Cx\n", million);
  expect_ends(20 * 1001, 20, million - 20, 20 * 1001);
  expect(20 * 1001, 20, million - 20, 20 * 1001);
  add("\033[99999999999Gx\033[D\033[K\n", million);
  expect(million, million, 0, million);

  // A million erasures of a million lines, and then the same with the last line written in between.
  add("x\n", million);
  add("\033[1000000A", 1);
  add("\033[J", million);
  expect(UINT64_MAX, 0, 0, 0);
  add("x\n", million);
  add("\033[9999999Ey\033[9999999F\033[J", million);
  expect(UINT64_MAX, 0, 0, 0);

  // A climb that erases below at each of a million lines, and writes the last line in between.
  add("x\n", million);
  for (int height = 1; height < million; height++) {
    char step[32];
    snprintf(step, sizeof step, "\033[9999999Ey\033[%dF\033[J", height);
    add(step, 1);
  }
  expect(UINT64_MAX, 1, 0, 2);

  // A million erasures along a very long line, and then a million of nearly all of one.
  add("x", 8 * million);
  add("\r", 1);
  add("\033[X\t", million);
  expect(UINT64_MAX, 1, 0, 8 * million + 1);
  add("x", million);
  add("\033[2G", 1);
  add("\033[999998X", million);
  add("\033[99999999999999999999X", million);
  expect(UINT64_MAX, 1, 0, 2);

  // A line of many pieces whose last letter gets a million accents, each after an erasure.
  add("x\t", million / 8);
  add("e", 1);
  add("\033[X\u0301", million);
  expect(UINT64_MAX, 1, 0, 3 * million + 2);

  // A huge gap that fills the limit exactly.
  add("\t", 8 * million);
  add("x", 1);
  expect(64 * million + 2, 1, 0, 64 * million + 2);

  // A million huge repeats on one line, which is cut short, and then one on each of a million lines.
  add("世\033[999999999999b\r", million);
  add("\033[6G\033[K", 1);
  expect(UINT64_MAX, 1, 0, 7);
  add("x\033[99999999999999999999b\n", million);
  expect_ends(UINT64_MAX, 0, million, 0);
  expect(UINT64_MAX, 0, million, 0);

  // A million lines of repeats, each of which would be kept if the log ended there.
  add("x\033[999998b\n", million);
  expect_ends(4 * million, 4, million - 4, 4 * million);
  expect(4 * million, 4, million - 4, 4 * million);

  // A repeat that's cut into a million pieces, in a scattered order. Repeats on the next line carry the
  // cursor to each.
  add("x\033[2000000b\n", 1);
  for (int64_t piece = 0; piece < million; piece++) {
    char step[48];
    snprintf(step, sizeof step, "z\033[%db\033[2K\033[Ay\n", (int)(piece * 618033 % million) * 2 + 1);
    add(step, 1);
  }
  expect(UINT64_MAX, 1, 0, 2 * million + 2);

  // A repeat that fills the limit exactly.
  add("x\033[63999999b", 1);
  expect(64 * million + 1, 1, 0, 64 * million + 1);

  // A letter with a million accents, and a sequence with a million parameters.
  add("e", 1);
  add("\033[m\u0301", million);
  add("\033[", 1);
  add("1;", million);
  add("m", 1);
  expect(UINT64_MAX, 1, 0, 2 * million + 2);

  // A million strings that are never closed, and then one of a million lines that is.
  add("\033Pcut\n", million);
  add("\033Pq", 1);
  add("~~@@vv$-\n", million);
  add("\033\\", 1);
  expect(UINT64_MAX, million, 0, million);

  // A million strings that form feeds cut off.
  add("\033]0;cut\f", million);
  expect(UINT64_MAX, million, 0, million);

  // Two million palette controls on one line.
  add("\033]Rx\033]P200cC00f", million);
  expect(UINT64_MAX, 1, 0, 2 * million + 1);

  free(captured);
}
