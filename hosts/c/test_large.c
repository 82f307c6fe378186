// Flattens very large logs, and logs that are built to waste time or memory. Each takes about a
// second or less, and would take hours if its cost grew with the square of its size.
#include "testing.h"

#include <assert.h>
#include <stdio.h>
#include <unistd.h>

static size_t bytes_in(const flatlog_Log *log) {
  size_t total = 0;
  for (int64_t line = 0; line < flatlog_Log_line_count(log); line++) {
    flatlog_SpanSlice spans = flatlog_Log_spans(log, line).ok;
    for (size_t i = 0; i < spans.size; i++) total += spans.data[i].text.size;
    total += 1;
  }

  return total;
}

// Keeps the ends of what was added, with half of the limit as the share, and checks the result's size.
static void expect_ends(uint64_t max_bytes, int64_t line_count, int64_t omitted_count, size_t bytes) {
  flatlog_Log log;
  flatten(both_ends(max_bytes, max_bytes / 2), &log);
  assert(flatlog_Log_line_count(&log) == line_count);
  assert(flatlog_Log_omitted_line_count(&log) == omitted_count);
  assert(bytes_in(&log) == bytes);
  flatlog_drop_Log(&log);
}

// Flattens what was added, and checks the result's size. If nothing is left out, it tries both ways.
static void expect(uint64_t max_bytes, int64_t line_count, int64_t omitted_count, size_t bytes) {
  if (omitted_count == 0) expect_ends(max_bytes, line_count, 0, bytes);

  flatlog_Log log;
  flatten(first_lines(max_bytes), &log);
  assert(flatlog_Log_line_count(&log) == line_count);
  assert(flatlog_Log_omitted_line_count(&log) == omitted_count);
  assert(bytes_in(&log) == bytes);

  flatlog_TextOrBadRange excerpts[] = {flatlog_Log_html(&log, 0, line_count),
                                       flatlog_Log_terminal_text(&log, 0, line_count)};
  for (int i = 0; i < 2; i++) {
    assert(excerpts[i].kind == flatlog_TextOrBadRange_ok && excerpts[i].ok.size >= bytes);
    flatlog_drop_Text(&excerpts[i].ok);
  }

  flatlog_drop_Log(&log);
}

static void test_long_build(void) {
  start_log("a long build");
  add("\033[1;32m   Compiling\033[0m some-crate v1.2.3 (crates/some-crate)\n", million);
  expect(UINT64_MAX, million, 0, 51 * million);
}

static void test_redraws(void) {
  start_log("one bar, redrawn over and over");
  add("\033[36mBuilding\033[0m [████████░░░░░░░░] 12/99\r", million);
  add("\033[Kdone\n", 1);
  expect(5, 1, 0, 5);

  start_log("a spinner at the end of a very long line");
  add("x", million);
  add("|\b/\b", million);
  expect(UINT64_MAX, 1, 0, million + 2);

  start_log("redraws that never return to the left");
  add("\033[2K50%", million);
  expect(UINT64_MAX, 1, 0, 3 * million + 1);

  start_log("redraws of the first and last of a million lines in turn");
  add("x\n", million);
  add("\033[1000000Fy\033[999999Bz\033[99999999999E", million);
  expect(UINT64_MAX, million, 0, 2 * million + 1);

  start_log("a redraw of the first line after each of a million lines is added");
  add("x\n\033[9999999Fy\033[9999999E", million);
  expect(UINT64_MAX, million, 0, 2 * million);

  start_log("redraws at the end of a very long line, and then of each of its columns from right to left");
  add("x", million);
  add("\033[Dy", million);
  add("\033[2Dz", million);
  expect(UINT64_MAX, 1, 0, million + 1);
}

static void test_gaps(void) {
  start_log("a climb that asks for a gap of eight million columns on each of a million lines");
  add("\n", million);
  add("\t", million);
  add("\033[Ax\b", million);
  expect_ends(20 * million, 2, million - 2, 2 * (8 * million + 2));
  expect(20 * million, 2, million - 2, 2 * (8 * million + 2));

  start_log("a climb that erases each of its gaps");
  add("x\n", million);
  add("\t", million);
  add("\033[Ax\b\033[K", million);
  expect(2 * million, million, 0, 2 * million);

  start_log("a staircase of a million lines, which asks for a terabyte of gaps");
  add("ab\bc\f", million);
  expect_ends(15, 1, million - 1, 3);
  expect(15, 3, million - 3, 15);

  start_log("a staircase with each step erased");
  add("\tx\by\033[2K\v", million);
  expect(million, million, 0, million);

  start_log("a million lines that each ask for a huge gap");
  add("\033[99999999999999999999Cx\n", million);
  expect_ends(20 * 1001, 20, million - 20, 20 * 1001);
  expect(20 * 1001, 20, million - 20, 20 * 1001);

  start_log("a million lines that each erase a huge gap");
  add("\033[99999999999Gx\033[D\033[K\n", million);
  expect(million, million, 0, million);

  start_log("a huge gap that fills the limit exactly");
  add("\t", 8 * million);
  add("x", 1);
  expect(64 * million + 2, 1, 0, 64 * million + 2);
}

static void test_erasures(void) {
  start_log("a million erasures of a million lines");
  add("x\n", million);
  add("\033[1000000A", 1);
  add("\033[J", million);
  expect(UINT64_MAX, 0, 0, 0);

  start_log("a million erasures of a million lines, with the last line written in between");
  add("x\n", million);
  add("\033[9999999Ey\033[9999999F\033[J", million);
  expect(UINT64_MAX, 0, 0, 0);

  start_log("a climb that erases below at each of a million lines, and writes the last line in between");
  add("x\n", million);
  for (int height = 1; height < million; height++) {
    char step[32];
    snprintf(step, sizeof step, "\033[9999999Ey\033[%dF\033[J", height);
    add(step, 1);
  }
  expect(UINT64_MAX, 1, 0, 2);

  start_log("a million erasures along a very long line");
  add("x", 8 * million);
  add("\r", 1);
  add("\033[X\t", million);
  expect(UINT64_MAX, 1, 0, 8 * million + 1);

  start_log("a million erasures of nearly all of a very long line");
  add("x", million);
  add("\033[2G", 1);
  add("\033[999998X", million);
  add("\033[99999999999999999999X", million);
  expect(UINT64_MAX, 1, 0, 2);

  start_log("a line of many pieces whose last letter gets a million accents, each after an erasure");
  add("x\t", million / 8);
  add("e", 1);
  add("\033[X\u0301", million);
  expect(UINT64_MAX, 1, 0, 3 * million + 2);
}

static void test_repeats(void) {
  start_log("a million huge repeats on one line, which is cut short");
  add("世\033[999999999999b\r", million);
  add("\033[6G\033[K", 1);
  expect(UINT64_MAX, 1, 0, 7);

  start_log("a huge repeat on each of a million lines");
  add("x\033[99999999999999999999b\n", million);
  expect_ends(UINT64_MAX, 0, million, 0);
  expect(UINT64_MAX, 0, million, 0);

  start_log("a million lines of repeats, each of which would be kept if the log ended there");
  add("x\033[999998b\n", million);
  expect_ends(4 * million, 4, million - 4, 4 * million);
  expect(4 * million, 4, million - 4, 4 * million);

  start_log("a repeat that's cut into a million pieces, in a scattered order");
  add("x\033[2000000b\n", 1);
  for (int64_t piece = 0; piece < million; piece++) {
    // A repeat on the next line carries the cursor to the piece.
    char step[48];
    snprintf(step, sizeof step, "z\033[%db\033[2K\033[Ay\n", (int)(piece * 618033 % million) * 2 + 1);
    add(step, 1);
  }
  expect(UINT64_MAX, 1, 0, 2 * million + 2);

  start_log("a repeat that fills the limit exactly");
  add("x\033[63999999b", 1);
  expect(64 * million + 1, 1, 0, 64 * million + 1);
}

static void test_sequences_and_strings(void) {
  start_log("a letter with a million accents, and a sequence with a million parameters");
  add("e", 1);
  add("\033[m\u0301", million);
  add("\033[", 1);
  add("1;", million);
  add("m", 1);
  expect(UINT64_MAX, 1, 0, 2 * million + 2);

  start_log("a million strings that are never closed, and then one of a million lines that is");
  add("\033Pcut\n", million);
  add("\033Pq", 1);
  add("~~@@vv$-\n", million);
  add("\033\\", 1);
  expect(UINT64_MAX, million, 0, million);

  start_log("a million strings that form feeds cut off");
  add("\033]0;cut\f", million);
  expect(UINT64_MAX, million, 0, million);

  start_log("two million palette controls on one line");
  add("\033]Rx\033]P200cC00f", million);
  expect(UINT64_MAX, 1, 0, 2 * million + 1);
}

int main(void) {
  alarm(120);
  test_long_build();
  test_redraws();
  test_gaps();
  test_erasures();
  test_repeats();
  test_sequences_and_strings();
}
