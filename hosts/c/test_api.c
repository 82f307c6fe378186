// Tests the library as a C server would use it.
#include "flatlog.h"

#include <assert.h>
#include <pthread.h>
#include <stdlib.h>
#include <string.h>

static const char sample[] = "\033[1;31merror\n 10%\r100%\033[0m <ok>\n\033[48;2;1;2;3mx";

static flatlog_Bytes bytes_of(const char *text) {
  return (flatlog_Bytes){(const uint8_t *)text, strlen(text)};
}

static bool equals(flatlog_Text text, const char *expected) {
  return text.size == strlen(expected) && (text.size == 0 || !memcmp(text.data, expected, text.size));
}

static void expect_excerpt(flatlog_TextOrBadRange excerpt, const char *expected) {
  assert(excerpt.kind == flatlog_TextOrBadRange_ok && equals(excerpt.ok, expected));
  flatlog_drop_Text(&excerpt.ok);
}

static void test_spans_outlive_the_input(void) {
  char *captured = strdup(sample);
  flatlog_Log log;
  flatlog_flatten(bytes_of(captured), 1000, &log);
  memset(captured, '?', strlen(captured));
  free(captured);

  assert(flatlog_Log_line_count(&log) == 3 && flatlog_Log_omitted_line_count(&log) == 0);
  flatlog_SpanSliceOrBadRange line = flatlog_Log_spans(&log, 1);
  assert(line.kind == flatlog_SpanSliceOrBadRange_ok && line.ok.size == 2);
  const flatlog_Span *spans = line.ok.data;
  assert(equals(spans[0].text, "100%") && spans[0].style.is_bold);
  assert(spans[0].style.foreground.kind == flatlog_Color_palette);
  assert(spans[0].style.foreground.palette == 1);
  assert(equals(spans[1].text, " <ok>") && spans[1].style.foreground.kind == flatlog_Color_unset);

  flatlog_Color background = flatlog_Log_spans(&log, 2).ok.data[0].style.background;
  assert(background.kind == flatlog_Color_rgb && background.rgb.red == 1 && background.rgb.blue == 3);
  flatlog_drop_Log(&log);
}

static void test_limits_and_ranges(void) {
  flatlog_Log log;
  flatlog_flatten(bytes_of(sample), 6, &log);
  assert(flatlog_Log_line_count(&log) == 1 && flatlog_Log_omitted_line_count(&log) == 2);
  assert(flatlog_Log_spans(&log, 1).kind == flatlog_SpanSliceOrBadRange_failed);
  assert(flatlog_Log_terminal_text(&log, -1, 1).kind == flatlog_TextOrBadRange_failed);
  flatlog_TextOrBadRange refused = flatlog_Log_html(&log, 0, INT64_MAX);
  assert(refused.kind == flatlog_TextOrBadRange_failed && refused.failed.line_count == 1);
  flatlog_drop_Log(&log);

  flatlog_flatten((flatlog_Bytes){NULL, 0}, UINT64_MAX, &log);
  assert(flatlog_Log_line_count(&log) == 0);
  expect_excerpt(flatlog_Log_html(&log, 0, 0), "");
  flatlog_drop_Log(&log);
}

static void test_memory_can_be_capped(void) {
  static uint8_t newlines[1 << 20];
  memset(newlines, '\n', sizeof newlines);
  flatlog_Bytes too_many_lines = {newlines, sizeof newlines};
  flatlog_Log log;
  flatlog_Heap lost = {.limit = 1 << 20};
  assert(flatlog_TRY(&lost, flatlog_flatten(too_many_lines, 1000, &log)) == flatlog_OUT_OF_MEMORY);

  // Two megabytes of redraws fit in a heap that's half as large.
  static uint8_t redraws[2 << 20];
  for (size_t at = 0; at < sizeof redraws; at += 4) memcpy(redraws + at, "50%\r", 4);
  flatlog_Bytes one_bar = {redraws, sizeof redraws};
  flatlog_Heap heap = {.limit = 1 << 20};
  assert(flatlog_TRY(&heap, flatlog_flatten(one_bar, 1000, &log)) == flatlog_RETURNED);
  assert(flatlog_Log_line_count(&log) == 1);
  assert(flatlog_TRY(&heap, flatlog_drop_Log(&log)) == flatlog_RETURNED);
}

// An allocator that gives out a set number of blocks, and counts those that haven't come back.
typedef struct {
  int left, held;
} Blocks;

static void *allocate(void *context, size_t size) {
  Blocks *blocks = context;
  if (blocks->left == 0) return NULL;
  blocks->left--, blocks->held++;
  return malloc(size);
}

static void release(void *context, void *block) {
  ((Blocks *)context)->held--;
  free(block);
}

static void flatten_all(flatlog_Bytes captured, flatlog_Log *log) {
  flatlog_flatten(captured, UINT64_MAX, log);
}

static void flatten_all_as_ends(flatlog_Bytes captured, flatlog_Log *log) {
  flatlog_flatten_ends(captured, UINT64_MAX, 1000, log);
}

static void test_any_allocation_can_fail(void flatten(flatlog_Bytes, flatlog_Log *)) {
  char captured[200 * (sizeof sample - 1) + 1] = "";
  for (int i = 0; i < 200; i++) strcat(captured, sample);

  for (volatile int allowed = 0;; allowed++) {
    Blocks blocks = {.left = allowed};
    flatlog_Heap heap = {.allocate = allocate, .release = release, .context = &blocks};
    flatlog_Log log;
    flatlog_TryStatus status = flatlog_TRY(&heap, flatten(bytes_of(captured), &log));
    if (status == flatlog_RETURNED) status = flatlog_TRY(&heap, flatlog_Log_html(&log, 0, 401));
    if (status == flatlog_RETURNED) status = flatlog_TRY(&heap, flatlog_Log_terminal_text(&log, 0, 401));
    if (status == flatlog_RETURNED) {
      flatlog_free_heap(&heap);
      assert(allowed > 0 && blocks.held == 0);
      return;
    }

    assert(status == flatlog_OUT_OF_MEMORY && blocks.held == 0);
  }
}

static void *write_excerpts(void *log) {
  for (int round = 0; round < 2000; round++) {
    expect_excerpt(flatlog_Log_terminal_text(log, 1, 2), "\033[0;1;31m100%\033[0m <ok>\n");
    expect_excerpt(flatlog_Log_html(log, 1, 2),
                   "<span class=\"line\"><span style=\"color:#cd3131;font-weight:bold;\">100%</span>"
                   " &lt;ok&gt;</span>\n");

    // One thread's running out of memory harms neither the log nor the others.
    flatlog_Heap tiny = {.limit = 1}, ample = {.limit = 1 << 20};
    assert(flatlog_TRY(&tiny, flatlog_Log_html(log, 0, 3)) == flatlog_OUT_OF_MEMORY);
    assert(flatlog_TRY(&ample, expect_excerpt(flatlog_Log_terminal_text(log, 0, 1), "\033[0;1;31merror\033[0m\n")) ==
           flatlog_RETURNED);
    flatlog_free_heap(&ample);
  }

  return NULL;
}

static void test_threads_share_a_log(void) {
  flatlog_Log log;
  flatlog_flatten(bytes_of(sample), 1000, &log);
  pthread_t threads[4];
  for (int i = 0; i < 4; i++) assert(pthread_create(&threads[i], NULL, write_excerpts, &log) == 0);
  for (int i = 0; i < 4; i++) assert(pthread_join(threads[i], NULL) == 0);
  flatlog_drop_Log(&log);
}

int main(void) {
  test_spans_outlive_the_input();
  test_limits_and_ranges();
  test_memory_can_be_capped();
  test_any_allocation_can_fail(flatten_all);
  test_any_allocation_can_fail(flatten_all_as_ends);
  test_threads_share_a_log();
}
