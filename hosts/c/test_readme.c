// Runs README.md's example, which test/hosts.sh cuts out of it, since that's what a server will copy.
#include "readme_example.c"

#include <assert.h>
#include <stdlib.h>
#include <string.h>

enum { million = 1000 * 1000 };

static uint8_t captured[10 * million];

// Expects this page for the first `size` bytes of `captured`, or a refusal if it's NULL.
static void expect_page(size_t size, size_t max_memory, const char *expected) {
  char *written;
  size_t written_size;
  FILE *page = open_memstream(&written, &written_size);
  assert(write_tail(captured, size, max_memory, page) == (expected != NULL));
  fclose(page);
  assert(strcmp(written, expected ? expected : "") == 0);
  free(written);
}

int main(void) {
  // Too many lines to flatten.
  memset(captured, '\n', sizeof captured);
  expect_page(sizeof captured, 64 * million, NULL);

  // One line that can be flattened, but is six times as long in HTML.
  memset(captured, '"', sizeof captured);
  flatlog_Heap heap = {.limit = 64 * million};
  flatlog_Log log;
  flatlog_Bytes quotes = {captured, sizeof captured};
  assert(flatlog_TRY(&heap, flatlog_flatten(quotes, UINT64_MAX, &log)) == flatlog_RETURNED);
  flatlog_free_heap(&heap);
  expect_page(sizeof captured, 64 * million, NULL);

  // A second line that's over the limit, which the reader has to be told about.
  memset(captured, '\t', 3 * million);
  memcpy(captured, "ok\n", 3);
  captured[3 * million] = 'x';
  expect_page(3 * million + 1, 64 * million,
              "<pre><span class=\"line\">ok</span>\n</pre><p>The rest is too large to show.</p>");

  // The server carries on.
  memcpy(captured, "\033[1mok", 6);
  expect_page(6, 64 * million,
              "<pre><span class=\"line\"><span style=\"font-weight:bold;\">ok</span></span>\n</pre>");
  expect_page(0, 64 * million, "<pre></pre>");
}
