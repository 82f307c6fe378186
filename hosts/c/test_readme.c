// Runs README.md's example, which test/hosts.sh cuts out of it, since that's what a server will copy.
#include "readme_example.c"

#include <assert.h>
#include <stdlib.h>
#include <string.h>

enum { million = 1000 * 1000 };

static uint8_t captured[10 * million];

// Expects this page for the first `size` bytes of `captured`, or a refusal if it's NULL.
static void expect_page(size_t size, size_t max_memory, const char *expected) {
  char *written;
  size_t written_size;
  FILE *page = open_memstream(&written, &written_size);
  assert(write_ends(captured, size, max_memory, page) == (expected != NULL));
  fclose(page);
  assert(strcmp(written, expected ? expected : "") == 0);
  free(written);
}

// Writes `count` copies of the text and a zero byte, and returns where that byte is.
static char *repeat(char *out, const char *text, size_t count) {
  for (size_t i = 0; i < count; i++) out = stpcpy(out, text);
  return out;
}

int main(void) {
  // A runaway job, whose first 8,192 bytes and last 57,344 are shown.
  static char page[2 * million];
  char *end = repeat(page, "<pre><span class=\"line\">make</span>\n", 1);
  end = repeat(end, "<span class=\"line\"></span>\n", 8192 - 5);
  end = repeat(end, "</pre><p>Lines left out here: 9934464</p><pre>", 1);
  end = repeat(end, "<span class=\"line\"></span>\n", 57344 - 6);
  repeat(end, "<span class=\"line\">error</span>\n</pre>", 1);
  memset(captured, '\n', sizeof captured);
  memcpy(captured, "make", 4);
  memcpy(captured + sizeof captured - 6, "error", 5);
  expect_page(sizeof captured, 32 * million, page);

  // Too many lines to flatten, since the cursor goes back too far for any to be let go.
  memcpy(captured + million, "\033[9999A", 7);
  expect_page(sizeof captured, 64 * million, NULL);

  // One line that can be flattened, but is six times as long in HTML.
  memset(captured, '"', 60 * 1000);
  flatlog_Heap heap = {.limit = 300 * 1000};
  flatlog_Log log;
  flatlog_Bytes quotes = {captured, 60 * 1000};
  assert(flatlog_TRY(&heap, flatlog_flatten_ends(quotes, UINT64_MAX, 0, &log)) == flatlog_RETURNED);
  flatlog_free_heap(&heap);
  expect_page(quotes.size, 300 * 1000, NULL);

  // A second line that's over the limit, which the reader has to be told about.
  memset(captured, '\t', 3 * million);
  memcpy(captured, "ok\n", 3);
  captured[3 * million] = 'x';
  expect_page(3 * million + 1, 64 * million,
              "<pre><span class=\"line\">ok</span>\n</pre><p>Lines left out here: 1</p>");

  // The server carries on.
  memcpy(captured, "\033[1mok", 6);
  expect_page(6, 64 * million,
              "<pre><span class=\"line\"><span style=\"font-weight:bold;\">ok</span></span>\n</pre>");
  expect_page(0, 64 * million, "");
}
