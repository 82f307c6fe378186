#include "testing.h"

#include <assert.h>
#include <signal.h>
#include <stdio.h>
#include <string.h>
#include <unistd.h>

uint8_t captured[200 * million];
size_t size;
flatlog_Log kept;

static const char *log_name;

static void name_log_and_exit(int signal_number) {
  dprintf(STDERR_FILENO, "%s on this log: %s\n", signal_number == SIGALRM ? "Out of time" : "Failed", log_name);
  _exit(1);
}

void start_log(const char *name) {
  size = 0;
  log_name = name;
  signal(SIGABRT, name_log_and_exit);
  signal(SIGALRM, name_log_and_exit);
}

void add(const char *text, size_t count) { add_bytes(text, strlen(text), count); }

void add_bytes(const void *bytes, size_t length, size_t count) {
  assert(size + length * count <= sizeof captured);
  for (size_t i = 0; i < count; i++, size += length) memcpy(captured + size, bytes, length);
}

Limit first_lines(uint64_t max_bytes) { return (Limit){.max_bytes = max_bytes}; }

Limit both_ends(uint64_t max_bytes, uint64_t share) {
  return (Limit){.keeps_ends = true, .max_bytes = max_bytes, .share = share};
}

void flatten(Limit limit, flatlog_Log *log) {
  flatlog_Bytes bytes = {captured, size};
  if (limit.keeps_ends) {
    flatlog_flatten_ends(bytes, limit.max_bytes, limit.share, log);
  } else {
    flatlog_flatten(bytes, limit.max_bytes, log);
  }
}

static void flatten_and_write(Limit limit) {
  flatten(limit, &kept);
  assert(flatlog_Log_html(&kept, 0, flatlog_Log_line_count(&kept)).kind == flatlog_TextOrBadRange_ok);
}

bool fits(Limit limit, size_t max_memory) {
  static flatlog_Heap heap;
  flatlog_free_heap(&heap);
  heap = (flatlog_Heap){.limit = max_memory};
  if (flatlog_TRY(&heap, flatten_and_write(limit)) == flatlog_RETURNED) return true;

  fprintf(stderr, "%zu bytes of %s don't fit in %zu\n", size, log_name, max_memory);
  return false;
}
