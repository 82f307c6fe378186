// Flattens the log on standard input, and writes all or some of its lines.
//
//     excerpt html|text [START END] < build.log
//
// Exits with 1 if it can't read or write, 2 for bad arguments, and 3 if lines were left out.
#include "flatlog.h"

#include <errno.h>
#include <inttypes.h>
#include <stdio.h>
#include <stdlib.h>
#include <string.h>

static const uint64_t max_bytes = 256 << 20;

static bool parse_line_number(const char *text, int64_t *number) {
  char *end;
  errno = 0;
  *number = strtoll(text, &end, 10);
  return errno == 0 && end != text && *end == '\0';
}

// Returns memory for the caller to free, or NULL with errno set.
static uint8_t *read_all(FILE *file, size_t *size) {
  uint8_t *data = NULL;
  *size = 0;
  for (size_t capacity = 1 << 16;; capacity *= 2) {
    uint8_t *grown = realloc(data, capacity);
    if (!grown) break;
    data = grown;
    *size += fread(data + *size, 1, capacity - *size, file);
    if (ferror(file)) break;
    if (*size < capacity) return data;
  }

  free(data);
  return NULL;
}

static int write_excerpt(const flatlog_Log *log, bool as_html, int64_t start, int64_t end) {
  flatlog_TextOrBadRange excerpt =
      as_html ? flatlog_Log_html(log, start, end) : flatlog_Log_terminal_text(log, start, end);
  if (excerpt.kind == flatlog_TextOrBadRange_failed) {
    fprintf(stderr, "excerpt: need 0 <= START <= END <= %" PRId64 "\n", excerpt.failed.line_count);
    return 2;
  }

  // The text has no zero byte after it, so it's written by its size.
  if (excerpt.ok.size > 0) fwrite(excerpt.ok.data, 1, excerpt.ok.size, stdout);
  flatlog_drop_Text(&excerpt.ok);
  if (fflush(stdout) != 0 || ferror(stdout)) {
    perror("excerpt: can't write");
    return 1;
  }

  return 0;
}

int main(int argc, char **argv) {
  int64_t start = 0, end = 0;
  bool has_range = argc == 4 && parse_line_number(argv[2], &start) && parse_line_number(argv[3], &end);
  if (!(argc == 2 || has_range) || (strcmp(argv[1], "html") != 0 && strcmp(argv[1], "text") != 0)) {
    fputs("usage: excerpt html|text [START END] < build.log\n", stderr);
    return 2;
  }

  size_t size;
  uint8_t *captured = read_all(stdin, &size);
  if (!captured) {
    perror("excerpt: can't read the log");
    return 1;
  }

  flatlog_Log log;
  flatlog_flatten((flatlog_Bytes){captured, size}, max_bytes, &log);
  free(captured);  // The log has its own copy of what it needs.

  if (!has_range) end = flatlog_Log_line_count(&log);
  int status = write_excerpt(&log, strcmp(argv[1], "html") == 0, start, end);

  int64_t omitted = flatlog_Log_omitted_line_count(&log);
  if (omitted > 0) {
    fprintf(stderr, "excerpt: too large, so the last %" PRId64 " lines were left out\n", omitted);
    if (status == 0) status = 3;
  }

  flatlog_drop_Log(&log);
  return status;
}
