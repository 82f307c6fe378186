// Flattens the log on standard input, and writes all or some of its lines.
//
//     excerpt html|text [--ends LIMIT SHARE] [START END] < build.log
//
// With --ends it keeps the log's beginning and end, in LIMIT bytes of text, of which the beginning may
// take SHARE. START and END count the kept lines.
//
// Exits with 1 if it can't read or write, 2 for bad arguments, 3 if lines were left out, and 4 if the
// log takes too much memory.
#include "flatlog.h"

#include <errno.h>
#include <inttypes.h>
#include <stdio.h>
#include <stdlib.h>
#include <string.h>

typedef struct {
  bool as_html, keeps_ends, has_range;
  uint64_t max_bytes, share;
  int64_t start, end;
} Options;

static const uint64_t default_max_bytes = 256 << 20;

// `max_bytes` doesn't limit the memory that a log takes. Without a cap and flatlog_TRY, one with very
// many lines could use it all up, which aborts the process.
#ifndef MAX_MEMORY
#define MAX_MEMORY ((size_t)2 << 30)
#endif
static flatlog_Heap heap = {.limit = MAX_MEMORY};

static int report_stop(void) {
  fprintf(stderr, "excerpt: the library stopped (%s), with a cap of %zu bytes\n", flatlog_stopped(), heap.limit);
  return 4;
}

static bool parse_line_number(const char *text, int64_t *number) {
  char *end;
  errno = 0;
  *number = strtoll(text, &end, 10);
  return errno == 0 && end != text && *end == '\0';
}

static bool parse_byte_count(const char *text, uint64_t *count) {
  if (*text < '0' || *text > '9') return false;  // strtoull would read -1 as a huge number.

  char *end;
  errno = 0;
  *count = strtoull(text, &end, 10);
  return errno == 0 && *end == '\0';
}

static bool parse_options(int argc, char **argv, Options *options) {
  if (argc < 2) return false;
  *options = (Options){.as_html = strcmp(argv[1], "html") == 0, .max_bytes = default_max_bytes};
  if (!options->as_html && strcmp(argv[1], "text") != 0) return false;

  options->keeps_ends = argc >= 5 && strcmp(argv[2], "--ends") == 0;
  if (options->keeps_ends &&
      !(parse_byte_count(argv[3], &options->max_bytes) && parse_byte_count(argv[4], &options->share))) {
    return false;
  }

  int next = options->keeps_ends ? 5 : 2;
  options->has_range = argc == next + 2 && parse_line_number(argv[next], &options->start) &&
                       parse_line_number(argv[next + 1], &options->end);
  return argc == next || options->has_range;
}

// Returns memory for the caller to free, or NULL with errno set.
static uint8_t *read_all(FILE *file, size_t *size) {
  uint8_t *data = NULL;
  *size = 0;
  for (size_t capacity = 1 << 16;; capacity *= 2) {
    uint8_t *grown = realloc(data, capacity);
    if (!grown) break;
    data = grown;
    *size += fread(data + *size, 1, capacity - *size, file);
    if (ferror(file)) break;
    if (*size < capacity) return data;
  }

  free(data);
  return NULL;
}

// flatlog_TRY uses setjmp, so each call has a small function whose variables a jump can't spoil.
static bool try_flatten(flatlog_Bytes captured, uint64_t max_bytes, flatlog_Log *log) {
  return flatlog_TRY(&heap, flatlog_flatten(captured, max_bytes, log)) == flatlog_RETURNED;
}

static bool try_flatten_ends(flatlog_Bytes captured, uint64_t max_bytes, uint64_t share, flatlog_Log *log) {
  return flatlog_TRY(&heap, flatlog_flatten_ends(captured, max_bytes, share, log)) == flatlog_RETURNED;
}

static bool try_excerpt(const flatlog_Log *log, bool as_html, int64_t start, int64_t end,
                        flatlog_TextOrBadRange *excerpt) {
  return flatlog_TRY(&heap, *excerpt = as_html ? flatlog_Log_html(log, start, end)
                                               : flatlog_Log_terminal_text(log, start, end)) ==
         flatlog_RETURNED;
}

static int write_excerpt(const flatlog_Log *log, bool as_html, int64_t start, int64_t end) {
  flatlog_TextOrBadRange excerpt;
  if (!try_excerpt(log, as_html, start, end, &excerpt)) return report_stop();
  if (excerpt.kind == flatlog_TextOrBadRange_failed) {
    fprintf(stderr, "excerpt: need 0 <= START <= END <= %" PRId64 "\n", excerpt.failed.line_count);
    return 2;
  }

  // The text has no zero byte after it, so it's written by its size.
  if (excerpt.ok.size > 0) fwrite(excerpt.ok.data, 1, excerpt.ok.size, stdout);
  if (fflush(stdout) != 0 || ferror(stdout)) {
    perror("excerpt: can't write");
    return 1;
  }

  return 0;
}

int main(int argc, char **argv) {
  Options options;
  if (!parse_options(argc, argv, &options)) {
    fputs("usage: excerpt html|text [--ends LIMIT SHARE] [START END] < build.log\n", stderr);
    return 2;
  }

  size_t size;
  uint8_t *captured = read_all(stdin, &size);
  if (!captured) {
    perror("excerpt: can't read the log");
    return 1;
  }

  flatlog_Bytes bytes = {captured, size};
  flatlog_Log log;
  bool is_flattened = options.keeps_ends ? try_flatten_ends(bytes, options.max_bytes, options.share, &log)
                                         : try_flatten(bytes, options.max_bytes, &log);
  free(captured);  // The log has its own copy of what it needs.
  if (!is_flattened) return report_stop();

  // These are read first, since the log is lost with its heap if the excerpt runs out of memory.
  int64_t omitted = flatlog_Log_omitted_line_count(&log), cut = flatlog_Log_line_count_before_cut(&log);
  int64_t end = options.has_range ? options.end : flatlog_Log_line_count(&log);
  int status = write_excerpt(&log, options.as_html, options.start, end);

  if (omitted > 0) {
    if (options.keeps_ends) {
      fprintf(stderr, "excerpt: too large, so lines %" PRId64 " through %" PRId64 " were left out, counting from 0\n",
              cut, cut + omitted - 1);
    } else {
      fprintf(stderr, "excerpt: too large, so the last %" PRId64 " lines were left out\n", omitted);
    }

    if (status == 0) status = 3;
  }

  flatlog_free_heap(&heap);  // This frees the log and its excerpt.
  return status;
}
