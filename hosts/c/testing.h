// What the C tests share: building a large log, and flattening it in a capped heap.
#pragma once
#include "flatlog.h"

enum { million = 1000 * 1000 };

// The log that's being built.
extern uint8_t captured[];
extern size_t size;

// Empties the log. If an assertion fails or an alarm goes off before the next is started, its name is printed.
void start_log(const char *name);

// Each adds `count` copies to the log.
void add(const char *text, size_t count);
void add_bytes(const void *bytes, size_t length, size_t count);

// Which lines to keep, and so which of the two ways to flatten.
typedef struct {
  bool keeps_ends;
  uint64_t max_bytes, share;
} Limit;

Limit first_lines(uint64_t max_bytes);
Limit both_ends(uint64_t max_bytes, uint64_t share);

// Flattens the log. The caller drops the result.
void flatten(Limit limit, flatlog_Log *log);

// Flattens the log and writes all that's kept as HTML. If that takes more than `max_memory` bytes, says so
// and returns false. Otherwise `kept` has the lines until the next call.
bool fits(Limit limit, size_t max_memory);
extern flatlog_Log kept;
