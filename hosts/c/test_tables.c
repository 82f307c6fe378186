// Draws logs of each kind that README.md's tables of memory list, and checks that each is flattened and
// written as HTML in the heap that's given for it. The figures are read from README.md itself.
//
//     test_tables [DRAWS_FOR_EACH_FIGURE]
#include "testing.h"

#include <assert.h>
#include <stdio.h>
#include <stdlib.h>
#include <string.h>

#define COUNT(array) (sizeof(array) / sizeof *(array))
#define PICK(array) (array)[below(COUNT(array))]

enum { screen_lines = 1250 };

typedef enum { unstyled, colored_word, any_colors, any_styles } Styling;

typedef struct {
  const char *row;  // How its row begins in both tables.
  size_t max_tabs;
  bool has_markup;
  Styling styling;
} Kind;

static const Kind kinds[] = {
    {"| Plain text with none of", 0, false, unstyled},
    {"| Any plain text", 0, true, unstyled},
    {"| Text with up to three tabs", 3, true, unstyled},
    {"| Text with one colored word", 0, true, colored_word},
    {"| Text with any number of tabs", million, true, unstyled},
    {"| Text with any number of colors", 0, true, any_colors},
    {"| Text with any tabs, styles", million, true, any_styles},
};

// The least that a line's bytes average in each column, counting its newline and not its escapes.
static const size_t column_lengths[] = {50, 20, 1};

static size_t read_figure(size_t table, const Kind *kind, size_t column) {
  FILE *readme = fopen("README.md", "r");
  assert(readme);
  char line[256];
  for (size_t found = 0; found <= table; found += strncmp(line, kind->row, strlen(kind->row)) == 0) {
    assert(fgets(line, sizeof line, readme));
  }

  fclose(readme);
  char *cell = line;
  for (size_t i = 0; i <= column; i++) assert((cell = strchr(cell + 1, '|')));
  size_t figure = strtoul(cell + 1, NULL, 10);
  assert(figure > 0);
  return figure;
}

static size_t below(size_t end) {
  static uint64_t state;
  state = state * 6364136223846793005u + 1442695040888963407u;
  return (state >> 33) % end;
}

// A style that lasts takes no more of the log's bytes, but is written out for every span.
static void start_log_of(const Kind *kind) {
  start_log(kind->row);
  if (kind->styling == any_colors) add("\033[1;31;44m", 1);
  if (kind->styling == any_styles) add("\033[1;2;3;4;7;9m", 1);
}

// Adds a line of at least `length` bytes, not counting its escapes.
static void draw_line(const Kind *kind, size_t length) {
  static const char *plain[] = {"x", "x", "é", "世"};
  static const char *markup[] = {"\"", "\"", "\"", "'", "&", "<", ">", "\xff", "x", "é"};
  static const char *colors[] = {"\033[31m", "\033[1;42m", "\033[1;31;42m", "\033[38;2;10;20;30m"};
  static const char *breaks[] = {"\t", "\t", "\t", "\b", "\033[X", "\033[K"};
  const char *tab = kind->styling == any_styles ? PICK(breaks) : "\t";
  const char *letter = kind->has_markup ? PICK(markup) : PICK(plain);
  size_t tabs = below(2) ? kind->max_tabs : below(4) % (kind->max_tabs + 1), tab_parity = below(2);
  size_t word_at = below(4) ? 1 : 0;

  for (size_t at = 0, text_bytes = 1; text_bytes < length; at++) {
    bool is_tab = at % 2 == tab_parity && at / 2 < tabs;
    if (kind->styling == colored_word && at == word_at) add(PICK(colors), 1);
    if (kind->styling == any_colors && length > 2) add(at % 2 ? "\033[31m" : "\033[32m", 1);
    if (kind->styling == any_styles && at / 2 >= tabs) add(at % 2 ? "\033[3m" : "\033[23m", 1);
    add(is_tab ? tab : letter, 1);
    if (kind->styling == colored_word && at == word_at) add("\033[m", 1);
    text_bytes += is_tab ? 1 : strlen(letter);
  }

  add("\n", 1);
}

// Adds lines that average `length` bytes or more, about `wanted` bytes in all. Returns the size of 1,250.
static size_t draw_stretch(const Kind *kind, size_t length, size_t wanted) {
  size_t start = size, line_count = below(4) ? 1 : 2 << below(3);
  draw_line(kind, (length - 1) * line_count + 1);
  add("\n", line_count - 1);

  // A list wastes the most when it has just doubled.
  size_t period = size - start, copies = 1;
  while (copies * line_count * length * 2 < wanted) copies *= 2;
  copies += below(2) ? 1 : below(copies);
  add_bytes(captured + start, period, copies - 1);
  return screen_lines * period / line_count;
}

// Short lines cost the most for their size, so most are near the least that's allowed.
static size_t draw_length(size_t least) {
  static const size_t spreads[] = {1, 2, 4, 4, 32, 2000};
  return least + below(PICK(spreads));
}

// Sizes go by the figure, so that each kind's largest logs need far more than the fixed allowance.
static bool whole_log_fits(const Kind *kind, size_t least, size_t figure) {
  start_log_of(kind);
  size_t wanted = (20 * million / figure) >> below(10);
  for (size_t left = below(4) ? 1 : 3; left > 0; left--) draw_stretch(kind, draw_length(least), wanted);
  return fits(first_lines(UINT64_MAX), 32 * 1000 + figure * size);
}

static bool ends_fit(const Kind *kind, size_t least, size_t figure) {
  start_log_of(kind);
  size_t limit = (20 * million + below(20 * million)) / figure, screen_bytes = 0;

  // What lines of one length free may be of no use to those of another, so some logs' lines shorten.
  size_t stretch_count = below(8) ? 1 : 16, step = below(2) ? 1 : 16, length = draw_length(least);
  while (stretch_count-- > 0) {
    size_t bytes = draw_stretch(kind, length + step * stretch_count, 2 * limit);
    if (bytes > screen_bytes) screen_bytes = bytes;
  }

  return fits(both_ends(limit, limit * below(3) / 2), 3 * million + figure * (limit + screen_bytes));
}

int main(int argc, char **argv) {
  size_t draw_count = argc > 1 ? strtoul(argv[1], NULL, 10) : 30;
  bool all_fit = true;
  for (size_t table = 0; table < 2; table++) {
    for (const Kind *kind = kinds; kind < kinds + COUNT(kinds); kind++) {
      for (size_t column = 0; column < COUNT(column_lengths); column++) {
        size_t figure = read_figure(table, kind, column), refused_count = 0;
        for (size_t draw = 0; draw < draw_count; draw++) {
          refused_count += !(table == 0 ? whole_log_fits : ends_fit)(kind, column_lengths[column], figure);
        }

        if (refused_count == 0) continue;
        fprintf(stderr, "table %zu %s | %zu: %zu of %zu logs don't fit\n", table + 1, kind->row, figure,
                refused_count, draw_count);
        all_fit = false;
      }
    }
  }

  return all_fit ? 0 : 1;
}
