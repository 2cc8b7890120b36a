/* Compiles a rule file to a packed table. */
#include <string.h>
#include "compile.h"

#define UNSET 0xff

static const char *const names[OT_MEASURES] = {"weight", "color", "blemish"};

struct compiler {
  const char *at, *end;
  struct ot_error *error;
  struct ot_axis axes[OT_MEASURES];
  unsigned char cells[OT_MAX_CELLS]; /* an outlet, or UNSET until a rule matches */
};

/* Each function that reads returns 0 for a mistake, after calling this. */
static int refuse(struct compiler *c, const char *message) {
  c->error->message = message;
  return 0;
}

static int next_is(const struct compiler *c, char low, char high) {
  return c->at < c->end && *c->at >= low && *c->at <= high;
}

static void skip_spaces(struct compiler *c) {
  while (c->at < c->end && (*c->at == ' ' || *c->at == '\t' || *c->at == '\r')) c->at++;
}

/* Steps over a word or a mark, if it comes next. */
static int accept(struct compiler *c, const char *token) {
  size_t size = strlen(token);

  skip_spaces(c);
  if ((size_t)(c->end - c->at) < size || memcmp(c->at, token, size) != 0) return 0;
  c->at += size;
  if (*token >= 'a' && *token <= 'z' && next_is(c, 'a', 'z')) {
    c->at -= size;
    return 0;
  }
  return 1;
}

/* Steps over any comment, and returns whether the line is over. */
static int at_line_end(struct compiler *c) {
  if (accept(c, "#")) {
    while (c->at < c->end && *c->at != '\n') c->at++;
  }
  return c->at == c->end || *c->at == '\n';
}

/* Returns whether there's another line that isn't blank, and moves to it. */
static int find_line(struct compiler *c) {
  while (at_line_end(c)) {
    if (c->at == c->end) return 0;
    c->at++;
    c->error->line++;
  }
  return 1;
}

static int read_number(struct compiler *c, long highest, long *number) {
  skip_spaces(c);
  if (!next_is(c, '0', '9')) return refuse(c, "expected a number");
  for (*number = 0; next_is(c, '0', '9'); c->at++) {
    *number = *number * 10 + (*c->at - '0');
    if (*number > highest) return refuse(c, "the number is too large");
  }
  return 1;
}

/* Reads 120 g, 70 or 2.5%. */
static int read_amount(struct compiler *c, int measure, long *amount) {
  if (!read_number(c, ot_top[measure], amount)) return 0;
  if (measure == OT_WEIGHT && !accept(c, "g")) return refuse(c, "expected whole grams, as in 120 g");
  if (measure != OT_BLEMISH) return 1;

  *amount *= 10;
  if (next_is(c, '.', '.')) {
    c->at++;
    if (!next_is(c, '0', '9')) return refuse(c, "expected a percentage, as in 2.5%");
    *amount += *c->at++ - '0';
  }
  if (!accept(c, "%")) return refuse(c, "expected a percentage, as in 2.5%");
  return *amount <= ot_top[measure] ? 1 : refuse(c, "the number is too large");
}

static int read_edges(struct compiler *c, int measure) {
  long edge;

  c->axes[measure].edge_count = 0;
  if (!find_line(c) || !accept(c, names[measure]) || !accept(c, "edges") || !accept(c, ":")) {
    return refuse(c, "expected the weight edges, color edges and blemish edges, in that order");
  }
  if (!accept(c, "none")) {
    do {
      if (!read_amount(c, measure, &edge)) return 0;
      if (!ot_add_edge(&c->axes[measure], measure, edge)) {
        return refuse(c, "edges must rise, leave no band empty and number at most 31");
      }
    } while (accept(c, ","));
  }
  return at_line_end(c) ? 1 : refuse(c, "expected a comma or the end of the line");
}

/* Reads a limit such as "under 160 g", and narrows the bands from *first to *last by it. */
static int read_limit(struct compiler *c, int measure, int *first, int *last) {
  const struct ot_axis *axis = &c->axes[measure];
  int is_inclusive = accept(c, "at"), is_lower, band;
  long cut; /* the lowest reading above the line that the limit draws */

  is_lower = accept(c, is_inclusive ? "least" : "over");
  if (!is_lower && !accept(c, is_inclusive ? "most" : "under")) {
    return refuse(c, "expected at least, over, at most or under");
  }
  if (!read_amount(c, measure, &cut)) return 0;
  if (is_lower != is_inclusive) cut++;

  band = ot_band(axis, measure, cut);
  if (band == ot_band(axis, measure, cut - 1)) return refuse(c, "the limit isn't between two bands");
  if (is_lower && band > *first) *first = band;
  if (!is_lower && band - 1 < *last) *last = band - 1;
  return *first <= *last ? 1 : refuse(c, "no fruit can meet these limits");
}

static int read_conditions(struct compiler *c, int *first, int *last) {
  int measure;

  if (accept(c, "any")) return accept(c, "fruit") ? 1 : refuse(c, "expected any fruit");
  do {
    for (measure = 0; !accept(c, names[measure]); measure++) {
      if (measure == OT_BLEMISH) return refuse(c, "expected weight, color or blemish");
    }
    do {
      if (!read_limit(c, measure, &first[measure], &last[measure])) return 0;
    } while (accept(c, "and"));
  } while (accept(c, ","));
  return 1;
}

/* Reads a rule, and gives its outlet to the cells that no earlier rule matched. */
static int read_rule(struct compiler *c) {
  int first[OT_MEASURES], last[OT_MEASURES], measure, weight, color, blemish;
  long outlet;

  for (measure = 0; measure < OT_MEASURES; measure++) {
    first[measure] = 0;
    last[measure] = c->axes[measure].edge_count;
  }
  if (!accept(c, "outlet")) return refuse(c, "expected a rule, as in outlet 1: any fruit");
  if (!read_number(c, OT_MAX_OUTLET, &outlet)) return 0;
  if (!accept(c, ":")) return refuse(c, "expected a colon after the outlet");
  if (!read_conditions(c, first, last)) return 0;
  if (!at_line_end(c)) return refuse(c, "expected a comma or the end of the line");

  for (weight = first[OT_WEIGHT]; weight <= last[OT_WEIGHT]; weight++) {
    for (color = first[OT_COLOR]; color <= last[OT_COLOR]; color++) {
      unsigned char *row = c->cells + ot_cell_index(c->axes, weight, color, 0);

      for (blemish = first[OT_BLEMISH]; blemish <= last[OT_BLEMISH]; blemish++) {
        if (row[blemish] == UNSET) row[blemish] = (unsigned char)outlet;
      }
    }
  }
  return 1;
}

static unsigned char *put_number(unsigned char *at, unsigned long number, int size) {
  while (size-- > 0) *at++ = (unsigned char)(number >> 8 * size);
  return at;
}

static int outlet_at(const struct compiler *c, size_t cell) {
  return c->cells[cell] == UNSET ? 0 : c->cells[cell];
}

static size_t pack(const struct compiler *c, unsigned char *out) {
  unsigned char *at = out + 4;
  size_t cell, cell_count = ot_cell_count(c->axes);
  int measure, edge;

  memcpy(out, OT_MAGIC, 4);
  for (measure = 0; measure < OT_MEASURES; measure++) {
    at = put_number(at, c->axes[measure].edge_count, 1);
  }
  for (measure = 0; measure < OT_MEASURES; measure++) {
    for (edge = 0; edge < c->axes[measure].edge_count; edge++) {
      at = put_number(at, c->axes[measure].edges[edge], 2);
    }
  }
  /* The cell after the last is always UNSET, which gives the padding. */
  for (cell = 0; cell < cell_count; cell += 2) {
    at = put_number(at, outlet_at(c, cell) << 4 | outlet_at(c, cell + 1), 1);
  }
  return put_number(at, ot_checksum(out, at - out), OT_CHECKSUM_BYTES) - out;
}

size_t ot_compile(const char *text, size_t size, unsigned char *out, struct ot_error *error) {
  struct compiler c;
  int measure;

  c.at = text;
  c.end = text + size;
  c.error = error;
  error->line = 1;
  memset(c.cells, UNSET, sizeof c.cells);

  for (measure = 0; measure < OT_MEASURES; measure++) {
    if (!read_edges(&c, measure)) return 0;
  }
  while (find_line(&c)) {
    if (!read_rule(&c)) return 0;
  }
  return pack(&c, out);
}
