/* The rule compiler. A rule file gives each measure's edges, in this order, and then the rules:
 *
 *   weight edges: 120 g, 160 g
 *   color edges: none
 *   blemish edges: 2.0%, 10.0%
 *
 *   outlet 9: blemish over 10.0%    # a comment
 *   outlet 1: weight at least 120 g and under 160 g, blemish at most 2.0%
 *   outlet 5: any fruit
 *
 * A cell gets the outlet of the first rule that matches it, or 0 if none does. A limit has to fall
 * between two bands, since the table couldn't follow one that's inside a band.
 */
#ifndef OUTLET_COMPILE_H
#define OUTLET_COMPILE_H

#include "outlet_table.h"

#define OT_MAX_OUTLET 15
#define OT_MAX_CELLS (1L * (OT_MAX_EDGES + 1) * (OT_MAX_EDGES + 1) * (OT_MAX_EDGES + 1))
#define OT_MAX_BYTES \
  (OT_HEADER_BYTES + OT_MEASURES * OT_MAX_EDGES * 2 + OT_MAX_CELLS / 2 + OT_CHECKSUM_BYTES)

struct ot_error {
  unsigned long line;
  const char *message;
};

/* Writes the table to out, which has room for OT_MAX_BYTES, and returns its size. If the text has a
 * mistake, it fills in error and returns 0. */
size_t ot_compile(const char *text, size_t size, unsigned char *out, struct ot_error *error);

#endif
