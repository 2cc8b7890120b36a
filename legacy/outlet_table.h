/* The grader's outlet table, in plain C89 with no allocation.
 *
 * A table is these bytes, with each number's high byte first:
 *
 *   4 bytes       "CGT1"
 *   3 bytes       how many edges weight, color and blemish have, from 0 to 31 each
 *   2 bytes each  the edges of weight, then color, then blemish, each list rising
 *   4 bits each   the outlet of every cell, high half first, padded with 0 to a whole byte.
 *                 Blemish changes fastest, and weight slowest.
 *   4 bytes       the CRC-32 of all the bytes before it
 *
 * n edges cut a measure into n + 1 bands, none of which may be empty.
 *
 *   measure   readings                         a reading on an edge is in
 *   weight    0 to 65535 grams                 the band above
 *   color     0 (green) to 100 (deep orange)   the band above
 *   blemish   0 to 1000 tenths of a percent    the band below
 *
 * Outlets are 1 to 15. Outlet 0 is the end of the belt.
 */
#ifndef OUTLET_TABLE_H
#define OUTLET_TABLE_H

#include <stddef.h>

enum { OT_WEIGHT, OT_COLOR, OT_BLEMISH, OT_MEASURES };

#define OT_MAGIC "CGT1"
#define OT_HEADER_BYTES 7
#define OT_CHECKSUM_BYTES 4
#define OT_MAX_EDGES 31

/* The highest reading of each measure. */
extern const long ot_top[OT_MEASURES];

struct ot_axis {
  int edge_count;
  long edges[OT_MAX_EDGES];
};

struct ot_table {
  struct ot_axis axes[OT_MEASURES];
  const unsigned char *cells; /* points into the bytes that were opened */
};

/* Reads a table. Returns 0 if it's damaged. */
int ot_open(struct ot_table *table, const unsigned char *bytes, size_t size);

/* Returns the outlet for a fruit with these readings. */
int ot_lookup(const struct ot_table *table, long weight, long color, long blemish);

/* Returns the band that a reading is in, counting from 0. */
int ot_band(const struct ot_axis *axis, int measure, long reading);

/* Adds an edge above the others. Returns 0 if there's no room, or it would leave a band empty. */
int ot_add_edge(struct ot_axis *axis, int measure, long edge);

size_t ot_cell_count(const struct ot_axis *axes);
size_t ot_cell_index(const struct ot_axis *axes, int weight_band, int color_band, int blemish_band);
unsigned long ot_checksum(const unsigned char *bytes, size_t size);

#endif
