/* Reads a packed table, and looks fruit up in it. */
#include <string.h>
#include "outlet_table.h"

const long ot_top[OT_MEASURES] = {65535L, 100L, 1000L};

int ot_band(const struct ot_axis *axis, int measure, long reading) {
  int band = 0;

  if (measure == OT_BLEMISH) {
    while (band < axis->edge_count && reading > axis->edges[band]) band++;
  } else {
    while (band < axis->edge_count && reading >= axis->edges[band]) band++;
  }
  return band;
}

int ot_add_edge(struct ot_axis *axis, int measure, long edge) {
  long lowest = measure == OT_BLEMISH ? 0 : 1;
  long highest = measure == OT_BLEMISH ? ot_top[measure] - 1 : ot_top[measure];

  if (axis->edge_count > 0) lowest = axis->edges[axis->edge_count - 1] + 1;
  if (axis->edge_count == OT_MAX_EDGES || edge < lowest || edge > highest) return 0;
  axis->edges[axis->edge_count++] = edge;
  return 1;
}

size_t ot_cell_count(const struct ot_axis *axes) {
  size_t count = 1;
  int measure;

  for (measure = 0; measure < OT_MEASURES; measure++) count *= axes[measure].edge_count + 1;
  return count;
}

size_t ot_cell_index(const struct ot_axis *axes, int weight_band, int color_band, int blemish_band) {
  size_t row = (size_t)weight_band * (axes[OT_COLOR].edge_count + 1) + color_band;

  return row * (axes[OT_BLEMISH].edge_count + 1) + blemish_band;
}

unsigned long ot_checksum(const unsigned char *bytes, size_t size) {
  unsigned long crc = 0xffffffffUL;
  int bit;

  while (size-- > 0) {
    crc ^= *bytes++;
    for (bit = 0; bit < 8; bit++) crc = crc & 1 ? (crc >> 1) ^ 0xedb88320UL : crc >> 1;
  }
  return crc ^ 0xffffffffUL;
}

static unsigned long number_at(const unsigned char *bytes, int size) {
  unsigned long number = 0;

  while (size-- > 0) number = number << 8 | *bytes++;
  return number;
}

int ot_open(struct ot_table *table, const unsigned char *bytes, size_t size) {
  const unsigned char *at, *end;
  size_t cell_count;
  int measure, edge;

  if (size < OT_HEADER_BYTES + OT_CHECKSUM_BYTES || memcmp(bytes, OT_MAGIC, 4) != 0) return 0;
  at = bytes + OT_HEADER_BYTES;
  end = bytes + size - OT_CHECKSUM_BYTES;
  if (number_at(end, OT_CHECKSUM_BYTES) != ot_checksum(bytes, end - bytes)) return 0;

  for (measure = 0; measure < OT_MEASURES; measure++) {
    table->axes[measure].edge_count = 0;
    for (edge = 0; edge < bytes[4 + measure]; edge++, at += 2) {
      if (end - at < 2) return 0;
      if (!ot_add_edge(&table->axes[measure], measure, (long)number_at(at, 2))) return 0;
    }
  }

  cell_count = ot_cell_count(table->axes);
  if ((size_t)(end - at) != (cell_count + 1) / 2) return 0;
  if (cell_count % 2 == 1 && (end[-1] & 0x0f) != 0) return 0;
  table->cells = at;
  return 1;
}

int ot_lookup(const struct ot_table *table, long weight, long color, long blemish) {
  const struct ot_axis *axes = table->axes;
  size_t cell = ot_cell_index(axes, ot_band(&axes[OT_WEIGHT], OT_WEIGHT, weight),
                              ot_band(&axes[OT_COLOR], OT_COLOR, color),
                              ot_band(&axes[OT_BLEMISH], OT_BLEMISH, blemish));

  return cell % 2 == 0 ? table->cells[cell / 2] >> 4 : table->cells[cell / 2] & 0x0f;
}
