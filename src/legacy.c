// The C side of legacy.stet.
// files: legacy
// cc: -Ilegacy legacy/lookup.c
#include "outlet_table.h"
#include "stet.h"

static BytesOrNone legacy_lookup(Bytes packed, ReadingsList fruit) {
  struct ot_table table;
  if (!ot_open(&table, packed.data, packed.size)) return (BytesOrNone){.is_some = false};

  Bytes outlets = {0};
  for (size_t i = 0; i < fruit.size; i++) {
    Readings one = fruit.data[i];
    stet_push(&outlets, ot_lookup(&table, one.weight, one.color, one.blemish));
  }
  return (BytesOrNone){.is_some = true, .value = outlets};
}
