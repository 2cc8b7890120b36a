// The C side of legacy.stet.
// files: legacy
// cc: -Ilegacy legacy/compile.c legacy/lookup.c
#include "compile.h"
#include "outlet_table.h"
#include "stet.h"

static StetOutcome legacy_compile(Text rules, StetOutcome ok(Bytes result)) {
  unsigned char *packed = stet_allocate(OT_MAX_BYTES);
  struct ot_error error;
  size_t size = ot_compile(rules.data, rules.size, packed, &error);
  if (size > 0) return ok((Bytes){.data = packed, .size = size});
  return fail_with_BadRules((BadRules){.line = error.line, .message = stet_string(error.message)});
}

static BytesOrNone legacy_lookup(Bytes packed, ReadingsList fruit) {
  struct ot_table table;
  if (!ot_open(&table, packed.data, packed.size)) return (BytesOrNone){.is_some = false};

  Bytes outlets = {0};
  for (size_t i = 0; i < fruit.size; i++) {
    Readings one = fruit.data[i];
    stet_push(&outlets, ot_lookup(&table, one.weight, one.color, one.blemish));
  }
  return (BytesOrNone){.is_some = true, .value = outlets};
}
