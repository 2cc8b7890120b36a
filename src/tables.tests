import ./legacy { Legacy }
import ./samples { eight_cells, fruit_near, old_outlets, random_table, sealed }

test "reads the table that was packed by hand" {
  table = read(eight_cells())
  expect table.axes.weight.edges == [120]
  expect table.axes.color.edges == [70]
  expect table.axes.blemish.edges == [20]
  expect grid.cells(table.extent()).map(cell => table.outlets.at(cell)) == [1, 2, 3, 4, 5, 6, 7, 8]
}

test "fruit on and beside every edge goes where the old lookup sends it" (seed: u32) {
  packed = random_table(seed)
  table = read(packed)
  all = fruit_near(table.axes.weight.edges, table.axes.color.edges, table.axes.blemish.edges)
  expect all.map(fruit => table.outlet_for(fruit)) == old_outlets(packed, all)
}

test "with 32 bands, every reading on a scale goes where the old lookup sends it" {
  (measure, step) = each((Measure.weight, 2100), (Measure.color, 3), (Measure.blemish, 32))
  var body = concat(["CGT1", [0, 0, 0]])
  body[4 + Int(measure)] = 31
  for edge in 1..=31 { body.put_be16(u16(edge * step)) }
  for _ in 0..2 { body.put_be64(0x0123_4567_89ab_cdef) }

  packed = sealed(body)
  table = read(packed)
  var all = List.filled(measure.top + 1, Fruit { weight: 0, color: 0, blemish: 0 })
  for reading in 0..=measure.top { all[reading].get(measure) = reading }
  expect all.map(fruit => table.outlet_for(fruit)) == old_outlets(packed, all)
}

test "packing a table gives the bytes that it was read from" (seed: u32) {
  packed = random_table(seed, most_edges: each(0, 4, 31))
  expect pack(read(packed)) == packed
}

test "each kind of damage is named" {
  packed = eight_cells()
  expect read("") fails Damage.not_a_table
  expect read(packed[..each(4..21)]) fails Damage.wrong_size
  expect read(concat([packed, [0]])) fails Damage.wrong_size
  expect read(concat([packed[..13], [0x13], packed[14..]])) fails Damage.wrong_checksum
  expect read(sealed(concat(["CGT1", [0, 1, 0, 0, 101, 0x12]]))) fails Damage.bad_edges
  expect read(sealed(concat(["CGT1", [0, 0, 0, 0x11]]))) fails Damage.bad_padding
}

fn is_readable(packed: [u8]) -> Bool {
  _ = read(packed) catch _ { return false }
  true
}

// The checksum is often put right afterward, or it would hide all the other checks.
test "a damaged table is refused just when the old reader refuses it" (
  seed: u32,
  position: u16,
  new_byte: u8?,
  is_resealed: Bool,
) {
  var packed = random_table(seed, most_edges: 2)
  if is_resealed { packed.truncate(packed.size - 4) }
  at = Int(position) % packed.size
  if new_byte is some(byte) { packed[at] = byte } else { packed.truncate(at) }
  if is_resealed { packed = sealed(packed) }

  expect is_readable(packed) == (Legacy.lookup(packed, []) is not none)
}
