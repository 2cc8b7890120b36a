// These tests call the real C code.
import ./samples { eight_cells, sealed }

fn outlet(packed: [u8], weight: u16, color: u16, blemish: u16) -> u8? {
  outlets = try Legacy.lookup(packed, [Readings { weight, color, blemish }])
  outlets[0]
}

fn opens(packed: [u8]) -> Bool { Legacy.lookup(packed, []) is not none }

test "a weight or a color on an edge is in the band above" {
  expect outlet(eight_cells(), 119, 69, 0) == 1
  expect outlet(eight_cells(), 120, 69, 0) == 5
  expect outlet(eight_cells(), 119, 70, 0) == 3
}

test "a blemish on an edge is in the band below" {
  expect outlet(eight_cells(), 0, 0, 20) == 1
  expect outlet(eight_cells(), 0, 0, 21) == 2
}

test "the outer bands reach the ends of the scales" {
  expect outlet(eight_cells(), 0, 0, 0) == 1
  expect outlet(eight_cells(), 65535, 100, 1000) == 8
}

test "a table with no edges has one cell, padded with 0" {
  expect outlet(sealed(concat(["CGT1", [0, 0, 0, 0xf0]])), 150, 50, 10) == 15
  expect not opens(sealed(concat(["CGT1", [0, 0, 0, 0xf1]])))
}

test "a table that's changed or cut short at any byte is refused" {
  var packed = eight_cells()
  at = each(0..21)
  expect not opens(packed[..at])
  packed[at] ^= 1
  expect not opens(packed)
}

test "edges that would leave a band empty are refused" {
  expect not opens(sealed(concat(["CGT1", [1, 0, 0, 0, 0, 0x12]])))
  expect not opens(sealed(concat(["CGT1", [0, 1, 0, 0, 101, 0x12]])))
  expect not opens(sealed(concat(["CGT1", [0, 0, 1, 0x03, 0xe8, 0x12]])))
  expect not opens(sealed(concat(["CGT1", [2, 0, 0, 0, 9, 0, 9, 0x12, 0x30]])))
}
