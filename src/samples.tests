// Tables that several modules' tests share.
import crc

// Adds the checksum that a table ends with.
pub fn sealed(body: [u8]) -> List<u8> {
  var packed = copy body
  packed.put_be32(crc.crc32(0, body))
  packed
}

// Packed by hand. It has edges at 120 g, color 70 and 2.0% blemish, and outlets 1 to 8 in order.
pub fn eight_cells() -> List<u8> {
  sealed(concat(["CGT1", [1, 1, 1], [0, 120, 0, 70, 0, 20], [0x12, 0x34, 0x56, 0x78]]))
}
