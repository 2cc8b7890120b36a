// Reads a packed table, in place of the old C reader, and packs one. legacy/outlet_table.h gives
// the layout.
import crc
import cursor
import ./bands { Axis, max_bands }
import ./grid { Block, Cell, Grid, contains, is_within }
import ./measures { ByMeasure, Fruit, Limits, Measure, Reading, meets, whole_scales }

const max_outlet = 15

pub type Outlet = u8 where it <= max_outlet

pub const all_outlets: List<Outlet> = List.filled_by(max_outlet + 1, number => Outlet(number))

pub type Axes = ByMeasure<Axis>
  where it.weight.measure == :weight
    and it.color.measure == :color
    and it.blemish.measure == :blemish

pub data Table { axes: Axes, outlets: Grid<Outlet> }

pub fn Table.extent(self) -> Block { extent_of(@axes) }

fn extent_of(axes: Axes) -> Block {
  Block {
    weight: axes.weight.all_bands(),
    color: axes.color.all_bands(),
    blemish: axes.blemish.all_bands(),
  }
}

pub fn Table.cell_of(self, fruit: Fruit) -> Cell {
  Cell {
    weight: @axes.weight.band_of(fruit.weight),
    color: @axes.color.band_of(fruit.color),
    blemish: @axes.blemish.band_of(fruit.blemish),
  }
}

pub fn Table.outlet_for(self, fruit: Fruit) -> Outlet { @outlets.at(@cell_of(fruit)) }

// Returns the limits of the fruit that falls in a block.
pub fn Table.readings(self, block: Block) -> Limits {
  require is_within(block, @extent())
  claim every fruit: Fruit {
    meets(fruit, result) == (meets(fruit, whole_scales) and contains(block, @cell_of(fruit)))
  }

  Limits {
    weight: @axes.weight.readings(block.weight),
    color: @axes.color.readings(block.color),
    blemish: @axes.blemish.readings(block.blemish),
  }
}

pub table Damage | message: Str {
  not_a_table    | "it isn't a grader table"
  wrong_size     | "its size doesn't match its bands"
  wrong_checksum | "its checksum is wrong"
  bad_edges      | "its edges are out of order, off the scale or too many"
  bad_padding    | "it has an outlet after its last cell"
}

// The size of a table that has all the bands that it may.
pub const max_bytes = 4 + 3 + 2 * 3 * (max_bands - 1) + max_bands * max_bands * max_bands / 2 + 4

// The layout in legacy/outlet_table.h, which leaves no byte free.
pub spec fn is_packing_of(packed: [u8], table: Table) -> Bool {
  packed.size == 4 + body_size(table) + 4
    and packed.starts_with("CGT1")
    and starts_with_body(packed[4..], table)
    and packed.be32(packed.size - 4) == crc.crc32(0, packed[..packed.size - 4])
}

spec fn body_size(table: Table) -> Int {
  claim result > 0

  edge_count =
    table.axes.weight.edges.size + table.axes.color.edges.size + table.axes.blemish.edges.size
  3 + 2 * edge_count + (grid.cell_count(table.extent()) + 1) / 2
}

spec fn starts_with_body(body: [u8], table: Table) -> Bool {
  ByMeasure { weight, color, blemish } = table.axes
  color_at = 3 + 2 * weight.edges.size
  blemish_at = color_at + 2 * color.edges.size
  outlets_at = blemish_at + 2 * blemish.edges.size

  body.size >= body_size(table)
    and body[0] == weight.edges.size
    and body[1] == color.edges.size
    and body[2] == blemish.edges.size
    and starts_with_edges(body[3..], weight.edges)
    and starts_with_edges(body[color_at..], color.edges)
    and starts_with_edges(body[blemish_at..], blemish.edges)
    and are_outlets_of(body[outlets_at..body_size(table)], table.extent(), table.outlets)
}

spec fn starts_with_edges(bytes: [u8], edges: [Reading]) -> Bool {
  bytes.size >= 2 * edges.size
    and every at, edge in edges { edge == 256 * bytes[2 * at] + bytes[2 * at + 1] }
}

spec fn are_outlets_of(pairs: [u8], extent: Block, outlets: Grid<Outlet>) -> Bool {
  four_bits(pairs, grid.cell_count(extent)) == 0 and every cell: Cell {
    if contains(extent, cell) {
      outlets.at(cell)
        == four_bits(pairs, grid.position(extent, cell.weight, cell.color, cell.blemish))
    }
  }
}

// A byte's high half comes first. Past the end, this is 0.
spec fn four_bits(pairs: [u8], at: Int) -> Int {
  pair = pairs.get(at / 2) else 0
  if at % 2 == 0 { pair / 16 } else { pair % 16 }
}

pub fn read(packed: [u8]) -> Table {
  claim if succeeds { is_packing_of(packed, result) }
  claim every table: Table {
    if is_packing_of(packed, table) { succeeds }
  }

  claim if succeeds { packed.size <= max_bytes }

  var reader = cursor.new(packed.strip_prefix("CGT1") else fail Damage.not_a_table)
  table = read_body(edit reader) catch cursor.Error(_) { fail Damage.wrong_size }

  if reader.remaining() != 4 { fail Damage.wrong_size }
  if reader.rest.be32(0) != crc.crc32(0, packed[..packed.size - 4]) { fail Damage.wrong_checksum }
  table
}

fn read_body(edit reader: cursor.Cursor) -> Table {
  claim if succeeds {
    starts_with_body(old reader.rest, result)
      and reader.rest == (old reader.rest)[body_size(result)..]
  }

  claim every table: Table {
    if starts_with_body(old reader.rest, table) { succeeds }
  }

  edge_counts = reader.bytes(3)
  weight = read_axis(edit reader, :weight, edge_counts[0])
  color = read_axis(edit reader, :color, edge_counts[1])
  blemish = read_axis(edit reader, :blemish, edge_counts[2])
  axes: Axes = ByMeasure { weight, color, blemish }
  outlets = read_outlets(edit reader, extent_of(axes))
  Table { axes, outlets }
}

fn read_outlets(edit reader: cursor.Cursor, extent: Block) -> Grid<Outlet> {
  spec before = old reader.rest
  spec size = (grid.cell_count(extent) + 1) / 2
  claim succeeds
    == (size <= before.size and four_bits(before[..size], grid.cell_count(extent)) == 0)
  claim if succeeds {
    are_outlets_of(before[..size], extent, result) and reader.rest == before[size..]
  }

  cells = grid.cells(extent)
  pairs = reader.bytes(cells.size.ceil_div(2))
  if cells.size % 2 == 1 and half_byte(pairs, cells.size) != 0 { fail Damage.bad_padding }

  var outlets = Grid<Outlet>.filled(0)
  for at, cell in cells { outlets.at(cell) = half_byte(pairs, at) }
  outlets
}

fn read_axis(edit reader: cursor.Cursor, measure: Measure, edge_count: u8) -> Axis {
  claim if succeeds {
    result.measure == measure
      and result.edges.size == edge_count
      and starts_with_edges(old reader.rest, result.edges)
      and reader.rest == (old reader.rest)[2 * edge_count..]
  }

  claim every axis: Axis {
    if axis.measure == measure
        and axis.edges.size == edge_count
        and starts_with_edges(old reader.rest, axis.edges) {
      succeeds
    }
  }

  var edges = List<Reading>()
  for _ in 0..edge_count { edges.push(reader.be16()) }
  Axis.of(measure, edges) else fail Damage.bad_edges
}

fn half_byte(pairs: [u8], at: Size) -> Outlet {
  if at % 2 == 0 { pairs[at / 2] >> 4 } else { pairs[at / 2] & 0x0f }
}

pub fn pack(table: Table) -> List<u8> {
  claim is_packing_of(result, table)

  var packed = concat(["CGT1", pack_body(table)])
  packed.put_be32(crc.crc32(0, packed))
  packed
}

fn pack_body(table: Table) -> List<u8> {
  claim result.size == body_size(table) and starts_with_body(result, table)

  ByMeasure { weight, color, blemish } = table.axes
  edge_counts: List<u8> = [u8(weight.edges.size), u8(color.edges.size), u8(blemish.edges.size)]
  edge_counts
    + pack_edges(weight.edges)
    + pack_edges(color.edges)
    + pack_edges(blemish.edges)
    + pack_outlets(table.extent(), table.outlets)
}

fn pack_edges(edges: [Reading]) -> List<u8> {
  claim result.size == 2 * edges.size and starts_with_edges(result, edges)

  var bytes = List<u8>()
  for edge in edges { bytes.put_be16(u16(edge)) }
  bytes
}

fn pack_outlets(extent: Block, outlets: Grid<Outlet>) -> List<u8> {
  claim result.size == (grid.cell_count(extent) + 1) / 2 and are_outlets_of(result, extent, outlets)

  var halves = grid.cells(extent).map(cell => outlets.at(cell))
  if halves.size % 2 == 1 { halves.push(0) }
  List.filled_by(halves.size / 2, at => halves[2 * at] * 16 + halves[2 * at + 1])
}

// A table that's saved and read back sends every fruit where it did.
pub proof fn packing_fixes_outlets(packed: [u8], saved: Table, read_back: Table) {
  require is_packing_of(packed, saved), is_packing_of(packed, read_back)
  claim saved.axes == read_back.axes
  claim every fruit: Fruit { saved.outlet_for(fruit) == read_back.outlet_for(fruit) }
}
