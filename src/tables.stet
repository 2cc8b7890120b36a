// Reads a packed table, in place of the old C reader. legacy/outlet_table.h gives the layout.
import crc
import cursor
import ./bands { Axis }
import ./grid { Block, Cell, Grid, contains, is_within }
import ./measures { ByMeasure, Fruit, Limits, Measure, Reading, meets, whole_scales }

pub type Outlet = u8 where it <= 15

pub type Axes = ByMeasure<Axis>
  where it.weight.measure == :weight
    and it.color.measure == :color
    and it.blemish.measure == :blemish

pub data Table { axes: Axes, outlets: Grid<Outlet> }

pub fn Table.extent(self) -> Block { extent_of(@axes) }

fn extent_of(axes: Axes) -> Block {
  Block {
    weight: axes.weight.all_bands(),
    color: axes.color.all_bands(),
    blemish: axes.blemish.all_bands(),
  }
}

pub fn Table.cell_of(self, fruit: Fruit) -> Cell {
  Cell {
    weight: @axes.weight.band_of(fruit.weight),
    color: @axes.color.band_of(fruit.color),
    blemish: @axes.blemish.band_of(fruit.blemish),
  }
}

pub fn Table.outlet_for(self, fruit: Fruit) -> Outlet { @outlets.at(@cell_of(fruit)) }

// Returns the limits of the fruit that falls in a block.
pub fn Table.readings(self, block: Block) -> Limits {
  require is_within(block, @extent())
  claim every fruit: Fruit {
    meets(fruit, result) == (meets(fruit, whole_scales) and contains(block, @cell_of(fruit)))
  }

  Limits {
    weight: @axes.weight.readings(block.weight),
    color: @axes.color.readings(block.color),
    blemish: @axes.blemish.readings(block.blemish),
  }
}

pub table Damage | message: Str {
  not_a_table    | "it isn't a grader table"
  wrong_size     | "its size doesn't match its bands"
  wrong_checksum | "its checksum is wrong"
  bad_edges      | "its edges are out of order, off the scale or too many"
  bad_padding    | "it has an outlet after its last cell"
}

pub fn read(packed: [u8]) -> Table {
  var reader = cursor.new(packed.strip_prefix("CGT1") else fail Damage.not_a_table)
  table = read_body(edit reader) catch cursor.Error(_) { fail Damage.wrong_size }

  if reader.remaining() != 4 { fail Damage.wrong_size }
  if reader.rest.be32(0) != crc.crc32(0, packed[..packed.size - 4]) { fail Damage.wrong_checksum }
  table
}

fn read_body(edit reader: cursor.Cursor) -> Table {
  edge_counts = reader.bytes(3)
  weight = read_axis(edit reader, :weight, edge_counts[0])
  color = read_axis(edit reader, :color, edge_counts[1])
  blemish = read_axis(edit reader, :blemish, edge_counts[2])
  axes: Axes = ByMeasure { weight, color, blemish }

  cells = grid.cells(extent_of(axes))
  pairs = reader.bytes(cells.size.ceil_div(2))
  if cells.size % 2 == 1 and half_byte(pairs, cells.size) != 0 { fail Damage.bad_padding }

  var outlets = Grid<Outlet>.filled(0)
  for at, cell in cells { outlets.at(cell) = half_byte(pairs, at) }
  Table { axes, outlets }
}

fn read_axis(edit reader: cursor.Cursor, measure: Measure, edge_count: u8) -> Axis {
  var edges = List<Reading>()
  for _ in 0..edge_count { edges.push(reader.be16()) }
  Axis.of(measure, edges) else fail Damage.bad_edges
}

fn half_byte(pairs: [u8], at: Size) -> Outlet {
  if at % 2 == 0 { pairs[at / 2] >> 4 } else { pairs[at / 2] & 0x0f }
}
