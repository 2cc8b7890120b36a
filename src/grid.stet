// Cells, which have one band of each measure, and blocks of them.
import ./bands { Band, Span, max_bands }
import ./measures { ByMeasure, Measure }

pub type Cell = ByMeasure<Band>
pub type Block = ByMeasure<Span>

pub fn contains(block: Block, cell: Cell) -> Bool {
  block.weight.has(cell.weight) and block.color.has(cell.color) and block.blemish.has(cell.blemish)
}

pub fn is_within(inner: Block, outer: Block) -> Bool {
  inner.weight.is_within(outer.weight)
    and inner.color.is_within(outer.color)
    and inner.blemish.is_within(outer.blemish)
}

pub fn block_of(cell: Cell) -> Block {
  Block {
    weight: Span.only(cell.weight),
    color: Span.only(cell.color),
    blemish: Span.only(cell.blemish),
  }
}

// Returns the smallest block that has all of these cells.
pub fn block_around(members: [Cell]) -> Block {
  require members.size > 0
  claim every cell in members { contains(result, cell) }
  claim every outer: Block {
    if members.all(cell => contains(outer, cell)) { is_within(result, outer) }
  }

  var block = block_of(members[0])
  for cell in members {
    block = Block {
      weight: block.weight.including(cell.weight),
      color: block.color.including(cell.color),
      blemish: block.blemish.including(cell.blemish),
    }
  }

  block
}

pub fn with_span(take block: Block, measure: Measure, span: Span) -> Block {
  block.get(measure) = span
  block
}

pub spec fn cell_count(block: Block) -> Int {
  block.weight.width() * block.color.width() * block.blemish.width()
}

// How many of a block's cells come before this one. Blemish changes fastest, and weight slowest.
pub spec fn position(block: Block, weight: Int, color: Int, blemish: Int) -> Int {
  row = (weight - block.weight.first) * block.color.width() + (color - block.color.first)
  row * block.blemish.width() + (blemish - block.blemish.first)
}

// Lists the cells in the order that a table packs them.
pub fn cells(block: Block) -> List<Cell> {
  claim every cell: Cell { result.has(cell) == contains(block, cell) }
  claim result.size == cell_count(block)
  claim result.all_distinct(cell => cell)
  claim every at, cell in result { at == position(block, cell.weight, cell.color, cell.blemish) }

  var found = List<Cell>()
  found.reserve(block.weight.width() * block.color.width() * block.blemish.width())
  for weight in block.weight.first..block.weight.last + 1 {
    // Each weight starts where the table packs its first cell.
    invariant found.size == position(block, weight, block.color.first, block.blemish.first)

    for color in block.color.first..block.color.last + 1 {
      invariant found.size == position(block, weight, color, block.blemish.first)

      for blemish in block.blemish.first..block.blemish.last + 1 {
        invariant every cell: Cell {
          found.has(cell) == (contains(block, cell) and is_before(cell, weight, color, blemish))
        }

        found.push(Cell { weight, color, blemish })
      }
    }
  }

  found
}

spec fn is_before(cell: Cell, weight: Int, color: Int, blemish: Int) -> Bool {
  if cell.weight != weight { return cell.weight < weight }
  if cell.color != color { return cell.color < color }
  cell.blemish < blemish
}

// Some of a list's cells, with no repeats, are fewer than the list unless they're all of it.
pub proof fn part_is_smaller(part: [Cell], whole: [Cell]) {
  require part.all_distinct(cell => cell), every cell in part { whole.has(cell) }
  claim part.size <= whole.size
  claim if part.size == whole.size {
    every cell in whole { part.has(cell) }
  }

  pigeonhole(part, cell => cell, whole)
}

const max_cells = max_bands * max_bands * max_bands

// A value for each cell. It has room for the largest table, so that no cell is out of range.
pub type Grid<T> { values: List<T> } where values.size == max_cells

pub fn Grid.filled<T: Copy>(value: T) -> Grid<T> { Grid { values: List.filled(max_cells, value) } }

pub fn Grid.at(self, cell: Cell) -> edit T {
  @values[(cell.weight * max_bands + cell.color) * max_bands + cell.blemish]
}

pub fn Grid.fill<T: Plain>(edit self, block: Block, value: T) {
  from value

  claim every cell: Cell {
    identical(@at(cell), if contains(block, cell) { value } else { (old self).at(cell) })
  }

  filling = cells(block)
  for done, next in filling {
    invariant every cell: Cell {
      identical(@at(cell), if filling[..done].has(cell) { value } else { (old self).at(cell) })
    }

    @at(next) = value
  }
}
