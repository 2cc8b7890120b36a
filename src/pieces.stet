// Cuts the scales into pieces, which have a range of each measure. They're like a table's cells,
// but there can be more edges than a table has room for.
import ./bands { readings_of }
import ./measures { ByMeasure, Fruit, Limits, Measure, Range, Reading }

pub type Edges = ByMeasure<List<Reading>>

// Lists the pieces by weight, then color, then blemish.
pub fn cut_by(edges: Edges) -> List<Limits> {
  colors = ranges(:color, edges.color)
  blemishes = ranges(:blemish, edges.blemish)
  ranges(:weight, edges.weight).flat_map(weight => {
    colors.flat_map(color => blemishes.map(blemish => Limits { weight, color, blemish }))
  })
}

fn ranges(measure: Measure, edges: [Reading]) -> List<Range> {
  List.filled_by(edges.size + 1, band => readings_of(measure, edges, band, band))
}

pub fn lowest(piece: Limits) -> Fruit {
  Fruit { weight: piece.weight.low, color: piece.color.low, blemish: piece.blemish.low }
}
