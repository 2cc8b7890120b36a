// Cuts the scales into pieces, which have a range of each measure. They're like a table's cells,
// but there can be more edges than a table has room for.
import ./bands { first_above, passes_in_old_lookup, readings_of }
import ./measures { ByMeasure, Fruit, Limits, Measure, Range, Reading, meets, whole_scales }

pub type Edges = ByMeasure<List<Reading>>

// Whether these edges rise, and leave no band empty.
pub spec fn are_valid(measure: Measure, edges: [Reading]) -> Bool {
  (every i in 0..edges.size, j in 0..i { edges[j] < edges[i] })
    and every edge in edges { 1 <= first_above(measure, edge) <= measure.top }
}

pub spec fn are_all_valid(edges: Edges) -> Bool {
  are_valid(:weight, edges.weight)
    and are_valid(:color, edges.color)
    and are_valid(:blemish, edges.blemish)
}

pub spec fn share_band(measure: Measure, edges: [Reading], one: Int, other: Int) -> Bool {
  every edge in edges {
    passes_in_old_lookup(measure, one, edge) == passes_in_old_lookup(measure, other, edge)
  }
}

pub spec fn share_piece(edges: Edges, one: Fruit, other: Fruit) -> Bool {
  meets(one, whole_scales)
    and meets(other, whole_scales)
    and share_band(:weight, edges.weight, one.weight, other.weight)
    and share_band(:color, edges.color, one.color, other.color)
    and share_band(:blemish, edges.blemish, one.blemish, other.blemish)
}

// Whether one piece comes wholly before another, by weight, then color, then blemish.
pub spec fn precedes(one: Limits, other: Limits) -> Bool {
  if one.weight != other.weight { return one.weight.high < other.weight.low }
  if one.color != other.color { return one.color.high < other.color.low }
  one.blemish.high < other.blemish.low
}

pub fn cut_by(edges: Edges) -> List<Limits> {
  proved require are_all_valid(edges)
  claim every piece in result, fruit: Fruit {
    meets(fruit, piece) == share_piece(edges, fruit, lowest(piece))
  }

  claim every fruit: Fruit {
    if meets(fruit, whole_scales) {
      any piece in result { meets(fruit, piece) }
    }
  }

  claim every i in 0..result.size, j in 0..i { precedes(result[j], result[i]) }
  claim every fruit: Fruit {
    if meets(fruit, whole_scales) { result.count(piece => meets(fruit, piece)) == 1 }
  }

  weights = ranges(:weight, edges.weight)
  colors = ranges(:color, edges.color)
  blemishes = ranges(:blemish, edges.blemish)
  var all = List<Limits>()
  for at, weight in weights {
    invariant every piece: Limits {
      all.has(piece)
        == (weights[..at].has(piece.weight)
          and colors.has(piece.color)
          and blemishes.has(piece.blemish))
    }

    // Each layer is heavier than all that came before it, so the pieces stay in order.
    invariant every i in 0..all.size, j in 0..i { precedes(all[j], all[i]) }

    all.append(layer(weight, colors, blemishes))
  }

  prove every weight in weights, color in colors, blemish in blemishes {
    all.has(Limits { weight, color, blemish })
  }

  prove every fruit: Fruit {
    if meets(fruit, whole_scales) {
      any piece in all { meets(fruit, piece) }
    }
  } by {
    prove any weight in weights { weight.has(fruit.weight) }
  }

  all
}

fn layer(weight: Range, colors: [Range], blemishes: [Range]) -> List<Limits> {
  proved require are_rising(colors), are_rising(blemishes)
  claim every piece: Limits {
    result.has(piece)
      == (piece.weight == weight and colors.has(piece.color) and blemishes.has(piece.blemish))
  }

  claim every i in 0..result.size, j in 0..i { precedes(result[j], result[i]) }

  colors.flat_map(color => blemishes.map(blemish => Limits { weight, color, blemish }))
}

spec fn are_rising(all: [Range]) -> Bool {
  every i in 0..all.size, j in 0..i { all[j].high < all[i].low }
}

fn ranges(measure: Measure, edges: [Reading]) -> List<Range> {
  proved require are_valid(measure, edges)
  claim every range in result { range.high <= measure.top }
  claim every range in result, reading in 0..=measure.top {
    range.has(reading) == share_band(measure, edges, reading, range.low)
  }

  claim every reading in 0..=measure.top {
    any range in result { range.has(reading) }
  }

  claim are_rising(result)

  List.filled_by(edges.size + 1, band => readings_of(measure, edges, band, band))
}

pub fn lowest(piece: Limits) -> Fruit {
  Fruit { weight: piece.weight.low, color: piece.color.low, blemish: piece.blemish.low }
}
