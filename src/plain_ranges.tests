// What the slow models of `check` and `repair` share: a table's ranges of readings, as the old C
// lookup gives them, and their wording. Like the models, this must use none of the program's logic.
import ./buyers { tops }
import ./measures { ByMeasure, Fruit, Limits, Measure, Range, Reading }
import ./samples { old_outlets, readings_near, sealed }

pub type Edges = ByMeasure<List<Reading>>

pub fn edges_in(packed: [u8]) -> Edges {
  var edges = Edges { weight: [], color: [], blemish: [] }, at = 7
  for position, measure in Measure.all {
    for _ in 0..packed[4 + position] {
      edges.get(measure).push(packed.be16(at) else panic("the table is whole"))
      at += 2
    }
  }

  edges
}

// Asks the old lookup about a table with just these edges, whose bands feed outlets 1 and 2 in
// turn.
pub fn old_ranges(measure: Measure, edges: [Reading]) -> List<Range> {
  var body = concat(["CGT1", [0, 0, 0]])
  body[4 + Int(measure)] = u8(edges.size)
  for edge in edges { body.put_be16(u16(edge)) }
  body.grow_by((edges.size + 1) / 2, 0x12)
  if edges.size % 2 == 0 { body.push(0x10) }

  readings = readings_near(edges, tops.get(measure)).sorted()
  fruit = readings.map(reading => Fruit { weight: reading, color: reading, blemish: reading })
  outlets = old_outlets(sealed(body), fruit)

  var ranges = List<Range>()
  for at, reading in readings {
    if at == 0 or outlets[at] != outlets[at - 1] {
      ranges.push(Range { low: reading, high: reading })
    }

    ranges[ranges.size - 1].high = reading
  }

  ranges
}

// Returns every combination of the three measures' ranges, by weight, then color, then blemish.
pub fn all_pieces(edges: Edges, ranges_of: fn(Measure, [Reading]) -> List<Range>) -> List<Limits> {
  colors = ranges_of(:color, edges.color)
  blemishes = ranges_of(:blemish, edges.blemish)
  var all = List<Limits>()
  for weight in ranges_of(:weight, edges.weight) {
    for color in colors {
      for blemish in blemishes { all.push(Limits { weight, color, blemish }) }
    }
  }

  all
}

pub fn worded_piece(piece: Limits) -> Text {
  "weight {worded(:weight, piece.weight)}, color {worded(:color, piece.color)}, "
    + "blemish {worded(:blemish, piece.blemish)}"
}

pub fn worded(measure: Measure, range: Range) -> Text {
  if range.low == range.high { return amount(measure, range.low) }
  if range.high == 65535 { return "{range.low} g or more" }
  "{amount(measure, range.low)} to {amount(measure, range.high)}"
}

pub fn amount(measure: Measure, reading: Reading) -> Text {
  match measure {
    :weight => "{reading} g"
    :color => "{reading}"
    :blemish => "{(F64(reading) / 10.0).to_fixed(1)}%"
  }
}
