expect cut_by(Edges { weight: [], color: [], blemish: [] }) == [measures.whole_scales]

fn ends(measure: Measure, edges: [Reading]) -> List<(Reading, Reading)> {
  ranges(measure, edges).map(range => (range.low, range.high))
}

test "a reading on an edge keeps its side" {
  expect ends(:weight, [1, 65535]) == [(0, 0), (1, 65534), (65535, 65535)]
  expect ends(:color, [70]) == [(0, 69), (70, 100)]
  expect ends(:blemish, [0, 999]) == [(0, 0), (1, 999), (1000, 1000)]
}

test "pieces come in order, and there can be more than a table's cells" {
  many = List.filled_by(63, at => Reading(at + 1))
  corners = cut_by(Edges { weight: many, color: many, blemish: [20] }).map(piece => lowest(piece))
  expect Set.of(corners).size == 64 * 64 * 2 and corners.size == 64 * 64 * 2
  expect corners.map(fruit => (fruit.weight, fruit.color, fruit.blemish)).is_sorted()
}
