fn axis(measure: Measure, edges: [Reading]) -> Axis {
  Axis.of(measure, edges) else panic("these edges are valid")
}

test "a weight or a color on an edge is in the band above" {
  bands = axis(each(:weight, :color), [40, 70])
  expect [0, 39, 40, 69, 70, 100].map(reading => bands.band_of(reading)) == [0, 0, 1, 1, 2, 2]
  expect bands.readings(Span.only(1)) == Range { low: 40, high: 69 }
}

test "a blemish on an edge is in the band below" {
  bands = axis(:blemish, [0, 50])
  expect [0, 1, 50, 51, 1000].map(reading => bands.band_of(reading)) == [0, 1, 1, 2, 2]
  expect bands.readings(Span.only(0)) == Range { low: 0, high: 0 }
  expect bands.readings(Span { first: 1, last: 2 }) == Range { low: 1, high: 1000 }
}

test "no band may be empty" {
  expect Axis.of(:weight, [0]) is none and Axis.of(:weight, [1, 65535]) is not none
  expect Axis.of(:color, [101]) is none and Axis.of(:color, [100]) is not none
  expect Axis.of(:blemish, [1000]) is none and Axis.of(:blemish, [999]) is not none
  expect Axis.of(:weight, [5, 5]) is none and Axis.of(:weight, [6, 5]) is none
}

test "a measure has at most 32 bands" {
  expect Axis.of(:color, List.filled_by(31, at => at + 1)) is not none
  expect Axis.of(:color, List.filled_by(32, at => at + 1)) is none
}
