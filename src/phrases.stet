// Words fruit and ranges of readings, for the reports of `check` and `repair`.
import ./measures { Fruit, Limits, Measure, Range }

pub fn fruit_text(fruit: Fruit) -> Text {
  Measure.all.map(measure => "{measure.name} {measure.amount(fruit.get(measure))}").join(", ")
}

// The limits may be those of a cell, a piece, or several pieces that were joined.
pub fn limits_text(limits: Limits) -> Text {
  Measure.all.map(measure => "{measure.name} {range_text(measure, limits.get(measure))}").join(", ")
}

// Both ends are included. The top of the weight scale isn't a weight that any fruit has.
pub fn range_text(measure: Measure, range: Range) -> Text {
  low = measure.amount(range.low)
  if range.low == range.high { return low }
  if measure == :weight and range.high == measure.top { return "{low} or more" }
  "{low} to {measure.amount(range.high)}"
}
