// What the grader measures, and ranges of its readings.

// The band that a reading is in when it's exactly on an edge.
pub type Side = above | below

// Readings run from 0 to `top`, in grams, color points and tenths of a percent.
pub table Measure | top: Reading | on_edge: Side {
  weight          | 65535        | :above
  color           | 100          | :above
  blemish         | 1000         | :below
}

pub type Reading = Int where 0 <= it <= 65535

// Both ends are included.
pub data Range { low: Reading, high: Reading } where low <= high

pub fn Range.has(self, reading: Int) -> Bool { @low <= reading <= @high }

pub data ByMeasure<T> { weight: T, color: T, blemish: T }

pub fn ByMeasure.get(self, measure: Measure) -> edit T {
  match measure {
    :weight => @weight
    :color => @color
    :blemish => @blemish
  }
}

pub type Fruit = ByMeasure<Reading>

// A range of readings for each measure.
pub type Limits = ByMeasure<Range>

pub fn meets(fruit: Fruit, limits: Limits) -> Bool {
  limits.weight.has(fruit.weight)
    and limits.color.has(fruit.color)
    and limits.blemish.has(fruit.blemish)
}

// Writes a reading with its unit.
pub fn Measure.amount(self, reading: Reading) -> Text {
  match self {
    :weight => "{reading} g"
    :color => "{reading}"
    :blemish => "{reading / 10}.{reading % 10}%"
  }
}
