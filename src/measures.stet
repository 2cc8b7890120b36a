// What the grader measures, and ranges of its readings.

// The band that a reading is in when it's exactly on an edge.
pub type Side = above | below

// Readings run from 0 to `top`, in grams, color points and tenths of a percent.
pub table Measure | top: Reading | on_edge: Side {
  weight          | 65535        | :above
  color           | 100          | :above
  blemish         | 1000         | :below
}

pub type Reading = Int where 0 <= it <= 65535

// Both ends are included.
pub data Range { low: Reading, high: Reading } where low <= high

pub fn Range.has(self, reading: Int) -> Bool { @low <= reading <= @high }

// Returns the part of this range that's from `low` to `high`, if there is one.
pub fn Range.cut_to(self, low: Int, high: Int) -> Range? {
  if max(@low, low) > min(@high, high) { return none }
  Range { low: max(@low, low), high: min(@high, high) }
}

pub data ByMeasure<T> { weight: T, color: T, blemish: T }

pub fn ByMeasure.get(self, measure: Measure) -> edit T {
  match measure {
    :weight => @weight
    :color => @color
    :blemish => @blemish
  }
}

pub type Fruit = ByMeasure<Reading>

// A range of readings for each measure.
pub type Limits = ByMeasure<Range>

pub const whole_scales = Limits {
  weight: Range { low: 0, high: Measure.weight.top },
  color: Range { low: 0, high: Measure.color.top },
  blemish: Range { low: 0, high: Measure.blemish.top },
}

pub fn meets(fruit: Fruit, limits: Limits) -> Bool {
  limits.weight.has(fruit.weight)
    and limits.color.has(fruit.color)
    and limits.blemish.has(fruit.blemish)
}

// Writes a reading with its unit.
pub fn Measure.amount(self, reading: Reading) -> Text {
  match self {
    :weight => "{reading} g"
    :color => "{reading}"
    :blemish => "{reading / 10}.{reading % 10}%"
  }
}

// The reading that an amount stands for, if it has its unit and is on the scale.
pub spec fn Measure.reading_in(self, text: Str) -> Int? {
  number = try match self {
    :weight => (try text.strip_suffix("g")).trim().parse_digits(10)
    :color => text.parse_digits(10)
    :blemish => tenths_in((try text.strip_suffix("%")).trim())
  }

  if number <= @top { number } else { none }
}

spec fn tenths_in(text: Str) -> Int? {
  (whole, places) = text.cut('.')
  units = try whole.parse_digits(10)
  tenth = places else return units * 10
  if tenth.size == 1 { units * 10 + (try tenth.parse_digits(10)) } else { none }
}

// Reads what `amount` writes. The unit is required, so that 0.5 can't be taken for 50%.
pub fn Measure.parse_amount(self, text: Str) -> Reading? {
  claim if result is some(reading) { reading <= @top }
  claim result == @reading_in(text)

  number = try match self {
    :weight => (try text.strip_suffix("g")).trim().parse_digits(10)
    :color => text.parse_digits(10)
    :blemish => parse_tenths((try text.strip_suffix("%")).trim())
  }

  if number <= @top { Reading.of(number) } else { none }
}

fn parse_tenths(text: Str) -> Int? {
  (whole, places) = text.cut('.')
  tenth = places else "0"
  if whole.is_empty() or tenth.size != 1 { return none }
  "{whole}{tenth}".parse_digits(10)
}
