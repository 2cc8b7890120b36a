// How a measure's edges cut its readings into bands. In the program's names, a band is a stretch of
// one measure. What a user calls a band has a range of all three, and is a cell or a piece here.
import ./measures { Measure, Range, Reading }

pub const max_bands = 32

pub type Band = Int where 0 <= it < max_bands

// A run of neighboring bands. Both ends are included.
pub data Span { first: Band, last: Band } where first <= last

pub fn Span.only(band: Band) -> Span { Span { first: band, last: band } }

pub fn Span.width(self) -> Size { @last - @first + 1 }

pub fn Span.has(self, band: Int) -> Bool { @first <= band <= @last }

pub fn Span.is_within(self, outer: Span) -> Bool { outer.has(@first) and outer.has(@last) }

pub fn Span.including(self, band: Band) -> Span {
  Span { first: min(@first, band), last: max(@last, band) }
}

pub type Axis { pub readonly measure: Measure, pub readonly edges: List<Reading> }
  claim @edges.size < max_bands
  claim every i in 0..@edges.size, j in 0..i { @edges[j] < @edges[i] }
  claim every edge in @edges { 1 <= first_above(@measure, edge) <= @measure.top }

// Returns the lowest reading of the band above an edge.
pub fn first_above(measure: Measure, edge: Reading) -> Int {
  match measure.on_edge {
    :above => edge
    :below => edge + 1
  }
}

// Returns the edge between a reading and the one below it.
pub fn edge_below(measure: Measure, reading: Reading) -> Reading {
  require reading > 0

  match measure.on_edge {
    :above => reading
    :below => reading - 1
  }
}

// Returns none if there are too many edges, or they would leave a band empty.
pub fn Axis.of(measure: Measure, edges: [Reading]) -> Axis? {
  claim if result is some(axis) { axis.measure == measure and axis.edges == edges }
  claim every axis: Axis {
    if axis.measure == measure and axis.edges == edges { result is not none }
  }

  if edges.size >= max_bands { return none }
  if not edges.all(edge => 1 <= first_above(measure, edge) <= measure.top) { return none }
  for i in 1..edges.size {
    if edges[i - 1] >= edges[i] { return none }
  }

  Axis { measure, edges }
}

pub fn Axis.all_bands(self) -> Span { Span { first: 0, last: @edges.size } }

// The comparisons in ot_band, in legacy/lookup.c.
pub spec fn passes_in_old_lookup(measure: Measure, reading: Int, edge: Int) -> Bool {
  if measure == :blemish { reading > edge } else { reading >= edge }
}

pub fn Axis.band_of(self, reading: Reading) -> Band {
  claim result <= @edges.size
  claim every at, edge in @edges {
    (at < result) == passes_in_old_lookup(@measure, reading, edge)
  }

  @edges.find_where(edge => reading < first_above(@measure, edge)) else @edges.size
}

// Returns exactly the readings that fall in these bands.
pub fn Axis.readings(self, span: Span) -> Range {
  require span.last <= @edges.size
  claim result.high <= @measure.top
  claim every reading in 0..=@measure.top { result.has(reading) == span.has(@band_of(reading)) }

  readings_of(@measure, @edges, span.first, span.last)
}

// Returns the readings from band `first` to band `last`, for any number of rising edges.
pub fn readings_of(measure: Measure, edges: [Reading], first: Size, last: Size) -> Range {
  low = if first == 0 { 0 } else { first_above(measure, edges[first - 1]) }
  high = if last == edges.size { measure.top } else { first_above(measure, edges[last]) - 1 }
  Range { low, high }
}
