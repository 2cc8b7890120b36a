// Judges what `repair --short` prints, from its text and the long list's alone. Bands can be joined
// in several right ways, so it says what must be true of the lines, and doesn't work them out.
import ./measures { Limits, Measure, Range, Reading }
import ./plain_ranges { worded_piece }

// `heading` is any line that isn't a band.
data Section { heading: Text, bands: List<Limits> }

pub fn check_short_list(short_text: Str, long_text: Str) {
  short = sections(short_text)
  long = sections(long_text)
  expect short.map(section => section.heading) == long.map(section => section.heading)
  for at, section in short { check_lines(section.bands, long[at].bands) }
}

fn check_lines(lines: [Limits], bands: [Limits]) {
  expect lines.size <= bands.size
  expect lines.map(line => (line.weight.low, line.color.low, line.blemish.low)).is_sorted()

  // Each band is in one line, and each line has no fruit but that of its bands.
  for band in bands { expect lines.count(line => around(line, band) == line) == 1 }
  for line in lines {
    expect bands.filter(band => around(line, band) == line).sum(fruit_count) == fruit_count(line)
  }

  // Joining any two more would take in other fruit.
  for at, line in lines {
    for other in lines[..at] {
      expect fruit_count(around(line, other)) > fruit_count(line) + fruit_count(other)
    }
  }
}

fn around(take one: Limits, other: Limits) -> Limits {
  for measure in Measure.all {
    edit range = one.get(measure)
    range.low = min(range.low, other.get(measure).low)
    range.high = max(range.high, other.get(measure).high)
  }

  one
}

fn fruit_count(band: Limits) -> Int {
  var count = 1
  for measure in Measure.all { count *= band.get(measure).high - band.get(measure).low + 1 }
  count
}

fn sections(text: Str) -> List<Section> {
  expect text.ends_with("\n")
  var all = List<Section>()
  for line in text.lines() {
    if line.starts_with(" ") {
      all[all.size - 1].bands.push(band_in(line))
    } else {
      all.push(Section { heading: line, bands: [] })
    }
  }

  all
}

fn band_in(line: Str) -> Limits {
  ranges = line.split(',').map(range_in)
  band = Limits { weight: ranges[0], color: ranges[1], blemish: ranges[2] }
  expect line == "  {worded_piece(band)}"
  band
}

fn range_in(text: Str) -> Range {
  plain = text.replace(".", "").replace("%", "").replace("more", "65535")
  ends = plain.words().filter_map(word => word.to_int())
  Range { low: Reading(ends[0]), high: Reading(ends[ends.size - 1]) }
}
