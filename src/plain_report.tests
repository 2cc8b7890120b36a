// A slow model of `check`, which shares no logic with it. The old C module says where each band
// ends, which outlet it feeds and which rule matches it first.
import ./buyers { Buyer, Line, tops }
import ./legacy { Legacy }
import ./measures { Fruit, Limits, Measure, Range }
import ./plain_ranges { all_pieces, edges_in, old_ranges, worded, worded_piece }
import ./samples { old_outlets, readings_near }

// `heading` is the line that the band belongs under.
data Band { ranges: Limits, outlet: u8, heading: Text }

pub data Expected { text: Text, has_offenses: Bool }

// `rule_text` is what the `rules` command printed for the table.
pub fn expected_report(packed: [u8], rule_text: Str, buyer: Buyer) -> Expected {
  bands = bands_by_rule(packed, rule_text)
  sections =
    buyer.lines.map(line => section(line, bands.filter(band => band.outlet == line.outlet)))
  Expected {
    text: sections.map(one => one.text).join("\n"),
    has_offenses: sections.any(one => one.has_offenses),
  }
}

// Returns the old lookup's outlet for a fruit from each band.
fn outlets_of(packed: [u8], bands: [Limits]) -> List<u8> {
  old_outlets(packed, bands.map(ranges => Fruit {
    weight: ranges.weight.low,
    color: ranges.color.low,
    blemish: ranges.blemish.high,
  }))
}

// Each rule is compiled by itself, and takes its bands from those that earlier rules have left.
fn bands_by_rule(packed: [u8], rule_text: Str) -> List<Band> {
  edge_lines = rule_text.lines()[..3].join("\n")
  var bands = List<Band>(), left = all_pieces(edges_in(packed), old_ranges)
  for index, rule in rule_text.lines().filter(line => line.starts_with("outlet ")) {
    conditions = rule.cut(':').1 else panic("a rule has a colon")
    matches = outlets_of(Legacy.compile("{edge_lines}\noutlet 1:{conditions}"), left)

    var taken = List<Limits>()
    for at, ranges in replace(edit left, []) {
      if matches[at] == 1 { taken.push(ranges) } else { left.push(ranges) }
    }

    bands.append(bands_under("Sent by rule {index + 1}, {rule}", packed, taken))
  }

  bands + bands_under("Matched by no rule", packed, left)
}

fn bands_under(heading: Str, packed: [u8], all: [Limits]) -> List<Band> {
  outlets = outlets_of(packed, all)
  List.filled_by(all.size, at => Band { ranges: all[at], outlet: outlets[at], heading })
}

fn section(line: Line, feeding: [Band]) -> Expected {
  offending = feeding.filter(band => not faults(line, band).is_empty())
  its_bands = if feeding.size == 1 {
    "its 1 band"
  } else {
    "its {feeding.size.with_commas()} bands"
  }

  verdict = match (feeding.size, offending.size) {
    (0, _) => "OK, but the table sends it no fruit at all."
    (_, 0) => "OK: no unacceptable fruit in {its_bands}."
    (_, count) => "FAILS: unacceptable fruit in {count.with_commas()} of {its_bands}."
  }

  var text = "Outlet {line.outlet} requires {line.wording}\n{verdict}\n"
  for at, band in offending {
    if at == 0 or band.heading != offending[at - 1].heading { text.add("  {band.heading}\n") }
    text.add("    {worded_piece(band.ranges)}: {faults(line, band).join(", ")}\n")
  }

  Expected { text, has_offenses: offending.size > 0 }
}

const complaints: [(Measure, Str, Str); 3] = [
  (:weight, "light", "heavy"),
  (:color, "green", "orange"),
  (:blemish, "clean", "blemished"),
]

fn faults(line: Line, band: Band) -> List<Text> {
  var found = List<Text>()
  for (measure, low_word, high_word) in complaints {
    range = band.ranges.get(measure)
    readings = readings_near(line.amounts(measure) + [range.low, range.high], tops.get(measure))
      .filter(reading => range.low <= reading <= range.high)

    too_low = readings.filter(reading => line.is_too_low(measure, reading))
    too_high = readings.filter(reading => line.is_too_high(measure, reading))
    for (word, refused) in [(low_word, too_low), (high_word, too_high)] {
      if refused.min() is some(low) and refused.max() is some(high) {
        found.push("too {word} at {worded(measure, Range { low, high })}")
      }
    }
  }

  found
}
