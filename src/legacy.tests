// These tests call the real C code.
import ./buyers { random_buyer, tops }
import ./measures { ByMeasure, Measure }
import ./samples { eight_cells, fruit_near, old_outlets, sealed }

fn outlet(packed: [u8], weight: u16, color: u16, blemish: u16) -> u8? {
  outlets = try Legacy.lookup(packed, [Readings { weight, color, blemish }])
  outlets[0]
}

fn opens(packed: [u8]) -> Bool { Legacy.lookup(packed, []) is not none }

test "a weight or a color on an edge is in the band above" {
  expect outlet(eight_cells(), 119, 69, 0) == 1
  expect outlet(eight_cells(), 120, 69, 0) == 5
  expect outlet(eight_cells(), 119, 70, 0) == 3
}

test "a blemish on an edge is in the band below" {
  expect outlet(eight_cells(), 0, 0, 20) == 1
  expect outlet(eight_cells(), 0, 0, 21) == 2
}

test "the outer bands reach the ends of the scales" {
  expect outlet(eight_cells(), 0, 0, 0) == 1
  expect outlet(eight_cells(), 65535, 100, 1000) == 8
}

test "a table with no edges has one cell, padded with 0" {
  expect outlet(sealed(concat(["CGT1", [0, 0, 0, 0xf0]])), 150, 50, 10) == 15
  expect not opens(sealed(concat(["CGT1", [0, 0, 0, 0xf1]])))
}

test "a table that's changed or cut short at any byte is refused" {
  var packed = eight_cells()
  at = each(0..21)
  expect not opens(packed[..at])
  packed[at] ^= 1
  expect not opens(packed)
}

test "edges that would leave a band empty are refused" {
  expect not opens(sealed(concat(["CGT1", [1, 0, 0, 0, 0, 0x12]])))
  expect not opens(sealed(concat(["CGT1", [0, 1, 0, 0, 101, 0x12]])))
  expect not opens(sealed(concat(["CGT1", [0, 0, 1, 0x03, 0xe8, 0x12]])))
  expect not opens(sealed(concat(["CGT1", [2, 0, 0, 0, 9, 0, 9, 0x12, 0x30]])))
}

const edges = "weight edges: 120 g\ncolor edges: 70\nblemish edges: 2.0%\n"

// Returns the four bytes that hold the eight cells.
fn cells(rules: Str) -> List<u8> { copy Legacy.compile("{edges}{rules}")[13..17] }

test "rules compile to the table that was packed by hand" {
  rules = """
    outlet 1: weight under 120 g, color under 70, blemish at most 2.0%
    outlet 2: weight under 120 g, color under 70
    outlet 4: weight under 120 g, blemish over 2%
    outlet 3: weight at most 119 g

    outlet 8: color at least 70, blemish at least 2.1%  # the order of measures is free
    outlet 7: color over 69
    outlet 5: blemish under 2.1%
    outlet 6: any fruit
    """
  expect Legacy.compile("{edges}{rules}") == eight_cells()
  expect Legacy.compile("{edges}{rules}\n".replace("\n", "\r\n")) == eight_cells()
}

test "the first rule that matches wins, and other fruit goes to outlet 0" {
  expect cells("") == [0, 0, 0, 0]
  expect cells("outlet 15: color at least 70") == [0, 0xff, 0, 0xff]
  expect cells("outlet 0: color at least 70\noutlet 3: any fruit") == [0x33, 0, 0x33, 0]
}

test "a mistake in a rule is refused, with its line" {
  (rule, message) = each(
    ("outlet 1: weight at least 121 g", "the limit isn't between two bands"),
    ("outlet 1: weight over 120 g", "the limit isn't between two bands"),
    ("outlet 1: blemish under 2.0%", "the limit isn't between two bands"),
    ("outlet 1: color at least 70 and under 70", "no fruit can meet these limits"),
    ("outlet 1: blemish over 2.05%", "expected a percentage, as in 2.5%"),
    ("outlet 1: blemish over 100.1%", "the number is too large"),
    ("outlet 1: weight under 120", "expected whole grams, as in 120 g"),
    ("outlet 1: weight below 120 g", "expected at least, over, at most or under"),
    ("outlet 1: colors under 70", "expected weight, color or blemish"),
    ("outlet 1: any fruit\0", "expected a comma or the end of the line"),
    ("outlet 16: any fruit", "the number is too large"),
  )
  expect cells("\n{rule}") fails BadRules { line: 5, message: said } and said == message
}

test "edges must come first, rise and fit the table" {
  expect Legacy.compile("") fails BadRules { line: 1, .. }
  expect Legacy.compile("weight edges: none\noutlet 1: any fruit") fails BadRules { line: 2, .. }
  expect Legacy.compile(edges.replace("70", "70, 70")) fails BadRules { line: 2, .. }
  expect Legacy.compile(edges.replace("%\n", "% outlet 1: any fruit")) fails BadRules {
    line: 3,
    ..,
  }

  most = List.filled_by(31, at => "{at + 1}").join(", ")
  expect opens(Legacy.compile(edges.replace("70", most)))
  expect Legacy.compile(edges.replace("70", "{most}, 32")) fails BadRules { line: 2, .. }
}

// Returns the lowest reading above each of a line's limits on this measure, in order.
fn cuts(line: buyers.Line, measure: Measure) -> List<Int> {
  limits = line.limits.filter(limit => limit.measure == measure)
  all = limits.map(limit => limit.amount + if limit.comparison is :over | :at_most { 1 } else { 0 })
  Set.of(all).keys().sorted()
}

fn edges_for(line: buyers.Line, measure: Measure) -> Text {
  inner = cuts(line, measure).filter(cut => 1 <= cut <= tops.get(measure))
  amounts = inner.map(cut => measure.amount(if measure == :blemish { cut - 1 } else { cut }))
  "{measure.name} edges: {if amounts.is_empty() { "none" } else { amounts.join(", ") }}\n"
}

test "a drawn rule takes just the fruit that meets all its limits" (seed: u32) {
  for line in random_buyer(seed, ByMeasure {
    weight: [90, 120, 300],
    color: [40, 60, 75],
    blemish: [20, 50, 100],
  }).lines {
    edge_lines = Measure.all.map(measure => edges_for(line, measure)).join("")
    text = "{edge_lines}outlet 1: {line.wording}"

    // A limit such as "at least 0" has a band on only one side.
    if Measure.all.any(
      measure => cuts(line, measure).any(cut => cut == 0 or cut > tops.get(measure))
    ) {
      expect Legacy.compile(text) fails BadRules {
        line: 4,
        message: "the limit isn't between two bands",
      }

      continue
    }

    all = fruit_near(line.amounts(:weight), line.amounts(:color), line.amounts(:blemish))
    for at, sent_to in old_outlets(Legacy.compile(text), all) {
      expect (sent_to == 1)
        == Measure.all.all(measure => line.allows(measure, all[at].get(measure)))
    }
  }
}
