// A slow model of `repair`, which shares no logic with it. It follows single fruit, on both sides
// of every edge and limit, through the old C lookup.
import ./buyers { Buyer, tops }
import ./measures { Fruit, Measure, Range, Reading }
import ./plain_ranges { Edges, all_pieces, amount, edges_in, old_ranges, worded_piece }
import ./samples { old_outlets, readings_near }

type Outlets = Map<Fruit, u8>

// `edges` and `outlets` are the new table's.
pub data Expected { text: Text, edges: Edges, outlets: Outlets }

pub data Refusal { message: Text }

pub fn expected_repair(packed: [u8], buyer: Buyer, fallbacks: [u8]) -> Expected {
  old_edges = edges_in(packed)
  all = sample_fruit(old_edges, buyer)
  var before = Outlets(), after = Outlets()
  for at, outlet in old_outlets(packed, all) {
    before[all[at]] = outlet
    after[all[at]] = first_to_accept(all[at], [outlet] + fallbacks, buyer)
  }

  var cuts = copy old_edges, edges = old_edges, added = "", dropped = ""
  for measure in Measure.all {
    needed = needed_edges(measure, after)
    if needed.size > 31 {
      fail Refusal { message: "{measure.name} needs {needed.size} edges" }
    }

    edit kept = edges.get(measure)
    for edge in needed.filter(one => not old_edges.get(measure).has(one)) {
      kept.push(edge)
      added.add("Added {measure.name} edge {amount(measure, edge)}\n")
    }

    kept.sort()
    cuts.get(measure) = kept
    while kept.size > 31 {
      at = kept.find_where(edge => not needed.has(edge)) else panic("at most 31 are needed")
      dropped.add("Dropped {measure.name} edge {amount(measure, kept.remove(at))}\n")
    }
  }

  changes = added + dropped + moved_lines(cuts, before, after) + emptied_lines(before, after)
  unfed = unfed_lines(buyer, before, after)
  Expected {
    text: (if before == after { "No fruit moved.\n" } else { changes }) + unfed,
    edges,
    outlets: after,
  }
}

// The lowest fruit comes first.
fn sample_fruit(edges: Edges, buyer: Buyer) -> List<Fruit> {
  colors = sample_readings(:color, edges.color, buyer)
  blemishes = sample_readings(:blemish, edges.blemish, buyer)
  var all = List<Fruit>()
  for weight in sample_readings(:weight, edges.weight, buyer) {
    for color in colors {
      for blemish in blemishes { all.push(Fruit { weight, color, blemish }) }
    }
  }

  all
}

// Returns the ends of each band, and each pair of neighbors that a buyer's line tells apart.
fn sample_readings(measure: Measure, edges: [Reading], buyer: Buyer) -> List<Reading> {
  var readings = Set<Reading>()
  for range in old_ranges(measure, edges) { readings.extend([range.low, range.high]) }
  for line in buyer.lines {
    for reading in readings_near(line.amounts(measure), tops.get(measure)) {
      if reading > 0 and line.allows(measure, reading - 1) != line.allows(measure, reading) {
        readings.extend([reading - 1, reading])
      }
    }
  }

  readings.keys().sorted()
}

fn first_to_accept(fruit: Fruit, outlets: [u8], buyer: Buyer) -> u8 {
  for outlet in outlets {
    line = buyer.lines.first_where(one => one.outlet == outlet) else return outlet
    if Measure.all.all(measure => line.allows(measure, fruit.get(measure))) { return outlet }
  }

  named = "weight {fruit.weight} g, color {fruit.color}, blemish {amount(:blemish, fruit.blemish)}"
  fail Refusal { message: "no fallback accepts {named}" }
}

fn needed_edges(measure: Measure, after: Outlets) -> List<Reading> {
  var needed = Set<Reading>()
  for fruit, outlet in after {
    if fruit.get(measure) == 0 { continue }
    var below = fruit
    below.get(measure) -= 1
    if after.get(below) is some(other) and other != outlet {
      needed.add(if measure == :blemish { below.blemish } else { fruit.get(measure) })
    }
  }

  needed.keys().sorted()
}

fn moved_lines(cuts: Edges, before: Outlets, after: Outlets) -> Text {
  var by_pair = List<Text>.filled(16 * 16, ""), text = ""
  for piece in all_pieces(cuts, ranges_between) {
    fruit = Fruit {
      weight: piece.weight.high,
      color: piece.color.high,
      blemish: piece.blemish.high,
    }

    from = before.get(fruit) else panic("every piece's ends were sampled")
    to = after.get(fruit) else panic("every piece's ends were sampled")
    if from != to { by_pair[16 * from + to].add("  {worded_piece(piece)}\n") }
  }

  for pair, lines in by_pair {
    if lines != "" {
      text.add("Moved from outlet {pair / 16} to outlet {pair % 16}:\n{lines}")
    }
  }

  text
}

// Asks the old lookup about one edge at a time, since there may be more than a table holds.
fn ranges_between(measure: Measure, edges: [Reading]) -> List<Range> {
  var ranges = old_ranges(measure, [])
  for edge in edges {
    sides = old_ranges(measure, [edge])
    ranges[ranges.size - 1].high = sides[0].high
    ranges.push(sides[1])
  }

  ranges
}

fn emptied_lines(before: Outlets, after: Outlets) -> Text {
  emptied = Set.of(before.values()).difference(Set.of(after.values())).keys().sorted()
  emptied.map(outlet => "Outlet {outlet} now gets no fruit.\n").join("")
}

fn unfed_lines(buyer: Buyer, before: Outlets, after: Outlets) -> Text {
  fed = Set.of(before.values() + after.values())
  unfed = buyer.lines.map(line => line.outlet).filter(outlet => not fed.has(outlet)).sorted()
  unfed.map(outlet => "Outlet {outlet} has a line, but gets no fruit.\n").join("")
}
