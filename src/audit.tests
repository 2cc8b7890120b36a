import random
import ./measures { Reading }
import ./samples { eight_cells, fruit_near, old_outlets, random_table }
import ./bands

// Returns the faults of the one cell that feeds the line's outlet in `eight_cells`.
fn faults_for(line: Str) -> List<Fault> {
  finding = examine(tables.read(eight_cells()), requirements.parse(line)[0])
  expect finding.cell_count == 1
  finding.offenses.flat_map(offense => offense.faults)
}

fn fault(measure: Measure, direction: Direction, low: Reading, high: Reading) -> Fault {
  Fault { measure, direction, readings: Range { low, high } }
}

test "a band that ends exactly on the buyer's limit is fine" {
  expect faults_for("outlet 7: weight at least 120 g, color at least 70, blemish at most 2%") == []
  expect faults_for("outlet 2: weight under 120 g, color under 70, blemish over 2%") == []
}

test "one reading past the buyer's limit offends" {
  expect faults_for("outlet 7: weight over 120 g") == [fault(:weight, :too_low, 120, 120)]
  expect faults_for("outlet 7: color over 70") == [fault(:color, :too_low, 70, 70)]
  expect faults_for("outlet 7: blemish under 2%") == [fault(:blemish, :too_high, 20, 20)]
}

test "a band can offend at both ends, or all through" {
  expect faults_for("outlet 7: weight at least 150 g and at most 200 g")
    == [fault(:weight, :too_low, 120, 149), fault(:weight, :too_high, 201, 65535)]
  expect faults_for("outlet 1: color at least 90") == [fault(:color, :too_low, 0, 69)]
}

// Draws a range whose ends are on or beside the table's edges, or at an end of the scale.
fn draw_range(edit rng: random.Rng, axis: bands.Axis) -> Range {
  near = samples.readings_near(axis.edges, axis.measure.top)
  one = if rng.below(2) == 0 { 0 } else { near[rng.below(near.size)] }
  other = if rng.below(2) == 0 { axis.measure.top } else { near[rng.below(near.size)] }
  Range { low: min(one, other), high: max(one, other) }
}

test "the offenses are the cells from which the old lookup sends refused fruit" (seed: u32) {
  packed = random_table(seed)
  table = tables.read(packed)
  var rng = random.new(seed)
  weight = draw_range(edit rng, table.axes.weight)
  color = draw_range(edit rng, table.axes.color)
  blemish = draw_range(edit rng, table.axes.blemish)
  limits = Limits { weight, color, blemish }

  all = fruit_near(table.axes.weight.edges, table.axes.color.edges, table.axes.blemish.edges)
  outlets = old_outlets(packed, all)
  outlet = outlets[rng.below(outlets.size)]
  var expected = Set<Cell>()
  for at, fruit in all {
    if outlets[at] == outlet and not meets(fruit, limits) { expected.add(table.cell_of(fruit)) }
  }

  offenses = examine(table, Requirement { outlet, limits, wording: "" }).offenses
  expect Set.of(offenses.map(offense => offense.cell)) == expected
  expect offenses.size == expected.size
}
