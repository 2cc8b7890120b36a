// Compares a table with a buyer's requirement.
import ./grid { Cell, block_of }
import ./measures { Fruit, Limits, Measure, Range, Reading, meets, whole_scales }
import ./requirements { Requirement }
import ./tables { Table }

pub type Direction = too_low | too_high

// Readings of one measure that a cell lets through and the buyer refuses.
pub data Fault { measure: Measure, direction: Direction, readings: Range }

pub data Offense { cell: Cell, faults: List<Fault> }

// `cell_count` is how many cells feed the outlet, whether or not they offend.
pub data Finding { requirement: Requirement, cell_count: Size, offenses: List<Offense> }

// The harm that an audit looks for: a fruit that reaches the buyer, and that they would refuse.
pub spec fn is_missorted(table: Table, requirement: Requirement, fruit: Fruit) -> Bool {
  meets(fruit, whole_scales)
    and table.outlet_for(fruit) == requirement.outlet
    and not meets(fruit, requirement.limits)
}

// Whether no fruit that the buyer would refuse can reach any of their outlets.
pub spec fn meets_all(table: Table, wanted: [Requirement]) -> Bool {
  every requirement in wanted, fruit: Fruit { not is_missorted(table, requirement, fruit) }
}

// Whether an offense gives every reading in its cell that the buyer refuses, and no other, each
// with its own measure and direction.
pub spec fn has_exact_faults(table: Table, wanted: Limits, offense: Offense) -> Bool {
  grid.contains(table.extent(), offense.cell)
    and are_faults_of(offense.faults, table.readings(block_of(offense.cell)), wanted)
}

spec fn are_faults_of(faults: [Fault], sent: Limits, wanted: Limits) -> Bool {
  every measure: Measure, direction: Direction, reading: Reading {
    blames(faults, measure, direction, reading)
      == (sent.get(measure).has(reading) and is_past(wanted.get(measure), direction, reading))
  }
}

spec fn blames(faults: [Fault], measure: Measure, direction: Direction, reading: Reading) -> Bool {
  any fault in faults {
    fault.measure == measure and fault.direction == direction and fault.readings.has(reading)
  }
}

spec fn is_past(wanted: Range, direction: Direction, reading: Reading) -> Bool {
  match direction {
    :too_low => reading < wanted.low
    :too_high => reading > wanted.high
  }
}

pub fn examine(table: Table, requirement: Requirement) -> Finding {
  claim result.requirement == requirement
  claim every fruit: Fruit {
    if is_missorted(table, requirement, fruit) {
      any offense in result.offenses { offense.cell == table.cell_of(fruit) }
    }
  }

  claim every offense in result.offenses { holds_missorted(table, requirement, offense.cell) }
  claim every offense in result.offenses { has_exact_faults(table, requirement.limits, offense) }

  feeding = grid.cells(table.extent()).filter(cell => table.outlets.at(cell) == requirement.outlet)
  offenses = feeding.filter_map(cell => offense_at(table, requirement, cell))

  // A missorted fruit's own cell is among those that were tried.
  prove every fruit: Fruit {
    if is_missorted(table, requirement, fruit) {
      feeding.has(table.cell_of(fruit))
        and holds_missorted(table, requirement, table.cell_of(fruit))
    }
  }

  Finding { requirement, cell_count: feeding.size, offenses }
}

pub spec fn holds_missorted(table: Table, requirement: Requirement, cell: Cell) -> Bool {
  any fruit: Fruit {
    table.cell_of(fruit) == cell and is_missorted(table, requirement, fruit)
  }
}

fn offense_at(table: Table, requirement: Requirement, cell: Cell) -> Offense? {
  require grid.contains(table.extent(), cell), table.outlets.at(cell) == requirement.outlet
  claim (result is not none) == holds_missorted(table, requirement, cell)
  claim if result is some(offense) { offense.cell == cell }
  claim if result is some(offense) { has_exact_faults(table, requirement.limits, offense) }

  sent = table.readings(block_of(cell))
  faults = faults_of(sent, requirement.limits)

  // If any fruit in the cell is refused, its lowest or its highest is.
  spec lowest = Fruit { weight: sent.weight.low, color: sent.color.low, blemish: sent.blemish.low }
  spec highest = Fruit {
    weight: sent.weight.high,
    color: sent.color.high,
    blemish: sent.blemish.high,
  }

  prove table.cell_of(lowest) == cell and table.cell_of(highest) == cell
  prove faults.is_empty()
    or is_missorted(table, requirement, lowest)
    or is_missorted(table, requirement, highest)

  if faults.is_empty() { none } else { Offense { cell, faults } }
}

fn faults_of(sent: Limits, wanted: Limits) -> List<Fault> {
  claim are_faults_of(result, sent, wanted)

  faults_in(:weight, sent.weight, wanted.weight)
    + faults_in(:color, sent.color, wanted.color)
    + faults_in(:blemish, sent.blemish, wanted.blemish)
}

fn faults_in(measure: Measure, sent: Range, wanted: Range) -> List<Fault> {
  claim result.is_empty() == (wanted.has(sent.low) and wanted.has(sent.high))
  claim every reading: Int {
    result.any(fault => fault.readings.has(reading))
      == (sent.has(reading) and not wanted.has(reading))
  }

  var faults = List<Fault>()
  if sent.cut_to(sent.low, wanted.low - 1) is some(readings) {
    faults.push(Fault { measure, direction: :too_low, readings })
  }

  if sent.cut_to(wanted.high + 1, sent.high) is some(readings) {
    faults.push(Fault { measure, direction: :too_high, readings })
  }

  faults
}
