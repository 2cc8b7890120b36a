// Recovers ordered rules from a table.
import ./draft { Draft }
import ./grid { Cell, block_of, contains, is_within }
import ./measures { Measure }
import ./pruning
import ./rules { Rule, is_needed, outlet_by }
import ./tables { Table }

pub fn recover(table: Table) -> List<Rule> {
  claim every rule in result { is_within(rule.block, table.extent()) }
  claim every cell: Cell {
    if contains(table.extent(), cell) { outlet_by(result, cell) == table.outlets.at(cell) }
  }

  claim every at in 0..result.size { is_needed(result, at) }

  var so_far = Draft.new(table)
  while so_far.undecided(table.extent()).first() is some(seed) {
    invariant identical(so_far.table, table)

    so_far.add(grown(so_far, seed))
  }

  pruning.without_spares(so_far.rules)
}

fn grown(so_far: Draft, seed: Cell) -> Rule {
  proved require contains(so_far.table.extent(), seed)
  claim so_far.is_safe(result)

  var rule = Rule { block: block_of(seed), outlet: so_far.table.outlets.at(seed) }
  for measure in Measure.all {
    invariant so_far.is_safe(rule)

    rule = so_far.stretched(rule, measure)
  }

  rule
}
