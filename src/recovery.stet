// Recovers ordered rules from a table.
import ./draft { Draft }
import ./grid { Cell, contains, is_within }
import ./pruning
import ./rules { Rule, is_needed, outlet_by }
import ./search
import ./tables { Table }

pub fn recover(table: Table) -> List<Rule> {
  claim every rule in result { is_within(rule.block, table.extent()) }
  claim every cell: Cell {
    if contains(table.extent(), cell) { outlet_by(result, cell) == table.outlets.at(cell) }
  }

  claim every at in 0..result.size { is_needed(result, at) }

  var so_far = Draft.new(table)
  while not so_far.undecided(table.extent()).is_empty() {
    proposals = search.best_proposals(so_far)
    for proposal in proposals {
      // Adding a rule only decides more cells, so the other proposals stay safe.
      invariant every other in proposals { so_far.is_safe(other.rule) }

      // If a better proposal has taken some of its cells, it has to compete again.
      if so_far.undecided(proposal.rule.block).size == proposal.gain {
        so_far.add(so_far.simplified(proposal.rule))
      }
    }
  }

  pruning.without_spares(so_far.rules)
}
