// Recovers ordered rules from a table.
import ./draft { Draft }
import ./grid { Cell, contains, is_within }
import ./pruning
import ./rules { Rule, is_needed, outlet_by }
import ./search
import ./tables { Table }

pub fn recover(table: Table) -> List<Rule> {
  claim every rule in result { is_within(rule.block, table.extent()) }
  claim every cell: Cell {
    if contains(table.extent(), cell) { outlet_by(result, cell) == table.outlets.at(cell) }
  }

  claim every at in 0..result.size { is_needed(result, at) }
  claim terminates

  var so_far = Draft.new(table)
  while not so_far.undecided(table.extent()).is_empty() {
    decreases so_far.undecided(table.extent()).size

    spec left = so_far.undecided(table.extent()).size
    proposals = search.best_proposals(so_far)
    for tried, proposal in proposals {
      // Adding a rule only decides more cells, so the other proposals stay safe.
      invariant every other in proposals { so_far.is_safe(other.rule) }

      // The best proposal is always added, so each round decides at least one cell.
      invariant if tried == 0 {
        search.has_its_gain(so_far, proposals[0]) and so_far.undecided(table.extent()).size == left
      } else {
        so_far.undecided(table.extent()).size < left
      }

      // If a better proposal has taken some of its cells, it has to compete again.
      if so_far.undecided(proposal.rule.block).size == proposal.gain {
        rule = so_far.simplified(proposal.rule)
        prove proposal.gain > 0
        prove so_far.undecided(rule.block).has(so_far.undecided(proposal.rule.block)[0])
        so_far.add(rule)
      }
    }
  }

  pruning.without_spares(so_far.rules)
}
