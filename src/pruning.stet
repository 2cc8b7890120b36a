// Removes the rules that make no difference.
import ./grid { Cell, Grid, contains }
import ./rules { Rule, any_match, end_of_belt, first_matches, is_needed, outlet_by }
import ./tables { Outlet }

// One pass is enough if it goes backward. A rule is kept for a cell that it's the first to match,
// and that the later rules would send elsewhere. Removing earlier rules can't change either fact.
pub fn without_spares(rules: [Rule]) -> List<Rule> {
  claim every cell: Cell { outlet_by(result, cell) == outlet_by(rules, cell) }
  claim every at in 0..result.size { is_needed(result, at) }
  claim every rule in result { rules.has(rule) }

  matches = first_matches(rules)
  var kept = List<Rule>()

  // Where the rules that have been kept so far, which all come later, would send each cell.
  var later_outlets = Grid<Outlet>.filled(end_of_belt)
  spec var reasons: [Cell] = []
  for at, rule in reverse rules {
    invariant every one in kept { rules.has(one) }
    invariant every cell: Cell { later_outlets.at(cell) == outlet_by(kept.reversed(), cell) }
    invariant every cell: Cell {
      any_match(rules[..at], cell) or later_outlets.at(cell) == outlet_by(rules[at..], cell)
    }

    invariant reasons.size == kept.size and every k, cell in reasons {
      not any_match(rules[..at], cell) and depends_on(kept.reversed(), k, cell)
    }

    reason = grid.cells(rule.block).first_where(cell => {
      matches.at(cell) == at and later_outlets.at(cell) != rule.outlet
    })

    if reason is some(cell) {
      spec reasons = [cell] + reasons
      kept.push(rule)
      later_outlets.fill(rule.block, rule.outlet)
    }
  }

  kept.reversed()
}

spec fn depends_on(rules: [Rule], at: Int, cell: Cell) -> Bool {
  0 <= at < rules.size
    and contains(rules[at].block, cell)
    and outlet_by(rules.without(at), cell) != outlet_by(rules, cell)
}
