// Ordered rules, and what they mean.
import ./grid { Block, Cell, Grid, contains }
import ./tables { Outlet }

// Where fruit goes if no rule matches it.
pub const end_of_belt: Outlet = 0

pub data Rule { block: Block, outlet: Outlet }

// Returns the position of the rule that decides each cell.
pub fn first_matches(rules: [Rule]) -> Grid<Size?> {
  claim every cell: Cell {
    result.at(cell) == rules.find_where(rule => contains(rule.block, cell))
  }

  var matches = Grid<Size?>.filled(none)
  for at, rule in reverse rules {
    invariant every cell: Cell {
      match matches.at(cell) {
        some(first) => at <= first < rules.size
          and contains(rules[first].block, cell)
          and every i in at..first { not contains(rules[i].block, cell) }
        none => every i in at..rules.size { not contains(rules[i].block, cell) }
      }
    }

    matches.fill(rule.block, at)
  }

  matches
}

// The outlet that these rules give a cell.
pub spec fn outlet_by(rules: [Rule], cell: Cell) -> Outlet {
  if rules.size == 0 { return end_of_belt }
  if contains(rules[0].block, cell) { rules[0].outlet } else { outlet_by(rules[1..], cell) }
}

pub spec fn any_match(rules: [Rule], cell: Cell) -> Bool {
  any rule in rules { contains(rule.block, cell) }
}

// Whether removing this rule would change the outlet of one of its cells.
pub spec fn is_needed(rules: [Rule], at: Int) -> Bool {
  0 <= at < rules.size and any cell: Cell {
    contains(rules[at].block, cell) and outlet_by(rules.without(at), cell) != outlet_by(rules, cell)
  }
}

// A rule at the end only decides the cells that no other rule matches.
pub proof fn adding_last(rules: [Rule], last: Rule, cell: Cell) {
  claim outlet_by(rules + [last], cell)
    == if any_match(rules, cell) { outlet_by(rules, cell) } else { outlet_by([last], cell) }

  if rules.size > 0 { adding_last(rules[1..], last, cell) }
}
