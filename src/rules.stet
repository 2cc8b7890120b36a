// Ordered rules, and what they mean.
import ./grid { Block, Cell, contains }
import ./tables { Outlet }

// Where fruit goes if no rule matches it.
pub const end_of_belt: Outlet = 0

pub data Rule { block: Block, outlet: Outlet }

// Returns the position of the rule that decides a cell.
pub fn first_match(rules: [Rule], cell: Cell) -> Size? {
  rules.find_where(rule => contains(rule.block, cell))
}

// The outlet that these rules give a cell.
pub spec fn outlet_by(rules: [Rule], cell: Cell) -> Outlet {
  if rules.size == 0 { return end_of_belt }
  if contains(rules[0].block, cell) { rules[0].outlet } else { outlet_by(rules[1..], cell) }
}

pub spec fn any_match(rules: [Rule], cell: Cell) -> Bool {
  any rule in rules { contains(rule.block, cell) }
}

// A rule at the end only decides the cells that no other rule matches.
pub proof fn adding_last(rules: [Rule], last: Rule, cell: Cell) {
  claim outlet_by(rules + [last], cell)
    == if any_match(rules, cell) { outlet_by(rules, cell) } else { outlet_by([last], cell) }

  if rules.size > 0 { adding_last(rules[1..], last, cell) }
}
