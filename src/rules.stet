// Ordered rules, and what they mean.
import ./grid { Block, Cell, contains }
import ./tables { Outlet }

// Where fruit goes if no rule matches it.
pub const end_of_belt: Outlet = 0

pub data Rule { block: Block, outlet: Outlet }

// Returns the position of the rule that decides a cell.
pub fn first_match(rules: [Rule], cell: Cell) -> Size? {
  rules.find_where(rule => contains(rule.block, cell))
}
