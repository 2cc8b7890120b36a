// The first few rules for a table. Every cell that they decide has the table's outlet, whichever
// rules a search chooses to add.
import ./bands { Span }
import ./grid { Block, Cell, Grid, contains, is_within, with_span }
import ./measures { Measure }
import ./rules { Rule, adding_last, any_match, outlet_by }
import ./tables { Table }

pub type Draft {
  pub readonly table: Table,
  pub readonly rules: List<Rule>,
  pub readonly decided: Grid<Bool>,
}
  claim every rule in @rules { is_within(rule.block, @table.extent()) }
  claim every cell: Cell { @decided.at(cell) == any_match(@rules, cell) }
  claim every cell: Cell {
    if @decided.at(cell) { outlet_by(@rules, cell) == @table.outlets.at(cell) }
  }

pub fn Draft.new(take table: Table) -> Draft {
  Draft { table, rules: [], decided: Grid.filled(false) }
}

pub fn Draft.undecided(self, block: Block) -> List<Cell> {
  claim every cell: Cell {
    result.has(cell) == (contains(block, cell) and not @decided.at(cell))
  }

  claim result.all_distinct(cell => cell)
  claim never panics
  claim terminates

  grid.cells(block).filter(cell => not @decided.at(cell))
}

// Whether a rule can come next. It may overlap other outlets only where earlier rules have decided.
pub spec fn Draft.is_safe(self, rule: Rule) -> Bool {
  is_within(rule.block, @table.extent()) and every cell: Cell {
    if contains(rule.block, cell) { @decided.at(cell) or @table.outlets.at(cell) == rule.outlet }
  }
}

pub fn Draft.can_add(self, rule: Rule) -> Bool {
  claim result == @is_safe(rule)

  is_within(rule.block, @table.extent()) and grid.cells(rule.block)
    .all(cell => { @decided.at(cell) or @table.outlets.at(cell) == rule.outlet })
}

pub fn Draft.add(edit self, rule: Rule) {
  proved require @is_safe(rule)
  claim identical(@table, old @table)
  claim every cell: Cell {
    if (old self).decided.at(cell) { @decided.at(cell) }
  }

  claim if not (old self).undecided(rule.block).is_empty() {
    @undecided(@table.extent()).size < (old self).undecided(@table.extent()).size
  }

  prove every cell: Cell {
    outlet_by(@rules + [rule], cell)
      == if any_match(@rules, cell) { outlet_by(@rules, cell) } else { outlet_by([rule], cell) }
  } by {
    adding_last(@rules, rule, cell)
  }

  @rules.push(rule)
  @decided.fill(rule.block, true)
  proof grid.part_is_smaller(@undecided(@table.extent()), (old self).undecided(@table.extent()))
}

// Stretches a rule along one measure, as far as it stays safe.
pub fn Draft.stretched(self, rule: Rule, measure: Measure) -> Rule {
  proved require @is_safe(rule)
  claim @is_safe(result)
  claim result.outlet == rule.outlet and is_within(rule.block, result.block)

  var span = copy rule.block.get(measure)
  while span.first > 0 and @can_add(along(rule, measure, Span.only(span.first - 1))) {
    span.first -= 1
  }

  highest = @table.extent().get(measure).last
  while span.last < highest and @can_add(along(rule, measure, Span.only(span.last + 1))) {
    span.last += 1
  }

  along(rule, measure, span)
}

// Drops each limit that a rule can do without, since fewer limits are easier to read.
pub fn Draft.simplified(self, rule: Rule) -> Rule {
  proved require @is_safe(rule)
  claim @is_safe(result)
  claim is_within(rule.block, result.block)

  var simple = rule
  for measure in Measure.all {
    all = @table.extent().get(measure)
    now = simple.block.get(measure)
    reach = @stretched(simple, measure).block.get(measure)
    first = if reach.first == all.first { all.first } else { now.first }
    last = if reach.last == all.last { all.last } else { now.last }
    simple = along(simple, measure, Span { first, last })
  }

  simple
}

fn along(rule: Rule, measure: Measure, span: Span) -> Rule {
  Rule { ..rule, block: with_span(rule.block, measure, span) }
}
