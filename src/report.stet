// Words an audit's findings for a packhouse manager, who calls a cell a band.
import ./audit { Direction, Finding, Offense }
import ./grid { Cell, Grid, block_of, contains }
import ./measures { Measure }
import ./phrases { limits_text, range_text }
import ./rule_file
import ./rules { Rule, first_matches }
import ./tables { Table }

pub fn write(table: Table, rules: [Rule], findings: [Finding]) -> Text {
  matches = first_matches(rules)
  findings.map(finding => section(table, rules, matches, finding)).join("\n")
}

// The offending bands that one rule sends, or that no rule matches.
data Group { rule_at: Size?, offenses: List<Offense> }

// Lists each offending band under the rule that sends it.
fn section(table: Table, rules: [Rule], matches: Grid<Size?>, finding: Finding) -> Text {
  proved require are_first_matches(matches, rules)

  requirement = finding.requirement
  var text = "Outlet {requirement.outlet} requires {requirement.wording}\n{verdict(finding)}\n"

  for group in by_rule(rules, matches, finding.offenses) {
    text.add(match group.rule_at {
      some(at) => "  Sent by rule {at + 1}, {rule_file.rule_line(table, rules[at])}\n"
      none => "  Matched by no rule\n"
    })

    for offense in group.offenses { text.add("    {offense_line(table, offense)}\n") }
  }

  text
}

spec fn are_first_matches(matches: Grid<Size?>, rules: [Rule]) -> Bool {
  every cell: Cell {
    matches.at(cell) == rules.find_where(rule => contains(rule.block, cell))
  }
}

fn by_rule(rules: [Rule], matches: Grid<Size?>, offenses: [Offense]) -> List<Group> {
  proved require are_first_matches(matches, rules)
  claim is_permutation(result.flat_map(group => group.offenses), offenses)
  claim every group in result, offense in group.offenses {
    group.rule_at == rules.find_where(rule => contains(rule.block, offense.cell))
  }

  sorted = offenses.sorted_by(offense => matches.at(offense.cell) else rules.size)
  runs = sorted.chunks_by(offense => matches.at(offense.cell))
  groups = runs.map(run => Group { rule_at: matches.at(run[0].cell), offenses: run })

  prove groups.flat_map(group => group.offenses) == runs.flat_map(run => run)
  groups
}

fn verdict(finding: Finding) -> Text {
  all_cells = finding.cell_count.with_noun("band", "bands")
  if finding.cell_count == 0 { return "OK, but the table sends it no fruit at all." }
  if finding.offenses.is_empty() { return "OK: no unacceptable fruit in its {all_cells}." }
  "FAILS: unacceptable fruit in {finding.offenses.size.with_commas()} of its {all_cells}."
}

fn offense_line(table: Table, offense: Offense) -> Text {
  sent = table.readings(block_of(offense.cell))
  faults = offense.faults.map(fault => {
    "{complaint(fault.measure, fault.direction)} at {range_text(fault.measure, fault.readings)}"
  })

  "{limits_text(sent)}: {faults.join(", ")}"
}

table complaint(measure: Measure, direction: Direction) -> Str {
  :weight  | :too_low  => "too light"
  :weight  | :too_high => "too heavy"
  :color   | :too_low  => "too green"
  :color   | :too_high => "too orange"
  :blemish | :too_low  => "too clean"
  :blemish | :too_high => "too blemished"
}
