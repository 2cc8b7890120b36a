import ./legacy { Legacy }
import ./samples { random_table, table_from_random_rules }
import ./rule_file

fn compiled(table: Table, list: [Rule]) -> List<u8> { Legacy.compile(rule_file.write(table, list)) }

fn check_recovery(packed: [u8]) {
  table = tables.read(packed)
  recovered = recover(table)
  expect compiled(table, recovered) == packed
  for at in 0..recovered.size {
    expect compiled(table, recovered[..at] + recovered[at + 1..]) != packed
  }
}

test "a table of random cells is recovered exactly, with no spare rule" (seed: u32) {
  check_recovery(random_table(seed))
}

test "a table that was made from rules is recovered exactly, with no spare rule" (seed: u32) {
  check_recovery(table_from_random_rules(seed, random_table(seed, most_edges: 8)))
}

fn rule_lines(text: Str) -> List<Text> {
  table = tables.read(Legacy.compile(text))
  recover(table).map(rule => rule_file.rule_line(table, rule))
}

const navels: Str = embed "../examples/navels.rules"
const edges = "weight edges: 100 g, 200 g\ncolor edges: 30, 60\nblemish edges: 2.0%, 5.0%\n"

test "a line's rules come back as their author wrote them" {
  written = navels.lines().filter(line => line.starts_with("outlet"))
  expect rule_lines(navels) == written.map(line => "{line.cut('#').0.trim()}")
}

test "an exception comes before the rule around it" {
  middle = "weight at least 100 g and under 200 g, color at least 30 and under 60"
  written: List<Text> = ["outlet {each(0, 1, 3)}: {middle}", "outlet 2: any fruit"]
  expect rule_lines("{edges}{written.join("\n")}") == written
}

test "an outlet that's fed from two corners gets a rule for each, and not one for each cell" {
  written: List<Text> = [
    "outlet 1: weight under 200 g, color under 60, blemish at most 5.0%",
    "outlet 1: weight at least 200 g, color at least 30, blemish over 2.0%",
  ]

  expect rule_lines("{edges}{written.join("\n")}") == written
}

test "a table with one outlet needs one rule, or none for the end of the belt" {
  expect rule_lines("{edges}outlet 7: any fruit") == ["outlet 7: any fruit"]
  expect rule_lines(edges) == []
}
