import ./legacy { Legacy }
import ./samples { random_rules, random_table }
import ./rule_file

fn compiled(table: Table, list: [Rule]) -> List<u8> { Legacy.compile(rule_file.write(table, list)) }

fn check_recovery(packed: [u8]) {
  table = tables.read(packed)
  recovered = recover(table)
  expect compiled(table, recovered) == packed
  for at in 0..recovered.size {
    expect compiled(table, recovered[..at] + recovered[at + 1..]) != packed
  }
}

test "a table of random cells is recovered exactly, with no spare rule" (seed: u32) {
  check_recovery(random_table(seed))
}

test "a table that was made from rules is recovered exactly, with no spare rule" (seed: u32) {
  shape = tables.read(random_table(seed, most_edges: 8))
  check_recovery(compiled(shape, random_rules(seed, shape.extent(), 8)))
}
