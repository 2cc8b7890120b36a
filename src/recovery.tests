import ./legacy { Legacy }
import ./samples { random_rules, random_table }
import ./rule_file

fn compiled(table: Table, list: [Rule]) -> List<u8> { Legacy.compile(rule_file.write(table, list)) }

fn check_recovery(packed: [u8]) {
  table = tables.read(packed)
  expect compiled(table, recover(table)) == packed
}

test "a table of random cells is recovered exactly" (seed: u32) {
  check_recovery(random_table(seed))
}

test "a table that was made from rules is recovered exactly" (seed: u32) {
  shape = tables.read(random_table(seed, most_edges: 8))
  check_recovery(compiled(shape, random_rules(seed, shape.extent(), 8)))
}
