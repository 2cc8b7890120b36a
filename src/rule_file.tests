import ./bands { Span }
import ./grid { Block }
import ./legacy { Legacy }
import ./samples { random_rules, random_table }

const edges = "weight edges: 120 g, 160 g\ncolor edges: none\nblemish edges: 0.0%, 2.5%\n"

test "limits are worded by the table's edges, and open ends are left out" {
  table = tables.read(Legacy.compile(edges))
  all = table.extent()
  written = [
    Rule { block: Block { ..all, weight: Span.only(1), blemish: Span.only(1) }, outlet: 1 },
    Rule { block: Block { ..all, weight: Span.only(0), blemish: Span.only(2) }, outlet: 12 },
    Rule { block: all, outlet: 3 },
  ]

  expect write(table, written) == """
    {edges}
    # The first rule that matches wins. Other fruit goes to outlet 0, the end of the belt.
    outlet 1: weight at least 120 g and under 160 g, blemish over 0.0% and at most 2.5%
    outlet 12: weight under 120 g, blemish over 2.5%
    outlet 3: any fruit

    """
}

test "the old compiler gives written rules the meaning that they have here" (seed: u32) {
  table = tables.read(random_table(seed))
  written = random_rules(seed, table.extent(), 6)
  compiled = tables.read(Legacy.compile(write(table, written)))

  matches = rules.first_matches(written)
  expect compiled.axes == table.axes
  for cell in grid.cells(table.extent()) {
    expected = matches.at(cell).map(at => written[at].outlet) else rules.end_of_belt
    expect compiled.outlets.at(cell) == expected
  }
}
