import ./legacy { Legacy }
import ./requirements
import ./recovery

const edges = "weight edges: 120 g\ncolor edges: 70\nblemish edges: none\n"

fn report_on(rule_text: Str, buyer: Str) -> Text {
  table = tables.read(Legacy.compile("{edges}{rule_text}"))
  findings = requirements.parse(buyer).map(requirement => audit.examine(table, requirement))
  write(table, recovery.recover(table), findings)
}

test "bands are listed under the rule that sends them, with all that's wrong" {
  rule_text = "outlet 1: weight under 120 g, color under 70\noutlet 1: weight at least 120 g, color at least 70"
  expect report_on(rule_text, "outlet 1: color over 0 and under 90, weight at most 300 g") == """
    Outlet 1 requires color over 0 and under 90, weight at most 300 g
    FAILS: unacceptable fruit in 2 of its 2 bands.
      Sent by rule 1, outlet 1: weight under 120 g, color under 70
        weight 0 g to 119 g, color 0 to 69, blemish 0.0% to 100.0%: too green at 0
      Sent by rule 2, outlet 1: weight at least 120 g, color at least 70
        weight 120 g or more, color 70 to 100, blemish 0.0% to 100.0%: too heavy at 301 g or more, too orange at 90 to 100

    """
}

test "the end of the belt can be checked, though no rule sends fruit there" {
  expect report_on("outlet 1: color at least 70", "outlet 0: blemish over 1% and under 9%") == """
    Outlet 0 requires blemish over 1% and under 9%
    FAILS: unacceptable fruit in 2 of its 2 bands.
      Matched by no rule
        weight 0 g to 119 g, color 0 to 69, blemish 0.0% to 100.0%: too clean at 0.0% to 1.0%, too blemished at 9.0% to 100.0%
        weight 120 g or more, color 0 to 69, blemish 0.0% to 100.0%: too clean at 0.0% to 1.0%, too blemished at 9.0% to 100.0%

    """
}

test "a band can have all six faults" {
  limits = "weight over 1 g and under 9 g, color over 2 and under 8, blemish over 3% and under 7%"
  report = report_on("outlet 1: weight under 120 g, color under 70", "outlet 1: {limits}")
  faults = report.lines()[3].cut_text(": ").1 else panic("a band's line has a colon")
  expect faults.split_text(", ").list() == [
    "too light at 0 g to 1 g",
    "too heavy at 9 g to 119 g",
    "too green at 0 to 2",
    "too orange at 8 to 69",
    "too clean at 0.0% to 3.0%",
    "too blemished at 7.0% to 100.0%",
  ]
}

test "an outlet that gets no fruit is pointed out" {
  expect report_on("outlet 1: any fruit", "outlet 2: color over 5")
    == "Outlet 2 requires color over 5\nOK, but the table sends it no fruit at all.\n"
}
