// Takes one file of rules through all four commands. It's as a person might write it on Windows,
// with limits in any order and wording, and a rule for outlet 5 that the one before it hides.
import server/scenarios { CommandResult, run_command, write_file }
import ./fixtures { refused, with_tool }

const small_rules = """
  weight edges: 100 g, 150 g
  color edges: 50
  blemish edges: 3.0%, 8.0%
  outlet 9: blemish at least 8.1%  # juice
  outlet 1: color at least 50, weight at least 150 g
  outlet 5: weight at least 150 g, color at least 50, blemish at most 3%
  outlet 2: weight over 99 g

  """

fn with_small_table(scene: fn()) {
  with_tool(() => {
    write_file("small.rules", "\u{feff}" + small_rules.replace("\n", "\r\n"))
    expect run_command("compile small.rules small.tbl") == CommandResult {}
    scene()
  })
}

test "rules come back in the table's own words, without the hidden one" with scenarios {
  recovered = """
    weight edges: 100 g, 150 g
    color edges: 50
    blemish edges: 3.0%, 8.0%

    # The first rule that matches wins. Other fruit goes to outlet 0, the end of the belt.
    outlet 9: blemish over 8.0%
    outlet 1: weight at least 150 g, color at least 50
    outlet 2: weight at least 100 g

    """

  with_small_table(() => {
    expect run_command("rules small.tbl") == CommandResult { stdout: recovered }
  })
}

test "check reports on outlets in the buyer's order, by the recovered rules" with scenarios {
  wanted = """
    outlet 2: weight under 400 g, blemish under 8.0%
    outlet 5: color at least 50
    outlet 0: color at least 10

    """
  report_text = """
    Outlet 2 requires weight under 400 g, blemish under 8.0%
    FAILS: unacceptable fruit in 4 of its 6 bands.
      Sent by rule 3, outlet 2: weight at least 100 g
        weight 100 g to 149 g, color 0 to 49, blemish 3.1% to 8.0%: too blemished at 8.0%
        weight 100 g to 149 g, color 50 to 100, blemish 3.1% to 8.0%: too blemished at 8.0%
        weight 150 g or more, color 0 to 49, blemish 0.0% to 3.0%: too heavy at 400 g or more
        weight 150 g or more, color 0 to 49, blemish 3.1% to 8.0%: too heavy at 400 g or more, too blemished at 8.0%

    Outlet 5 requires color at least 50
    OK, but the table sends it no fruit at all.

    Outlet 0 requires color at least 10
    FAILS: unacceptable fruit in 2 of its 4 bands.
      Matched by no rule
        weight 0 g to 99 g, color 0 to 49, blemish 0.0% to 3.0%: too green at 0 to 9
        weight 0 g to 99 g, color 0 to 49, blemish 3.1% to 8.0%: too green at 0 to 9

    """

  with_small_table(() => {
    write_file("buyer", wanted)
    expect run_command("check small.tbl buyer")
      == CommandResult { exit_code: 1, stdout: report_text }
  })
}

test "a repair to a limit that's on an edge adds no edge" with scenarios {
  changes = """
    Moved from outlet 2 to outlet 9:
      weight 100 g to 149 g, color 0 to 100, blemish 3.1% to 8.0%
      weight 150 g or more, color 0 to 49, blemish 3.1% to 8.0%

    """

  with_small_table(() => {
    write_file("buyer", "outlet 2: blemish at most 3.0%\n")
    expect run_command("repair --short small.tbl buyer new 9") == CommandResult { stdout: changes }
  })
}

test "rules aren't taken for a table, but wrong requirements are named first" with scenarios {
  with_small_table(() => {
    expect run_command("rules small.rules") == refused(2, "small.rules: it isn't a grader table")
    write_file("twice.txt", "outlet 2: color at least 50\noutlet 2: weight at least 150 g\n")
    expect run_command("check small.rules twice.txt")
      == refused(2, "twice.txt: line 2: this outlet already has a line")
  })
}
