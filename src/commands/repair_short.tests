// The `--short` option of `repair`.
import server/scenarios { CommandResult, read_file_bytes, run_command, write_file }
import ./fixtures { easy_buyer, refused, with_tool }

const eleven_rules = """
  weight edges: 100 g, 125 g, 145 g, 170 g, 200 g, 235 g, 280 g, 340 g, 420 g
  color edges: 35, 50, 65, 80
  blemish edges: 1.0%, 3.0%, 6.0%, 12.0%
  outlet 15: blemish over 12.0%
  outlet 15: weight under 100 g
  outlet 14: color under 35
  outlet 1: weight at least 280 g and under 420 g, color at least 65, blemish at most 3.0%
  outlet 2: weight at least 200 g and under 280 g, color at least 65, blemish at most 3.0%
  outlet 3: weight at least 145 g and under 200 g, color at least 65, blemish at most 3.0%
  outlet 4: weight at least 235 g and under 420 g, color at least 50, blemish at most 6.0%
  outlet 5: weight at least 145 g and under 235 g, color at least 50, blemish at most 6.0%
  outlet 6: weight under 145 g, color at least 50, blemish at most 6.0%
  outlet 7: weight at least 420 g
  outlet 8: any fruit

  """

fn with_eleven_rules(scene: fn()) {
  with_tool(() => {
    write_file("line.rules", eleven_rules)
    expect run_command("compile line.rules line.tbl") == CommandResult {}
    scene()
  })
}

test "--short joins the bands and saves the same table, wherever it comes" with scenarios {
  arguments = each(
    "--short line.tbl marks.txt short.tbl 8",
    "line.tbl marks.txt --short short.tbl 8",
    "line.tbl marks.txt short.tbl 8 --short 9",
    "line.tbl marks.txt short.tbl 8 --short",
  )

  marks = "outlet 4: blemish at most 5.0%\n"
  short = """
    Added blemish edge 5.0%
    Moved from outlet 4 to outlet 8:
      weight 235 g to 419 g, color 50 to 100, blemish 5.1% to 6.0%

    """
  long = """
    Added blemish edge 5.0%
    Moved from outlet 4 to outlet 8:
      weight 235 g to 279 g, color 50 to 64, blemish 5.1% to 6.0%
      weight 235 g to 279 g, color 65 to 79, blemish 5.1% to 6.0%
      weight 235 g to 279 g, color 80 to 100, blemish 5.1% to 6.0%
      weight 280 g to 339 g, color 50 to 64, blemish 5.1% to 6.0%
      weight 280 g to 339 g, color 65 to 79, blemish 5.1% to 6.0%
      weight 280 g to 339 g, color 80 to 100, blemish 5.1% to 6.0%
      weight 340 g to 419 g, color 50 to 64, blemish 5.1% to 6.0%
      weight 340 g to 419 g, color 65 to 79, blemish 5.1% to 6.0%
      weight 340 g to 419 g, color 80 to 100, blemish 5.1% to 6.0%

    """

  with_eleven_rules(() => {
    write_file("marks.txt", marks)
    expect run_command("repair {arguments}") == CommandResult { stdout: short }
    expect run_command("repair line.tbl marks.txt long.tbl 8") == CommandResult { stdout: long }
    expect read_file_bytes("short.tbl") is some(saved) and read_file_bytes("long.tbl") == saved
  })
}

test "--short keeps the headings, and the lines that aren't bands" with scenarios {
  wanted = """
    outlet 7: blemish at most 6.0%
    outlet 1: color at least 70
    outlet 6: weight at least 150 g

    """
  changes = """
    Added color edge 70
    Moved from outlet 1 to outlet 8:
      weight 280 g to 419 g, color 65 to 69, blemish 0.0% to 3.0%
    Moved from outlet 6 to outlet 8:
      weight 100 g to 144 g, color 50 to 100, blemish 0.0% to 6.0%
    Moved from outlet 7 to outlet 8:
      weight 420 g or more, color 35 to 100, blemish 6.1% to 12.0%
    Outlet 6 now gets no fruit.

    """

  with_eleven_rules(() => {
    write_file("buyer", wanted)
    expect run_command("repair line.tbl buyer new 8 --short") == CommandResult { stdout: changes }
  })
}

test "--short keeps the bands for different fallbacks apart" with scenarios {
  wanted = "outlet 2: color at least 66\noutlet 4: weight at least 220 g\n"
  changes = """
    Added weight edge 220 g
    Added color edge 66
    Moved from outlet 2 to outlet 4:
      weight 220 g to 279 g, color 65, blemish 0.0% to 3.0%
    Moved from outlet 2 to outlet 5:
      weight 200 g to 219 g, color 65, blemish 0.0% to 3.0%

    """

  with_eleven_rules(() => {
    write_file("buyer", wanted)
    expect run_command("repair --short line.tbl buyer new 4 5") == CommandResult { stdout: changes }
  })
}

test "--short says so if no fruit moved" with scenarios {
  with_eleven_rules(() => {
    write_file("buyer", "outlet 3: weight at least 145 g, color at least 65\n")
    expect run_command("repair --short line.tbl buyer new 8")
      == CommandResult { stdout: "No fruit moved.\n" }
  })
}

// One line would take in a clean 250 g fruit of color 70, which stays at outlet 2.
test "--short lists no fruit that stayed put" with scenarios {
  changes = """
    Moved from outlet 4 to outlet 8:
      weight 235 g to 279 g, color 50 to 64, blemish 0.0% to 6.0%
      weight 235 g to 279 g, color 65 to 100, blemish 3.1% to 6.0%

    """

  with_eleven_rules(() => {
    write_file("buyer", "outlet 4: weight at least 280 g\n")
    expect run_command("repair --short line.tbl buyer new 8") == CommandResult { stdout: changes }
  })
}

test "repair fails in the same ways with --short" with scenarios {
  with_eleven_rules(() => {
    write_file("split.txt", "outlet 2: color at least 66\noutlet 4: weight at least 220 g\n")
    expect run_command("repair --short line.tbl split.txt none.tbl 4")
      == refused(1, "no fallback accepts weight 200 g, color 65, blemish 0.0%")
    expect run_command("repair --short line.tbl buyer none.tbl 4")
      == refused(2, "buyer: no such file or folder")
    expect read_file_bytes("none.tbl") is none

    write_file("marks.txt", "outlet 4: blemish at most 5.0%\n")
    expect run_command("repair --short line.tbl marks.txt line.tbl 8")
      == refused(3, "line.tbl: it already exists")
  })
}

test "the other commands refuse --short" with scenarios {
  command =
    each("rules --short line.tbl", "check --short line.tbl buyer", "compile line.rules new --short")
  with_eleven_rules(() => {
    write_file("buyer", easy_buyer)
    expect run_command(command) == refused(2, "unknown option --short (see --help)")
    expect read_file_bytes("new") is none
  })
}
