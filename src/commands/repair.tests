// What `repair` prints and saves, and when it refuses.
import server/scenarios {
  CommandResult, check_all_or_nothing, check_concurrent, read_file, read_file_bytes, run_command,
  write_file,
}
import ../legacy { Legacy }
import ../samples { full_table, stripes }
import ./fixtures { navels, refused, with_navels, with_tool }

const strict_buyer = """
  outlet 1: weight at least 170 g, blemish under 1.5%
  outlet 2: weight at least 100 g and at most 250 g, color at least 60

  """

fn with_strict_buyer(scene: fn()) {
  with_navels(() => {
    write_file("strict_buyer", strict_buyer)
    scene()
  })
}

test "repair prints what changed, and saves a table that passes check" with scenarios {
  changes = """
    Added weight edge 170 g
    Added weight edge 251 g
    Added blemish edge 1.4%
    Moved from outlet 1 to outlet 2:
      weight 160 g to 169 g, color 75 to 100, blemish 0.0% to 1.4%
      weight 160 g to 169 g, color 75 to 100, blemish 1.5% to 2.0%
      weight 170 g to 219 g, color 75 to 100, blemish 1.5% to 2.0%
      weight 220 g to 250 g, color 75 to 100, blemish 1.5% to 2.0%
    Moved from outlet 1 to outlet 3:
      weight 251 g to 299 g, color 75 to 100, blemish 1.5% to 2.0%

    """
  verdicts = """
    Outlet 1 requires weight at least 170 g, blemish under 1.5%
    OK: no unacceptable fruit in its 3 bands.

    Outlet 2 requires weight at least 100 g and at most 250 g, color at least 60
    OK: no unacceptable fruit in its 18 bands.

    """

  with_strict_buyer(() => {
    expect run_command("repair navels.tbl strict_buyer new 2 3")
      == CommandResult { stdout: changes }
    expect read_file_bytes("navels.tbl") == Legacy.compile(navels)
    expect run_command("check new strict_buyer") == CommandResult { stdout: verdicts }
    expect run_command("repair new strict_buyer again 0")
      == CommandResult { stdout: "No fruit moved.\n" }
    expect read_file_bytes("again") == read_file_bytes("new")
  })
}

test "repair names the edges that it drops, and the outlets that it empties" with scenarios {
  changes = """
    Added weight edge 205 g
    Dropped weight edge 70 g
    Moved from outlet 1 to outlet 3:
      weight 200 g to 204 g, color 0 to 100, blemish 0.0% to 100.0%
    Moved from outlet 4 to outlet 3:
      weight 60 g to 69 g, color 0 to 100, blemish 0.0% to 100.0%
    Outlet 4 now gets no fruit.

    """

  with_tool(() => {
    write_file("t", full_table([
      "outlet 5: weight under 60 g",
      "outlet 4: weight under 70 g",
      "outlet 1: weight at least 200 g",
      "outlet 3: any fruit",
    ]))

    write_file("buyer", "outlet 4: weight at least 75 g\noutlet 1: weight over 204 g\n")
    expect run_command("repair t buyer new 3") == CommandResult { stdout: changes }
  })
}

test "repair points out a mistyped outlet, even if no fruit moved" with scenarios {
  with_navels(() => {
    write_file("buyer", "outlet 11: weight at least 170 g\n")
    expect run_command("repair {each("", "--short")} navels.tbl buyer new 2")
      == CommandResult { stdout: "No fruit moved.\nOutlet 11 has a line, but gets no fruit.\n" }
    expect read_file_bytes("new") == read_file_bytes("navels.tbl")
  })
}

// Outlet 1 loses its fruit, and outlet 12 gets its first.
test "repair ends with the buyer's outlets that get no fruit in either table" with scenarios {
  wanted = """
    outlet 13: color at least 50
    outlet 1: weight at least 300 g
    outlet 12: weight at least 220 g
    outlet 4: blemish at most 1.0%

    """
  changes = """
    Moved from outlet 1 to outlet 3:
      weight 160 g to 219 g, color 75 to 100, blemish 0.0% to 2.0%
    Moved from outlet 1 to outlet 12:
      weight 220 g to 299 g, color 75 to 100, blemish 0.0% to 2.0%
    Outlet 1 now gets no fruit.
    Outlet 4 has a line, but gets no fruit.
    Outlet 13 has a line, but gets no fruit.

    """

  with_navels(() => {
    write_file("buyer", wanted)
    expect run_command("repair {each("", "--short")} navels.tbl buyer ./2 12 3")
      == CommandResult { stdout: changes }
  })
}

test "repair gives the first failure that applies, and saves nothing" with scenarios {
  existing: Text? = each(none, "the only copy")
  with_tool(() => {
    if existing is some(text) { write_file("new", text) }
    expect run_command("repair t buyer new 0") == refused(2, "buyer: no such file or folder")
    write_file("buyer", "# to be agreed\n")
    expect run_command("repair t buyer new 0") == refused(2, "buyer: it has no requirements")
    write_file("buyer", "outlet 0: weight under 500 g\n")
    expect run_command("repair t buyer new 0") == refused(2, "t: no such file or folder")
    write_file("t", full_table(stripes()))
    expect run_command("repair t buyer new 0")
      == refused(1, "no fallback accepts weight 500 g, color 0, blemish 0.0%")
    expect run_command("repair t buyer new 3") == refused(1, "weight needs 32 edges")
    expect read_file("new") == existing
  })
}

test "repair names the lowest fruit that no fallback accepts" with scenarios {
  with_strict_buyer(() => {
    expect run_command("repair navels.tbl strict_buyer new 2")
      == refused(1, "no fallback accepts weight 251 g, color 75, blemish 1.5%")
  })
}

test "repair prints no changes if it can't save, and never overwrites a table" with scenarios {
  with_strict_buyer(() => {
    expect run_command("repair navels.tbl strict_buyer navels.tbl 2 3")
      == refused(3, "navels.tbl: it already exists")
    expect read_file_bytes("navels.tbl") == Legacy.compile(navels)
    expect run_command("repair navels.tbl strict_buyer nowhere/new 2 3")
      == refused(3, "nowhere/new: no such file or folder")
  })
}

test "two repairs at once act as if one ran after the other" with scenarios {
  with_strict_buyer(() => {
    check_concurrent(
      "repair navels.tbl strict_buyer new 2 3",
      "repair navels.tbl strict_buyer new 0",
    )
  })
}

test "whatever fails, repair leaves a whole table or none" with scenarios {
  with_strict_buyer(() => {
    check_all_or_nothing("repair navels.tbl strict_buyer new 2 3", reads: ["rules new"])
  })
}
