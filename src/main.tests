// These tests run the real main, and the real C code, on a simulated machine.
import random
import server/scenarios {
  CommandResult, check_all_or_nothing, check_concurrent, read_file, read_file_bytes, run_command,
  write_file,
}
import ./buyers { random_buyer }
import ./commands/fixtures { easy_buyer, export_buyer, navels, refused, with_navels, with_tool }
import ./plain_repair { expected_repair }
import ./plain_report { edges_in, expected_report }
import ./samples { crowded_table, old_outlets, random_rules, random_table, sealed }
import ./short_lists { check_short_list }

test "the help is for the command that was given" with scenarios {
  overview = """
    usage: outlets COMMAND
    Reads a citrus grader's outlet tables.
      rules TABLE                                      print the rules behind a table
      check TABLE REQUIREMENTS                         list the bands that a buyer would refuse
      compile RULES TABLE                              make a new table from rules, by the old compiler
      repair TABLE REQUIREMENTS NEW_TABLE FALLBACK...  make a new table that meets a buyer's requirements
      -h, --help

    """
  for_rules = "usage: outlets rules TABLE\nprint the rules behind a table\n  -h, --help\n"
  for_repair = """
    usage: outlets repair [options] TABLE REQUIREMENTS NEW_TABLE FALLBACK...
    make a new table that meets a buyer's requirements
      FALLBACK  outlets from 0 to 15 for the fruit that must move, best first
      --short   join the bands that moved into fewer lines
      -h, --help

    """

  with_tool(() => {
    expect run_command(each("--help", "-h", "help")) == CommandResult { stdout: overview }
    expect run_command("rules --help") == CommandResult { stdout: for_rules }
    expect run_command("repair --help") == CommandResult { stdout: for_repair }
  })
}

fn with_strict_buyer(scene: fn()) {
  with_navels(() => {
    write_file(
      "buyer",
      """
        outlet 1: weight at least 170 g, blemish under 1.5%
        outlet 2: weight at least 100 g and at most 250 g, color at least 60

        """,
    )

    scene()
  })
}

test "repair prints what changed, and saves a table that passes check" with scenarios {
  changes = """
    Added weight edge 170 g
    Added weight edge 251 g
    Added blemish edge 1.4%
    Moved from outlet 1 to outlet 2:
      weight 160 g to 169 g, color 75 to 100, blemish 0.0% to 1.4%
      weight 160 g to 169 g, color 75 to 100, blemish 1.5% to 2.0%
      weight 170 g to 219 g, color 75 to 100, blemish 1.5% to 2.0%
      weight 220 g to 250 g, color 75 to 100, blemish 1.5% to 2.0%
    Moved from outlet 1 to outlet 3:
      weight 251 g to 299 g, color 75 to 100, blemish 1.5% to 2.0%

    """
  verdicts = """
    Outlet 1 requires weight at least 170 g, blemish under 1.5%
    OK: no unacceptable fruit in its 3 bands.

    Outlet 2 requires weight at least 100 g and at most 250 g, color at least 60
    OK: no unacceptable fruit in its 18 bands.

    """

  with_strict_buyer(() => {
    expect run_command("repair navels.tbl buyer new 2 3") == CommandResult { stdout: changes }
    expect read_file_bytes("navels.tbl") == Legacy.compile(navels)
    expect run_command("check new buyer") == CommandResult { stdout: verdicts }
    expect run_command("repair new buyer again 0") == CommandResult { stdout: "No fruit moved.\n" }
    expect read_file_bytes("again") == read_file_bytes("new")
  })
}

// Compiles rules for a table that has 31 weight edges, from 60 g to 360 g.
fn full_table(rule_lines: [Text]) -> List<u8> {
  weights = List.filled_by(31, at => "{60 + 10 * at} g").join(", ")
  edges = "weight edges: {weights}\ncolor edges: none\nblemish edges: none\n"
  Legacy.compile(edges + rule_lines.join("\n"))
}

test "repair names the edges that it drops, and the outlets that it empties" with scenarios {
  changes = """
    Added weight edge 205 g
    Dropped weight edge 70 g
    Moved from outlet 1 to outlet 3:
      weight 200 g to 204 g, color 0 to 100, blemish 0.0% to 100.0%
    Moved from outlet 4 to outlet 3:
      weight 60 g to 69 g, color 0 to 100, blemish 0.0% to 100.0%
    Outlet 4 now gets no fruit.

    """

  with_tool(() => {
    write_file("t", full_table([
      "outlet 5: weight under 60 g",
      "outlet 4: weight under 70 g",
      "outlet 1: weight at least 200 g",
      "outlet 3: any fruit",
    ]))

    write_file("buyer", "outlet 4: weight at least 75 g\noutlet 1: weight over 204 g\n")
    expect run_command("repair t buyer new 3") == CommandResult { stdout: changes }
  })
}

test "repair points out a mistyped outlet, even if no fruit moved" with scenarios {
  with_navels(() => {
    write_file("buyer", "outlet 11: weight at least 170 g\n")
    expect run_command("repair {each("", "--short")} navels.tbl buyer new 2")
      == CommandResult { stdout: "No fruit moved.\nOutlet 11 has a line, but gets no fruit.\n" }
    expect read_file_bytes("new") == read_file_bytes("navels.tbl")
  })
}

// Outlet 1 loses its fruit, and outlet 12 gets its first.
test "repair ends with the buyer's outlets that get no fruit in either table" with scenarios {
  wanted = """
    outlet 13: color at least 50
    outlet 1: weight at least 300 g
    outlet 12: weight at least 220 g
    outlet 4: blemish at most 1.0%

    """
  changes = """
    Moved from outlet 1 to outlet 3:
      weight 160 g to 219 g, color 75 to 100, blemish 0.0% to 2.0%
    Moved from outlet 1 to outlet 12:
      weight 220 g to 299 g, color 75 to 100, blemish 0.0% to 2.0%
    Outlet 1 now gets no fruit.
    Outlet 4 has a line, but gets no fruit.
    Outlet 13 has a line, but gets no fruit.

    """

  with_navels(() => {
    write_file("buyer", wanted)
    expect run_command("repair {each("", "--short")} navels.tbl buyer ./2 12 3")
      == CommandResult { stdout: changes }
  })
}

test "repair gives the first failure that applies, and saves nothing" with scenarios {
  existing: Text? = each(none, "the only copy")
  stripes = List.filled_by(31, at => "outlet {1 + at % 2}: weight under {60 + 10 * at} g")
  with_tool(() => {
    if existing is some(text) { write_file("new", text) }
    expect run_command("repair t buyer new 0") == refused(2, "buyer: no such file or folder")
    write_file("buyer", "# to be agreed\n")
    expect run_command("repair t buyer new 0") == refused(2, "buyer: it has no requirements")
    write_file("buyer", "outlet 0: weight under 500 g\n")
    expect run_command("repair t buyer new 0") == refused(2, "t: no such file or folder")
    write_file("t", full_table(stripes))
    expect run_command("repair t buyer new 0")
      == refused(1, "no fallback accepts weight 500 g, color 0, blemish 0.0%")
    expect run_command("repair t buyer new 3") == refused(1, "weight needs 32 edges")
    expect read_file("new") == existing
  })
}

test "repair names the lowest fruit that no fallback accepts" with scenarios {
  with_strict_buyer(() => {
    expect run_command("repair navels.tbl buyer new 2")
      == refused(1, "no fallback accepts weight 251 g, color 75, blemish 1.5%")
  })
}

test "fallbacks that are missing, repeated or out of range are refused first" with scenarios {
  (fallbacks, message) = each(
    ("", "too few arguments for TABLE REQUIREMENTS NEW_TABLE FALLBACK...: expected at least 4"),
    ("2 3 2", "a fallback is repeated"),
    ("3 03", "a fallback is repeated"),
    ("2 16", "FALLBACK must be 0 to 15"),
    ("-1", "FALLBACK must be 0 to 15"),
    ("256", "FALLBACK must be 0 to 15"),
    ("two", "FALLBACK has to be an integer"),
  )

  with_tool(() => {
    expect run_command("repair t buyer new {fallbacks}") == refused(2, "{message} (see --help)")
  })
}

const no_new_table = "NEW_TABLE is missing, or looks like a fallback. Put ./ before such a name"

test "a forgotten NEW_TABLE isn't filled by the best fallback" with scenarios {
  with_navels(() => {
    write_file("buyer", export_buyer)
    expect run_command("repair navels.tbl buyer 2 3") == refused(2, "{no_new_table} (see --help)")
    expect read_file_bytes("2") is none
  })
}

test "no argument can be both a fallback and a NEW_TABLE, and each is one of them" with scenarios {
  spellings = List.filled_by(18, number => "{number}") + ["256", "2.0", "0x2", "1_0", "two", "٢"]
  prefix = each("", "0", "00000000000000000000", "+", "+0", "-")
  refusal = refused(2, "{no_new_table} (see --help)")
  success = CommandResult { stdout: "No fruit moved.\n" }
  with_navels(() => {
    write_file("buyer", easy_buyer)
    for at, spelling in spellings {
      word = prefix + spelling
      is_fallback = run_command("repair -- navels.tbl buyer new{at} {word}").exit_code == 0
      as_name = run_command("repair -- navels.tbl buyer {word} 3")
      expect as_name == if is_fallback { refusal } else { success }
      expect (read_file_bytes(word) is none) == is_fallback
    }
  })
}

test "a table can still have a number in its name" with scenarios {
  name = each("./2", "2.tbl", "2027")
  with_navels(() => {
    write_file("buyer", export_buyer)
    expect run_command("repair navels.tbl buyer {name} 2 3").exit_code == 0
    expect run_command("check {name} buyer").exit_code == 0
    expect run_command("compile navels.rules 3") == CommandResult {}
    expect read_file_bytes("3") == read_file_bytes("navels.tbl")
  })
}

test "repair prints no changes if it can't save, and never overwrites a table" with scenarios {
  with_strict_buyer(() => {
    expect run_command("repair navels.tbl buyer navels.tbl 2 3")
      == refused(3, "navels.tbl: it already exists")
    expect read_file_bytes("navels.tbl") == Legacy.compile(navels)
    expect run_command("repair navels.tbl buyer nowhere/new 2 3")
      == refused(3, "nowhere/new: no such file or folder")
  })
}

test "two repairs at once act as if one ran after the other" with scenarios {
  with_strict_buyer(() => {
    check_concurrent("repair navels.tbl buyer new 2 3", "repair navels.tbl buyer new 0")
  })
}

test "whatever fails, repair leaves a whole table or none" with scenarios {
  with_strict_buyer(() => {
    check_all_or_nothing("repair navels.tbl buyer new 2 3", reads: ["rules new"])
  })
}

const eleven_rules = """
  weight edges: 100 g, 125 g, 145 g, 170 g, 200 g, 235 g, 280 g, 340 g, 420 g
  color edges: 35, 50, 65, 80
  blemish edges: 1.0%, 3.0%, 6.0%, 12.0%
  outlet 15: blemish over 12.0%
  outlet 15: weight under 100 g
  outlet 14: color under 35
  outlet 1: weight at least 280 g and under 420 g, color at least 65, blemish at most 3.0%
  outlet 2: weight at least 200 g and under 280 g, color at least 65, blemish at most 3.0%
  outlet 3: weight at least 145 g and under 200 g, color at least 65, blemish at most 3.0%
  outlet 4: weight at least 235 g and under 420 g, color at least 50, blemish at most 6.0%
  outlet 5: weight at least 145 g and under 235 g, color at least 50, blemish at most 6.0%
  outlet 6: weight under 145 g, color at least 50, blemish at most 6.0%
  outlet 7: weight at least 420 g
  outlet 8: any fruit

  """

fn with_eleven_rules(scene: fn()) {
  with_tool(() => {
    write_file("line.rules", eleven_rules)
    write_file("marks.txt", "outlet 4: blemish at most 5.0%\n")
    write_file(
      "three.txt",
      "outlet 7: blemish at most 6.0%\noutlet 1: color at least 70\noutlet 6: weight at least 150 g\n",
    )
    write_file("split.txt", "outlet 2: color at least 66\noutlet 4: weight at least 220 g\n")
    write_file("met.txt", "outlet 3: weight at least 145 g, color at least 65\n")
    expect run_command("compile line.rules line.tbl") == CommandResult {}
    scene()
  })
}

test "--short joins the bands and saves the same table, wherever it comes" with scenarios {
  arguments = each(
    "--short line.tbl marks.txt short.tbl 8",
    "line.tbl marks.txt --short short.tbl 8",
    "line.tbl marks.txt short.tbl 8 --short 9",
    "line.tbl marks.txt short.tbl 8 --short",
  )

  short = """
    Added blemish edge 5.0%
    Moved from outlet 4 to outlet 8:
      weight 235 g to 419 g, color 50 to 100, blemish 5.1% to 6.0%

    """
  long = """
    Added blemish edge 5.0%
    Moved from outlet 4 to outlet 8:
      weight 235 g to 279 g, color 50 to 64, blemish 5.1% to 6.0%
      weight 235 g to 279 g, color 65 to 79, blemish 5.1% to 6.0%
      weight 235 g to 279 g, color 80 to 100, blemish 5.1% to 6.0%
      weight 280 g to 339 g, color 50 to 64, blemish 5.1% to 6.0%
      weight 280 g to 339 g, color 65 to 79, blemish 5.1% to 6.0%
      weight 280 g to 339 g, color 80 to 100, blemish 5.1% to 6.0%
      weight 340 g to 419 g, color 50 to 64, blemish 5.1% to 6.0%
      weight 340 g to 419 g, color 65 to 79, blemish 5.1% to 6.0%
      weight 340 g to 419 g, color 80 to 100, blemish 5.1% to 6.0%

    """

  with_eleven_rules(() => {
    expect run_command("repair {arguments}") == CommandResult { stdout: short }
    expect run_command("repair line.tbl marks.txt long.tbl 8") == CommandResult { stdout: long }
    expect read_file_bytes("short.tbl") is some(saved) and read_file_bytes("long.tbl") == saved
  })
}

test "--short keeps the headings, and the lines that aren't bands" with scenarios {
  three = """
    Added color edge 70
    Moved from outlet 1 to outlet 8:
      weight 280 g to 419 g, color 65 to 69, blemish 0.0% to 3.0%
    Moved from outlet 6 to outlet 8:
      weight 100 g to 144 g, color 50 to 100, blemish 0.0% to 6.0%
    Moved from outlet 7 to outlet 8:
      weight 420 g or more, color 35 to 100, blemish 6.1% to 12.0%
    Outlet 6 now gets no fruit.

    """
  split = """
    Added weight edge 220 g
    Added color edge 66
    Moved from outlet 2 to outlet 4:
      weight 220 g to 279 g, color 65, blemish 0.0% to 3.0%
    Moved from outlet 2 to outlet 5:
      weight 200 g to 219 g, color 65, blemish 0.0% to 3.0%

    """

  with_eleven_rules(() => {
    expect run_command("repair line.tbl three.txt three.tbl 8 --short")
      == CommandResult { stdout: three }
    expect run_command("repair --short line.tbl split.txt split.tbl 4 5")
      == CommandResult { stdout: split }
    expect run_command("repair --short line.tbl met.txt met.tbl 8")
      == CommandResult { stdout: "No fruit moved.\n" }
  })
}

// One line would take in a clean 250 g fruit of color 70, which stays at outlet 2.
test "--short lists no fruit that stayed put" with scenarios {
  changes = """
    Moved from outlet 4 to outlet 8:
      weight 235 g to 279 g, color 50 to 64, blemish 0.0% to 6.0%
      weight 235 g to 279 g, color 65 to 100, blemish 3.1% to 6.0%

    """

  with_eleven_rules(() => {
    write_file("buyer", "outlet 4: weight at least 280 g\n")
    expect run_command("repair --short line.tbl buyer new 8") == CommandResult { stdout: changes }
  })
}

test "repair fails in the same ways with --short" with scenarios {
  with_eleven_rules(() => {
    expect run_command("repair --short line.tbl split.txt none.tbl 4")
      == refused(1, "no fallback accepts weight 200 g, color 65, blemish 0.0%")
    expect run_command("repair --short line.tbl buyer none.tbl 4")
      == refused(2, "buyer: no such file or folder")
    expect read_file_bytes("none.tbl") is none
    expect run_command("repair --short line.tbl marks.txt line.tbl 8")
      == refused(3, "line.tbl: it already exists")
  })
}

test "the other commands refuse --short" with scenarios {
  command = each(
    "rules --short line.tbl",
    "check --short line.tbl met.txt",
    "compile line.rules new --short",
  )
  with_eleven_rules(() => {
    expect run_command(command) == refused(2, "unknown option --short (see --help)")
    expect read_file_bytes("new") is none
  })
}

// Runs `repair` for a drawn buyer and fallbacks, and compares all that it does with the model.
fn repair_against_model(packed: [u8], seed: u32) {
  drawn = random_buyer(seed, edges_in(packed))
  var rng = random.new(seed), fallbacks = List.filled_by(16, outlet => u8(outlet))
  fallbacks.truncate(drawn.lines.size + 2)
  rng.shuffle(edit fallbacks)
  fallbacks.truncate(1 + rng.below(2 * fallbacks.size))

  with_tool(() => {
    write_file("t", packed)
    write_file("buyer", drawn.text)
    fallback_text = fallbacks.map(outlet => "{outlet}").join(" ")
    ran = run_command("repair t buyer new {fallback_text}")
    short = run_command("repair --short t buyer short {fallback_text}")
    expect read_file_bytes("short") == read_file_bytes("new")

    expected = expected_repair(packed, drawn, fallbacks) catch plain_repair.Refusal(refusal) {
      expect ran == refused(1, refusal.message) and read_file_bytes("new") is none
      expect short == ran
      return
    }

    expect ran == CommandResult { stdout: expected.text }
    expect short.exit_code == 0 and short.stderr == ""
    check_short_list(short.stdout, expected.text)

    saved = read_file_bytes("new") else panic("nothing was saved")
    expect edges_in(saved) == expected.edges
    expect old_outlets(saved, expected.outlets.keys()) == expected.outlets.values()
    expect (saved == packed) == expected.text.starts_with("No fruit moved.\n")

    // Each of the buyer's outlets is named once if `check` finds it without fruit, or else not at
    // all.
    checked = run_command("check new buyer")
    expect checked.exit_code == 0
    for line in drawn.lines {
      gets_none = checked.stdout.contains("Outlet {line.outlet} requires {line.wording}\nOK, but ")
      expect ran.stdout.count("Outlet {line.outlet} ") == if gets_none { 1 } else { 0 }
    }
  })
}

test "repair agrees with the model, on random cells" (seed: u32, buyer_seed: u32, is_crowded: Bool)
    with scenarios {
  repair_against_model(
    if is_crowded { crowded_table(seed) } else { random_table(seed) },
    buyer_seed,
  )
}

test "repair agrees with the model, where edges are to spare" (seed: u32, buyer_seed: u32)
    with scenarios {
  shape = tables.read(crowded_table(seed))
  written = rule_file.write(shape, random_rules(seed, shape.extent(), 8))
  repair_against_model(Legacy.compile(written), buyer_seed)
}
