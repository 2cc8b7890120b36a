// These tests run the real main, and the real C code, on a simulated machine.
import random
import server/scenarios {
  CommandResult, check_all_or_nothing, check_concurrent, read_file, read_file_bytes, run_command,
  write_file,
}
import ./buyers { random_buyer }
import ./commands/fixtures { easy_buyer, export_buyer, navels, refused, with_navels, with_tool }
import ./plain_repair { expected_repair }
import ./plain_report { edges_in, expected_report }
import ./samples { crowded_table, old_outlets, random_rules, random_table, sealed }
import ./short_lists { check_short_list }

test "the help is for the command that was given" with scenarios {
  overview = """
    usage: outlets COMMAND
    Reads a citrus grader's outlet tables.
      rules TABLE                                      print the rules behind a table
      check TABLE REQUIREMENTS                         list the bands that a buyer would refuse
      compile RULES TABLE                              make a new table from rules, by the old compiler
      repair TABLE REQUIREMENTS NEW_TABLE FALLBACK...  make a new table that meets a buyer's requirements
      -h, --help

    """
  for_rules = "usage: outlets rules TABLE\nprint the rules behind a table\n  -h, --help\n"
  for_repair = """
    usage: outlets repair [options] TABLE REQUIREMENTS NEW_TABLE FALLBACK...
    make a new table that meets a buyer's requirements
      FALLBACK  outlets from 0 to 15 for the fruit that must move, best first
      --short   join the bands that moved into fewer lines
      -h, --help

    """

  with_tool(() => {
    expect run_command(each("--help", "-h", "help")) == CommandResult { stdout: overview }
    expect run_command("rules --help") == CommandResult { stdout: for_rules }
    expect run_command("repair --help") == CommandResult { stdout: for_repair }
  })
}

const eleven_rules = """
  weight edges: 100 g, 125 g, 145 g, 170 g, 200 g, 235 g, 280 g, 340 g, 420 g
  color edges: 35, 50, 65, 80
  blemish edges: 1.0%, 3.0%, 6.0%, 12.0%
  outlet 15: blemish over 12.0%
  outlet 15: weight under 100 g
  outlet 14: color under 35
  outlet 1: weight at least 280 g and under 420 g, color at least 65, blemish at most 3.0%
  outlet 2: weight at least 200 g and under 280 g, color at least 65, blemish at most 3.0%
  outlet 3: weight at least 145 g and under 200 g, color at least 65, blemish at most 3.0%
  outlet 4: weight at least 235 g and under 420 g, color at least 50, blemish at most 6.0%
  outlet 5: weight at least 145 g and under 235 g, color at least 50, blemish at most 6.0%
  outlet 6: weight under 145 g, color at least 50, blemish at most 6.0%
  outlet 7: weight at least 420 g
  outlet 8: any fruit

  """

fn with_eleven_rules(scene: fn()) {
  with_tool(() => {
    write_file("line.rules", eleven_rules)
    write_file("marks.txt", "outlet 4: blemish at most 5.0%\n")
    write_file(
      "three.txt",
      "outlet 7: blemish at most 6.0%\noutlet 1: color at least 70\noutlet 6: weight at least 150 g\n",
    )
    write_file("split.txt", "outlet 2: color at least 66\noutlet 4: weight at least 220 g\n")
    write_file("met.txt", "outlet 3: weight at least 145 g, color at least 65\n")
    expect run_command("compile line.rules line.tbl") == CommandResult {}
    scene()
  })
}

test "--short joins the bands and saves the same table, wherever it comes" with scenarios {
  arguments = each(
    "--short line.tbl marks.txt short.tbl 8",
    "line.tbl marks.txt --short short.tbl 8",
    "line.tbl marks.txt short.tbl 8 --short 9",
    "line.tbl marks.txt short.tbl 8 --short",
  )

  short = """
    Added blemish edge 5.0%
    Moved from outlet 4 to outlet 8:
      weight 235 g to 419 g, color 50 to 100, blemish 5.1% to 6.0%

    """
  long = """
    Added blemish edge 5.0%
    Moved from outlet 4 to outlet 8:
      weight 235 g to 279 g, color 50 to 64, blemish 5.1% to 6.0%
      weight 235 g to 279 g, color 65 to 79, blemish 5.1% to 6.0%
      weight 235 g to 279 g, color 80 to 100, blemish 5.1% to 6.0%
      weight 280 g to 339 g, color 50 to 64, blemish 5.1% to 6.0%
      weight 280 g to 339 g, color 65 to 79, blemish 5.1% to 6.0%
      weight 280 g to 339 g, color 80 to 100, blemish 5.1% to 6.0%
      weight 340 g to 419 g, color 50 to 64, blemish 5.1% to 6.0%
      weight 340 g to 419 g, color 65 to 79, blemish 5.1% to 6.0%
      weight 340 g to 419 g, color 80 to 100, blemish 5.1% to 6.0%

    """

  with_eleven_rules(() => {
    expect run_command("repair {arguments}") == CommandResult { stdout: short }
    expect run_command("repair line.tbl marks.txt long.tbl 8") == CommandResult { stdout: long }
    expect read_file_bytes("short.tbl") is some(saved) and read_file_bytes("long.tbl") == saved
  })
}

test "--short keeps the headings, and the lines that aren't bands" with scenarios {
  three = """
    Added color edge 70
    Moved from outlet 1 to outlet 8:
      weight 280 g to 419 g, color 65 to 69, blemish 0.0% to 3.0%
    Moved from outlet 6 to outlet 8:
      weight 100 g to 144 g, color 50 to 100, blemish 0.0% to 6.0%
    Moved from outlet 7 to outlet 8:
      weight 420 g or more, color 35 to 100, blemish 6.1% to 12.0%
    Outlet 6 now gets no fruit.

    """
  split = """
    Added weight edge 220 g
    Added color edge 66
    Moved from outlet 2 to outlet 4:
      weight 220 g to 279 g, color 65, blemish 0.0% to 3.0%
    Moved from outlet 2 to outlet 5:
      weight 200 g to 219 g, color 65, blemish 0.0% to 3.0%

    """

  with_eleven_rules(() => {
    expect run_command("repair line.tbl three.txt three.tbl 8 --short")
      == CommandResult { stdout: three }
    expect run_command("repair --short line.tbl split.txt split.tbl 4 5")
      == CommandResult { stdout: split }
    expect run_command("repair --short line.tbl met.txt met.tbl 8")
      == CommandResult { stdout: "No fruit moved.\n" }
  })
}

// One line would take in a clean 250 g fruit of color 70, which stays at outlet 2.
test "--short lists no fruit that stayed put" with scenarios {
  changes = """
    Moved from outlet 4 to outlet 8:
      weight 235 g to 279 g, color 50 to 64, blemish 0.0% to 6.0%
      weight 235 g to 279 g, color 65 to 100, blemish 3.1% to 6.0%

    """

  with_eleven_rules(() => {
    write_file("buyer", "outlet 4: weight at least 280 g\n")
    expect run_command("repair --short line.tbl buyer new 8") == CommandResult { stdout: changes }
  })
}

test "repair fails in the same ways with --short" with scenarios {
  with_eleven_rules(() => {
    expect run_command("repair --short line.tbl split.txt none.tbl 4")
      == refused(1, "no fallback accepts weight 200 g, color 65, blemish 0.0%")
    expect run_command("repair --short line.tbl buyer none.tbl 4")
      == refused(2, "buyer: no such file or folder")
    expect read_file_bytes("none.tbl") is none
    expect run_command("repair --short line.tbl marks.txt line.tbl 8")
      == refused(3, "line.tbl: it already exists")
  })
}

test "the other commands refuse --short" with scenarios {
  command = each(
    "rules --short line.tbl",
    "check --short line.tbl met.txt",
    "compile line.rules new --short",
  )
  with_eleven_rules(() => {
    expect run_command(command) == refused(2, "unknown option --short (see --help)")
    expect read_file_bytes("new") is none
  })
}

// Runs `repair` for a drawn buyer and fallbacks, and compares all that it does with the model.
fn repair_against_model(packed: [u8], seed: u32) {
  drawn = random_buyer(seed, edges_in(packed))
  var rng = random.new(seed), fallbacks = List.filled_by(16, outlet => u8(outlet))
  fallbacks.truncate(drawn.lines.size + 2)
  rng.shuffle(edit fallbacks)
  fallbacks.truncate(1 + rng.below(2 * fallbacks.size))

  with_tool(() => {
    write_file("t", packed)
    write_file("buyer", drawn.text)
    fallback_text = fallbacks.map(outlet => "{outlet}").join(" ")
    ran = run_command("repair t buyer new {fallback_text}")
    short = run_command("repair --short t buyer short {fallback_text}")
    expect read_file_bytes("short") == read_file_bytes("new")

    expected = expected_repair(packed, drawn, fallbacks) catch plain_repair.Refusal(refusal) {
      expect ran == refused(1, refusal.message) and read_file_bytes("new") is none
      expect short == ran
      return
    }

    expect ran == CommandResult { stdout: expected.text }
    expect short.exit_code == 0 and short.stderr == ""
    check_short_list(short.stdout, expected.text)

    saved = read_file_bytes("new") else panic("nothing was saved")
    expect edges_in(saved) == expected.edges
    expect old_outlets(saved, expected.outlets.keys()) == expected.outlets.values()
    expect (saved == packed) == expected.text.starts_with("No fruit moved.\n")

    // Each of the buyer's outlets is named once if `check` finds it without fruit, or else not at
    // all.
    checked = run_command("check new buyer")
    expect checked.exit_code == 0
    for line in drawn.lines {
      gets_none = checked.stdout.contains("Outlet {line.outlet} requires {line.wording}\nOK, but ")
      expect ran.stdout.count("Outlet {line.outlet} ") == if gets_none { 1 } else { 0 }
    }
  })
}

test "repair agrees with the model, on random cells" (seed: u32, buyer_seed: u32, is_crowded: Bool)
    with scenarios {
  repair_against_model(
    if is_crowded { crowded_table(seed) } else { random_table(seed) },
    buyer_seed,
  )
}

test "repair agrees with the model, where edges are to spare" (seed: u32, buyer_seed: u32)
    with scenarios {
  shape = tables.read(crowded_table(seed))
  written = rule_file.write(shape, random_rules(seed, shape.extent(), 8))
  repair_against_model(Legacy.compile(written), buyer_seed)
}
