// The `check` command.
import server/scenarios { CommandResult, read_file, read_file_bytes, run_command, write_file }
import ../buyers { random_buyer }
import ../legacy { Legacy }
import ../plain_ranges { edges_in }
import ../plain_report { expected_report }
import ../samples { random_table, table_from_random_rules }
import ./fixtures { export_buyer, navels, with_navels, with_tool }

// Runs `check` for several drawn buyers, and compares its whole output with the model's.
fn check_against_model(packed: [u8], buyer_seed: u32) {
  with_tool(() => {
    write_file("t", packed)
    rule_text = run_command("rules t").stdout
    expect Legacy.compile(rule_text) == packed

    for offset in u32(0)..3 {
      drawn = random_buyer(buyer_seed +% offset, edges_in(packed))
      expected = expected_report(packed, rule_text, drawn)
      write_file("buyer", drawn.text)
      expect run_command("check t buyer") == CommandResult {
        exit_code: if expected.has_offenses { 1 } else { 0 },
        stdout: expected.text,
      }
    }
  })
}

test "check lists the offending bands, and exits with 1" with scenarios {
  report_text = """
    Outlet 1 requires weight at least 170 g, color at least 75, blemish at most 2.0%
    FAILS: unacceptable fruit in 1 of its 2 bands.
      Sent by rule 3, outlet 1: weight at least 160 g and under 300 g, color at least 75, blemish at most 2.0%
        weight 160 g to 219 g, color 75 to 100, blemish 0.0% to 2.0%: too light at 160 g to 169 g

    Outlet 2 requires weight at least 120 g, color at least 60, blemish at most 5.0%
    OK: no unacceptable fruit in its 7 bands.

    """

  with_navels(() => {
    write_file("buyer", export_buyer)
    expect run_command("check navels.tbl buyer")
      == CommandResult { exit_code: 1, stdout: report_text }
  })
}

test "check exits with 0 only if every outlet passes" with scenarios {
  with_navels(() => {
    passing = export_buyer.replace("170 g", "160 g")
    write_file("buyer", "\u{feff}{passing}")
    expect run_command("check navels.tbl buyer").exit_code == 0
    write_file("buyer", passing.replace("at most 5.0%", "under 5.0%"))
    expect run_command("check navels.tbl buyer").exit_code == 1
  })
}

test "one failing outlet gives exit code 1, wherever it comes among all sixteen" with scenarios {
  failing = each(0..16)
  edges = List.filled_by(15, at => "{at + 1}").join(", ")
  var rule_text = "weight edges: none\ncolor edges: {edges}\nblemish edges: none\n", wanted = ""
  for outlet in reverse 1..16 { rule_text.add("outlet {outlet}: color at least {outlet}\n") }
  for outlet in 0..16 {
    wanted.add(
      "outlet {outlet}: color {if outlet == failing { "over" } else { "at least" }} {outlet}\n"
    )
  }

  with_tool(() => {
    write_file("t", Legacy.compile(rule_text))
    write_file("buyer", wanted)
    checked = run_command("check t buyer")
    expect checked.exit_code == 1
    expect checked.stdout.count("\nFAILS: ") == 1 and checked.stdout.count("\nOK: ") == 15
  })
}

test "check leaves the files that it reads alone" with scenarios {
  with_navels(() => {
    write_file("buyer", export_buyer)
    _ = run_command("check navels.tbl buyer")
    expect read_file("buyer") == export_buyer
    expect read_file_bytes("navels.tbl") == Legacy.compile(navels)
  })
}

test "check agrees with the old lookup, on random cells" (seed: u32, buyer_seed: u32)
    with scenarios {
  check_against_model(random_table(seed), buyer_seed)
}

test "check agrees with the old lookup, on overlapping rules" (seed: u32, buyer_seed: u32)
    with scenarios {
  check_against_model(table_from_random_rules(seed, random_table(seed, most_edges: 8)), buyer_seed)
}
