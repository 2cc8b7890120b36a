// Compares `repair` with its slow model, on drawn tables, buyers and fallbacks.
import random
import server/scenarios { CommandResult, read_file_bytes, run_command, write_file }
import ../buyers { random_buyer }
import ../legacy { Legacy }
import ../plain_ranges { edges_in }
import ../plain_repair { expected_repair }
import ../samples { crowded_table, old_outlets, random_table, table_from_random_rules }
import ../short_lists { check_short_list }
import ./fixtures { refused, with_tool }

// Runs `repair` for a drawn buyer and fallbacks, and compares all that it does with the model.
fn repair_against_model(packed: [u8], seed: u32) {
  drawn = random_buyer(seed, edges_in(packed))
  var rng = random.new(seed), fallbacks = List.filled_by(16, outlet => u8(outlet))
  fallbacks.truncate(drawn.lines.size + 2)
  rng.shuffle(edit fallbacks)
  fallbacks.truncate(1 + rng.below(2 * fallbacks.size))

  with_tool(() => {
    write_file("t", packed)
    write_file("buyer", drawn.text)
    fallback_text = fallbacks.map(outlet => "{outlet}").join(" ")
    ran = run_command("repair t buyer new {fallback_text}")
    short = run_command("repair --short t buyer short {fallback_text}")
    expect read_file_bytes("short") == read_file_bytes("new")

    expected = expected_repair(packed, drawn, fallbacks) catch plain_repair.Refusal(refusal) {
      expect ran == refused(1, refusal.message) and read_file_bytes("new") is none
      expect short == ran
      return
    }

    expect ran == CommandResult { stdout: expected.text }
    expect short.exit_code == 0 and short.stderr == ""
    check_short_list(short.stdout, expected.text)

    saved = read_file_bytes("new") else panic("nothing was saved")
    expect edges_in(saved) == expected.edges
    expect old_outlets(saved, expected.outlets.keys()) == expected.outlets.values()
    expect (saved == packed) == expected.text.starts_with("No fruit moved.\n")

    // Each of the buyer's outlets is named once if `check` finds it without fruit, or else not at
    // all.
    checked = run_command("check new buyer")
    expect checked.exit_code == 0
    for line in drawn.lines {
      gets_none = checked.stdout.contains("Outlet {line.outlet} requires {line.wording}\nOK, but ")
      expect ran.stdout.count("Outlet {line.outlet} ") == if gets_none { 1 } else { 0 }
    }
  })
}

test "repair agrees with the model, on random cells" (seed: u32, buyer_seed: u32, is_crowded: Bool)
    with scenarios {
  repair_against_model(
    if is_crowded { crowded_table(seed) } else { random_table(seed) },
    buyer_seed,
  )
}

test "repair agrees with the model, where edges are to spare" (seed: u32, buyer_seed: u32)
    with scenarios {
  repair_against_model(table_from_random_rules(seed, crowded_table(seed)), buyer_seed)
}
