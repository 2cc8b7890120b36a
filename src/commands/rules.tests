// The `rules` command, and the check of recovered rules that it shares with `check`.
import server/scenarios { CommandResult, read_file_bytes, run_command, write_file }
import ../legacy { Legacy }
import ../samples
import ./fixtures { easy_buyer, refused, with_navels }

test "the rules that are printed compile to the same file" with scenarios {
  with_navels(() => {
    printed = run_command("rules navels.tbl")
    expect printed.exit_code == 0 and printed.stderr == ""
    write_file("recovered.rules", printed.stdout)
    expect run_command("compile recovered.rules again.tbl") == CommandResult {}
    expect read_file_bytes("again.tbl") == read_file_bytes("navels.tbl")
  })
}

test "nothing is printed unless the old compiler makes the same table of the rules" with scenarios {
  command = each("rules navels.tbl", "check navels.tbl buyer")
  with_navels(() => {
    write_file("buyer", easy_buyer)
    Legacy.compile.answer_next(samples.eight_cells())
    expect run_command(command) == refused(4, "the recovered rules compile to a different table")

    Legacy.compile.answer_next(legacy.BadRules { line: 6, message: "expected a number" })
    expect run_command(command)
      == refused(4, "the old compiler refused the recovered rules: line 6: expected a number")
  })
}
