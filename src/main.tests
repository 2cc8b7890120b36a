// These tests run the real main, and the real C code, on a simulated machine.
import server/scenarios {
  CommandResult, check_concurrent, read_file, read_file_bytes, run_command, write_file,
}
import ./samples

const navels: Str = embed "../examples/navels.rules"

fn with_tool(scene: fn()) {
  scenarios.run(main, autostart: false, files: [("navels.rules", navels)], scene)
}

fn refused(exit_code: u8, message: Str) -> CommandResult {
  CommandResult { exit_code, stderr: "outlets: {message}\n" }
}

test "compile saves the old compiler's table" with scenarios {
  with_tool(() => {
    write_file("in", each(navels, "\u{feff}{navels}"))
    expect run_command("compile in out") == CommandResult {}
    expect read_file_bytes("out") == Legacy.compile(navels)
  })
}

test "compile saves nothing if the rules are missing or wrong" with scenarios {
  with_tool(() => {
    expect run_command("compile in out") == refused(2, "in: no such file or folder")
    write_file("in", "{navels}outlet 4: color over 50\n")
    expect run_command("compile in out")
      == refused(2, "in: line 11: the limit isn't between two bands")
    expect read_file("out") is none
  })
}

test "compile never overwrites a table" with scenarios {
  with_tool(() => {
    write_file("out", "the only copy")
    expect run_command("compile navels.rules out") == refused(3, "out: it already exists")
    expect read_file("out") == "the only copy"
  })
}

test "two compiles at once act as if one ran after the other" with scenarios {
  with_tool(() => {
    write_file("other.rules", "{navels}outlet 4: any fruit\n")
    check_concurrent("compile navels.rules out", "compile other.rules out")
  })
}

fn with_navels(scene: fn()) {
  with_tool(() => {
    expect run_command("compile navels.rules navels.tbl") == CommandResult {}
    scene()
  })
}

test "the rules that are printed compile to the same file" with scenarios {
  with_navels(() => {
    printed = run_command("rules navels.tbl")
    expect printed.exit_code == 0 and printed.stderr == ""
    write_file("recovered.rules", printed.stdout)
    expect run_command("compile recovered.rules again.tbl") == CommandResult {}
    expect read_file_bytes("again.tbl") == read_file_bytes("navels.tbl")
  })
}

test "a table that's missing or damaged gives no rules" with scenarios {
  with_tool(() => {
    expect run_command("rules t") == refused(2, "t: no such file or folder")
    expect run_command("rules navels.rules") == refused(2, "navels.rules: it isn't a grader table")
    write_file("t", Legacy.compile(navels)[..40])
    expect run_command("rules t") == refused(2, "t: its size doesn't match its bands")
  })
}

test "rules aren't printed if the old compiler makes another table of them" with scenarios {
  with_navels(() => {
    Legacy.compile.answer_next(samples.eight_cells())
    expect run_command("rules navels.tbl")
      == refused(4, "the recovered rules compile to a different table")
  })
}
