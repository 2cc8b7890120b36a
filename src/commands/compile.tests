// The `compile` command.
import server/scenarios {
  CommandResult, check_all_or_nothing, check_concurrent, read_file, read_file_bytes, run_command,
  write_file,
}
import ../legacy { Legacy }
import ./fixtures { navels, refused, with_tool }

test "compile saves the old compiler's table" with scenarios {
  with_tool(() => {
    write_file("in", each(navels, "\u{feff}{navels}"))
    expect run_command("compile in out") == CommandResult {}
    expect read_file_bytes("out") == Legacy.compile(navels)
  })
}

test "compile saves nothing if the rules are missing or wrong" with scenarios {
  with_tool(() => {
    expect run_command("compile in out") == refused(2, "in: no such file or folder")
    write_file("in", "{navels}outlet 4: color over 50\n")
    expect run_command("compile in out")
      == refused(2, "in: line 11: the limit isn't between two bands")
    expect read_file("out") is none
  })
}

test "compile never overwrites a table" with scenarios {
  with_tool(() => {
    write_file("out", "the only copy")
    expect run_command("compile navels.rules out") == refused(3, "out: it already exists")
    expect read_file("out") == "the only copy"
  })
}

test "two compiles at once act as if one ran after the other" with scenarios {
  with_tool(() => {
    write_file("other.rules", "{navels}outlet 4: any fruit\n")
    check_concurrent("compile navels.rules out", "compile other.rules out")
  })
}

test "whatever fails, compile leaves a whole table or none" with scenarios {
  with_tool(() => check_all_or_nothing("compile navels.rules out", reads: ["rules out"]))
}
