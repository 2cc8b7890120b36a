// How `repair` reads its NEW_TABLE and its fallbacks.
import server/scenarios { CommandResult, read_file_bytes, run_command, write_file }
import ./fixtures { easy_buyer, export_buyer, refused, with_navels, with_tool }

const no_new_table = "NEW_TABLE is missing, or looks like a fallback. Put ./ before such a name"

test "fallbacks that are missing, repeated or out of range are refused first" with scenarios {
  (fallbacks, message) = each(
    ("", "too few arguments for TABLE REQUIREMENTS NEW_TABLE FALLBACK...: expected at least 4"),
    ("2 3 2", "a fallback is repeated"),
    ("3 03", "a fallback is repeated"),
    ("2 16", "FALLBACK must be 0 to 15"),
    ("-1", "FALLBACK must be 0 to 15"),
    ("256", "FALLBACK must be 0 to 15"),
    ("two", "FALLBACK has to be an integer"),
  )

  with_tool(() => {
    expect run_command("repair t buyer new {fallbacks}") == refused(2, "{message} (see --help)")
  })
}

test "a forgotten NEW_TABLE isn't filled by the best fallback" with scenarios {
  with_navels(() => {
    write_file("buyer", export_buyer)
    expect run_command("repair navels.tbl buyer 2 3") == refused(2, "{no_new_table} (see --help)")
    expect read_file_bytes("2") is none
  })
}

test "no argument can be both a fallback and a NEW_TABLE, and each is one of them" with scenarios {
  spellings = List.filled_by(18, number => "{number}") + ["256", "2.0", "0x2", "1_0", "two", "٢"]
  prefix = each("", "0", "00000000000000000000", "+", "+0", "-")
  refusal = refused(2, "{no_new_table} (see --help)")
  success = CommandResult { stdout: "No fruit moved.\n" }
  with_navels(() => {
    write_file("buyer", easy_buyer)
    for at, spelling in spellings {
      word = prefix + spelling
      is_fallback = run_command("repair -- navels.tbl buyer new{at} {word}").exit_code == 0
      as_name = run_command("repair -- navels.tbl buyer {word} 3")
      expect as_name == if is_fallback { refusal } else { success }
      expect (read_file_bytes(word) is none) == is_fallback
    }
  })
}

test "a table can still have a number in its name" with scenarios {
  name = each("./2", "2.tbl", "2027")
  with_navels(() => {
    write_file("buyer", export_buyer)
    expect run_command("repair navels.tbl buyer {name} 2 3").exit_code == 0
    expect run_command("check {name} buyer").exit_code == 0
    expect run_command("compile navels.rules 3") == CommandResult {}
    expect read_file_bytes("3") == read_file_bytes("navels.tbl")
  })
}
