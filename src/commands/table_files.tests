// How `rules`, `check` and `repair` read a table's file.
import server/scenarios { run_command, write_file }
import ../legacy { Legacy }
import ../samples { largest_table, sealed }
import ./fixtures { easy_buyer, navels, refused, with_tool }

test "a table that's missing or damaged gives no rules, report or repair" with scenarios {
  command = each("rules t", "check t buyer", "repair t buyer new 0")
  whole = samples.eight_cells()
  damaged: List<(List<u8>, Str)> = [
    ([], "it isn't a grader table"),
    (copy navels.bytes, "it isn't a grader table"),
    (copy Legacy.compile(navels)[..40], "its size doesn't match its bands"),
    (whole + [0], "its size doesn't match its bands"),
    (concat([whole[..13], [0x22], whole[14..]]), "its checksum is wrong"),
    (
      sealed(concat(["CGT1", [0, 1, 0, 0, 101, 0x12]])),
      "its edges are out of order, off the scale or too many",
    ),
    (sealed(concat(["CGT1", [0, 0, 0, 0x11]])), "it has an outlet after its last cell"),
  ]

  with_tool(() => {
    write_file("buyer", easy_buyer)
    expect run_command(command) == refused(2, "t: no such file or folder")
    for (packed, message) in damaged {
      write_file("t", packed)
      expect run_command(command) == refused(2, "t: {message}")
    }

    write_file("t", whole)
    expect run_command(command).exit_code == 0
  })
}

test "the largest table is read, and one more byte is too many" with scenarios {
  command = each("rules t", "check t buyer", "repair t buyer new 0")
  largest = largest_table(List.filled(32 * 32 * 32 / 2, u8(0x22)))

  with_tool(() => {
    write_file("buyer", easy_buyer)
    write_file("t", largest)
    expect run_command(command).exit_code == 0
    write_file("t", largest + [0])
    expect run_command(command) == refused(2, "t: it's larger than any table")
  })
}
