// How `compile`, `check` and `repair` read a file of rules or requirements.
import server/scenarios { CommandResult, read_file_bytes, run_command, write_file }
import ./fixtures { easy_buyer, export_buyer, navels, refused, with_navels, with_tool }

// This is good as requirements, and as rules too once it has edges.
const two_lines =
  "outlet 2: color at least 80 # café ☕\r\n\n  # 🍊\noutlet 1: weight under 120 g\n"

fn refused_as_cut(file: Str, line_number: Int) -> CommandResult {
  refused(2, "{file}: line {line_number}: no line end. If the file is whole, add one")
}

test "requirements that are missing, empty or wrong don't pass" with scenarios {
  with_navels(() => {
    expect run_command("check navels.tbl buyer") == refused(2, "buyer: no such file or folder")
    write_file("buyer", "# to be agreed\n")
    expect run_command("check navels.tbl buyer") == refused(2, "buyer: it has no requirements")
    write_file("buyer", "{export_buyer}outlet 3: size over 5\n")
    expect run_command("check navels.tbl buyer")
      == refused(2, "buyer: line 4: expected weight, color or blemish")
    write_file("buyer", concat([easy_buyer, [0xff]]))
    expect run_command("check navels.tbl buyer") == refused(2, "buyer: it isn't UTF-8 text")
    expect run_command("check navels.tbl")
      == refused(2, "too few arguments for TABLE REQUIREMENTS: expected 2 (see --help)")
  })
}

test "a comment can't hide the requirement or the rule after a stray line break" with scenarios {
  with_navels(() => {
    write_file("in", "outlet 2: color at least 60 # agreed\routlet 1: weight at least 170 g\r")
    expect run_command("check navels.tbl in")
      == refused(2, "in: line 1: lines must end with LF or CR LF")

    write_file("in", navels.replace("# juice\n", "# juice\u{2028}"))
    expect run_command("compile in out")
      == refused(2, "in: line 6: lines must end with LF or CR LF")
    expect read_file_bytes("out") is none
  })
}

test "requirements or rules that were cut inside a line are refused" with scenarios {
  with_navels(() => {
    write_file("buyer", "outlet 2: color at least 8")
    write_file("cut.rules", navels.cut_text(" and under 300 g").0)
    expect run_command("check navels.tbl buyer") == refused_as_cut("buyer", 1)
    expect run_command("repair navels.tbl buyer new 3") == refused_as_cut("buyer", 1)
    expect run_command("compile cut.rules new") == refused_as_cut("cut.rules", 8)
    expect read_file_bytes("new") is none
  })
}

test "wherever a file is cut inside a line, that line is named" with scenarios {
  edges = "weight edges: 120 g\ncolor edges: 8, 80\nblemish edges: none\n"
  (command, whole) = each(
    ("check navels.tbl in", two_lines),
    ("repair navels.tbl in new 3", two_lines),
    ("compile in new", edges + two_lines),
  )

  with_navels(() => {
    var line_number = 1
    for at, byte in whole.bytes {
      if byte == '\n' {
        line_number += 1
        continue
      }

      write_file("in", whole.bytes[..=at])
      expect run_command(command) == refused_as_cut("in", line_number)
    }

    expect read_file_bytes("new") is none
    write_file("in", whole)
    expect run_command(command).stderr == ""
  })
}

test "a missing line end is named after a stray break, and before other mistakes" with scenarios {
  command = each("check no.tbl in", "repair no.tbl in new 3", "compile in new")
  with_tool(() => {
    write_file("in", "\u{feff}wrong # see outlet 1: above\n\n ")
    expect run_command(command) == refused_as_cut("in", 3)
    write_file("in", "wrong\none\rtwo\nthree")
    expect run_command(command) == refused(2, "in: line 2: lines must end with LF or CR LF")
  })
}

test "a file that isn't UTF-8 is told so before its line ends are judged" with scenarios {
  with_tool(() => {
    write_file("in", concat(["one\rtwo\n", [0xff], "three"]))
    expect run_command("compile in new") == refused(2, "in: it isn't UTF-8 text")
  })
}

test "only one byte-order mark is set aside, so a break after a second is stray" with scenarios {
  with_tool(() => {
    write_file("in", "\u{feff}\u{feff}\r{navels}")
    expect run_command("compile in new")
      == refused(2, "in: line 1: lines must end with LF or CR LF")
    write_file("in", "\u{feff}\r{navels}")
    expect run_command("compile in new") == CommandResult {}
  })
}

test "a line that's cut inside its first character is refused" with scenarios {
  with_tool(() => {
    write_file("in", concat([navels, "é".bytes[..1]]))
    expect run_command("compile in new") == refused_as_cut("in", 11)
  })
}

test "an empty file has no line to end" with scenarios {
  no_edges = "expected the weight edges, color edges and blemish edges, in that order"
  with_navels(() => {
    write_file("in", each("", "\u{feff}"))
    expect run_command("check navels.tbl in") == refused(2, "in: it has no requirements")
    expect run_command("repair navels.tbl in new 3") == refused(2, "in: it has no requirements")
    expect run_command("compile in new") == refused(2, "in: line 1: {no_edges}")
  })
}

test "a requirement that's joined onto a comment is refused" with scenarios {
  command = each("check navels.tbl in", "repair navels.tbl in new 3")
  with_navels(() => {
    write_file("in", "outlet 2: color at least 60 # second gradeoutlet 1: weight at least 170 g\n")
    expect run_command(command) == refused(2, "in: line 1: a comment may hide a requirement")
    expect read_file_bytes("new") is none
  })
}

test "a comment may name an outlet, or be a whole requirement, or follow a rule" with scenarios {
  verdict = "Outlet 2 requires color at least 60\nOK: no unacceptable fruit in its 7 bands.\n"
  with_navels(() => {
    write_file(
      "buyer",
      "# outlet 1: weight at least 170 g\noutlet 2: color at least 60 # as at outlet 1, but paler\n",
    )
    expect run_command("check navels.tbl buyer") == CommandResult { stdout: verdict }

    write_file("in", navels.replace("# juice", "# was outlet 7: any fruit"))
    expect run_command("compile in out") == CommandResult {}
    expect read_file_bytes("out") == read_file_bytes("navels.tbl")
  })
}
