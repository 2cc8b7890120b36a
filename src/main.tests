// The help. Each command's own tests are in commands/.
import server/scenarios { CommandResult, run_command }
import ./commands/fixtures { with_tool }

test "the help is for the command that was given" with scenarios {
  overview = """
    usage: outlets COMMAND
    Reads a citrus grader's outlet tables.
      rules TABLE                                      print the rules behind a table
      check TABLE REQUIREMENTS                         list the bands that a buyer would refuse
      compile RULES TABLE                              make a new table from rules, by the old compiler
      repair TABLE REQUIREMENTS NEW_TABLE FALLBACK...  make a new table that meets a buyer's requirements
      -h, --help

    """
  for_rules = "usage: outlets rules TABLE\nprint the rules behind a table\n  -h, --help\n"
  for_repair = """
    usage: outlets repair [options] TABLE REQUIREMENTS NEW_TABLE FALLBACK...
    make a new table that meets a buyer's requirements
      FALLBACK  outlets from 0 to 15 for the fruit that must move, best first
      --short   join the bands that moved into fewer lines
      -h, --help

    """

  with_tool(() => {
    expect run_command(each("--help", "-h", "help")) == CommandResult { stdout: overview }
    expect run_command("rules --help") == CommandResult { stdout: for_rules }
    expect run_command("repair --help") == CommandResult { stdout: for_repair }
  })
}
