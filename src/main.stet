// The command line, the four commands and their exit codes.
import cli
import io
import system
import ./audit
import ./edge_plans { TooManyEdges }
import ./failures { Failure }
import ./inputs { read_requirements, read_table, read_text }
import ./joins
import ./legacy { Legacy }
import ./recovery
import ./repair_report
import ./repairs { Repair, Stranded }
import ./report
import ./requirements
import ./routing { Routing }
import ./rule_file
import ./rules { Rule }
import ./tables { Outlet, Table }

// Reads a citrus grader's outlet tables.
type Command =
  | rules(table: cli.File)  // print the rules behind a table
  | check(table: cli.File, requirements: cli.File)  // list the bands that a buyer would refuse
  | compile(rules: cli.File, table: cli.File)  // make a new table from rules, by the old compiler
  | repair(RepairJob)  // make a new table that meets a buyer's requirements

Command is cli.Cli

data RepairJob {
  table: cli.File,
  requirements: cli.File,
  new_table: cli.File,
  fallbacks: Fallbacks,  // outlets from 0 to 15 for the fruit that must move, best first
  short: Bool,           // join the bands that moved into fewer lines
}
  where Set.of(fallbacks).size == fallbacks.size, "a fallback is repeated",
    not is_fallback(new_table.text()),
    "NEW_TABLE is missing, or looks like a fallback. Put ./ before such a name"

RepairJob is cli.Cli {
  table as "TABLE",
  requirements as "REQUIREMENTS",
  new_table as "NEW_TABLE",
  fallbacks as "FALLBACK"
}

// As an Outlet, a number such as -1 would be refused with a byte's range of 0 to 255.
type Fallback = Int where 0 <= it <= 15
type Fallbacks = List<Fallback> where it.size > 0

fn is_fallback(argument: Str) -> Bool {
  argument.to_int() is some(number) and Fallback.of(number) is not none
}

data Recovered { table: Table, rules: List<Rule>, text: Text }

// Reads a table and recovers its rules. The old compiler has the last word on whether they're
// right.
fn recover_file(file: cli.File) -> Recovered {
  claim if succeeds {
    any io.read(path) returned contents {
      path == file.path()
        and result.table == tables.read(contents)
        and any Legacy.compile(source) returned again {
          source == result.text and again == contents
        }
    }
  }

  claim if succeeds {
    any recovery.recover(table) returned found { table == result.table and found == result.rules }
  }

  claim if succeeds {
    any rule_file.write(table, found) returned text {
      result == Recovered { table, rules: found, text }
    }
  }

  (packed, table) = read_table(file)
  found = recovery.recover(table)
  text = rule_file.write(table, found)

  recompiled = Legacy.compile(text) catch e {
    fail Failure.not_recompiled(
      "the old compiler refused the recovered rules: line {e.line}: {e.message}"
    )
  }

  if recompiled != packed {
    fail Failure.not_recompiled("the recovered rules compile to a different table")
  }

  Recovered { table, rules: found, text }
}

fn print(text: Str) {
  claim if succeeds { io.printed() == text.bytes }
  claim succeeds or fails Failure.write_failed(_)

  io.write_stdout(text) catch e { fail Failure.write_failed("the output is incomplete: {e}") }
}

fn save_table(file: cli.File, packed: [u8]) {
  io.save_new(file.path(), packed) catch e { fail Failure.write_failed("{e.unquoted()}") }
}

// Whether both files were read, and `passes` says if that table meets all of those requirements.
spec fn is_verdict(passes: Bool, table_file: cli.File, requirements_file: cli.File) -> Bool {
  any recover_file(one) returned recovered {
    one == table_file and any read_requirements(other) returned wanted {
      other == requirements_file and passes == audit.meets_all(recovered.table, wanted)
    }
  }
}

// Whether the whole output is a report of every requirement's audit.
spec fn has_printed_report(table_file: cli.File, requirements_file: cli.File) -> Bool {
  any recover_file(one) returned recovered {
    one == table_file and any read_requirements(other) returned wanted {
      other == requirements_file and any report.write(table, rules, findings) returned text {
        table == recovered.table
          and rules == recovered.rules
          and findings == wanted.map(requirement => audit.examine(table, requirement))
          and io.printed() == text.bytes
      }
    }
  }
}

spec fn has_printed_rules(table_file: cli.File) -> Bool {
  any recover_file(file) returned recovered {
    file == table_file and io.printed() == recovered.text.bytes
  }
}

// Returns whether the table meets all the requirements.
fn check(table_file: cli.File, requirements_file: cli.File) -> Bool {
  claim if succeeds { is_verdict(result, table_file, requirements_file) }
  claim if succeeds { has_printed_report(table_file, requirements_file) }

  wanted = read_requirements(requirements_file)
  recovered = recover_file(table_file)
  findings = wanted.map(requirement => audit.examine(recovered.table, requirement))
  print(report.write(recovered.table, recovered.rules, findings))
  findings.all(finding => finding.offenses.is_empty())
}

// Whether the old compiler's table for the one file's text was saved as the other file.
spec fn has_saved_table(rules_file: cli.File, table_file: cli.File) -> Bool {
  any read_text(file) returned text {
    file == rules_file
      and any Legacy.compile(source) returned packed {
        source == text and any io.save_new(path, saved) returned _ {
          path == table_file.path() and saved == packed
        }
      }
  }
}

fn compile(rules_file: cli.File, table_file: cli.File) {
  claim if succeeds { has_saved_table(rules_file, table_file) }

  packed = Legacy.compile(read_text(rules_file)) catch legacy.BadRules(e) {
    fail Failure.bad_input("{rules_file}: line {e.line}: {e.message}")
  }

  save_table(table_file, packed)
}

// Whether a routing is made of this job's two files and its fallbacks.
spec fn is_routing_of(routing: Routing, job: RepairJob) -> Bool {
  any read_table(one) returned loaded {
    one == job.table and any read_requirements(other) returned wanted {
      other == job.requirements
        and routing.table == loaded.1
        and routing.wanted == wanted
        and routing.fallbacks.map(outlet => Int(outlet)) == job.fallbacks
    }
  }
}

// Whether the job's repaired table was saved, and the whole output is the report of that repair.
spec fn has_repaired(job: RepairJob) -> Bool {
  any repairs.repair(routing) returned repaired {
    is_routing_of(routing, job) and any io.save_new(path, saved) returned _ {
      path == job.new_table.path()
        and any tables.pack(table) returned packed { table == repaired.table and saved == packed }
        and tables.is_packing_of(saved, repaired.table)
        and any repair_report.write(reported) returned text {
          is_reported_as(repaired, reported, job.short) and io.printed() == text.bytes
        }
    }
  }
}

spec fn is_reported_as(repaired: Repair, reported: Repair, is_short: Bool) -> Bool {
  if not is_short { return reported == repaired }
  reported == Repair { ..repaired, moves: reported.moves }
    and joins.is_joining_of(reported.moves, repaired.moves)
}

spec fn has_no_repair(job: RepairJob) -> Bool {
  any repairs.repair(routing) failed _ { is_routing_of(routing, job) }
}

fn repair(job: RepairJob) {
  claim if succeeds { has_repaired(job) }
  claim if fails Failure.no_repair(_) { has_no_repair(job) }
  claim before io.save_new(_, _) { repairs.repair returned _ }
  claim before print(_) { io.save_new returned _ }

  wanted = read_requirements(job.requirements)
  (_, table) = read_table(job.table)
  fallbacks = job.fallbacks.map(number => Outlet(number))
  repaired = repairs.repair(Routing { table, wanted, fallbacks }) catch e {
    fail Failure.no_repair(match e {
      Stranded(stranded) => repair_report.stranded_text(stranded)
      TooManyEdges(crowded) => repair_report.too_many_edges_text(crowded)
    })
  }

  save_table(job.new_table, tables.pack(repaired.table))
  moves = if job.short { joins.joined(repaired.moves) } else { repaired.moves }
  print(repair_report.write(Repair { ..repaired, moves }))
}

// What an exit code of 0 or 1 promises.
spec fn is_done(command: Command, exit_code: Int) -> Bool {
  match command {
    :rules(table_file) => exit_code == 0 and has_printed_rules(table_file)
    :check(table_file, requirements_file) => exit_code <= 1
      and is_verdict(exit_code == 0, table_file, requirements_file)
      and has_printed_report(table_file, requirements_file)
    :compile(rules_file, table_file) => exit_code == 0 and has_saved_table(rules_file, table_file)
    :repair(job) => if exit_code == 0 {
      has_repaired(job)
    } else {
      exit_code == 1 and has_no_repair(job)
    }
  }
}

fn run(command: Command) -> u8 {
  claim if succeeds { is_done(command, result) }
  claim if fails Failure.no_repair(_) { is_done(command, 1) }
  claim if io.read failed or read_text failed { fails Failure.bad_input(_) }
  claim if tables.read failed or requirements.parse failed { fails Failure.bad_input(_) }

  match command {
    :rules(table_file) => print(recover_file(table_file).text)
    :check(table_file, requirements_file) => if not check(table_file, requirements_file) {
      return 1
    }
    :compile(rules_file, table_file) => compile(rules_file, table_file)
    :repair(job) => repair(job)
  }

  0
}

fn run_command_line() -> u8 {
  claim after cli.read<Command> returned command {
    if succeeds { is_done(command, result) }
  }

  claim after cli.read<Command> returned command {
    if fails Failure.no_repair(_) { is_done(command, 1) }
  }

  claim if io.read failed or read_text failed { fails Failure.bad_input(_) }
  claim if tables.read failed or requirements.parse failed { fails Failure.bad_input(_) }

  command = cli.read<Command>("outlets", prints_help: false) catch e {
    if e.reason is not :help { fail Failure.bad_input("{e} (see --help)") }
    print(e.help.map(line => "{line}\n").join(""))
    return 0
  }

  run(command)
}

fn report_error(exit_code: u8, message: Str) -> u8 {
  io.report(exit_code, "outlets: {system.unquoted_line(message)}")
}

fn main() -> u8 {
  // The only way to write a file is one that can't replace another.
  claim never uses files except [io.read, io.save_new]

  // Reading a table stops at the size of the largest one, however long the file is.
  claim before tables.read(packed) {
    any io.read(_, most_bytes) returned contents {
      contents == packed and most_bytes == tables.max_bytes
    }
  }

  // All output goes through `print`, and the exit code is always main's result, so the claims below
  // can't be bypassed. Unless it's told not to, cli.read prints the help and quits by itself.
  claim never uses Stdout except [print, cli.read]
  claim never uses Exit except [cli.read]
  claim before cli.read<Command>(prints_help: prints) { not prints }

  claim after cli.read<Command> returned command {
    if result <= 1 { is_done(command, result) }
  }

  // An input that's refused never passes.
  claim every cli.read<Command> failed e { e.reason is :help or result == 2 }
  claim if io.read failed or read_text failed { result == 2 }
  claim if tables.read failed or requirements.parse failed { result == 2 }
  claim if repairs.repair failed { result == 1 }

  // Output that was cut short never passes for the whole.
  claim if io.write_stdout failed { result == 3 }
  claim if io.save_new failed { result == 3 }

  run_command_line() catch failure {
    match failure {
      :no_repair(message) => report_error(1, message)
      :bad_input(message) => report_error(2, message)
      :write_failed(message) => report_error(3, message)
      :not_recompiled(message) => report_error(4, message)
    }
  }
}
