// Why a command stopped. Each case holds the message, and main gives it an exit code.

pub type Failure =
  | no_repair(Text)  // The inputs are good, but no table can meet them.
  | bad_input(Text)
  | write_failed(Text)
  | not_recompiled(Text)  // The old compiler didn't reproduce the table, which is a bug.
