// What the tests in this folder share. They run the real main, and the real C code, on a simulated
// machine.
import server/scenarios { CommandResult, run_command }
import ../main

pub const navels: Str = embed "../../examples/navels.rules"
pub const export_buyer: Str = embed "../../examples/buyer.txt"

// Every table meets this, so only a refusal keeps `check` from exiting with 0.
pub const easy_buyer = "outlet 1: color at least 0\n"

// The machine starts with one file, navels.rules.
pub fn with_tool(scene: fn()) {
  scenarios.run(main.main, autostart: false, files: [("navels.rules", navels)], scene)
}

// The same, with those rules compiled to navels.tbl.
pub fn with_navels(scene: fn()) {
  with_tool(() => {
    expect run_command("compile navels.rules navels.tbl") == CommandResult {}
    scene()
  })
}

pub fn refused(exit_code: u8, message: Str) -> CommandResult {
  CommandResult { exit_code, stderr: "outlets: {message}\n" }
}
