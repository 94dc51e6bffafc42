// Runs the real main on a simulated machine.
import server/scenarios { CommandResult, run_command }
import ../main

pub fn with_tool(files: [(Str, [u8])] = [], scene: fn()) {
  scenarios.run(main.main, autostart: false, files: files, scene)
}

// Gives the command a day on standard input, and expects all that it prints.
pub fn expect_plan(day: Str, plan: Str) {
  with_tool(() => {
    expect run_command("", input: day) == CommandResult { stdout: plan }
  })
}

pub fn refused(message: Str) -> CommandResult {
  CommandResult { exit_code: 1, stderr: "package-room: {message}\n" }
}
