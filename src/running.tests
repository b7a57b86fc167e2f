// Runs the real main on a simulated machine, which has a straight rope in the file "line".
import server/scenarios { CommandResult, run_command }
import ./main

pub const line = "rope 0,0 9,0\n"

pub fn with_tool(scene: fn()) {
  scenarios.run(main.main, autostart: false, files: [("line", line)], scene)
}

// Checks that `steps` prints just these lines.
pub fn expect_steps(input: Str, lines: Str) {
  with_tool(() => {
    expect run_command("steps -", input: input) == CommandResult { stdout: "{lines}\n" }
  })
}
