// Runs the real main on a simulated machine, for main.tests and the command_*.tests files.
import server/scenarios { CommandResult, run_command }
import ./main

// Runs a test's commands on a machine that has these files.
pub fn with_files(files: [(Str, [u8])], scene: fn()) {
  scenarios.run(main.main, autostart: false, files: files, scene)
}

// The same, where the only file is `river`.
pub fn with_river(text: Str, scene: fn()) { with_files([("river", text)], scene) }

pub fn expect_summary(river: Str, stdout: Str, seed: Int = 1) {
  with_river(river, () => {
    expect run_command("river --summary --seed {seed}") == CommandResult { stdout }
  })
}

pub fn expect_losses(river: Str, stdout: Str, options: Str = "") {
  with_river(river, () => {
    expect run_command("river --losses {options}") == CommandResult { stdout }
  })
}

pub fn expect_refusal(text: Str, message: Str) {
  with_river(text, () => {
    expect run_command("river") == CommandResult { exit_code: 1, stderr: "water: {message}\n" }
  })
}
