// The tests in this folder run the real main on a simulated machine.
import server/scenarios { CommandResult, run_command }
import ../main

pub const options = "--date 2027-04-01 --basins basins"

// Runs the scene on a new machine, which has just these files. Each is a name and its contents.
pub fn with_files(files: [(Str, Str)], scene: fn()) {
  scenarios.run(main.main, autostart: false, files: files.map(x => (x.0, x.1.bytes)), scene)
}

// Runs one command on a new machine, which has just these files.
pub fn run_on(files: [(Str, Str)], arguments: Str) -> CommandResult {
  var result = CommandResult {}
  with_files(files, () => { result = run_command(arguments) })
  result
}

pub fn refusal(message: Str) -> CommandResult {
  CommandResult { exit_code: 2, stderr: "snowpack: {message}\n" }
}
