// Helpers that let a test run the real main, on a simulated machine.
import server/scenarios { CommandResult, run_command }
import ../main

// Plays a scene on a machine that has these files, each as a name and its text.
pub fn with_files(files: [(Str, Str)], scene: fn()) {
  scenarios.run(main.main, autostart: false, () => {
    for (name, text) in files { scenarios.write_file(name, text) }
    scene()
  })
}

pub fn untangle(line: Str, files: [(Str, Str)], input: Str = "") -> CommandResult {
  var found: CommandResult? = none
  with_files(files, () => { found = run_command(line, input: input) })
  found else panic("the scene has been played")
}

// Runs --changes-only on two charts. `same` is the text of same.txt, which `options` may name.
pub fn changes_only(
  current: Str,
  proposed: Str,
  options: Str = "",
  same: Str = "",
) -> CommandResult {
  files = [("current.txt", current), ("proposed.txt", proposed), ("same.txt", same)]
  untangle("current.txt proposed.txt --changes-only {options}", files)
}

// Leaves out the notes on how the charts were read.
pub fn without_notes(found: CommandResult) -> CommandResult {
  errors = found.stderr.lines().filter(line => not line.contains(": note: "))
  CommandResult { ..found, stderr: errors.map(line => "{line}\n").join("") }
}
