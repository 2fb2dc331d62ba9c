// Tests of the command line. Those in tests/ also run the real main, and have a file for each
// subject.
import server/scenarios { CommandResult, run_command }

// Runs `scene` on a simulated machine that has the program and these files.
pub fn on_machine(files: [(Str, [u8])], scene: fn()) {
  scenarios.run(main, autostart: false, files: files, scene)
}

test "the program won't start without a folder" with scenarios {
  on_machine([("file", "")], () => {
    expect run_command("x")
      == CommandResult { exit_code: 1, stderr: "matrix-watch: \"x\": no such file or folder\n" }
    expect run_command("file").exit_code == 1
    expect run_command("").exit_code == 2
    expect run_command("--help").stdout.contains("usage")
  })
}
