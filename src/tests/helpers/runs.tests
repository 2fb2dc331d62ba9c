// Ways to set up the folders, run the program and read what it prints.
import io
import server/scenarios { HostProcess, main_host, start_command }
import /src/main { on_machine }
import ./disk { make_folder, on_disk, pause }
import ./samples { usual, workflow }

// Runs `scene` with the folders old and wf, and a workflow at each path that has the given matrix.
pub fn with_workflows(matrices: [(Str, Str)], scene: fn()) {
  texts = matrices.map(((path, matrix)) => (path, workflow(matrix)))
  on_machine(texts.map(((path, text)) => (path, text.bytes)), () => {
    for folder in ["old", "wf"] { make_folder("./{folder}") }
    scene()
  })
}

// Runs `scene` with the usual matrix in old/ci.yml, and this one in wf/ci.yml.
pub fn beside_base(matrix: Str, scene: fn()) {
  with_workflows([("old/ci.yml", usual), ("wf/ci.yml", matrix)], scene)
}

// Returns the exit code and the lines of a run, which has to end within two seconds.
pub fn once(arguments: Str = "--base old wf") -> (Int?, List<Text>) {
  process = start_command("--once {arguments}")
  code = process.wait_for_exit(2s)
  expect process.stderr() == ""
  (code, process.stdout().lines().map(line => copy line))
}

// A running program, and how much of its output the test has seen.
pub type Terminal { pub process: HostProcess, seen: Int = 0 }

// Starts the program, and leaves it running.
pub fn live(arguments: Str = "--base old wf") -> Terminal {
  Terminal { process: start_command(arguments) }
}

// Returns what has been printed since the last call, once there's been time for it.
pub fn Terminal.news(edit self) -> Text {
  pause(2000)
  output = @process.stdout()
  output[replace(edit @seen, output.size)..].trim()
}

// Presses Ctrl-C, and returns what's printed after that, which has to begin with an empty line.
pub fn Terminal.interrupt(self) -> List<Text> {
  before = @process.stdout().size
  @process.signal(:int)
  expect @process.wait_for_exit(1s) == 130 and @process.stderr() == ""

  output = @process.stdout()
  expect output[before..].starts_with("\n")
  output[before + 1..].lines().map(line => copy line)
}

// Changes files as someone whom permissions don't bind. The program is stopped meanwhile, so that
// they always bind it.
pub fn Terminal.as_root(self, change: fn() fails io.Error) {
  @process.signal(:stop)
  main_host().edit_disk(disk => { disk.ignores_modes = true })
  on_disk(change)
  main_host().edit_disk(disk => { disk.ignores_modes = false })
  @process.signal(:cont)
}

// Runs `scene` while the program watches wf, which starts with a.yml.
pub fn watching(scene: fn(edit Terminal)) {
  with_workflows([("wf/a.yml", "os: [linux, mac]")], () => {
    var terminal = live("wf")
    expect terminal.news() == "watching wf: 1 workflow, 2 jobs"
    scene(edit terminal)
    expect terminal.process.exit_code() is none and terminal.process.stderr() == ""
    terminal.process.signal(:int)
    expect terminal.process.wait_for_exit(1s) is not none
  })
}
