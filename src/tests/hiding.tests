// What --hide leaves out of the lines, and what it still shows.
import server/scenarios { run_command }
import ./helpers/disk { save_synced }
import ./helpers/runs { Terminal, live, once, with_workflows }
import ./helpers/samples { Few, cancelled, no_change, two_matrices, workflow }

// A matrix whose include entries give each job an image and a timeout.
fn noisy(versions: Str = "1, 2", linux_image: Str = "ubuntu") -> Text {
  images = "\{os: linux, image: {linux_image}}, \{os: mac, image: macos}"
  "os: [linux, mac], v: [{versions}], include: [{images}, \{timeout: 30}]"
}

type Field = os | v | image
type Build { is_mac: Bool, is_new: Bool, has_new_image: Bool? }

// Each build is a job of its own. Without any, the file is broken.
fn save_builds(path: Path, builds: Few<Build>?) {
  entries = (builds else return save_synced(path, workflow("os: ["))).map(build => {
    image = build.has_new_image.map(is_new => ", image: {Int(is_new)}") else ""
    "\{os: {if build.is_mac { "mac" } else { "linux" }}, v: {Int(build.is_new)}{image}}"
  })

  save_synced(path, workflow("include: [" + entries.join(", ") + "]"))
}

// Checks that `short` is `full` with nothing but hidden fields taken out of its job lines, and that
// it lists no job as both removed and added. Both are about one matrix.
fn check_hiding(short: [Text], full: [Text], hidden: [Field]) {
  expect short.size == full.size
  for at, line in short {
    if not line.starts_with("  ") {
      expect line == full[at]
      continue
    }

    (shown, whole) = (line.words().list(), full[at].words().list())
    expect shown.size > 2
    expect shown == whole.filter(word => {
      shown.has(word) or not hidden.any(field => word.starts_with("{field.name}="))
    })

    if line.strip_prefix("  - ") is some(job) { expect not short.has("  + {job}") }
  }
}

fn Terminal.new_lines(edit self) -> List<Text> { @news().lines().map(line => copy line) }

test "hidden fields are left out, and the lines keep their order" with scenarios {
  with_workflows([("wf/ci.yml", noisy())], () => {
    (code, lines) = once("--hide image --hide timeout wf")
    expect code == 3
    expect lines == [
      "ci.yml (new)",
      "  + test: os=mac v=1",
      "  + test: os=mac v=2",
      "  + test: os=linux v=1",
      "  + test: os=linux v=2",
      "net: 4 added, 0 removed (4 jobs, was 0)",
    ]
  })
}

test "an axis can be hidden, and a name that's unknown or repeated is no mistake" with scenarios {
  with_workflows([("wf/ci.yml", noisy())], () => {
    (code, lines) = once("--hide Image --hide time --hide os --hide os wf")
    expect code == 3
    expect lines == [
      "ci.yml (new)",
      "  + test: image=macos timeout=30 v=1",
      "  + test: image=macos timeout=30 v=2",
      "  + test: image=ubuntu timeout=30 v=1",
      "  + test: image=ubuntu timeout=30 v=2",
      "net: 4 added, 0 removed (4 jobs, was 0)",
    ]
  })
}

test "a mapping's keys aren't fields, and a job with nothing left is printed whole" with scenarios {
  with_workflows([("wf/ci.yml", `cfg: [{cc: gcc, image: a}], os: [linux]`)], () => {
    (name, line) = each(
      ("image", `  + test: cfg={cc: gcc, image: a}`),
      ("cfg", `  + test: cfg={cc: gcc, image: a} os=linux`),
    )

    expect once("--hide {name} --hide os wf")
      == (3, ["ci.yml (new)", line, "net: 1 added, 0 removed (1 job, was 0)"])
  })
}

test "a name to hide is given without a line's quotes, and may start with a dash" with scenarios {
  with_workflows([("wf/ci.yml", `"a:b": [1], "-x": [2], os: [linux]`)], () => {
    expect once("wf").1[1] == `  + test: -x=2 "a:b"=1 os=linux`
    expect once("--hide a:b --hide=-x wf").1[1] == "  + test: os=linux"
  })
}

test "a cancelled include entry is shown whole, whatever is hidden" with scenarios {
  includes = `include: [{os: linux, image: ubuntu}, {os: mac, image: macos}]`
  with_workflows([("wf/ci.yml", "os: [linux, mac], exclude: [\{os: mac}], {includes}")], () => {
    (code, lines) = once("--hide image wf")
    expect code == 3
    expect lines == [
      "ci.yml (new)",
      "  + test: os=linux",
      cancelled("ci.yml", "image=macos os=mac"),
      "net: 1 added, 0 removed (1 job, was 0)",
    ]
  })
}

test "a report of a save hides fields, except one that's all that changed" with scenarios {
  with_workflows([("wf/ci.yml", noisy())], () => {
    var terminal = live("--hide image --hide timeout wf")
    expect terminal.news() == "watching wf: 1 workflow, 4 jobs"

    save_synced("wf/ci.yml", workflow(noisy("2, 3")))
    expect terminal.news().lines() == [
      "ci.yml",
      "  - test: os=mac v=1",
      "  - test: os=linux v=1",
      "  + test: os=mac v=3",
      "  + test: os=linux v=3",
    ]

    save_synced("wf/ci.yml", workflow(noisy("2", linux_image: "debian")))
    expect terminal.news().lines() == [
      "ci.yml",
      "  - test: os=mac v=3",
      "  - test: image=ubuntu os=linux v=2",
      "  - test: os=linux v=3",
      "  + test: image=debian os=linux v=2",
    ]

    terminal.process.signal(:kill)
  })
}

test "the comparisons at Ctrl-C and at the opening hide fields" with scenarios {
  with_workflows([("old/ci.yml", noisy()), ("wf/ci.yml", noisy())], () => {
    wanted: List<Text> = [
      "ci.yml",
      "  + test: os=mac timeout=30 v=3",
      "  + test: os=linux timeout=30 v=3",
      "net: 2 added, 0 removed (6 jobs, was 4)",
    ]

    var terminal = live("--base wf --hide image wf")
    expect terminal.news() == "watching wf: 1 workflow, 4 jobs\n{no_change}"
    save_synced("wf/ci.yml", workflow(noisy("1, 2, 3")))
    expect terminal.news() == wanted.join("\n")
    expect terminal.interrupt() == wanted

    terminal = live("--base old --hide image wf")
    expect terminal.news() == "watching wf: 1 workflow, 6 jobs\n" + wanted.join("\n")
    terminal.process.signal(:kill)
  })
}

test "a removed job shows the hidden field that tells it from one that stays" with scenarios {
  images = `include: [{os: linux, image: ubuntu}, {os: mac, image: macos}]`
  was = "os: [linux, mac], v: [1, 2], {images}"
  now = "os: [linux, mac], v: [1], {images}"
  with_workflows([("old/ci.yml", was), ("wf/ci.yml", now)], () => {
    (code, lines) = once("--base old --hide v --hide image wf")
    expect code == 3
    expect lines == [
      "ci.yml",
      "  - test: os=mac v=2",
      "  - test: os=linux v=2",
      "net: 0 added, 2 removed (2 jobs, was 4)",
    ]
  })
}

test "a new file's jobs show a hidden field just if they would read the same without it"
    with scenarios {
  with_workflows([("wf/ci.yml", `os: [linux], v: [1, 2], include: [{os: mac, v: 1}]`)], () => {
    (code, lines) = once("--hide v wf")
    expect code == 3
    expect lines == [
      "ci.yml (new)",
      "  + test: os=linux v=1",
      "  + test: os=linux v=2",
      "  + test: os=mac",
      "net: 3 added, 0 removed (3 jobs, was 0)",
    ]
  })
}

test "each matrix of a deleted file shows only the hidden fields that tell its own jobs apart"
    with scenarios {
  with_workflows([], () => {
    save_synced("old/ci.yml", two_matrices("os: [linux], v: [1]", "os: [linux], v: [1, 2]"))
    (code, lines) = once("--base old --hide v wf")
    expect code == 3
    expect lines == [
      "ci.yml (deleted)",
      "  - build: os=linux",
      "  - test: os=linux v=1",
      "  - test: os=linux v=2",
      "net: 0 added, 3 removed (0 jobs, was 3)",
    ]
  })
}

test "whatever is hidden and saved, only the hidden fields differ from a run without --hide" (
  hidden: Few<Field>,
  first: Few<Build>,
  saves: [Few<Build>?; 3],
) with scenarios {
  with_workflows([], () => {
    for folder in ["old", "wf"] { save_builds("./{folder}/ci.yml", first) }
    arguments = hidden.map(field => "--hide {field.name} ").join("") + "--base old wf"
    var short = live(arguments), full = live()
    check_hiding(short.new_lines(), full.new_lines(), hidden)

    for builds in saves {
      save_builds("wf/ci.yml", builds)
      check_hiding(short.new_lines(), full.new_lines(), hidden)
    }

    check_hiding(short.interrupt(), full.interrupt(), hidden)
    ((code, lines), (full_code, full_lines)) = (once(arguments), once())
    expect code == full_code
    check_hiding(lines, full_lines, hidden)
  })
}

test "--hide needs a name, and the help describes it" with scenarios {
  with_workflows([("wf/ci.yml", noisy())], () => {
    refused = run_command(each("--once wf --hide", "--hide --once wf"))
    expect refused.exit_code == 2 and refused.stdout == ""
    expect run_command("--help").stdout.contains("--hide NAME  leave this field out")
  })
}
