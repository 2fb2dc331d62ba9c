// Plain saves, renames and deletions, and a folder that goes away.
import file_details
import io
import server/scenarios
import ./helpers/disk { make_folder, on_disk, remove, rename_synced, save_synced }
import ./helpers/runs { live, watching, with_workflows }
import ./helpers/samples { workflow }

test "saves and deletions are reported, anywhere below the folder" with scenarios {
  watching(terminal => {
    save_synced("wf/a.yml", workflow("os: [linux, bsd]"))
    expect terminal.news() == "a.yml\n  - test: os=mac\n  + test: os=bsd"

    make_folder("wf/x/y")
    save_synced("wf/x/y/b.yaml", workflow("n: [1]"))
    expect terminal.news() == "x/y/b.yaml (new)\n  + test: n=1"

    remove("wf/x")
    expect terminal.news() == "x/y/b.yaml (deleted)\n  - test: n=1"
  })
}

test "renaming a file or its folder adds and removes nothing" with scenarios {
  watching(terminal => {
    make_folder("wf/x")
    rename_synced("wf/a.yml", "wf/x/b.yaml")
    expect terminal.news() == "x/b.yaml (renamed from a.yml)"

    rename_synced("wf/x", "wf/y")
    expect terminal.news() == "y/b.yaml (renamed from x/b.yaml)"

    save_synced("wf/y/b.yaml", workflow("os: [linux]"))
    expect terminal.news() == "y/b.yaml\n  - test: os=mac"
  })
}

test "a workflow is deleted if it loses its extension, or a symbolic link takes its place"
    with scenarios {
  with_workflows([("wf/ci.yml", "os: [linux, mac]")], () => {
    var terminal = live("wf")
    expect terminal.news() == "watching wf: 1 workflow, 2 jobs"

    deleted = "ci.yml (deleted)\n  - test: os=linux\n  - test: os=mac"
    rename_synced("wf/ci.yml", "wf/ci.yml.off")
    expect terminal.news() == deleted

    on_disk(() => io.copy_file("wf/ci.yml.off", "wf/ci.yml"))
    expect terminal.news() == "ci.yml (new)\n  + test: os=linux\n  + test: os=mac"

    on_disk(() => file_details.make_symlink("ci.yml.off", "wf/next"))
    rename_synced("wf/next", "wf/ci.yml")
    expect terminal.news() == deleted

    // Without a base, Ctrl-C has nothing to sum up.
    before = terminal.process.stdout()
    terminal.process.signal(:int)
    expect terminal.process.wait_for_exit(1s) == 130
    expect terminal.process.stdout() == before and terminal.process.stderr() == ""
  })
}

test "the folder itself may be removed and made again" with scenarios {
  watching(terminal => {
    remove("wf")
    expect terminal.news().lines() == [
      "a.yml (deleted)",
      "  - test: os=linux",
      "  - test: os=mac",
      "wf is gone: waiting for it to come back",
    ]

    make_folder("wf")
    save_synced("wf/a.yml", workflow("n: [1]"))
    expect terminal.news() == "a.yml (new)\n  + test: n=1"

    // When it's replaced at once, only the real difference is reported.
    remove("wf")
    make_folder("wf")
    save_synced("wf/a.yml", workflow("n: [1, 2]"))
    expect terminal.news() == "a.yml\n  + test: n=2"
  })
}

test "a file in the folder's place is waited out" with scenarios {
  watching(terminal => {
    remove("wf")
    save_synced("wf", "")
    expect terminal.news().lines() == [
      "a.yml (deleted)",
      "  - test: os=linux",
      "  - test: os=mac",
      "wf is gone: waiting for it to come back",
    ]

    remove("wf")
    make_folder("wf")
    save_synced("wf/a.yml", workflow("n: [1]"))
    expect terminal.news() == "a.yml (new)\n  + test: n=1"
  })
}

test "a file can't send control characters to the terminal" with scenarios {
  watching(terminal => {
    save_synced("wf/a.yml", `{"\e[2J": 1, "\e[2J": 2}`)
    expect terminal.news() == "a.yml:1: the key \"\u{fffd}[2J\" is used twice (keeping its 2 jobs)"
  })
}
