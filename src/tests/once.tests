// The comparison that --once prints, and the bases that are refused.
import tasks
import server/scenarios { start_command }
import ./helpers/disk {
  make_folder, pause, remove, rename_unsynced, save_synced, save_unsynced, set_mode,
}
import ./helpers/neighbors {
  Beat, Delay, Neighbor, make_and_remove, while_never_still, while_open, while_repeating,
}
import ./helpers/runs { beside_base, once, with_workflows }
import ./helpers/samples { axes, cancels, no_change, runaway, two_matrices, usual, workflow }

const usual_jobs: List<Text> = [
  "  + test: os=linux v=1",
  "  + test: os=linux v=2",
  "  + test: os=mac v=1",
  "  + test: os=mac v=2",
]

// Returns what a run with the base old says of it, on standard error.
fn refusal() -> Text {
  process = start_command(each("--once --base old wf", "--base old wf"))
  expect process.wait_for_exit(2s) == 1 and process.stdout() == ""
  process.stderr().trim_prefix("matrix-watch: ").trim()
}

test "reordering is no net change, and with no base every job is listed" with scenarios {
  beside_base("v: [2, 1], os: [mac, linux]", () => {
    expect once() == (0, [no_change])
    expect once("--base wf wf") == (0, [no_change])
    expect once("wf")
      == (3, ["ci.yml (new)"] + usual_jobs + ["net: 4 added, 0 removed (4 jobs, was 0)"])
  })
}

test "the net line counts the lines above it" with scenarios {
  beside_base(`os: [linux, mac], v: [2, 3], exclude: [{os: mac, v: 3}]`, () => {
    (code, lines) = once()
    expect code == 3
    expect lines == [
      "ci.yml",
      "  - test: os=linux v=1",
      "  - test: os=mac v=1",
      "  + test: os=linux v=3",
      "net: 1 added, 2 removed (3 jobs, was 4)",
    ]
  })
}

test "a renamed file or matrix is no net change" with scenarios {
  with_workflows([("old/ci.yml", usual), ("wf/main.yml", usual)], () => {
    expect once() == (0, ["main.yml (renamed from ci.yml)", no_change])

    remove("wf/main.yml")
    save_synced("wf/ci.yml", workflow(usual).replace("test:", "check:"))
    expect once() == (0, ["ci.yml", "  check (renamed from test)", no_change])
  })
}

test "matrices that trade names are each compared with their own past" with scenarios {
  with_workflows([], () => {
    save_synced("old/ci.yml", two_matrices(build: "os: [linux]", test_matrix: "os: [mac]"))
    save_synced("wf/ci.yml", two_matrices(build: "os: [mac]", test_matrix: "os: [linux]"))
    (code, lines) = once()
    expect code == 3
    expect lines == [
      "ci.yml",
      "  - build: os=linux",
      "  + build: os=mac",
      "  - test: os=mac",
      "  + test: os=linux",
      "net: 2 added, 2 removed (2 jobs, was 2)",
    ]
  })
}

test "a file that was renamed and edited is paired by the jobs that it shares" with scenarios {
  edited = usual + `, exclude: [{os: mac, v: 1}]`
  matrices = [("old/ci.yml", usual), ("wf/a.yml", "os: [linux], v: [1]"), ("wf/b.yml", edited[..])]
  with_workflows(matrices, () => {
    (code, lines) = once()
    expect code == 3
    expect lines == [
      "a.yml (new)",
      "  + test: os=linux v=1",
      "b.yml (renamed from ci.yml and edited)",
      "  - test: os=mac v=1",
      "net: 1 added, 1 removed (4 jobs, was 4)",
    ]
  })
}

test "a broken file keeps its base file's jobs, and a broken base file has none" with scenarios {
  too_many = axes("a b c d e f g h")
  matrices = [("old/ci.yml", usual), ("wf/ci.yml", too_many[..]), ("wf/x.yml", "os: [a]")]
  with_workflows(matrices, () => {
    expect once()
      == (1, [runaway, "x.yml (new)", "  + test: os=a", "net: 1 added, 0 removed (5 jobs, was 4)"])

    rest: List<Text> = [
      "x.yml (deleted)",
      "  - test: os=a",
      "net: 4 added, 1 removed (4 jobs, was 1)",
    ]
    expect once("--base wf old") == (3, ["ci.yml (parses again)"] + usual_jobs + rest)
  })
}

test "a file that's open for writing keeps its base file's jobs" with scenarios {
  beside_base(usual, () => {
    while_open("wf/ci.yml", () => {
      expect once() == (1, ["ci.yml: still open for writing", no_change])
    })
  })
}

test "what can't be read keeps its base files' jobs, but not their warnings" with scenarios {
  beside_base(usual, () => {
    make_folder("old/x")
    make_folder("wf/x")
    save_synced("old/x/broken.yml", workflow("n: 1"))
    save_synced("old/x/cancels.yml", workflow(cancels))
    for name in ["broken.yml", "cancels.yml"] { save_synced("wf/x/{name}", workflow("n: [1]")) }

    locked: List<Text> = if each(false, true) { ["x"] } else { ["x/broken.yml", "x/cancels.yml"] }
    top: Path = "wf"
    for name in locked {
      set_mode(top.inside(name) else panic("the names are plain"), 0)
    }

    lines = locked.map(name => "{name}: can't be read: access is denied")
    expect once() == (1, lines + ["net: 0 added, 0 removed (5 jobs, was 5)"])
  })
}

test "a file that's never still keeps its base file's jobs" with scenarios {
  beside_base(usual, () => {
    while_never_still("wf/ci.yml", () => {
      expect once() == (1, ["ci.yml: still changing", no_change])
    })
  })
}

test "a new workflow that's missing at every look is still changing" with scenarios {
  beside_base(usual, () => {
    while_repeating(
      _ => {
        save_unsynced("wf/gen.yml", workflow("n: [1]"))
        rename_unsynced("wf/gen.yml", "wf/gen.yml~")
        pause(60)
      },
      () => { expect once() == (1, ["gen.yml: still changing", no_change]) },
    )
  })
}

test "a subfolder that keeps moving is no hindrance if it's seen to have no workflows"
    with scenarios {
  beside_base(usual, () => {
    make_folder("wf/x0")
    while_repeating(
      count => {
        rename_unsynced("wf/x{count}", "wf/x{count + 1}")
        pause(3)
      },
      () => { expect once() == (0, [no_change]) },
    )
  })
}

test "one save, at any moment of a run, isn't taken for a file that's never still" with scenarios {
  (delay, is_busy) = (each(0, 50, 100, 105, 150, 155, 210, 215, 310, 315), each(false, true))
  with_workflows([("wf/ci.yml", usual)], () => {
    while_repeating(
      _ => if is_busy { make_and_remove("wf/t") } else { pause(50) },
      () => {
        (result, _) = tasks.all(
          () => once("--base wf wf"),
          () => {
            pause(delay)
            save_unsynced("wf/ci.yml", workflow("v: [2, 1], os: [mac, linux]"))
          },
        )

        expect result == (0, [no_change])
      },
    )
  })
}

test "whatever a neighbor keeps doing, a run ends in time, and fails just if a workflow is busy" (
  neighbor: Neighbor,
  beat: Beat,
  delay: Delay,
  is_in_base: Bool,
) with scenarios {
  var matrices: List<(Str, Str)> = [
    ("old/ci.yml", usual),
    ("wf/ci.yml", usual),
    ("wf/x0/gen0.yml", ""),
  ]
  if is_in_base { matrices.push(("old/x0/gen0.yml", "")) }

  with_workflows(matrices, () => {
    while_repeating(
      count => neighbor.step(count, beat),
      () => {
        pause(delay)
        (code, lines) = once("--base old wf")
        changing = lines.count(line => line.ends_with(".yml: still changing"))
        match neighbor {
          :makes_a_folder | :makes_new_folders | :sets_the_top_mode =>
            expect (code, lines) == (0, [no_change])
          else => expect code == 1 and changing > 0 and lines[changing..] == [no_change]
        }

        // Only this neighbor has several workflows.
        expect changing <= 1 or neighbor is :makes_new_workflows
      },
    )
  })
}

test "a base is refused unless all of it can be read" with scenarios {
  beside_base(usual, () => {
    while_open("old/ci.yml", () => {
      expect refusal() == "can't use the base old: ci.yml: still open for writing"
    })

    make_folder("old/x")
    set_mode("old/x", 0)
    expect refusal() == "can't use the base old: x: can't be read: access is denied"

    set_mode("old/x", 0o755)
    remove("old")
    expect refusal() == `"old": no such file or folder`
  })
}

test "a base that's never still is refused" with scenarios {
  beside_base(usual, () => {
    while_never_still("old/ci.yml", () => {
      expect refusal() == "can't use the base old: ci.yml: still changing"
    })
  })
}

test "a base that's slow to settle leaves time for a folder that never does" with scenarios {
  beside_base(usual, () => {
    busy_until = Clock.monotonic() + 500ms + each(300ms, 800ms, 870ms)
    while_repeating(
      _ => {
        if Clock.monotonic() < busy_until { set_mode("old/ci.yml", 0o644) }
        make_and_remove("old/t")
        save_unsynced("wf/ci.yml", workflow("os: [a]"))
        pause(2)
      },
      () => { expect once() == (1, ["ci.yml: still changing", no_change]) },
    )
  })
}
