// Watching with --base: the opening, the net line and the comparison at Ctrl-C.
import server/scenarios { start_command }
import ./helpers/disk { pause, remove, rename_synced, save_synced, set_mode }
import ./helpers/neighbors { Act, Beat, Delay, Gap, Hindrance, Neighbor, while_repeating }
import ./helpers/runs { beside_base, live, with_workflows }
import ./helpers/samples { axes, no_change, runaway, usual, workflow }

const without_mac =
  "  - test: os=mac v=1\n  - test: os=mac v=2\nnet: 0 added, 2 removed (2 jobs, was 4)"

fn is_neighbors(line: Str) -> Bool {
  line.ends_with(".yml: still changing") and (line.starts_with("x") or line.starts_with("t"))
}

test "a report that adds or removes a job ends with the net line, and Ctrl-C sums up"
    with scenarios {
  with_workflows([("wf/ci.yml", usual)], () => {
    var terminal = live("--base wf wf")
    expect terminal.news() == "watching wf: 1 workflow, 4 jobs\n{no_change}"

    save_synced("wf/ci.yml", workflow("os: [linux, mac], v: [1, 2, 3]"))
    expect terminal.news().lines() == [
      "ci.yml",
      "  + test: os=linux v=3",
      "  + test: os=mac v=3",
      "net: 2 added, 0 removed (6 jobs, was 4)",
    ]

    rename_synced("wf/ci.yml", "wf/main.yml")
    expect terminal.news() == "main.yml (renamed from ci.yml)"

    save_synced("wf/main.yml", workflow("os: [linux, mac], v: [1, 2, 4]"))
    expect terminal.news().lines() == [
      "main.yml",
      "  - test: os=linux v=3",
      "  - test: os=mac v=3",
      "  + test: os=linux v=4",
      "  + test: os=mac v=4",
      "net: 2 added, 0 removed (6 jobs, was 4)",
    ]

    expect terminal.interrupt() == [
      "main.yml (renamed from ci.yml and edited)",
      "  + test: os=linux v=4",
      "  + test: os=mac v=4",
      "net: 2 added, 0 removed (6 jobs, was 4)",
    ]
  })
}

test "the net line comes after a report's warnings, and counts the jobs that are kept"
    with scenarios {
  beside_base("os: [linux], v: [1, 2]", () => {
    var terminal = live()
    _ = terminal.news()

    save_synced("wf/ci.yml", workflow("os: 1"))
    expect terminal.news() == "ci.yml:4: the axis os has to be a list (keeping its 2 jobs)"

    save_synced("wf/a.yml", workflow("n: [1]"))
    set_mode("wf/ci.yml", 0)
    expect terminal.news().lines() == [
      "a.yml (new)",
      "  + test: n=1",
      Hindrance.locked.line,
      "net: 1 added, 2 removed (3 jobs, was 4)",
    ]

    terminal.process.signal(:kill)
  })
}

test "a file that's broken from the start is compared with a base that has since gone"
    with scenarios {
  beside_base(axes("a b c d e f g h"), () => {
    var terminal = live()
    expect terminal.news().lines() == ["watching wf: 1 workflow, 4 jobs", runaway, no_change]

    remove("old")
    save_synced("wf/ci.yml", workflow("os: [linux], v: [1, 2]"))
    expect terminal.news() == "ci.yml (parses again)\n{without_mac}"
    terminal.process.signal(:kill)
  })
}

test "a file that can't be read at the start, for any reason, is later compared with its base"
    with scenarios {
  hindrance = each(Hindrance.all)
  beside_base("os: [a]", () => {
    var (terminal, opening) = hindrance.start_then_save("os: [linux], v: [1, 2]")
    expect opening.lines() == ["watching wf: 1 workflow, 4 jobs", hindrance.line, no_change]
    expect terminal.news() == "ci.yml\n{without_mac}"
    terminal.process.signal(:kill)
  })
}

test "a file that's renamed and edited at once is only paired at Ctrl-C, and not in the report"
    with scenarios {
  with_workflows([("wf/ci.yml", "os: [linux, mac]")], () => {
    var terminal = live("--base wf wf")
    _ = terminal.news()

    save_synced("wf/main.yml", workflow("os: [linux, bsd]"))
    remove("wf/ci.yml")
    net = "net: 1 added, 1 removed (2 jobs, was 2)"
    expect terminal.news().lines() == [
      "ci.yml (deleted)",
      "  - test: os=linux",
      "  - test: os=mac",
      "main.yml (new)",
      "  + test: os=bsd",
      "  + test: os=linux",
      net,
    ]

    expect terminal.interrupt()
      == ["main.yml (renamed from ci.yml and edited)", "  - test: os=mac", "  + test: os=bsd", net]
  })
}

test "a renamed file that has its base's broken text counts as edited if it keeps other jobs"
    with scenarios {
  broken = "jobs:\n  test: \{strategy: \{matrix: \{os: linux}}}\n"
  with_workflows([], () => {
    save_synced("wf/ci.yml", broken)
    var terminal = live("--base wf wf")
    _ = terminal.news()

    for text in [workflow("os: [linux]"), broken] {
      save_synced("wf/ci.yml", text)
      _ = terminal.news()
    }

    rename_synced("wf/ci.yml", "wf/main.yml")
    _ = terminal.news()
    expect terminal.interrupt() == [
      "main.yml (renamed from ci.yml and edited)",
      "  + test: os=linux",
      "main.yml:2: the axis os has to be a list (keeping its 1 job)",
      "net: 1 added, 0 removed (1 job, was 0)",
    ]
  })
}

test "at Ctrl-C a file that can't be read counts with the jobs that it keeps" with scenarios {
  hindrance = each(Hindrance.all)
  beside_base("os: [linux], v: [1, 2]", () => {
    var terminal = live()
    _ = terminal.news()

    hindrance.until_saved(usual, () => {
      _ = terminal.news()
      expect terminal.interrupt() == [
        "ci.yml",
        "  - test: os=mac v=1",
        "  - test: os=mac v=2",
        hindrance.line,
        "net: 0 added, 2 removed (2 jobs, was 4)",
      ]
    })
  })
}

test "Ctrl-C has the latest change and no half of one, whenever it comes and whatever is busy" (
  neighbor: Neighbor?,
  beat: Beat,
  act: Act,
  gap: Gap,
  delay: Delay,
) with scenarios {
  with_workflows([("wf/a.yml", "os: [linux, mac]"), ("wf/x0/gen0.yml", "n: [1]")], () => {
    var terminal = live("--base wf wf")
    _ = terminal.news()

    while_repeating(
      count => if neighbor is some(busy) { busy.step(count, beat) } else { pause(50) },
      () => {
        act.perform(gap)
        pause(delay)

        // A comparison takes this for a copy and an edit, since it has no inodes to go by.
        wanted = if act is :renames_replaces {
          "a.yml\n  - test: os=mac\nb.yml (new)\n  + test: os=linux\n  + test: os=mac"
        } else {
          act.report
        }

        lines = terminal.interrupt()
        expect lines
            .filter(line => not line.starts_with("net: ") and not is_neighbors(line))
            .join("\n")
          == wanted
      },
    )
  })
}

test "Ctrl-C before the opening, or another signal, prints nothing more" with scenarios {
  beside_base(usual, () => {
    early = start_command("--base old wf")
    pause(each(50, 150))
    early.signal(:int)
    expect early.wait_for_exit(1s) == 130 and early.stdout() == ""

    var terminal = live()
    _ = terminal.news()
    terminal.process.signal(:term)
    expect terminal.process.wait_for_exit(1s) == 143 and terminal.news() == ""
  })
}
