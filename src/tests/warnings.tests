// When a cancelled include entry or a parse failure is told of.
import server/scenarios
import ./helpers/disk { rename_synced, save_synced, set_mode }
import ./helpers/neighbors { Hindrance }
import ./helpers/runs { live, once, watching, with_workflows }
import ./helpers/samples { cancelled, cancels, usual, workflow }

test "an include entry that an exclude entry cancels is told of once" with scenarios {
  watching(terminal => {
    save_synced("wf/a.yml", workflow("os: [linux, mac], cc: [gcc], exclude: [os: mac]"))
    _ = terminal.news()

    entries = "exclude: [os: mac], include: [\{os: mac, cc: clang}]"
    save_synced("wf/a.yml", workflow("os: [linux, mac], cc: [gcc], {entries}"))
    expect terminal.news() == cancelled("a.yml", "cc=clang os=mac")

    save_synced("wf/a.yml", workflow("cc: [gcc], os: [linux, mac], {entries}"))
    expect terminal.news() == ""

    rename_synced("wf/a.yml", "wf/main.yml")
    expect terminal.news() == "main.yml (renamed from a.yml)"
  })
}

test "the opening tells of each cancelled include entry, in order" with scenarios {
  matrix = `os: [linux, mac], include: [{os: mac, v: 2}, {os: mac, v: 1}, {v: 2, os: mac}]`
  with_workflows([("wf/ci.yml", "{matrix}, exclude: [os: mac]")], () => {
    var terminal = live("wf")
    expect terminal.news().lines() == [
      "watching wf: 1 workflow, 1 job",
      cancelled("ci.yml", "os=mac v=1"),
      cancelled("ci.yml", "os=mac v=2"),
    ]

    save_synced("wf/ci.yml", workflow(matrix))
    expect terminal.news() == "ci.yml\n  + test: os=mac v=2"
    terminal.process.signal(:kill)
  })
}

test "a cancelled include entry is listed though the base had it, and is no change" with scenarios {
  with_workflows([("old/ci.yml", cancels), ("wf/ci.yml", cancels)], () => {
    expect once()
      == (0, [cancelled("ci.yml", "os=mac v=1"), "net: 0 added, 0 removed (1 job, was 1)"])
  })
}

test "a file's warnings are told once it can be read, even if its base file had them too"
    with scenarios {
  hindrance = each(Hindrance.all)
  broken = "ci.yml:4: the axis n has to be a list"
  (was, now, wanted) = each(
    (cancels, cancels, cancelled("ci.yml", "os=mac v=1")),
    (cancels, "{cancels} ", cancelled("ci.yml", "os=mac v=1")),
    (cancels, "n: 1", "{broken} (keeping its 1 job)"),
    ("n: 1", "n: 1", broken),
    (usual, usual, ""),
  )

  with_workflows([("old/ci.yml", was), ("wf/ci.yml", "os: [a]")], () => {
    var (terminal, _) = hindrance.start_then_save(now)
    expect terminal.news() == wanted

    save_synced("wf/ci.yml", workflow(now))
    expect terminal.news() == ""
    terminal.process.signal(:kill)
  })
}

test "a file that's broken from the start has its warnings told once it parses under any name"
    with scenarios {
  with_workflows([("old/ci.yml", cancels), ("wf/ci.yml", "n: 1")], () => {
    var terminal = live()
    expect not terminal.news().contains("included")

    rename_synced("wf/ci.yml", "wf/b.yml")
    expect not terminal.news().contains("included")

    save_synced("wf/b.yml", workflow(cancels))
    save_synced("wf/c.yml", workflow("n: 1"))
    expect terminal.news().lines() == [
      "b.yml (parses again)",
      cancelled("b.yml", "os=mac v=1"),
      "c.yml:4: the axis n has to be a list",
    ]

    save_synced("wf/b.yml", workflow("{cancels} "))
    expect terminal.news() == ""
    terminal.process.signal(:kill)
  })
}

test "a file that has never been read doesn't get its base file's mistake at a rename"
    with scenarios {
  with_workflows([("old/ci.yml", "n: 1"), ("wf/ci.yml", usual)], () => {
    set_mode("wf/ci.yml", 0)
    var terminal = live()
    _ = terminal.news()

    rename_synced("wf/ci.yml", "wf/b.yml")
    expect terminal.news() == "b.yml (renamed from ci.yml)\nb.yml: can't be read: access is denied"
    terminal.process.signal(:kill)
  })
}
