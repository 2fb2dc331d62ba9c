// Reports of saves while something in the folder is never still.
import server/scenarios
import ./helpers/disk {
  make_folder, pause, remove, rename_synced, rename_unsynced, save_synced, save_unsynced,
}
import ./helpers/neighbors {
  Act, Beat, Delay, Gap, Neighbor, make_and_remove, move_aside_and_save, touch, while_repeating,
}
import ./helpers/runs { live, watching, with_workflows }
import ./helpers/samples { workflow }

test "a file that keeps changing doesn't hold up the others" with scenarios {
  watching(terminal => {
    save_synced("wf/a.yml", workflow("os: [linux]"))
    for n in 0..50 {
      save_synced("wf/busy.yml", "count: {n}")
      pause(47)
    }

    expect terminal.process.stdout().ends_with("a.yml\n  - test: os=mac\n")
  })
}

test "a file that keeps changing doesn't hold up a deletion" with scenarios {
  watching(terminal => {
    remove("wf/a.yml")
    for n in 0..50 {
      save_synced("wf/busy.yml", "count: {n}")
      pause(47)
    }

    expect terminal.process.stdout()
      .ends_with("a.yml (deleted)\n  - test: os=linux\n  - test: os=mac\n")
  })
}

test "a subfolder that keeps coming and going doesn't hold up a save or a rename" with scenarios {
  watching(terminal => {
    while_repeating(
      _ => make_and_remove("wf/build/t"),
      () => {
        save_synced("wf/a.yml", workflow("os: [linux, mac, bsd]"))
        expect terminal.news() == "a.yml\n  + test: os=bsd"

        rename_synced("wf/a.yml", "wf/main.yml")
        expect terminal.news() == "main.yml (renamed from a.yml)"
      },
    )
  })
}

test "a file that keeps being moved aside keeps its jobs, and doesn't hold up a deletion"
    with scenarios {
  watching(terminal => {
    save_synced("wf/gen.yml", workflow("n: [1]"))
    expect terminal.news() == "gen.yml (new)\n  + test: n=1"

    while_repeating(
      _ => move_aside_and_save("wf/gen.yml", workflow("n: [1]")),
      () => {
        remove("wf/a.yml")
        expect terminal.news() == "a.yml (deleted)\n  - test: os=linux\n  - test: os=mac"
        expect terminal.news() == ""
      },
    )

    expect terminal.news() == ""
  })
}

test "whatever a neighbor keeps doing, a change gets its usual report within two seconds" (
  neighbor: Neighbor,
  beat: Beat,
  act: Act,
  delay: Delay,
  gap: Gap,
) with scenarios {
  watching(terminal => {
    make_folder("wf/x0")
    save_synced("wf/x0/gen0.yml", workflow("n: [1]"))
    expect terminal.news() == "x0/gen0.yml (new)\n  + test: n=1"

    while_repeating(
      count => neighbor.step(count, beat),
      () => {
        pause(delay)
        act.perform(gap)
        expect terminal.news() == act.report
      },
    )

    // The neighbor's own workflow has kept its jobs, and may now have another name.
    expect terminal.news().lines().all(line => line.ends_with(".yml (renamed from x0/gen0.yml)"))
  })
}

// The folder is first read half a second into the scene.
test "a change isn't split in two when a busy folder is read in the middle of it" with scenarios {
  (act, delay) = (each(Act.all), each(340, 380, 410, 460, 490, 505))
  watching(terminal => {
    while_repeating(
      count => Neighbor.makes_a_folder.step(count, 3),
      () => {
        pause(delay)
        act.perform(gap: 70)
        expect terminal.news() == act.report
      },
    )
  })
}

test "a file that's saved often is reported in a busy folder, however the saves fall"
    with scenarios {
  (period, delay) = (each(125, 170, 255), each(0, 40, 80, 120))
  watching(terminal => {
    while_repeating(
      _ => make_and_remove("wf/t"),
      () => {
        pause(delay)
        for count in 0..3000 / period {
          save_unsynced("wf/a.yml", workflow("n: [{count}]"))
          pause(period)
        }

        expect terminal.process.stdout().count("a.yml") >= 2
      },
    )
  })
}

test "a file that's never still is reported once it settles, even if it was just renamed"
    with scenarios {
  watching(terminal => {
    rename_unsynced("wf/a.yml", "wf/b.yml")
    while_repeating(
      _ => move_aside_and_save("wf/b.yml", workflow("os: [mac, linux]")),
      () => { expect terminal.news() == "" },
    )

    save_unsynced("wf/b.yml", workflow("os: [linux, mac]"))
    expect terminal.news() == "b.yml (renamed from a.yml)"
  })
}

test "a rename doesn't wait for a file that's never still at the old name" with scenarios {
  watching(terminal => {
    rename_unsynced("wf/a.yml", "wf/b.yml")
    save_unsynced("wf/a.yml", workflow("n: [1]"))
    while_repeating(
      _ => touch("wf/a.yml"),
      () => { expect terminal.news() == "b.yml (renamed from a.yml)" },
    )

    expect terminal.news() == "a.yml (new)\n  + test: n=1"
  })
}

test "a new file at an old name doesn't wait for the renamed file to be still" with scenarios {
  watching(terminal => {
    rename_unsynced("wf/a.yml", "wf/b.yml")
    save_unsynced("wf/a.yml", workflow("n: [1]"))
    while_repeating(
      _ => touch("wf/b.yml"),
      () => {
        expect terminal.news() == "a.yml (new)\n  + test: n=1\nb.yml (renamed from a.yml)"
      },
    )

    expect terminal.news() == ""
  })
}

test "files that trade names keep their jobs, even if one is then never still" with scenarios {
  watching(terminal => {
    save_synced("wf/b.yml", workflow("n: [1]"))
    _ = terminal.news()

    rename_unsynced("wf/a.yml", "wf/c.yml")
    rename_unsynced("wf/b.yml", "wf/a.yml")
    rename_unsynced("wf/c.yml", "wf/b.yml")
    name = each("a.yml", "b.yml")
    while_repeating(
      _ => touch("wf/{name}"),
      () => {
        expect terminal.news() == "a.yml (renamed from b.yml)\nb.yml (renamed from a.yml)"
      },
    )
  })
}

test "a copy of a file that's never still doesn't wait for it, and nor does its deletion"
    with scenarios {
  watching(terminal => {
    text = workflow("os: [linux, mac]")
    while_repeating(
      _ => move_aside_and_save("wf/a.yml", text),
      () => {
        pause(each(0, 300))
        save_synced("wf/b.yml", text)
        expect terminal.news() == "b.yml (new)\n  + test: os=linux\n  + test: os=mac"

        remove("wf/b.yml")
        expect terminal.news() == "b.yml (deleted)\n  - test: os=linux\n  - test: os=mac"
      },
    )
  })
}

test "a file that's never still from the start is left out of the opening" with scenarios {
  with_workflows([("wf/a.yml", "n: [1]")], () => {
    var terminal = live("wf")
    while_repeating(
      _ => touch("wf/a.yml"),
      () => { expect terminal.news() == "watching wf: 0 workflows, 0 jobs" },
    )

    expect terminal.news() == "a.yml (new)\n  + test: n=1"
    terminal.process.signal(:kill)
  })
}

test "a folder that's busy from the start doesn't hold up the opening" with scenarios {
  with_workflows([("wf/a.yml", "n: [1]")], () => {
    while_repeating(
      _ => make_and_remove("wf/t"),
      () => {
        var terminal = live("wf")
        expect terminal.news() == "watching wf: 1 workflow, 1 job"
        terminal.process.signal(:kill)
      },
    )
  })
}
