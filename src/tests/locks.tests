// Files and folders that can't be read, and what happens behind a lock.
import file_details
import io
import server/scenarios
import ./helpers/disk {
  make_folder, on_disk, pause, remove, rename_synced, rename_unsynced, save_synced, set_mode,
}
import ./helpers/neighbors { Act, Beat, Delay, Gap, Neighbor, while_repeating }
import ./helpers/runs { live, watching, with_workflows }
import ./helpers/samples { Few, workflow }

// The parts of the path wf/outer/inner/a.yml.
type Level = Int where 0 <= it <= 2
type Move = lock(Level) | unlock(Level) | rename(Level)

fn path_to(level: Level, names: [Text]) -> Path {
  top: Path = "wf"
  top.inside(names[..level + 1].join("/")) else panic("the names are plain")
}

table Lock | mode: Int {
  open     | 0o755
  closed   | 0
  no_entry | 0o644
  no_list  | 0o311
}

// Each number picks one of the folders so far, and 0 is the watched one.
type Pick = Int where 0 <= it <= 3
type Chore = set(Pick, Lock) | make_in(Pick) | move(Pick, into: Pick)

fn below_top(path: Str) -> Path {
  top: Path = "wf"
  if path.is_empty() { top } else { top.inside(path) else panic("the names are plain") }
}

// `folders` has their paths, each of which ends with a slash unless it's empty. Each has a b.yml.
fn Chore.perform(self, edit folders: List<Text>, new_name: Str) {
  match self {
    :set(at, lock) =>
      file_details.chmod(below_top(folders[at % folders.size].trim_suffix("/")), lock.mode)
    :make_in(at) => {
      path = "{folders[at % folders.size]}{new_name}"
      io.make_folders(below_top(path), durable: false)
      io.save(below_top("{path}/b.yml"), workflow("n: [0]"), durable: false)
      folders.push("{path}/")
    }
    :move(at, into) => {
      from = copy folders[at % folders.size]
      to = "{folders[into % folders.size]}{new_name}"
      if to.starts_with(from) { return }

      io.rename(below_top(from.trim_suffix("/")), below_top(to), durable: false)
      for edit path in folders {
        if path.strip_prefix(from) is some(rest) { path = "{to}/{rest}" }
      }
    }
  }
}

test "the first look says what it can't read" with scenarios {
  with_workflows([("wf/a.yml", "n: [1]")], () => {
    set_mode("wf/a.yml", 0)
    var terminal = live("wf")
    expect terminal.news()
      == "watching wf: 0 workflows, 0 jobs\na.yml: can't be read: access is denied"
    terminal.process.signal(:kill)
  })
}

test "a file that can't be read keeps its jobs, even through a rename" with scenarios {
  watching(terminal => {
    set_mode("wf/a.yml", 0)
    expect terminal.news() == "a.yml: can't be read: access is denied"

    rename_synced("wf/a.yml", "wf/b.yml")
    expect terminal.news() == "b.yml (renamed from a.yml)\nb.yml: can't be read: access is denied"

    set_mode("wf/b.yml", 0o644)
    save_synced("wf/b.yml", workflow("os: [linux]"))
    expect terminal.news() == "b.yml\n  - test: os=mac"
  })
}

test "a file that can't be read keeps its jobs if it's replaced and then renamed" with scenarios {
  watching(terminal => {
    save_synced("wf/next", workflow("os: [linux]"))
    set_mode("wf/next", 0)
    rename_synced("wf/next", "wf/a.yml")
    expect terminal.news() == "a.yml: can't be read: access is denied"

    rename_synced("wf/a.yml", "wf/b.yml")
    expect terminal.news() == "b.yml (renamed from a.yml)\nb.yml: can't be read: access is denied"

    set_mode("wf/b.yml", 0o644)
    expect terminal.news() == "b.yml\n  - test: os=mac"
  })
}

test "a folder that can't be read keeps its workflows" with scenarios {
  watching(terminal => {
    make_folder("wf/x")
    save_synced("wf/x/b.yml", workflow("n: [1]"))
    expect terminal.news() == "x/b.yml (new)\n  + test: n=1"

    set_mode("wf/x", 0)
    expect terminal.news() == "x: can't be read: access is denied"

    set_mode("wf/x", 0o755)
    save_synced("wf/x/b.yml", workflow("n: [1, 2]"))
    expect terminal.news() == "x/b.yml\n  + test: n=2"
  })
}

test "a folder that can't be read keeps its workflows through a rename" with scenarios {
  watching(terminal => {
    make_folder("wf/x")
    rename_synced("wf/a.yml", "wf/x/a.yml")
    expect terminal.news() == "x/a.yml (renamed from a.yml)"

    set_mode("wf/x", 0)
    expect terminal.news() == "x: can't be read: access is denied"

    rename_synced("wf/x", "wf/y")
    expect terminal.news() == "y/a.yml (renamed from x/a.yml)\ny: can't be read: access is denied"

    set_mode("wf/y", 0o755)
    expect terminal.news() == ""
  })
}

test "a folder that can't be read keeps its workflows while it keeps moving" with scenarios {
  watching(terminal => {
    make_folder("wf/x0")
    rename_synced("wf/a.yml", "wf/x0/a.yml")
    _ = terminal.news()
    set_mode("wf/x0", 0)
    expect terminal.news() == "x0: can't be read: access is denied"

    for count in 0..500 { Neighbor.renames_its_folder.step(count, 5) }
    expect terminal.news()
      == "x500/a.yml (renamed from x0/a.yml)\nx500: can't be read: access is denied"
  })
}

test "a folder that can't be read doesn't keep a file whose name only begins like it"
    with scenarios {
  watching(terminal => {
    make_folder("wf/a")
    set_mode("wf/a", 0)
    remove("wf/a.yml")
    expect terminal.news()
      == "a.yml (deleted)\n  - test: os=linux\n  - test: os=mac\na: can't be read: access is denied"
  })
}

test "the workflows keep their jobs while the folder itself can't be read" with scenarios {
  watching(terminal => {
    set_mode("wf", 0)
    expect terminal.news() == "wf: can't be read: access is denied"

    set_mode("wf", 0o755)
    save_synced("wf/a.yml", workflow("os: [linux]"))
    expect terminal.news() == "a.yml\n  - test: os=mac"
  })
}

test "no locking and renaming of a file and its folders adds or removes a job" (moves: Few<Move>)
    with scenarios {
  watching(terminal => {
    var names: List<Text> = ["outer", "inner", "a.yml"], is_locked = [false; 3]
    make_folder(path_to(1, names))
    rename_synced("wf/a.yml", path_to(2, names))
    _ = terminal.news()

    for move in moves {
      level = match move {
        :lock(at) | :unlock(at) | :rename(at) => at
      }

      if is_locked[..level].has(true) { continue }  // Nobody can reach it.

      path = path_to(level, names)
      if move is :rename(_) {
        names[level] = "new-{names[level]}"
        rename_unsynced(path, path_to(level, names))
      } else {
        is_locked[level] = move is :lock(_)
        set_mode(path, if is_locked[level] { 0 } else { 0o755 })
      }

      expect not terminal.news().contains("test: ")
    }
  })
}

test "saves are noticed in a folder that was made while its parent was locked" with scenarios {
  watching(terminal => {
    make_folder("wf/sub")
    _ = terminal.news()
    set_mode("wf/sub", 0)
    expect terminal.news() == "sub: can't be read: access is denied"

    terminal.as_root(() => {
      io.make_folders("wf/sub/new", durable: false)
      io.save("wf/sub/new/b.yml", workflow("os: [b]"), durable: false)
    })

    expect terminal.news() == ""
    set_mode("wf/sub", 0o755)
    expect terminal.news() == "sub/new/b.yml (new)\n  + test: os=b"

    for (was, now) in [("b", "c"), ("c", "d")] {
      save_synced("wf/sub/new/b.yml", workflow("os: [{now}]"))
      expect terminal.news() == "sub/new/b.yml\n  - test: os={was}\n  + test: os={now}"
    }
  })
}

test "every later save is noticed, however folders were locked, made and moved" (
  first_lock: Lock,
  chores: Few<(Chore, u8)>,
  unlocks_inner_first: Bool,
) with scenarios {
  watching(terminal => {
    var folders: List<Text> = [""]
    var all: List<(Chore, u8)> = [(:make_in(0), 0), (:make_in(1), 200), (:set(1, first_lock), 0)]
    all += chores
    for count, (chore, wait) in all {
      terminal.as_root(() => chore.perform(edit folders, "f{count}"))
      pause(Int(wait) + 1)
    }

    // Only those that are locked are touched, since a folder's own new mode gets it watched.
    in_order = if unlocks_inner_first { folders.sorted().reversed() } else { folders.sorted() }
    for path in in_order.map(each => below_top(each.trim_suffix("/"))) {
      terminal.as_root(() => {
        if file_details.metadata(path, follow: false)?.mode != Lock.open.mode {
          file_details.chmod(path, Lock.open.mode)
        }
      })

      pause(20)
    }

    _ = terminal.news()
    for path in folders[1..] {
      save_synced(below_top("{path}b.yml"), workflow("n: [1]"))
      expect terminal.news() == "{path}b.yml\n  - test: n=0\n  + test: n=1"
    }
  })
}

// Each new mode then makes the program set up its watches again.
test "a change gets its usual report while modes keep changing after a lock" (
  beat: Beat,
  act: Act,
  delay: Delay,
  gap: Gap,
) with scenarios {
  watching(terminal => {
    on_disk(() => file_details.make_folder("wf/x", 0))
    expect terminal.news() == "x: can't be read: access is denied"

    while_repeating(
      count => Neighbor.sets_the_top_mode.step(count, beat),
      () => {
        pause(delay)
        act.perform(gap)
        expect terminal.news() == act.report
      },
    )

    expect terminal.news() == ""
  })
}
