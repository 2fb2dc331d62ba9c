// What else may go on in the folder while the program runs.
import io
import tasks
import ./disk { on_disk, pause, remove, rename_unsynced, save_unsynced, set_mode }
import ./runs { Terminal, live }
import ./samples { workflow }

// Times in milliseconds: between an act's two steps, between a neighbor's, and before an act.
pub type Gap = Int where 0 <= it <= 80
pub type Beat = Int where 2 <= it <= 40
pub type Delay = Int where 0 <= it <= 700

// Runs `scene` from half a second after `step` has begun to be repeated. Each step gets its number.
pub fn while_repeating(step: concurrent fn(Int), scene: fn()) {
  _ = tasks.race(
    () => {
      pause(500)
      scene()
    },
    () => {
      var count = 0
      while not tasks.is_canceled() {
        tasks.uncanceled(5s, () => step(count))
        count += 1
      }
    },
  )
}

pub fn make_and_remove(path: Path) {
  on_disk(() => io.make_folders(path, durable: false))
  pause(1)
  on_disk(() => io.remove_tree(path, durable: false))
  pause(1)
}

pub fn move_aside_and_save(path: Path, text: Str) {
  rename_unsynced(path, "{path}~")
  pause(40)
  save_unsynced(path, text)
  pause(2)
}

pub fn touch(path: Path) {
  set_mode(path, 0o644)
  pause(5)
}

// Runs `scene` while the file at `path` has been emptied and is held open.
pub fn while_open(path: Path, scene: fn()) {
  while_repeating(
    _ => on_disk(() => {
      file = io.open_to_write(path)
      file.resize(0)
      pause(4000)
    }),
    scene,
  )
}

// Runs `scene` while the file at `path` is saved again every 2 ms.
pub fn while_never_still(path: Path, scene: fn()) {
  while_repeating(_ => {
    save_unsynced(path, workflow("os: [a]"))
    pause(2)
  }, scene)
}

// The reasons that wf/ci.yml may not be read.
pub table Hindrance | line: Str {
  locked            | "ci.yml: can't be read: access is denied"
  open              | "ci.yml: still open for writing"
  never_still       | "ci.yml: still changing"
}

// Runs `scene` while wf/ci.yml is hindered in this way, and then saves it with `matrix`.
pub fn Hindrance.until_saved(self, matrix: Str, scene: fn()) {
  match self {
    :locked => {
      set_mode("wf/ci.yml", 0)
      scene()
    }
    :open => while_open("wf/ci.yml", scene)
    :never_still => while_never_still("wf/ci.yml", scene)
  }

  save_unsynced("wf/next", workflow(matrix))
  rename_unsynced("wf/next", "wf/ci.yml")
}

// Starts the program while wf/ci.yml is hindered, and then saves that. Returns the opening too.
pub fn Hindrance.start_then_save(self, matrix: Str) -> (Terminal, Text) {
  var started: (Terminal, Text)? = none
  @until_saved(matrix, () => {
    var terminal = live()
    opening = terminal.news()
    started = (terminal, opening)
  })

  started else panic("the scene has run")
}

// What a script may do over and over, beside wf/a.yml. Its own workflow starts as wf/x0/gen0.yml.
pub type Neighbor =
  | makes_a_folder
  | makes_new_folders
  | makes_new_workflows
  | sets_the_top_mode
  | rewrites
  | empties_and_rewrites
  | moves_aside
  | moves_its_folder_and_back
  | renames_its_folder
  | renames_its_file

pub fn Neighbor.step(self, count: Int, gap: Int) {
  own: Path = "wf/x0/gen0.yml"
  text = workflow("n: [1]")
  match self {
    :makes_a_folder => make_and_remove("wf/a")
    :makes_new_folders => make_and_remove("wf/t{count}")
    :makes_new_workflows => {
      save_unsynced("wf/t{count}.yml", workflow("n: [2]"))
      pause(gap)
      on_disk(() => io.remove("wf/t{count}.yml", durable: false))
    }
    :sets_the_top_mode => set_mode("wf", 0o755)
    :rewrites => save_unsynced(own, text)
    :empties_and_rewrites => {
      save_unsynced(own, "")
      pause(gap)
      save_unsynced(own, text)
    }
    :moves_aside => move_aside_and_save(own, text)
    :moves_its_folder_and_back => rename_unsynced("wf/x{count % 2}", "wf/x{(count + 1) % 2}")
    :renames_its_folder => rename_unsynced("wf/x{count}", "wf/x{count + 1}")
    :renames_its_file => rename_unsynced("wf/x0/gen{count}.yml", "wf/x0/gen{count + 1}.yml")
  }

  pause(gap)
}

// What the user may do to wf/a.yml, and its report in a quiet folder.
pub table Act      | report: Str {
  saves            | "a.yml\n  - test: os=mac"
  saves_by_aside   | "a.yml\n  - test: os=mac"
  saves_by_parts   | "a.yml\n  - test: os=mac"
  renames          | "b.yml (renamed from a.yml)"
  renames_twice    | "b.yml (renamed from a.yml)"
  copies_deletes   | "b.yml (renamed from a.yml)"
  deletes_rewrites | "b.yml (renamed from a.yml)"
  renames_replaces | "a.yml (new)\n  + test: os=linux\nb.yml (renamed from a.yml)"
  deletes          | "a.yml (deleted)\n  - test: os=linux\n  - test: os=mac"
}

// Most acts have two steps, with `gap` milliseconds between them.
pub fn Act.perform(self, gap: Int) {
  (first, edited) = (workflow("os: [linux, mac]"), workflow("os: [linux]"))
  match self {
    :saves => {}
    :saves_by_aside => rename_unsynced("wf/a.yml", "wf/a.yml~")
    :saves_by_parts => save_unsynced("wf/a.yml", "")
    :renames | :renames_replaces => rename_unsynced("wf/a.yml", "wf/b.yml")
    :renames_twice => rename_unsynced("wf/a.yml", "wf/c.yml")
    :copies_deletes => save_unsynced("wf/b.yml", first)
    :deletes_rewrites | :deletes => remove("wf/a.yml")
  }

  pause(gap)
  match self {
    :saves | :saves_by_aside | :saves_by_parts | :renames_replaces =>
      save_unsynced("wf/a.yml", edited)
    :renames_twice => rename_unsynced("wf/c.yml", "wf/b.yml")
    :copies_deletes => remove("wf/a.yml")
    :deletes_rewrites => save_unsynced("wf/b.yml", first)
    :renames | :deletes => {}
  }
}
