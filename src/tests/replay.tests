// Applies the reports of generated saves, and compares the result with a model of the folder.
import file_details
import io
import tasks
import server/scenarios
import ./helpers/disk { on_disk, pause, remove, rename_synced, rename_unsynced, save_synced }
import ./helpers/neighbors { Delay, while_repeating }
import ./helpers/runs { live, once, watching, with_workflows }
import ./helpers/samples { Few, workflow }

// The jobs of each workflow, as a reader would have them who applied every report.
type Jobs = Map<Text, Set<Text>>

fn replay(output: Str) -> Jobs {
  var jobs: Jobs = Map.of_pairs([("a.yml", Set.of<Text>(["os=linux", "os=mac"]))])
  for report in output.split_text("\n\n").list()[1..] { apply(edit jobs, report) }
  jobs.filter((_, set) => not set.is_empty())
}

fn apply(edit jobs: Jobs, report: Str) {
  var changed = Jobs(), name = "", removed = Set<Text>()
  for line in report.lines() {
    if line.strip_prefix("  - test: ") is some(job) {
      expect changed[name].swap_remove(job)
      removed.add(job)
    } else if line.strip_prefix("  + test: ") is some(job) {
      expect changed[name].add(job) and not removed.has(job)
    } else if not line.contains(":") {
      (file, note) = line.trim_suffix(")").cut_text(" (")
      source = note?.trim_suffix(" and edited").strip_prefix("renamed from ") else file
      name = file
      changed[name] = if note == "new" { Set() } else { jobs.swap_remove(source) else Set() }
      removed.clear()
    }
  }

  for file, set in changed { jobs[file] = set }
}

fn job_count(jobs: Jobs) -> Int { jobs.map((_, set) => set.size).sum() }

// Checks that a comparison takes `base` to `folder`, and that its net line agrees.
fn check_comparison(lines: [Text], base: Jobs, folder: Jobs) {
  var jobs = copy base
  apply(edit jobs, lines.join("\n"))
  expect jobs.filter((_, set) => not set.is_empty())
    == folder.filter((_, set) => not set.is_empty())

  added = lines.count(line => line.starts_with("  + "))
  removed = lines.count(line => line.starts_with("  - "))
  totals = "{job_count(folder).with_noun("job")}, was {job_count(base)}"
  expect lines.last() == "net: {added} added, {removed} removed ({totals})"
}

table File | path: Path | file_name: Str {
  first    | "wf/a.yml" | "a.yml"
  second   | "wf/b.yml" | "b.yml"
  third    | "wf/c.yml" | "c.yml"
}

type Os = linux | mac | bsd
type Step = write(File, Few<Os>) | damage(File) | move(File, File) | delete(File)

// Takes the step on the disk, and in a model that has each file's last good jobs.
fn take_step(step: Step, edit model: Jobs) {
  match step {
    :write(file, systems) => {
      save_synced(file.path, workflow("os: [" + systems.map(os => os.name).join(", ") + "]"))
      model[file.file_name] = Set.of(systems.map(os => "os={os.name}"))
    }
    :damage(file) => {
      save_synced(file.path, workflow("os: ["))
      _ = model.get_or_insert(file.file_name, Set())
    }
    :move(from, to) => if model.swap_remove(from.file_name) is some(jobs) {
      rename_synced(from.path, to.path)
      model[to.file_name] = jobs
    }
    :delete(file) => {
      remove(file.path)
      model.swap_remove(file.file_name)
    }
  }
}

// Follows a step in a model that has the names of the broken files.
fn note_damage(step: Step, edit broken: Set<Text>, present: Jobs) {
  match step {
    :write(file, _) | :delete(file) => broken.swap_remove(file.file_name)
    :damage(file) => broken.add(file.file_name)
    :move(from, to) => if present.has(from.file_name) {
      was_broken = broken.swap_remove(from.file_name)
      if was_broken { broken.add(to.file_name) } else { broken.swap_remove(to.file_name) }
    }
  }
}

// Saves a file several times, each after a pause of some milliseconds, and returns its last jobs.
fn edit_repeatedly(file: File, saves: [(u8, Few<Os>)]) -> Set<Text> {
  var model = Jobs()
  take_step(:write(file, [:linux]), edit model)
  for (rest, systems) in saves {
    pause(rest)
    take_step(:write(file, systems), edit model)
  }

  model[file.file_name]
}

test "applying the reports gives each file's last good jobs, after every step" (steps: Few<Step>)
    with scenarios {
  watching(terminal => {
    var model = replay("")
    for step in steps {
      take_step(step, edit model)
      _ = terminal.news()
      expect replay(terminal.process.stdout()) == model.filter((_, set) => not set.is_empty())
    }
  })
}

test "no save is missed when several editors work at once" (saves: [Few<(u8, Few<Os>)>; 3])
    with scenarios {
  watching(terminal => {
    (a, b, c) = tasks.all(
      () => edit_repeatedly(:first, saves[0]),
      () => edit_repeatedly(:second, saves[1]),
      () => edit_repeatedly(:third, saves[2]),
    )

    _ = terminal.news()
    wanted: Jobs = Map.of_pairs([("a.yml", a), ("b.yml", b), ("c.yml", c)])
    expect replay(terminal.process.stdout()) == wanted.filter((_, set) => not set.is_empty())
  })
}

// a.yml and b.yml have jobs, and each move takes one of them to the name that's free.
test "no renames add or remove a job, whichever names are never still" (
  moves: Few<(Bool, u8)>,
  is_touched: [Bool; 3],
  delay: Delay,
) with scenarios {
  watching(terminal => {
    save_synced("wf/b.yml", workflow("n: [1]"))
    _ = terminal.news()

    touch_some = File.all.filter(file => is_touched[Int(file)])
    while_repeating(
      _ => {
        for file in touch_some {
          on_disk(
            () => file_details.chmod(file.path, 0o644) catch io.Error { reason: :missing, .. } {}
          )
        }

        pause(10)
      },
      () => {
        pause(delay)
        var places = File.all
        for (is_first, gap) in moves {
          at = if is_first { 0 } else { 1 }
          rename_unsynced(places[at].path, places[2].path)
          places.swap(at, 2)
          pause(gap)
        }

        expect not terminal.news().contains("test: ")
      },
    )

    expect not terminal.news().contains("test: ")
  })
}

test "after any saves the comparison applies exactly, and is what a new run would print" (
  first: [Few<Os>?; 3],
  steps: Few<Step>,
) with scenarios {
  with_workflows([], () => {
    var base = Jobs(), broken = Set<Text>()
    for file in File.all {
      systems = first[Int(file)] else continue
      take_step(:write(file, systems), edit base)
      on_disk(() => io.copy_file(file.path, "old/{file.file_name}"))
    }

    var terminal = live("--base old wf"), model = copy base
    _ = terminal.news()
    for step in steps {
      note_damage(step, edit broken, model)
      take_step(step, edit model)
      news = terminal.news()
      expect news.contains("net: ") == news.contains(" test: os=")
      if news.contains("net: ") {
        expect news.ends_with("({job_count(model).with_noun("job")}, was {job_count(base)})")
      }
    }

    summary = terminal.interrupt()
    check_comparison(summary, base, model)

    (code, lines) = once("--base old wf")
    if broken.is_empty() {
      expect lines == summary
      expect code == if lines.any(line => line.contains(" test: os=")) { 3 } else { 0 }
    } else {
      expect code == 1 and lines.count(line => line.contains(".yml:4: ")) == broken.size
    }
  })
}
