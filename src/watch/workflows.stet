// Remembers each workflow's last good expansion, and works out what a new look at the folder
// changes. Nothing here touches the disk.
import /src/matrix/diff { Expansion }
import /src/parse/problems { Problem }
import /src/parse/workflow
import ./snapshots { File, Snapshot }

// `problem` is why `file` doesn't parse, and `expansion` is then from the last version that did.
type Workflow { file: File, expansion: Frozen<Expansion>, problem: Problem? }

fn expand(contents: [u8]) -> Expansion {
  var expansion = Expansion()
  for name, matrix in workflow.read_matrices(contents) { expansion[name] = matrix.expand() }
  expansion
}

fn Workflow.new(file: File, previous: Frozen<Expansion>) -> Workflow {
  // A file that fails to parse keeps its previous expansion.
  claim if result.problem is not none { identical(result.expansion, previous) }

  expansion = expand(file.contents) catch problem {
    return Workflow { file, expansion: previous, problem }
  }

  Workflow { file, expansion: Frozen.of(expansion), problem: none }
}

fn Workflow.job_count(self) -> Int { @expansion.value.map((_, jobs) => jobs.size).sum() }

internal type Event =
  | created
  | edited
  | repaired  // It parses again.
  | renamed(from: Text)
  | deleted

// What happened to one workflow. `job_count` is how many jobs it has now.
internal data Update {
  name: Text,
  event: Event,
  changes: List<diff.Change> = [],
  problem: Problem? = none,
  job_count: Int = 0,
}

internal type Workflows { by_name: Map<Text, Workflow> = Map() }

internal fn Workflows.new() -> Workflows { Workflows {} }

// Returns an update for each file that's new, different, renamed or gone. They're in order of name,
// and a file that a rename replaced comes before the one that replaced it.
internal fn Workflows.update(edit self, snapshot: Snapshot) -> List<Update> {
  var unclaimed = replace(edit @by_name, Map()), updates = List<Update>()
  before = Map.of_pairs(unclaimed.map((name, known) => (copy name, copy known.file)))
  earlier_names = snapshots.earlier_names(before, snapshot)
  for name, file in snapshot {
    (current, update) = if earlier_names.get(name) is some(old_name) {
      previous = unclaimed.swap_remove(old_name) else panic("no name is given twice")
      follow(name, file, old_name, previous)
    } else {
      begin(name, file)
    }

    @by_name[name] = current
    if update is some(news) { updates.push(news) }
  }

  for name, gone in unclaimed {
    changes = diff.compare(gone.expansion.value, Map())
    updates.push(Update { name, event: :deleted, changes })
  }

  updates.sorted_by(update => (update.name, update.event is not :deleted))
}

fn begin(name: Str, file: File) -> (Workflow, Update?) {
  nothing = Frozen.of(Expansion())
  current = Workflow(file, nothing)
  (current, current.update(name, :created, diff.compare(nothing.value, current.expansion.value)))
}

// Works out what has become of a workflow that was known as `old_name`.
fn follow(name: Str, file: File, old_name: Str, previous: Workflow) -> (Workflow, Update?) {
  // While it doesn't parse, it has the jobs that it had before.
  claim if result.0.problem is not none { identical(result.0.expansion, previous.expansion) }

  // Unless its contents have changed, it keeps its jobs and none is reported, whatever its name.
  claim if file.contents == previous.file.contents {
    identical(result.0.expansion, previous.expansion)
  }

  claim if file.contents == previous.file.contents and result.1 is some(update) {
    update.changes.is_empty()
  }

  if file.contents == previous.file.contents {
    current = Workflow { ..previous, file }
    if name == old_name { return (current, none) }
    return (current, current.update(name, :renamed(old_name), []))
  }

  current = Workflow(file, previous.expansion)
  is_repaired = previous.problem is not none and current.problem is none
  changes = diff.compare(previous.expansion.value, current.expansion.value)
  (current, current.update(name, if is_repaired { :repaired } else { :edited }, changes))
}

fn Workflow.update(self, name: Str, event: Event, take changes: List<diff.Change>) -> Update {
  Update { name, event, changes, problem: @problem, job_count: @job_count() }
}
