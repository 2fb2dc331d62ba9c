// Remembers each workflow's last good expansion, and works out what a new look at the folder
// changes. Nothing here touches the disk.
import /src/matrix/diff { Expansion }
import /src/parse/problems { Problem }
import /src/parse/workflow

internal data File { contents: List<u8> }

// The workflow files, by their paths below the folder.
internal type Snapshot = Map<Text, File>

// `problem` is why `file` doesn't parse, and `expansion` is then from the last version that did.
type Workflow { file: File, expansion: Frozen<Expansion>, problem: Problem? }

fn expand(contents: [u8]) -> Expansion {
  var expansion = Expansion()
  for name, matrix in workflow.read_matrices(contents) { expansion[name] = matrix.expand() }
  expansion
}

fn Workflow.new(file: File, previous: Frozen<Expansion>) -> Workflow {
  // A file that fails to parse keeps its previous expansion.
  claim if result.problem is not none { identical(result.expansion, previous) }

  expansion = expand(file.contents) catch problem {
    return Workflow { file, expansion: previous, problem }
  }

  Workflow { file, expansion: Frozen.of(expansion), problem: none }
}

fn Workflow.job_count(self) -> Int { @expansion.value.map((_, jobs) => jobs.size).sum() }

internal type Event =
  | created
  | edited
  | repaired  // It parses again.
  | deleted

// What happened to one workflow. `job_count` is how many jobs it has now.
internal data Update {
  name: Text,
  event: Event,
  changes: List<diff.Change> = [],
  problem: Problem? = none,
  job_count: Int = 0,
}

internal type Workflows { by_name: Map<Text, Workflow> = Map() }

internal fn Workflows.new() -> Workflows { Workflows {} }

// Returns an update for each file that's new, different or gone, in order of name.
internal fn Workflows.update(edit self, snapshot: Snapshot) -> List<Update> {
  var unclaimed = replace(edit @by_name, Map()), updates = List<Update>()
  for name, file in snapshot {
    previous = unclaimed.swap_remove(name)
    (current, update) = if previous is some(known) {
      follow(name, file, known)
    } else {
      begin(name, file)
    }

    @by_name[name] = current
    if update is some(news) { updates.push(news) }
  }

  for name, gone in unclaimed {
    updates.push(Update {
      name,
      event: :deleted,
      changes: diff.compare(gone.expansion.value, Map()),
    })
  }

  updates.sorted_by(update => update.name)
}

fn begin(name: Str, file: File) -> (Workflow, Update?) {
  nothing = Frozen.of(Expansion())
  current = Workflow(file, nothing)
  (current, current.update(name, :created, diff.compare(nothing.value, current.expansion.value)))
}

fn follow(name: Str, file: File, previous: Workflow) -> (Workflow, Update?) {
  if file.contents == previous.file.contents { return (Workflow { ..previous, file }, none) }

  current = Workflow(file, previous.expansion)
  is_repaired = previous.problem is not none and current.problem is none
  changes = diff.compare(previous.expansion.value, current.expansion.value)
  (current, current.update(name, if is_repaired { :repaired } else { :edited }, changes))
}

fn Workflow.update(self, name: Str, event: Event, take changes: List<diff.Change>) -> Update {
  Update { name, event, changes, problem: @problem, job_count: @job_count() }
}
