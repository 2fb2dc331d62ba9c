// Remembers each workflow's last good expansion, and works out what a new look at the folder
// changes. Nothing here touches the disk.
part comparison, untold, updates

import /src/matrix/diff { Expansion }
import /src/matrix/jobs { Job }
import /src/parse/problems { Problem }
import /src/parse/workflow
import ./snapshots { File, Snapshot }

// An include entry that would be a job of its own, but that an exclude entry matches.
internal data Cancelled { matrix: Text, job: Job }

Cancelled is Ordered

// What a file's matrices come to.
internal data Expanded { jobs: Expansion = Map(), cancelled: Set<Cancelled> = Set() }

internal fn Expanded.job_count(self) -> Int { @jobs.map((_, each) => each.size).sum() }

// `problem` is why `file` doesn't parse, and `expansion` is then from the last version that did.
type Workflow { file: File, expansion: Frozen<Expanded>, problem: Problem? }
  // What's remembered is never out of date.
  claim if expand(@file.contents) returns expanded {
    @problem is none and identical(@expansion.value, expanded)
  }
  claim if expand(@file.contents) fails problem { @problem == problem }

fn expand(contents: [u8]) -> Expanded {
  // Each matrix that's read from the file is expanded, under its own name.
  claim if workflow.read_matrices(contents) returns matrices {
    succeeds
      and (every name, _ in result.jobs { matrices.has(name) })
      and every name, matrix in matrices { result.jobs.get(name) == matrix.expand() }
  }

  // It has the cancelled include entries of each, and no others.
  claim if workflow.read_matrices(contents) returns matrices {
    succeeds and every each: Cancelled {
      result.cancelled.has(each)
        == (matrices.get(each.matrix) is some(matrix) and matrix.cancelled_includes().has(each.job))
    }
  }

  claim if workflow.read_matrices(contents) fails problem { fails problem }

  var expanded = Expanded {}
  matrices = workflow.read_matrices(contents)
  for name, matrix in matrices {
    invariant every each: Cancelled {
      expanded.cancelled.has(each)
        == (not _rest.has(each.matrix)
          and matrices.get(each.matrix) is some(done)
          and done.cancelled_includes().has(each.job))
    }

    expanded.jobs[name] = matrix.expand()
    expanded.cancelled.extend(matrix.cancelled_includes()
      .map(job => Cancelled { matrix: name, job }))
  }

  expanded
}

fn Workflow.new(file: File, previous: Frozen<Expanded>) -> Workflow {
  // A file that fails to parse keeps its previous expansion.
  claim if result.problem is not none { identical(result.expansion, previous) }

  expansion = expand(file.contents) catch problem {
    return Workflow { file, expansion: previous, problem }
  }

  Workflow { file, expansion: Frozen.of(expansion), problem: none }
}

// Returns what this workflow becomes when `file` takes its place. It's only parsed if it differs.
fn Workflow.saved_as(self, file: File) -> Workflow {
  if file.contents == @file.contents {
    Workflow { ..self, file }
  } else {
    Workflow(file, @expansion)
  }
}

type ByName = Map<Text, Workflow>

internal type Workflows { by_name: ByName = Map() }

internal fn Workflows.new() -> Workflows { Workflows {} }

// Returns an update for each file that's new, different, renamed or gone, in a report's order.
internal fn Workflows.catch_up(edit self, snapshot: Snapshot) -> List<Update> {
  // It then knows just the snapshot's files.
  claim every name: Text { @by_name.get(name)?.file == snapshot.get(name) }

  // Each update is right, and together they say all that has changed.
  claim every update in result { update.is_right(old @by_name, @by_name) }
  claim every name: Text {
    is_accounted_for(name, result, old @by_name, @by_name, is_pending: false)
  }

  // If files were only renamed, in any way, no job is added or removed.
  claim if snapshots.is_only_renamed(files_of(old @by_name), snapshot) {
    every update in result { update.event is :renamed(_) and update.changes.is_empty() }
  }

  // No file is reported as new while one that had its name or its contents is reported as deleted.
  claim every created in result {
    every deleted in result {
      if created.event is :created and deleted.event is :deleted {
        created.name != deleted.name
          and snapshot.get(created.name)?.contents
            != files_of(old @by_name).get(deleted.name)?.contents
      }
    }
  }

  var unclaimed = replace(edit @by_name, Map()), updates = List<Update>()
  spec known = unclaimed
  before = files_of(unclaimed)
  earlier_names = snapshots.earlier_names(before, snapshot)
  spec only_renamed = snapshots.is_only_renamed(before, snapshot)
  for name, file in snapshot {
    invariant every other: Text {
      @by_name.get(other)?.file == if _rest.has(other) { none } else { snapshot.get(other) }
    }

    invariant every other, each in unclaimed { known.has(other) and identical(known[other], each) }
    invariant every other, old_name in earlier_names { unclaimed.has(old_name) == _rest.has(other) }
    invariant every update in updates { update.is_right(known, @by_name) }
    invariant every update in updates {
      update.event is not :deleted and update.source() == earlier_names.get(update.name)
    }

    invariant every other: Text {
      is_accounted_for(other, updates, known, @by_name, unclaimed.has(other))
    }

    invariant if only_renamed {
      every update in updates { update.event is :renamed(_) }
    }

    (current, update) = if earlier_names.get(name) is some(old_name) {
      prove unclaimed.has(old_name)  // So the next line can't panic.
      previous = unclaimed.swap_remove(old_name) else panic("no name is given twice")
      follow(name, file, old_name, previous)
    } else {
      begin(name, file)
    }

    @by_name[name] = current
    if update is some(news) { updates.push(news) }
  }

  prove every _, old_name in earlier_names { not unclaimed.has(old_name) }
  prove every name, file in snapshot {
    every old_name, _ in unclaimed {
      earlier_names.has(name)
        or (name != old_name and file.contents != before.get(old_name)?.contents)
    }
  }

  prove if only_renamed {
    every other, _ in known { not unclaimed.has(other) }
  }

  for name, gone in unclaimed {
    invariant every update in updates { update.is_right(known, @by_name) }
    invariant every update in updates {
      if update.event is :deleted {
        unclaimed.has(update.name)
      } else {
        update.source() == earlier_names.get(update.name)
      }
    }

    invariant every other: Text {
      is_accounted_for(other, updates, known, @by_name, _rest.has(other))
    }

    invariant if only_renamed {
      every update in updates { update.event is :renamed(_) }
    }

    updates.push(gone.deletion(name))
  }

  prove every update in updates {
    if update.event is :created {
      snapshot.has(update.name) and not earlier_names.has(update.name)
    }
  }

  put_in_order(edit updates)
  updates
}

fn files_of(workflows: ByName) -> Snapshot {
  claim every name: Text { result.get(name) == workflows.get(name)?.file }

  Map.of_pairs(workflows.map((name, known) => (copy name, copy known.file)))
}

fn begin(name: Str, file: File) -> (Workflow, Update?) {
  claim result.0.file == file
  claim result.1 is some(update)
    and update.name == name
    and update.event is :created
    and update.describes(Expanded {}, result.0)

  current = Workflow(file, Frozen.of(Expanded {}))
  (current, current.with_warnings(current.creation(name), told: Set()))
}

// Works out what has become of a workflow that was known as `old_name`.
fn follow(name: Str, file: File, old_name: Str, previous: Workflow) -> (Workflow, Update?) {
  proved require name == old_name or file.contents == previous.file.contents

  // While it doesn't parse, it has the jobs that it had before.
  claim if result.0.problem is not none { identical(result.0.expansion, previous.expansion) }

  // Unless its contents have changed, it keeps its jobs and none is reported, whatever its name.
  claim if file.contents == previous.file.contents {
    identical(result.0.expansion, previous.expansion)
  }

  claim if file.contents == previous.file.contents and result.1 is some(update) {
    update.changes.is_empty() and update.cancelled.is_empty()
  }

  claim result.0.file == file
  claim match result.1 {
    none => name == old_name and result.0.is_like(previous)
    some(update) => update.name == name
      and update.source() == old_name
      and update.event is not :deleted
      and update.problem == result.0.problem
      and (update.event is :renamed(_)) == result.0.is_like(previous)
      and (update.event is :renamed(_) or update.describes(previous.expansion.value, result.0))
  }

  current = previous.saved_as(file)
  is_edited = file.contents != previous.file.contents
  if name == old_name and not is_edited { return (current, none) }

  // A rename needn't compare the jobs, of which there may be very many.
  changes: List<diff.Change> = if is_edited {
    diff.compare(previous.expansion.jobs, current.expansion.jobs)
  } else {
    []
  }

  update = current.revision(name, previous, old_name, changes)
  (current, current.with_warnings(update, told: previous.expansion.cancelled))
}

// The update has the exact changes from `before` to the workflow's expansion, each newly cancelled
// include entry once, and its problem. One that has a problem keeps `before`.
spec fn Update.describes(self, before: Expanded, current: Workflow) -> Bool {
  diff.is_exact(@changes, before.jobs, current.expansion.jobs)
    and identical(@expansion, current.expansion)
    and @cancelled.all_distinct(each => each)
    and (every each: Cancelled {
      @cancelled.has(each)
        == (current.expansion.cancelled.has(each) and not before.cancelled.has(each))
    })
    and @problem == current.problem
    and (current.problem is none or identical(current.expansion.value, before))
}

spec fn Update.is_right(self, before: ByName, after: ByName) -> Bool {
  match @event {
    :created => after.get(@name) is some(current) and @describes(Expanded {}, current)
    :deleted => before.get(@name) is some(gone)
      and diff.is_exact(@changes, gone.expansion.jobs, Map())
      and @expansion.jobs.is_empty()
      and @cancelled.is_empty()
    :edited | :repaired => before.get(@name) is some(previous)
      and after.get(@name) is some(current)
      and @describes(previous.expansion.value, current)
    :renamed(from) => before.get(from) is some(previous)
      and after.get(@name) is some(current)
      and current.is_like(previous)
      and @changes.is_empty()
      and @cancelled.is_empty()
      and @problem == current.problem
    :renamed_and_edited(_) => false
  }
}

spec fn Workflow.is_like(self, other: Workflow) -> Bool {
  @file.contents == other.file.contents
    and identical(@expansion, other.expansion)
    and @problem == other.problem
}

spec fn is_unchanged(name: Text, before: ByName, after: ByName) -> Bool {
  before.get(name) is some(previous)
    and after.get(name) is some(current)
    and current.is_like(previous)
}

// One update says what became of any file that had this name, and one where any that has it now
// came from. Or else none does, and the file is unchanged. The first isn't due yet if `is_pending`.
spec fn is_accounted_for(
  name: Text,
  updates: [Update],
  before: ByName,
  after: ByName,
  is_pending: Bool,
) -> Bool {
  (leaving, arriving) = (times_leaving(name, updates), times_arriving(name, updates))
  (leaving == Int(before.has(name) and not is_pending) and arriving == Int(after.has(name)))
    or (leaving == 0 and arriving == 0 and not is_pending and is_unchanged(name, before, after))
}
