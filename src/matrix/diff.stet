// Works out which jobs appeared and disappeared between two expansions.
pub module

import ./jobs { Job }

// The jobs of each of a workflow's matrices, by the name that the workflow gives it.
pub type Expansion = Map<Text, Set<Job>>

pub data Diff { added: List<Job>, removed: List<Job> }

pub fn between(before: Set<Job>, after: Set<Job>) -> Diff {
  // The two lists never share a job.
  claim every job in result.added { not result.removed.has(job) }

  // Applying them to the previous jobs gives exactly the new ones.
  claim every job: Job {
    after.has(job) == (result.added.has(job) or (before.has(job) and not result.removed.has(job)))
  }

  // No job is listed twice.
  claim result.added.all_distinct(job => job) and result.removed.all_distinct(job => job)

  // Only real changes are listed, so equal expansions give two empty lists.
  claim every job in result.added { not before.has(job) }
  claim every job in result.removed { before.has(job) }

  Diff { added: missing_from(before, after), removed: missing_from(after, before) }
}

fn missing_from(others: Set<Job>, candidates: Set<Job>) -> List<Job> {
  claim every job: Job {
    result.has(job) == (candidates.has(job) and not others.has(job))
  }

  claim result.all_distinct(job => job)

  candidates.keys().filter(job => not others.has(job)).sorted()
}

pub type Change = renamed(from: Text, to: Text) | edited(matrix: Text, Diff)

// Returns what happened to each matrix that changed, in order of name. One that has a new name and
// the same jobs counts as renamed, since a name is no part of a job's identity.
pub fn compare(before: Expansion, after: Expansion) -> List<Change> {
  // The changes say all that differs, and nothing else. See `exact_changes_apply` for what follows.
  claim is_exact(result, before, after)

  // If a new matrix has the same jobs as one that's gone, one of the two is listed as renamed.
  claim every name, current in after {
    every was, previous in before {
      if not before.has(name) and not after.has(was) and previous == current {
        was_renamed(was, result) or was_renamed(name, result)
      }
    }
  }

  var vanished = before.keys().filter(name => not after.has(name)).sorted()
  var changes = List<Change>()
  no_jobs = Set<Job>()
  for name, current in after {
    invariant every change in changes { change.is_right(before, after) }
    invariant are_separate(changes)
    invariant vanished.all_distinct(was => was)
    invariant every was in vanished {
      before.has(was) and not after.has(was) and not mentions(changes, was)
    }

    invariant every change in changes {
      every later, _ in _rest { not change.is_about(later) }
    }

    invariant every other: Text {
      vanished.has(other) or _rest.has(other) or is_covered(other, changes, before, after)
    }

    invariant every was, _ in before {
      after.has(was) or vanished.has(was) or was_renamed(was, changes)
    }

    invariant every other, jobs in after {
      every was in vanished {
        _rest.has(other) or before.has(other) or before[was] != jobs or was_renamed(other, changes)
      }
    }

    if not before.has(name) and vanished.find_where(was => before[was] == current) is some(at) {
      changes.push(:renamed(vanished.remove(at), name))
    } else {
      previous = before.get(name) else no_jobs
      if previous != current { changes.push(:edited(name, between(previous, current))) }
    }
  }

  spec earlier = changes
  for at, name in vanished {
    invariant every change in changes { change.is_right(before, after) }
    invariant are_separate(changes)
    invariant every was in vanished[at..] { not mentions(changes, was) }
    invariant every other: Text {
      vanished[at..].has(other) or is_covered(other, changes, before, after)
    }

    invariant earlier.is_prefix_of(changes)

    if not before[name].is_empty() { changes.push(:edited(name, between(before[name], no_jobs))) }
  }

  changes.sorted_by(change => change.matrix())
}

fn Change.matrix(self) -> Text {
  match self {
    :renamed(_, name) | :edited(name, _) => name
  }
}

pub spec fn is_exact(changes: [Change], before: Expansion, after: Expansion) -> Bool {
  (every change in changes { change.is_right(before, after) })
    and are_separate(changes)
    and every name: Text { is_covered(name, changes, before, after) }
}

// No matrix is in two changes.
spec fn are_separate(changes: [Change]) -> Bool {
  every name: Text { changes.count(change => change.is_about(name)) <= 1 }
}

spec fn has_job(expansion: Expansion, name: Text, job: Job) -> Bool {
  expansion.get(name) is some(jobs) and jobs.has(job)
}

spec fn Change.is_right(self, before: Expansion, after: Expansion) -> Bool {
  match self {
    :renamed(from, to) => before.has(from)
      and not after.has(from)
      and after.has(to)
      and not before.has(to)
      and every job: Job { has_job(before, from, job) == has_job(after, to, job) }
    :edited(name, Diff { added, removed }) => added.size + removed.size > 0
      and added.all_distinct(job => job)
      and removed.all_distinct(job => job)
      and every job: Job {
        added.has(job) == (has_job(after, name, job) and not has_job(before, name, job))
          and removed.has(job) == (has_job(before, name, job) and not has_job(after, name, job))
      }
  }
}

spec fn Change.is_about(self, name: Text) -> Bool {
  match self {
    :renamed(from, to) => name == from or name == to
    :edited(matrix, _) => name == matrix
  }
}

spec fn mentions(changes: [Change], name: Text) -> Bool {
  any change in changes { change.is_about(name) }
}

spec fn was_renamed(name: Text, changes: [Change]) -> Bool {
  any change in changes { change is :renamed(_, _) and change.is_about(name) }
}

// Either a change is about this matrix, or its jobs are the same.
spec fn is_covered(name: Text, changes: [Change], before: Expansion, after: Expansion) -> Bool {
  mentions(changes, name)
    or every job: Job { has_job(before, name, job) == has_job(after, name, job) }
}

// Whether a reader who starts from `before` and applies the changes has this job.
spec fn has_job_once_applied(changes: [Change], before: Expansion, name: Text, job: Job) -> Bool {
  is_gained = any change in changes {
    match change {
      :renamed(from, to) => to == name and has_job(before, from, job)
      :edited(matrix, diff) => matrix == name and diff.added.has(job)
    }
  }

  is_lost = any change in changes {
    match change {
      :renamed(from, _) => from == name
      :edited(matrix, diff) => matrix == name and diff.removed.has(job)
    }
  }

  is_gained or (has_job(before, name, job) and not is_lost)
}

pub proof fn exact_changes_apply(changes: [Change], before: Expansion, after: Expansion) {
  require is_exact(changes, before, after)

  // Applying the changes to the previous expansion gives exactly the new one.
  claim every name: Text {
    every job: Job {
      has_job_once_applied(changes, before, name, job) == has_job(after, name, job)
    }
  }

  // A matrix's added and removed lists never share a job.
  claim every change in changes {
    if change is :edited(_, diff) {
      every job in diff.added { not diff.removed.has(job) }
    }
  }

  // Equal expansions give no changes.
  claim if before == after { changes.is_empty() }

  if changes.first() is some(:edited(name, diff)) {
    job = (diff.added + diff.removed)[0]
    prove has_job(before, name, job) != has_job(after, name, job)
  }
}
