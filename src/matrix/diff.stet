// Works out which jobs appeared and disappeared between two expansions.
pub module

import ./jobs { Job }

// The jobs of each of a workflow's matrices, by the name that the workflow gives it.
pub type Expansion = Map<Text, Set<Job>>

pub data Diff { added: List<Job>, removed: List<Job> }

pub fn between(before: Set<Job>, after: Set<Job>) -> Diff {
  // The two lists never share a job.
  claim every job in result.added { not result.removed.has(job) }

  // Applying them to the previous jobs gives exactly the new ones.
  claim every job: Job {
    after.has(job) == (result.added.has(job) or (before.has(job) and not result.removed.has(job)))
  }

  // Only real changes are listed, so equal expansions give two empty lists.
  claim every job in result.added { not before.has(job) }
  claim every job in result.removed { before.has(job) }

  Diff { added: missing_from(before, after), removed: missing_from(after, before) }
}

fn missing_from(others: Set<Job>, candidates: Set<Job>) -> List<Job> {
  claim every job: Job {
    result.has(job) == (candidates.has(job) and not others.has(job))
  }

  candidates.keys().filter(job => not others.has(job)).sorted()
}

pub type Change = renamed(from: Text, to: Text) | edited(matrix: Text, Diff)

// Returns what happened to each matrix that changed, in order of name. One that has a new name and
// the same jobs counts as renamed, since a name is no part of a job's identity.
pub fn compare(before: Expansion, after: Expansion) -> List<Change> {
  var vanished = before.keys().filter(name => not after.has(name)).sorted()
  var changes = List<Change>()
  no_jobs = Set<Job>()
  for name, current in after {
    if not before.has(name) and vanished.find_where(was => before[was] == current) is some(at) {
      changes.push(:renamed(vanished.remove(at), name))
    } else {
      previous = before.get(name) else no_jobs
      if previous != current { changes.push(:edited(name, between(previous, current))) }
    }
  }

  for name in vanished {
    if not before[name].is_empty() { changes.push(:edited(name, between(before[name], no_jobs))) }
  }

  changes.sorted_by(change => change.matrix())
}

fn Change.matrix(self) -> Text {
  match self {
    :renamed(_, name) | :edited(name, _) => name
  }
}
