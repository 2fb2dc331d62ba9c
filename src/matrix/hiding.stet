// Leaves the fields that the user has hidden out of the jobs that are to be printed.
pub module

import ./diff { Diff }
import ./jobs { Job, Setting }

// Returns what's to be shown of each job, in the same order. Several may then be equal, but never
// an added one and a removed one. Those keep the hidden fields that tell them apart.
pub fn shorten(full: Diff, hidden: Set<Text>) -> Diff {
  clashes = find_clashes(full, hidden)
  Diff {
    added: full.added.map(job => shown(job, hidden, clashes)),
    removed: full.removed.map(job => shown(job, hidden, clashes)),
  }
}

// Each key is how both an added job and a removed one would read. Its value has the settings that
// all the jobs which read that way share, and so tell none of them apart.
type Clashes = Map<Job, List<Setting>>

fn find_clashes(full: Diff, hidden: Set<Text>) -> Clashes {
  removed = Set.of(full.removed.map(job => without(job, hidden)))
  var clashes = Clashes()
  for job in full.added {
    short = without(job, hidden)
    if removed.has(short) { clashes[short] = job.settings }
  }

  keep_shared(edit clashes, full.added, hidden)
  keep_shared(edit clashes, full.removed, hidden)
  clashes
}

fn keep_shared(edit clashes: Clashes, jobs: [Job], hidden: Set<Text>) {
  for job in jobs {
    edit common = clashes.get(without(job, hidden)) else continue
    common.retain(setting => job.settings.has(setting))
  }
}

fn shown(job: Job, hidden: Set<Text>, clashes: Clashes) -> Job {
  short = without(job, hidden)
  if short.settings.is_empty() { return job }

  common = clashes.get(short) else return short
  job.filter(setting => not hidden.has(setting.axis) or not common.has(setting))
}

fn without(job: Job, hidden: Set<Text>) -> Job {
  job.filter(setting => not hidden.has(setting.axis))
}
