// Leaves the fields that the user has hidden out of the jobs that are to be printed.
pub module

import ./diff { Diff }
import ./jobs { Job, Setting }

// Returns what's to be shown of each job, in the same order. Several may then be equal, but never
// an added one and a removed one. Those keep the hidden fields that tell them apart.
pub fn shorten(full: Diff, hidden: Set<Text>) -> Diff {
  // No line is lost, gained or moved.
  claim result.added.size == full.added.size and result.removed.size == full.removed.size
  claim every at, job in full.added { shows(result.added[at], job, full.removed, hidden) }
  claim every at, job in full.removed { shows(result.removed[at], job, full.added, hidden) }

  // Hiding never makes a job seem to be both added and removed.
  claim every at, added in full.added {
    every old_at, removed in full.removed {
      if differ(added, removed) { result.added[at] != result.removed[old_at] }
    }
  }

  clashes = find_clashes(full, hidden)
  prove every added in full.added {
    every removed in full.removed {
      if without(added, hidden) == without(removed, hidden) {
        look_alike(added, removed, hidden) and look_alike(removed, added, hidden)
      }
    }
  } by {
    same_without_is_alike(added, removed, hidden)
  }

  Diff {
    added: full.added.map(job => shown(job, hidden, clashes)),
    removed: full.removed.map(job => shown(job, hidden, clashes)),
  }
}

// Each key is how both an added job and a removed one would read. Its value has the settings that
// all the jobs which read that way share, and so tell none of them apart.
type Clashes = Map<Job, List<Setting>>

fn find_clashes(full: Diff, hidden: Set<Text>) -> Clashes {
  claim every short: Job {
    result.has(short)
      == (has_alike(full.added, short, hidden) and has_alike(full.removed, short, hidden))
  }

  claim is_shared(result, full.added, hidden) and is_shared(result, full.removed, hidden)

  removed = Set.of(full.removed.map(job => without(job, hidden)))
  var clashes = Clashes()
  for job in full.added {
    short = without(job, hidden)
    if removed.has(short) { clashes[short] = job.settings }
  }

  keep_shared(edit clashes, full.added, hidden)
  keep_shared(edit clashes, full.removed, hidden)
  clashes
}

fn keep_shared(edit clashes: Clashes, jobs: [Job], hidden: Set<Text>) {
  claim is_shared(clashes, jobs, hidden) and is_narrowed(clashes, old clashes)

  for at, job in jobs {
    invariant is_shared(clashes, jobs[..at], hidden) and is_narrowed(clashes, old clashes)

    edit common = clashes.get(without(job, hidden)) else continue
    common.retain(setting => job.settings.has(setting))
  }
}

fn shown(job: Job, hidden: Set<Text>, clashes: Clashes) -> Job {
  claim without(result, hidden) == without(job, hidden)

  short = without(job, hidden)
  if short.settings.is_empty() { return job }

  common = clashes.get(short) else return short
  job.filter(setting => not hidden.has(setting.axis) or not common.has(setting))
}

fn without(job: Job, hidden: Set<Text>) -> Job {
  claim every setting: Setting {
    result.settings.has(setting) == (job.settings.has(setting) and not hidden.has(setting.axis))
  }

  job.filter(setting => not hidden.has(setting.axis))
}

spec fn differ(first: Job, second: Job) -> Bool {
  any setting: Setting { first.settings.has(setting) != second.settings.has(setting) }
}

// `line` has only the job's real settings, and all that aren't hidden. It has the hidden ones too
// if there are no others. Otherwise it has none, unless a job in the `opposite` list has the same
// visible settings.
spec fn shows(line: Job, job: Job, opposite: [Job], hidden: Set<Text>) -> Bool {
  if every setting in job.settings { hidden.has(setting.axis) } { return line == job }

  (every setting in line.settings { job.settings.has(setting) })
    and (every setting in job.settings { hidden.has(setting.axis) or line.settings.has(setting) })
    and ((every setting in line.settings { not hidden.has(setting.axis) })
      or any other in opposite { look_alike(job, other, hidden) })
}

spec fn look_alike(first: Job, second: Job, hidden: Set<Text>) -> Bool {
  every setting: Setting {
    hidden.has(setting.axis) or first.settings.has(setting) == second.settings.has(setting)
  }
}

spec fn has_alike(jobs: [Job], short: Job, hidden: Set<Text>) -> Bool {
  any job in jobs { without(job, hidden) == short }
}

spec fn is_shared(clashes: Clashes, jobs: [Job], hidden: Set<Text>) -> Bool {
  every job in jobs {
    if clashes.get(without(job, hidden)) is some(common) {
      every setting in common { job.settings.has(setting) }
    }
  }
}

// The keys are the same, and none has gained a setting.
spec fn is_narrowed(after: Clashes, before: Clashes) -> Bool {
  (every short: Job { after.has(short) == before.has(short) }) and every short, common in after {
    every setting in common { before[short].has(setting) }
  }
}

proof fn same_without_is_alike(first: Job, second: Job, hidden: Set<Text>) {
  claim if without(first, hidden) == without(second, hidden) {
    look_alike(first, second, hidden) and look_alike(second, first, hidden)
  }
}
