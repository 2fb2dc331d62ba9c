// Leaves the fields that the user has hidden out of the jobs that are to be printed.
pub module

import ./diff { Diff }
import ./jobs { Job }

// Returns what's to be shown of each job, in the same order. Several may then be equal.
pub fn shorten(full: Diff, hidden: Set<Text>) -> Diff {
  Diff {
    added: full.added.map(job => shown(job, hidden)),
    removed: full.removed.map(job => shown(job, hidden)),
  }
}

fn shown(job: Job, hidden: Set<Text>) -> Job {
  short = job.filter(setting => not hidden.has(setting.axis))
  if short.settings.is_empty() { job } else { short }
}
