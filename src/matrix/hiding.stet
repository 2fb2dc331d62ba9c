// Leaves the fields that the user has hidden out of the jobs that are to be printed.
pub module

import ./diff { Diff }
import ./jobs { Job, Setting }

// Returns what's to be shown of each job, in the same order. `current` has the matrix's jobs after
// the change. A job keeps the hidden fields that tell it from any other, before or after.
pub fn shorten(full: Diff, current: Set<Job>, hidden: Set<Text>) -> Diff {
  spec all = full.added + full.removed + current.keys()

  // No line is lost, gained or moved. See `line_picks_out_its_job` for what follows.
  claim result.added.size == full.added.size and result.removed.size == full.removed.size
  claim every at, job in full.added { shows(result.added[at], job, all, hidden) }
  claim every at, job in full.removed { shows(result.removed[at], job, all, hidden) }

  shared = find_shared(full, current, hidden)
  Diff {
    added: full.added.map(job => shown(job, hidden, shared)),
    removed: full.removed.map(job => shown(job, hidden, shared)),
  }
}

// Each key is how an added or removed job would read without its hidden fields. Its value has the
// settings that all the matrix's jobs which read that way share, and so tell none of them apart.
type Shared = Map<Job, List<Setting>>

fn find_shared(full: Diff, current: Set<Job>, hidden: Set<Text>) -> Shared {
  spec all = full.added + full.removed + current.keys()
  claim every job in full.added + full.removed { result.has(without(job, hidden)) }
  claim has_just_the_shared(result, all, hidden)

  var shared = Shared()
  group_and_narrow(edit shared, full.added, hidden)
  group_and_narrow(edit shared, full.removed, hidden)

  // A job that stays has no line, so it only matters if it reads like one that has.
  spec start = shared
  for job in current {
    invariant every short: Job { shared.has(short) == start.has(short) }
    invariant every short, common in shared {
      every setting: Setting {
        common.has(setting)
          == (start[short].has(setting) and every done in current {
            _rest.has(done) or without(done, hidden) != short or done.settings.has(setting)
          })
      }
    }

    if edit shared.get(without(job, hidden)) is some(common) { narrow(edit common, job) }
  }

  shared
}

// Gives each job's reading an entry if it has none, and narrows that entry by the job.
fn group_and_narrow(edit shared: Shared, jobs: [Job], hidden: Set<Text>) {
  claim is_narrowed(shared, old shared, jobs, hidden)

  for at, job in jobs {
    invariant is_narrowed(shared, old shared, jobs[..at], hidden)

    edit common = shared.get_or_insert(without(job, hidden), job.settings)
    narrow(edit common, job)
  }
}

fn narrow(edit common: List<Setting>, job: Job) {
  common.retain(setting => job.settings.has(setting))
}

fn shown(job: Job, hidden: Set<Text>, shared: Shared) -> Job {
  claim without(result, hidden) == without(job, hidden)

  short = without(job, hidden)
  if short.settings.is_empty() { return job }

  common = shared[short]
  job.filter(setting => not hidden.has(setting.axis) or not common.has(setting))
}

fn without(job: Job, hidden: Set<Text>) -> Job {
  claim every setting: Setting {
    result.settings.has(setting) == (job.settings.has(setting) and not hidden.has(setting.axis))
  }

  job.filter(setting => not hidden.has(setting.axis))
}

// `line` is how `job` reads, among `all` of its matrix's jobs. It has only the job's real settings,
// and all that aren't hidden. It has a hidden one if there are no others, or if a job with the same
// visible settings lacks it.
pub spec fn shows(line: Job, job: Job, all: [Job], hidden: Set<Text>) -> Bool {
  if every setting in job.settings { hidden.has(setting.axis) } { return line == job }

  without(line, hidden) == without(job, hidden) and every setting: Setting {
    line.settings.has(setting)
      == (job.settings.has(setting)
        and (not hidden.has(setting.axis)
          or not is_shared(setting, without(job, hidden), all, hidden)))
  }
}

// All the jobs that read as `short` without their hidden fields have this setting.
spec fn is_shared(setting: Setting, short: Job, jobs: [Job], hidden: Set<Text>) -> Bool {
  every job in jobs { without(job, hidden) != short or job.settings.has(setting) }
}

spec fn has_just_the_shared(shared: Shared, jobs: [Job], hidden: Set<Text>) -> Bool {
  every short, common in shared {
    every setting: Setting {
      common.has(setting) == is_shared(setting, short, jobs, hidden)
    }
  }
}

// `shared` has the entries of `start` and one for each job, with just what the jobs also share.
spec fn is_narrowed(shared: Shared, start: Shared, jobs: [Job], hidden: Set<Text>) -> Bool {
  (every short, _ in start { shared.has(short) })
    and (every job in jobs { shared.has(without(job, hidden)) })
    and every short, common in shared {
      every setting: Setting {
        common.has(setting)
          == (is_shared(setting, short, jobs, hidden)
            and (not start.has(short) or start[short].has(setting)))
      }
    }
}

// No line reads like another job of its matrix.
pub proof fn line_picks_out_its_job(
  line: Job,
  job: Job,
  other: Job,
  all: [Job],
  hidden: Set<Text>,
) {
  require all.has(job), all.has(other), shows(line, job, all, hidden)

  claim if shows(line, other, all, hidden) or line == other {
    every setting: Setting { job.settings.has(setting) == other.settings.has(setting) }
  }
}
