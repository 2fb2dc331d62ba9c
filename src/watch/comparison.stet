// Compares the folder with a base, which is another folder of workflows.
part of workflows

// `updates` has one for each file of the folder, changed or not, and for each deleted one.
internal data Comparison { updates: List<Update>, job_count: Int, base_job_count: Int }

// Returns what these workflows would be if git turned them into `snapshot` all at once.
internal fn Workflows.checked_out(self, snapshot: Snapshot) -> Workflows {
  claim every name: Text { result.by_name.get(name)?.file == snapshot.get(name) }

  sources = snapshots.checkout_names(files_of(@by_name), snapshot)
  var by_name = ByName()
  for name, file in snapshot {
    by_name[name] = match sources.get(name) {
      some(old_name) => @by_name[old_name].saved_as(file)
      none => Workflow(file, Frozen.of(Expanded {}))
    }
  }

  Workflows { by_name }
}

fn Workflows.job_count(self) -> Int { @by_name.map((_, each) => each.expansion.job_count()).sum() }

// It's worked out afresh each time, so the saves that came between leave no trace. The `unread`
// files get no warnings, since those would be about contents that they may no longer have.
internal fn Workflows.compare_with(self, base: Workflows, unread: Set<Text>) -> Comparison {
  // Each update has the exact changes from one of the base's files, or none, to one of the
  // folder's.
  claim every update in result.updates { update.is_net_change(base.by_name, @by_name, unread) }

  // Every file on either side is in just one update, so together they give exactly the folder's
  // jobs.
  claim every name: Text {
    times_leaving(name, result.updates) == Int(base.by_name.has(name))
      and times_arriving(name, result.updates) == Int(@by_name.has(name))
  }

  var sources = snapshots.checkout_names(files_of(base.by_name), files_of(@by_name))
  pair_by_jobs(edit sources, base.by_name, @by_name)

  var updates = List<Update>()
  for name, current in @by_name {
    invariant every update in updates { update.is_net_change(base.by_name, @by_name, unread) }
    invariant every other: Text {
      times_arriving(other, updates) == Int(@by_name.has(other) and not _rest.has(other))
    }

    invariant every other, old_name in sources {
      times_leaving(old_name, updates) == Int(not _rest.has(other))
    }

    invariant every other: Text {
      sources.values().has(other) or times_leaving(other, updates) == 0
    }

    update = match sources.get(name) {
      some(old_name) => current.net_revision(name, base.by_name[old_name], old_name)
      none => current.creation(name)
    }

    updates.push(if unread.has(name) { update } else { current.with_warnings(update, told: Set()) })
  }

  claimed = Set.of(sources.values())
  for name, gone in base.by_name {
    invariant every update in updates { update.is_net_change(base.by_name, @by_name, unread) }
    invariant every other: Text { times_arriving(other, updates) == Int(@by_name.has(other)) }
    invariant every other: Text {
      times_leaving(other, updates)
        == Int(claimed.has(other) or (base.by_name.has(other) and not _rest.has(other)))
    }

    if not claimed.has(name) { updates.push(gone.deletion(name)) }
  }

  put_in_order(edit updates)
  Comparison { updates, job_count: @job_count(), base_job_count: base.job_count() }
}

fn Workflow.net_revision(self, name: Str, was: Workflow, old_name: Str) -> Update {
  claim result.name == name and result.source() == old_name and result.event is not :deleted
  claim diff.is_exact(result.changes, was.expansion.jobs, @expansion.jobs)
  claim result.problem is none and result.cancelled.is_empty()
  claim identical(result.expansion, @expansion)

  // Two broken files may keep different jobs, even if they have the same contents.
  @revision(name, was, old_name, diff.compare(was.expansion.jobs, @expansion.jobs))
}

// Pairs files that would be deleted with files that would be new, if they share jobs.
fn pair_by_jobs(edit sources: Map<Text, Text>, before: ByName, after: ByName) {
  proved require is_pairing(sources, before, after)
  claim is_pairing(sources, before, after)

  var claimed = Set.of(sources.values())
  deleted = before.keys().filter(name => not claimed.has(name)).sorted()
  created = after.keys().filter(name => not sources.has(name)).sorted()
  if created.is_empty() { return }

  pairs = overlaps(
    deleted.map(name => before[name].expansion),
    created.map(name => after[name].expansion),
  )
  for pair in pairs.sorted_by(each => (-each.shared, each.old_at, each.at)) {
    invariant is_pairing(sources, before, after)
    invariant every _, old_name in sources { claimed.has(old_name) }

    if not sources.has(created[pair.at]) and claimed.add(deleted[pair.old_at]) {
      sources[created[pair.at]] = deleted[pair.old_at]
    }
  }
}

// Two workflows, by their positions, and how many jobs they both have under the same matrix name.
data Overlap { old_at: Int, at: Int, shared: Int }

// Returns the pairs that share any job. An index saves comparing each file's jobs with every
// other's.
fn overlaps(before: [Frozen<Expanded>], after: [Frozen<Expanded>]) -> List<Overlap> {
  var holders = Map<Text, Map<Job, List<Int>>>()
  for old_at, expansion in before {
    for matrix, jobs in expansion.jobs {
      edit by_job = holders.get_or_insert(matrix, Map())
      for job in jobs { by_job.get_or_insert(job, []).push(old_at) }
    }
  }

  var found = List<Overlap>()
  for at, expansion in after {
    var counts = Map<Int, Int>()
    for matrix, jobs in expansion.jobs {
      by_job = holders.get(matrix) else continue
      for job in jobs {
        holding = by_job.get(job) else continue
        for old_at in holding { counts.increment(old_at) }
      }
    }

    for old_at, shared in counts { found.push(Overlap { old_at, at, shared }) }
  }

  found
}

// `is_whole` says whether everything in the folder could be read.
internal fn Comparison.exit_code(self, is_whole: Bool) -> u8 {
  if not is_whole or @updates.any(update => update.problem is not none) { return 1 }
  if changes_jobs(@updates) { 3 } else { 0 }
}

spec fn is_pairing(sources: Map<Text, Text>, before: ByName, after: ByName) -> Bool {
  snapshots.is_one_to_one(sources)
    and every name, old_name in sources { after.has(name) and before.has(old_name) }
}

// A file that was read has its problem, or else all of its cancelled include entries.
spec fn Update.is_net_change(self, base: ByName, folder: ByName, unread: Set<Text>) -> Bool {
  if @event is :deleted {
    return base.get(@name) is some(gone)
      and diff.is_exact(@changes, gone.expansion.jobs, Map())
      and @expansion.jobs.is_empty()
      and @problem is none
      and @cancelled.is_empty()
  }

  current = folder.get(@name) else return false
  has_exact_changes = match @source() {
    some(old_name) => base.get(old_name) is some(was)
      and diff.is_exact(@changes, was.expansion.jobs, current.expansion.jobs)
    none => diff.is_exact(@changes, Map(), current.expansion.jobs)
  }

  has_exact_changes
    and identical(@expansion, current.expansion)
    and @problem == (if unread.has(@name) { none } else { current.problem })
    and every each: Cancelled {
      @cancelled.has(each)
        == (not unread.has(@name)
          and current.problem is none
          and current.expansion.cancelled.has(each))
    }
}

// What a commit hook relies on. It requires what `compare_with` claims, if no file is unread.
internal proof fn exit_code_is_right(
  net: Comparison,
  folder: Workflows,
  base: Workflows,
  is_whole: Bool,
) {
  require every update in net.updates { update.is_net_change(base.by_name, folder.by_name, Set()) }
  require every name: Text {
    times_arriving(name, net.updates) == Int(folder.by_name.has(name))
  }

  spec is_sound = is_whole and every _, each in folder.by_name { each.problem is none }
  spec has_job_lines = any update in net.updates {
    any change in update.changes {
      change is :edited(_, jobs) and jobs.added.size + jobs.removed.size > 0
    }
  }

  claim net.exit_code(is_whole) == if not is_sound { 1 } else if has_job_lines { 3 } else { 0 }

  prove every name, each in folder.by_name {
    any update in net.updates {
      update.name == name and update.event is not :deleted and update.problem == each.problem
    }
  }
}
