// What has happened to each workflow, as both a report of saves and a comparison tell it.
part of workflows

internal type Event =
  | created
  | edited
  | repaired  // It parses again.
  | renamed(from: Text)
  | renamed_and_edited(from: Text)  // Only a comparison with a base has these.
  | deleted

// What happened to one workflow. `expansion` is what it has now, and `cancelled` has the cancelled
// include entries that its last good expansion didn't.
internal data Update {
  name: Text,
  event: Event,
  changes: List<diff.Change> = [],
  cancelled: List<Cancelled> = [],
  problem: Problem? = none,
  expansion: Frozen<Expanded> = Frozen.of(Expanded {}),
}

internal fn changes_jobs(updates: [Update]) -> Bool {
  updates.any(update => update.changes.any(change => change is :edited(_, _)))
}

// Returns how many jobs the updates list as added, and how many as removed.
internal fn added_and_removed(updates: [Update]) -> (Int, Int) {
  var added = 0, removed = 0
  for update in updates {
    for change in update.changes {
      :edited(_, jobs) = change else continue
      added += jobs.added.size
      removed += jobs.removed.size
    }
  }

  (added, removed)
}
