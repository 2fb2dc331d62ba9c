// What has happened to each workflow, as both a report of saves and a comparison tell it.
part of workflows

internal type Event =
  | created
  | edited
  | repaired  // It parses again.
  | renamed(from: Text)
  | renamed_and_edited(from: Text)  // Only a comparison with a base has these.
  | deleted

// What happened to one workflow. `expansion` is what it has now, and `cancelled` and `problem` are
// its warnings, of which it has none until `with_warnings` adds them.
internal data Update {
  name: Text,
  event: Event,
  changes: List<diff.Change> = [],
  cancelled: List<Cancelled> = [],
  problem: Problem? = none,
  expansion: Frozen<Expanded> = Frozen.of(Expanded {}),
}

fn Workflow.creation(self, name: Str) -> Update {
  changes = diff.compare(Map(), @expansion.jobs)
  Update { name, event: :created, changes, expansion: @expansion }
}

fn Workflow.deletion(self, name: Str) -> Update {
  Update { name, event: :deleted, changes: diff.compare(@expansion.jobs, Map()) }
}

// The update for a workflow that used to be `was`, under `old_name`, and has had these changes.
fn Workflow.revision(
  self,
  name: Str,
  was: Workflow,
  old_name: Str,
  take changes: List<diff.Change>,
) -> Update {
  event: Event = if name == old_name {
    if was.problem is not none and @problem is none { :repaired } else { :edited }
  } else if @file.contents == was.file.contents and changes.is_empty() {
    :renamed(old_name)
  } else {
    :renamed_and_edited(old_name)
  }

  Update { name, event, changes, expansion: @expansion }
}

// Gives the update this workflow's problem, or else its cancelled include entries that aren't in
// `told`. A broken file may no longer have those of its last good expansion.
fn Workflow.with_warnings(self, take update: Update, told: Set<Cancelled>) -> Update {
  cancelled: List<Cancelled> = if @problem is none {
    @expansion.cancelled.keys().filter(each => not told.has(each)).sorted()
  } else {
    []
  }

  Update { ..update, cancelled, problem: @problem, expansion: @expansion }
}

// Updates go in order of name, and a file that a rename replaced comes before the one that did so.
fn put_in_order(edit updates: List<Update>) {
  updates.sort_by(update => (update.name, update.event is not :deleted))
}

internal fn changes_jobs(updates: [Update]) -> Bool {
  updates.any(update => update.changes.any(change => change is :edited(_, _)))
}

// Returns how many jobs the updates list as added, and how many as removed.
internal fn added_and_removed(updates: [Update]) -> (Int, Int) {
  var added = 0, removed = 0
  for update in updates {
    for change in update.changes {
      :edited(_, jobs) = change else continue
      added += jobs.added.size
      removed += jobs.removed.size
    }
  }

  (added, removed)
}

// The name that the workflow had, unless it's new.
spec fn Update.source(self) -> Text? {
  match @event {
    :created => none
    :renamed(from) | :renamed_and_edited(from) => from
    :edited | :repaired | :deleted => @name
  }
}

spec fn times_leaving(name: Text, updates: [Update]) -> Int {
  updates.count(update => update.source() == name)
}

spec fn times_arriving(name: Text, updates: [Update]) -> Int {
  updates.count(update => update.name == name and update.event is not :deleted)
}
