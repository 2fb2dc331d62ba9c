// Notices changes to the workflows at a path, even if the folder there is removed and made again,
// as it may be when git switches branches.
import file_details
import file_watch { TreeWatch }
import io
import system
import tasks
import unix
import ./activity { Activity }
import ./files
import ./snapshots { FileId }

// `place` is the path in use, which is `top` unless that leads nowhere, and then `fallback`. That
// starts as the absolute path, which still works after the working folder has been removed.
// `id` is the folder that `tree` watches. There's no tree while there's no folder to watch.
// `has_gaps` is set while it has left out a subfolder that it couldn't reach.
internal type FolderWatch {
  top: Path,
  fallback: Path,
  internal place: Path,
  id: FileId?,
  tree: TreeWatch?,
  has_gaps: Bool = false,
  internal activity: Activity,
}

internal fn FolderWatch.start(top: Path) -> FolderWatch {
  id = id_at(top)
  fallback = system.any_path(io.real_path(top))  // The limits in package.stet still apply to it.
  tree = file_watch.watch_tree(top, [])

  var activity = Activity()
  activity.touch("", Clock.monotonic())  // A save may already be under way.
  FolderWatch { top, fallback, place: top, id, tree, activity }
}

// What the user calls the folder.
internal fn FolderWatch.shown(self) -> Text { @top.display() }

// A working folder that has been removed can still be found as ".", but it has no links.
fn leads_somewhere(path: Path) -> Bool {
  file_details.metadata(path, follow: true) is some(found) and found.links > 0
}

fn id_at(top: Path) -> FileId? { io.stat(top).map(stat => files.id_of(stat)) }

// Returns whether something that could affect a workflow happened within `limit`. The system
// doesn't announce a folder that takes the watched one's place, so that's only noticed at the start
// of a call.
internal fn FolderWatch.wait(edit self, limit: Duration) -> Bool {
  if @follow_path() or (@tree is none and @comes_back_within(limit)) {
    @activity.touch("", Clock.monotonic())
    return true
  }

  edit tree = @tree else return false
  next = next_that_matter(edit tree, limit) catch io.Error { reason: :denied, .. } {
    @tree = none  // It starts again once the folder can be read.
    @activity.touch("", Clock.monotonic())
    return true
  }

  changes = next else return false
  now = Clock.monotonic()
  for change in changes.filter(matters) { @activity.hear(change, now) }

  // The tree only tries a folder again when that folder's own mode changes, but the lock may have
  // been on one above it. After lost events, it doesn't even say which ones it has left out.
  if changes.any(change => change.kind is :unreadable) { @has_gaps = true }
  if (@has_gaps or @activity.has_lost_events) and changes.any(may_change_access) {
    tree.rescan()
    @has_gaps = false
  }

  if changes.any(change => change.kind is :watch_ended) { @tree = none }
  true
}

// A missing folder is looked for this often, so that two short absences don't pass for a long one.
const poll_time = 10ms

fn FolderWatch.comes_back_within(edit self, limit: Duration) -> Bool {
  give_up_at = Clock.monotonic() + limit
  while Clock.monotonic() < give_up_at and tasks.sleep(poll_time) is :woke {
    if @follow_path() { return true }
  }

  false
}

// Moves the watch to the folder that's at the path now, and returns whether anything was done.
fn FolderWatch.follow_path(edit self) -> Bool {
  was_watching = @tree is not none
  {
    can_use_top = leads_somewhere(@top)
    @place = if can_use_top { @top } else { @fallback }
    id = id_at(@place)
    if was_watching and id == @id { return false }

    @tree = file_watch.watch_tree(@place, [])
    @id = id

    // The folder that `top` first led to is no longer the one that the user means.
    if can_use_top and id_at(@fallback) != id { @fallback = @top }
  } catch io.Error { reason: :missing | :not_folder | :denied, .. } {
    @tree = none
    return was_watching
  }

  true
}

fn next_that_matter(edit tree: TreeWatch, limit: Duration) -> List<unix.Change>? {
  tasks.limit_waits(limit, () => {
    while tree.next() is some(changes) {
      if changes.any(matters) { return changes }
    }

    none
  })
}

fn may_change_access(change: unix.Change) -> Bool {
  change.is_folder and change.kind is :metadata_changed
}

fn matters(change: unix.Change) -> Bool {
  change.is_folder
    or change.kind is :events_lost | :watch_ended
    or files.is_workflow_name(change.name)
}
