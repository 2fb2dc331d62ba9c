// Decides when to look at the folder, and how much of what's seen can be trusted.
import tasks
import ./activity { Activity }
import ./files { Look }
import ./folder_watch { FolderWatch }
import ./snapshots { Snapshot }
import ./waiting { Cutoff, View }

// One save can be several steps, such as moving the old file aside and then writing the new one.
// So the folder is read once it has been still for `settle_time`, or after `max_settle_time` if it
// never is. Either way, what's read of a file only counts if that file has been still for
// `settle_time`, and stays so until `confirm_time` after the reading.
const settle_time = 100ms
internal const max_settle_time = 1s
const confirm_time = 10ms

// A look for a comparison waits less, and may be repeated, so that the base and the folder can
// share one `max_settle_time`.
internal table Purpose | max_wait: Duration {
  report               | max_settle_time
  comparison           | settle_time + 50ms
}

// For this long, a change may wait for another that looks like the rest of the same rename.
const pairing_time = 400ms

// Looks until no workflow is changing, or it's time to give up. One that can't be read, or is never
// still, has its contents from `fallback`.
internal fn first_view(
  top: Path,
  edit watch: FolderWatch,
  fallback: Snapshot,
  give_up_at: MonotonicTime,
) -> View? {
  var view = View { look: Look { snapshot: fallback } }
  loop {
    view = try settled_view(top, edit watch, view, :comparison)
    if view.changing.is_empty() or Clock.monotonic() >= give_up_at { return view }
  }
}

// Returns none if the task is canceled.
internal fn settled_view(
  top: Path,
  edit watch: FolderWatch,
  last: View,
  purpose: Purpose,
) -> View? {
  start = Clock.monotonic()
  listen_until(edit watch, activity => is_time_to_look(activity, start, last.busy, purpose))

  (now, looked_at) = (Clock.monotonic(), Clock.now())
  cutoff = Cutoff { settled_at: now - settle_time, recent_at: now - pairing_time }
  fresh = files.look(watch.place, top.display(), last.look)
  confirmed_at = Clock.monotonic() + confirm_time
  listen_until(edit watch, _ => Clock.monotonic() >= confirmed_at)

  if watch.activity.is_still_since(cutoff.settled_at) { watch.activity.has_lost_events = false }

  var view = waiting.hold_back(last, fresh, watch.activity, cutoff)
  check_times(watch.place, edit watch.activity, last, view, looked_at)
  if not watch.activity.is_still_since(cutoff.settled_at) {
    poll(watch.place, edit watch.activity, last.look.snapshot, view.look.snapshot)
    view = waiting.hold_back(last, fresh, watch.activity, cutoff)
  }

  if purpose is :comparison {
    view.name_changing(top.display(), fresh, watch.activity, cutoff)
  }

  if tasks.is_canceled() { return none }  // The moves are kept, for the look at Ctrl-C.

  watch.activity.forget(cutoff.recent_at)
  view
}

// A file may have been written through a name that the look didn't find, as behind a lock. So one
// with new contents counts as touched if its own time is recent. A time that's far ahead isn't.
fn check_times(top: Path, edit activity: Activity, last: View, view: View, looked_at: Moment) {
  (before, after, unread) = (last.look.snapshot, view.look.snapshot, view.unread())
  changed = after.keys()
    .filter(name => not unread.has(name) and before.get(name)?.contents != after[name].contents)

  (start, end) = (looked_at - settle_time, Clock.now() + settle_time)
  for name in files.written_between(top, changed, start, end) {
    activity.touch(name, Clock.monotonic())
  }
}

// In a busy folder events can come late, so a file that seems gone is checked on for `settle_time`.
// So is one that has changed, if events have been lost. Any that isn't still counts as touched.
fn poll(top: Path, edit activity: Activity, before: Snapshot, after: Snapshot) {
  var doubtful = before.keys().filter(name => not after.has(name))
  if activity.has_lost_events {
    doubtful += after.keys().filter(name => before.get(name) != after.get(name))
  }

  done_at = Clock.monotonic() + settle_time
  while not doubtful.is_empty() and Clock.monotonic() < done_at and tasks.sleep(1ms) is :woke {
    for name in files.unlike(top, doubtful, after) { activity.touch(name, Clock.monotonic()) }
  }
}

fn listen_until(edit watch: FolderWatch, is_done: fn(Activity) -> Bool) {
  while not tasks.is_canceled() {
    _ = watch.wait(confirm_time)
    if is_done(watch.activity) { return }
  }
}

// A file that was `busy` at the last look is read as soon as it has settled, or one that's saved
// often might be caught at a bad moment every time.
fn is_time_to_look(
  activity: Activity,
  start: MonotonicTime,
  busy: [Text],
  purpose: Purpose,
) -> Bool {
  now = Clock.monotonic()
  settled_at = now - settle_time
  activity.is_still_since(settled_at)
    or now >= start + purpose.max_wait
    or (start <= settled_at and busy.any(path => not activity.has_changed(path, settled_at)))
}
