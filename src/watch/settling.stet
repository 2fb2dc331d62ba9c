// Decides when to look at the folder, and how much of what's seen can be trusted.
import tasks
import ./activity { Activity }
import ./files { Look }
import ./folder_watch { FolderWatch }
import ./snapshots { Snapshot }
import ./waiting { Cutoff, Survey, View }

// One save can be several steps, such as moving the old file aside and then writing the new one.
// So the folder is read once it has been still for `settle_time`, or after `max_settle_time` if it
// never is. Either way, what's read of a file only counts if that file has been still for
// `settle_time`, and stays so until `confirm_time` after the reading.
const settle_time = 100ms
internal const max_settle_time = 1s
const confirm_time = 10ms

// A survey waits less, and may be repeated, so that the base and the folder can share one
// `max_settle_time`.
const max_survey_wait = settle_time + 50ms

// For this long, a change may wait for another that looks like the rest of the same rename.
const pairing_time = 400ms

// Looks at the folder for a report of saves. Returns none if the task is canceled.
internal fn next_view(edit watch: FolderWatch, last: View) -> View? {
  reading = try read_folder(edit watch, last, max_settle_time)
  watch.activity.forget(reading.cutoff.recent_at)
  reading.view
}

// Looks at the folder for a comparison. Returns none if the task is canceled.
internal fn next_survey(edit watch: FolderWatch, last: View) -> Survey? {
  reading = try read_folder(edit watch, last, max_survey_wait)
  Reading { view, fresh, cutoff } = take reading
  survey = Survey(view, watch.shown(), fresh, watch.activity, cutoff)
  watch.activity.forget(cutoff.recent_at)
  survey
}

// Looks until no workflow is changing, or it's time to give up. One that can't be read, or is never
// still, has its contents from `fallback`. Returns none if the task is canceled.
internal fn first_survey(
  edit watch: FolderWatch,
  fallback: Snapshot,
  give_up_at: MonotonicTime,
) -> Survey? {
  var survey = try next_survey(edit watch, View { look: Look { snapshot: fallback } })
  while not survey.is_settled() and Clock.monotonic() < give_up_at {
    survey = try next_survey(edit watch, survey.view)
  }

  survey
}

// `view` is as much of the `fresh` look as can be trusted.
type Reading { view: View, fresh: Look, cutoff: Cutoff }

// Returns none if the task is canceled. The moves are then kept, for the look at Ctrl-C.
fn read_folder(edit watch: FolderWatch, last: View, max_wait: Duration) -> Reading? {
  start = Clock.monotonic()
  listen_until(edit watch, activity => is_time_to_look(activity, start, last.busy, max_wait))

  (now, looked_at) = (Clock.monotonic(), Clock.now())
  cutoff = Cutoff { settled_at: now - settle_time, recent_at: now - pairing_time }
  fresh = files.look(watch.place, watch.shown(), last.look)

  confirmed_at = Clock.monotonic() + confirm_time
  listen_until(edit watch, _ => Clock.monotonic() >= confirmed_at)
  watch.activity.recover_if_still_since(cutoff.settled_at)

  view = trusted_view(edit watch, last, fresh, cutoff, looked_at)
  if tasks.is_canceled() { none } else { Reading { view, fresh, cutoff } }
}

// The events say which workflows have to wait, but they can miss a change. So what they'd let
// through is only a draft, which is checked against the disk, and made again if that finds any.
fn trusted_view(
  edit watch: FolderWatch,
  last: View,
  fresh: Look,
  cutoff: Cutoff,
  looked_at: Moment,
) -> View {
  draft = waiting.hold_back(last, fresh, watch.activity, cutoff)
  missed = missed_changes(watch, last.look.snapshot, draft, looked_at)
  if missed.is_empty() { return draft }

  for name, found_at in missed { watch.activity.touch(name, found_at) }
  waiting.hold_back(last, fresh, watch.activity, cutoff)
}

// The files that were found changing without an event, and when each last was.
type Missed = Map<Text, MonotonicTime>

fn missed_changes(watch: FolderWatch, before: Snapshot, draft: View, looked_at: Moment) -> Missed {
  written = just_written(watch.place, before, draft, looked_at)
  var missed = Map.of(written, name => (copy name, Clock.monotonic()))

  is_quiet = draft.is_complete and missed.is_empty()
  if is_quiet { return missed }

  polled = poll(watch.place, before, draft.look.snapshot, watch.activity.has_lost_events)
  for name, found_at in polled { missed[name] = found_at }
  missed
}

// A file may have been written through a name that the look didn't find, as behind a lock. So this
// returns those with new contents whose own times are recent. A time that's far ahead isn't.
fn just_written(top: Path, before: Snapshot, draft: View, looked_at: Moment) -> List<Text> {
  (after, unread) = (draft.look.snapshot, draft.unread())
  changed = after.keys()
    .filter(name => not unread.has(name) and before.get(name)?.contents != after[name].contents)

  files.written_between(top, changed, looked_at - settle_time, Clock.now() + settle_time)
}

// In a busy folder events can come late, so a file that seems gone is checked on for `settle_time`.
// So is one that has changed, if events have been lost. Returns those that weren't still.
fn poll(top: Path, before: Snapshot, after: Snapshot, has_lost_events: Bool) -> Missed {
  var doubtful = before.keys().filter(name => not after.has(name))
  if has_lost_events {
    doubtful += after.keys().filter(name => before.get(name) != after.get(name))
  }

  var missed = Missed()
  done_at = Clock.monotonic() + settle_time
  while not doubtful.is_empty() and Clock.monotonic() < done_at and tasks.sleep(1ms) is :woke {
    for name in files.unlike(top, doubtful, after) { missed[name] = Clock.monotonic() }
  }

  missed
}

fn listen_until(edit watch: FolderWatch, is_done: fn(Activity) -> Bool) {
  while not tasks.is_canceled() {
    _ = watch.wait(confirm_time)
    if is_done(watch.activity) { return }
  }
}

// A file that was `busy` at the last look is read as soon as it has settled, or one that's saved
// often might be caught at a bad moment every time.
fn is_time_to_look(
  activity: Activity,
  start: MonotonicTime,
  busy: [Text],
  max_wait: Duration,
) -> Bool {
  now = Clock.monotonic()
  settled_at = now - settle_time
  activity.is_still_since(settled_at)
    or now >= start + max_wait
    or (start <= settled_at and busy.any(path => not activity.has_changed(path, settled_at)))
}
