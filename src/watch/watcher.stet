// The loop that waits for a change, looks at the folder and prints the difference.
pub module

import error
import io
import printf
import sockets
import system
import tasks
import ./activity { Activity }
import ./files { Look }
import ./folder_watch { FolderWatch }
import ./report
import ./snapshots { Snapshot }
import ./waiting { Cutoff, View }
import ./workflows { Comparison, Untold, Workflows }

// One save can be several steps, such as moving the old file aside and then writing the new one.
// So the folder is read once it has been still for `settle_time`, or after `max_settle_time` if it
// never is. Either way, what's read of a file only counts if that file has been still for
// `settle_time`, and stays so until `confirm_time` after the reading.
const settle_time = 100ms
const max_settle_time = 1s
const confirm_time = 10ms

// A look for a comparison waits less, and may be repeated, so that the base and the folder can
// share one `max_settle_time`.
table Purpose | max_wait: Duration {
  report      | max_settle_time
  comparison  | settle_time + 50ms
}

// For this long, a change may wait for another that looks like the rest of the same rename.
const pairing_time = 400ms

// Nothing may announce that an obstacle has gone, so the folder is read again this often till then.
const retry_time = 1s

// `all` has the workflows of the `last` look at the folder `top`. `hidden` names the fields that
// the user wants left out of job lines.
type Session {
  top: Path,
  hidden: Set<Text>,
  watch: FolderWatch,
  last: View,
  all: Workflows,
  untold: Untold = Untold(),
}

// Runs until the task is canceled.
pub fn run(top: Path, hidden: Set<Text>) {
  // The watch starts before the first look, so that no change can fall between them.
  var watch = FolderWatch.start(top), all = Workflows()
  last = settled_view(top, edit watch, View {}, :report) else return
  opening = report.opening(top.display(), all.catch_up(last.look.snapshot))
  print(opening + last.look.obstacles.values())

  var session = Session { top, hidden, watch, last, all }
  session.report_saves(base: none)
}

// The same, and also shows the net change against the folder at `old`, at the start and at Ctrl-C.
pub fn run_against(top: Path, old: Path, hidden: Set<Text>) {
  var (session, base) = start_against(top, old, hidden) else return

  // A second Ctrl-C ends the program at once, however long the comparison takes.
  (_, received) = sockets.until_signal([:int], forever, () => {
    net = session.compare_with(base)
    watching = report.watching(top.display(), session.last.look.snapshot.size, net.job_count)
    print([watching] + report.comparison(net, session.last.trouble(), hidden))

    session.report_saves(base) catch io.Error { reason: :canceled, .. } {}
    tasks.uncanceled(forever, () => session.sum_up(base))
  })

  if received is some(signal) { Signals.exit_with_signal(signal) }
}

// Prints the comparison with the folder at `old`, or else with an empty one. Returns the exit code.
pub fn compare_once(top: Path, old: Path?, hidden: Set<Text>) -> u8 {
  (session, base) = start_against(top, old, hidden) else return 1
  net = session.compare_with(base)
  trouble = session.last.trouble()
  print(report.comparison(net, trouble, hidden))
  net.exit_code(is_whole: trouble.is_empty())
}

// Reads the base, and then has a first look at the folder. Returns none if the task is canceled.
fn start_against(top: Path, old: Path?, hidden: Set<Text>) -> (Session, Workflows)? {
  give_up_at = Clock.monotonic() + max_settle_time
  var old_files = Snapshot()
  if old is some(path) { old_files = try read_base(path, give_up_at) }

  var watch = FolderWatch.start(top)
  last = try first_view(top, edit watch, old_files, give_up_at)
  base = Workflows().checked_out(old_files)
  all = base.checked_out(last.look.snapshot)
  untold = all.untold(last.unread())
  (Session { top, hidden, watch, last, all, untold }, base)
}

fn Session.compare_with(self, base: Workflows) -> Comparison {
  @all.compare_with(base, @last.unread())
}

fn Session.report_saves(edit self, base: read Workflows?) {
  while not tasks.is_canceled() {
    if @last.is_complete and not @watch.wait(retry_time) and @last.look.obstacles.is_empty() {
      continue
    }

    view = settled_view(@top, edit @watch, @last, :report) else return
    new_obstacles =
      view.look.obstacles.filter((path, line) => @last.look.obstacles.get(path) != line)
    var updates = @all.catch_up(view.look.snapshot)
    if not @untold.is_empty() { @untold.tell(edit updates, @all, view.unread()) }
    @last = view

    var lines = report.changes(updates, @hidden) + new_obstacles.values()
    if base is some(before) and workflows.changes_jobs(updates) {
      lines.push(report.net_line(@compare_with(before)))
    }

    if not lines.is_empty() { print([""] + lines) }
  }
}

// Looks once more, since the latest saves may not have been reported yet.
fn Session.sum_up(edit self, base: Workflows) {
  @last = settled_view(@top, edit @watch, @last, :comparison) else return
  _ = @all.catch_up(@last.look.snapshot)
  print([""] + report.comparison(@compare_with(base), @last.trouble(), @hidden))
}

// The base is watched while it's read, to see that it's still. Returns none if the task is
// canceled.
fn read_base(old: Path, give_up_at: MonotonicTime) -> Snapshot? {
  var watch = FolderWatch.start(old)
  view = try first_view(old, edit watch, Map(), give_up_at)
  if not view.trouble().is_empty() {
    lines = view.trouble().join("; ")
    fail error.other("can't use the base {old}: {system.unquoted_line(lines)}")
  }

  view.look.snapshot
}

// Looks until no workflow is changing, or it's time to give up. One that can't be read, or is never
// still, has its contents from `fallback`.
fn first_view(
  top: Path,
  edit watch: FolderWatch,
  fallback: Snapshot,
  give_up_at: MonotonicTime,
) -> View? {
  var view = View { look: Look { snapshot: fallback } }
  loop {
    view = try settled_view(top, edit watch, view, :comparison)
    if view.changing.is_empty() or Clock.monotonic() >= give_up_at { return view }
  }
}

// Returns none if the task is canceled.
fn settled_view(top: Path, edit watch: FolderWatch, last: View, purpose: Purpose) -> View? {
  start = Clock.monotonic()
  listen_until(edit watch, activity => is_time_to_look(activity, start, last.busy, purpose))

  (now, looked_at) = (Clock.monotonic(), Clock.now())
  cutoff = Cutoff { settled_at: now - settle_time, recent_at: now - pairing_time }
  fresh = files.look(watch.place, top.display(), last.look)
  confirmed_at = Clock.monotonic() + confirm_time
  listen_until(edit watch, _ => Clock.monotonic() >= confirmed_at)

  if watch.activity.is_still_since(cutoff.settled_at) { watch.activity.has_lost_events = false }

  var view = waiting.hold_back(last, fresh, watch.activity, cutoff)
  check_times(watch.place, edit watch.activity, last, view, looked_at)
  if not watch.activity.is_still_since(cutoff.settled_at) {
    poll(watch.place, edit watch.activity, last.look.snapshot, view.look.snapshot)
    view = waiting.hold_back(last, fresh, watch.activity, cutoff)
  }

  if purpose is :comparison {
    view.name_changing(top.display(), fresh, watch.activity, cutoff)
  }

  if tasks.is_canceled() { return none }  // The moves are kept, for the look at Ctrl-C.

  watch.activity.forget(cutoff.recent_at)
  view
}

// A file may have been written through a name that the look didn't find, as behind a lock. So one
// with new contents counts as touched if its own time is recent. A time that's far ahead isn't.
fn check_times(top: Path, edit activity: Activity, last: View, view: View, looked_at: Moment) {
  (before, after, unread) = (last.look.snapshot, view.look.snapshot, view.unread())
  changed = after.keys()
    .filter(name => not unread.has(name) and before.get(name)?.contents != after[name].contents)

  (start, end) = (looked_at - settle_time, Clock.now() + settle_time)
  for name in files.written_between(top, changed, start, end) {
    activity.touch(name, Clock.monotonic())
  }
}

// In a busy folder events can come late, so a file that seems gone is checked on for `settle_time`.
// So is one that has changed, if events have been lost. Any that isn't still counts as touched.
fn poll(top: Path, edit activity: Activity, before: Snapshot, after: Snapshot) {
  var doubtful = before.keys().filter(name => not after.has(name))
  if activity.has_lost_events {
    doubtful += after.keys().filter(name => before.get(name) != after.get(name))
  }

  done_at = Clock.monotonic() + settle_time
  while not doubtful.is_empty() and Clock.monotonic() < done_at and tasks.sleep(1ms) is :woke {
    for name in files.unlike(top, doubtful, after) { activity.touch(name, Clock.monotonic()) }
  }
}

fn listen_until(edit watch: FolderWatch, is_done: fn(Activity) -> Bool) {
  while not tasks.is_canceled() {
    _ = watch.wait(confirm_time)
    if is_done(watch.activity) { return }
  }
}

// A file that was `busy` at the last look is read as soon as it has settled, or one that's saved
// often might be caught at a bad moment every time.
fn is_time_to_look(
  activity: Activity,
  start: MonotonicTime,
  busy: [Text],
  purpose: Purpose,
) -> Bool {
  now = Clock.monotonic()
  settled_at = now - settle_time
  activity.is_still_since(settled_at)
    or now >= start + purpose.max_wait
    or (start <= settled_at and busy.any(path => not activity.has_changed(path, settled_at)))
}

// Names and messages can hold anything that a file does, which mustn't control the terminal.
fn print(lines: [Text]) {
  for line in lines { Console.print(printf.replace_control_chars(line)) }
}
