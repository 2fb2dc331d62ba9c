// The loop that waits for a change, looks at the folder and prints the difference.
pub module

import error
import io
import printf
import sockets
import system
import tasks
import ./folder_watch { FolderWatch }
import ./report
import ./settling
import ./snapshots { Snapshot }
import ./waiting { View }
import ./workflows { Comparison, Untold, Workflows }

// Nothing may announce that an obstacle has gone, so the folder is read again this often till then.
const retry_time = 1s

// `all` has the workflows of the `last` look at the folder `top`. `hidden` names the fields that
// the user wants left out of job lines.
type Session {
  top: Path,
  hidden: Set<Text>,
  watch: FolderWatch,
  last: View,
  all: Workflows,
  untold: Untold = Untold(),
}

// Runs until the task is canceled.
pub fn run(top: Path, hidden: Set<Text>) {
  // The watch starts before the first look, so that no change can fall between them.
  var watch = FolderWatch.start(top), all = Workflows()
  last = settling.settled_view(top, edit watch, View {}, :report) else return
  opening = report.opening(top.display(), all.catch_up(last.look.snapshot))
  print(opening + last.look.obstacles.values())

  var session = Session { top, hidden, watch, last, all }
  session.report_saves(base: none)
}

// The same, and also shows the net change against the folder at `old`, at the start and at Ctrl-C.
pub fn run_against(top: Path, old: Path, hidden: Set<Text>) {
  var (session, base) = start_against(top, old, hidden) else return

  // A second Ctrl-C ends the program at once, however long the comparison takes.
  (_, received) = sockets.until_signal([:int], forever, () => {
    net = session.compare_with(base)
    watching = report.watching(top.display(), session.last.look.snapshot.size, net.job_count)
    print([watching] + report.comparison(net, session.last.trouble(), hidden))

    session.report_saves(base) catch io.Error { reason: :canceled, .. } {}
    tasks.uncanceled(forever, () => session.sum_up(base))
  })

  if received is some(signal) { Signals.exit_with_signal(signal) }
}

// Prints the comparison with the folder at `old`, or else with an empty one. Returns the exit code.
pub fn compare_once(top: Path, old: Path?, hidden: Set<Text>) -> u8 {
  (session, base) = start_against(top, old, hidden) else return 1
  net = session.compare_with(base)
  trouble = session.last.trouble()
  print(report.comparison(net, trouble, hidden))
  net.exit_code(is_whole: trouble.is_empty())
}

// Reads the base, and then has a first look at the folder. Returns none if the task is canceled.
fn start_against(top: Path, old: Path?, hidden: Set<Text>) -> (Session, Workflows)? {
  give_up_at = Clock.monotonic() + settling.max_settle_time
  var old_files = Snapshot()
  if old is some(path) { old_files = try read_base(path, give_up_at) }

  var watch = FolderWatch.start(top)
  last = try settling.first_view(top, edit watch, old_files, give_up_at)
  base = Workflows().checked_out(old_files)
  all = base.checked_out(last.look.snapshot)
  untold = all.untold(last.unread())
  (Session { top, hidden, watch, last, all, untold }, base)
}

fn Session.compare_with(self, base: Workflows) -> Comparison {
  @all.compare_with(base, @last.unread())
}

fn Session.report_saves(edit self, base: read Workflows?) {
  while not tasks.is_canceled() {
    if @last.is_complete and not @watch.wait(retry_time) and @last.look.obstacles.is_empty() {
      continue
    }

    view = settling.settled_view(@top, edit @watch, @last, :report) else return
    new_obstacles =
      view.look.obstacles.filter((path, line) => @last.look.obstacles.get(path) != line)
    var updates = @all.catch_up(view.look.snapshot)
    if not @untold.is_empty() { @untold.tell(edit updates, @all, view.unread()) }
    @last = view

    var lines = report.changes(updates, @hidden) + new_obstacles.values()
    if base is some(before) and workflows.changes_jobs(updates) {
      lines.push(report.net_line(@compare_with(before)))
    }

    if not lines.is_empty() { print([""] + lines) }
  }
}

// Looks once more, since the latest saves may not have been reported yet.
fn Session.sum_up(edit self, base: Workflows) {
  @last = settling.settled_view(@top, edit @watch, @last, :comparison) else return
  _ = @all.catch_up(@last.look.snapshot)
  print([""] + report.comparison(@compare_with(base), @last.trouble(), @hidden))
}

// The base is watched while it's read, to see that it's still. Returns none if the task is
// canceled.
fn read_base(old: Path, give_up_at: MonotonicTime) -> Snapshot? {
  var watch = FolderWatch.start(old)
  view = try settling.first_view(old, edit watch, Map(), give_up_at)
  if not view.trouble().is_empty() {
    lines = view.trouble().join("; ")
    fail error.other("can't use the base {old}: {system.unquoted_line(lines)}")
  }

  view.look.snapshot
}

// Names and messages can hold anything that a file does, which mustn't control the terminal.
fn print(lines: [Text]) {
  for line in lines { Console.print(printf.replace_control_chars(line)) }
}
