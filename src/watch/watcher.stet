// The loop that waits for a change, looks at the folder and prints the difference.
pub module

import error
import io
import printf
import sockets
import system
import tasks
import ./folder_watch { FolderWatch }
import ./report
import ./settling
import ./snapshots { Snapshot }
import ./waiting { View }
import ./workflows { Comparison, Untold, Update, Workflows }

// Nothing may announce that an obstacle has gone, so the folder is read again this often till then.
const retry_time = 1s

// `all` has the workflows of the `last` look at the folder. `hidden` names the fields that the user
// wants left out of job lines.
type Session {
  watch: FolderWatch,
  hidden: Set<Text>,
  last: View = View {},
  all: Workflows = Workflows(),
  untold: Untold = Untold(),
}

// The watch starts before the first look, so that no change can fall between them.
fn Session.start(top: Path, hidden: Set<Text>) -> Session {
  Session { watch: FolderWatch.start(top), hidden }
}

// Runs until the task is canceled.
pub fn run(top: Path, hidden: Set<Text>) {
  var session = Session.start(top, hidden)
  view = settling.next_view(edit session.watch, session.last) else return
  opening = report.opening(top.display(), session.advance_to(view))
  print(opening + session.last.look.obstacles.values())

  session.report_saves(base: none)
}

// The same, and also shows the net change against the folder at `old`, at the start and at Ctrl-C.
pub fn run_against(top: Path, old: Path, hidden: Set<Text>) {
  give_up_at = Clock.monotonic() + settling.max_settle_time
  old_files = read_base(old, give_up_at) else return
  var session = Session.start(top, hidden)
  (base, trouble) = session.look_from(old_files, give_up_at) else return

  // A second Ctrl-C ends the program at once, however long the comparison takes.
  (_, received) = sockets.until_signal([:int], forever, () => {
    net = session.net_change(base)
    watching = report.watching(top.display(), session.last.look.snapshot.size, net.job_count)
    print([watching] + report.comparison(net, trouble, hidden))

    session.report_saves(base) catch io.Error { reason: :canceled, .. } {}
    tasks.uncanceled(forever, () => session.sum_up(base))
  })

  if received is some(signal) { Signals.exit_with_signal(signal) }
}

// Prints the comparison with the folder at `old`, or else with an empty one. Returns the exit code.
pub fn compare_once(top: Path, old: Path?, hidden: Set<Text>) -> u8 {
  give_up_at = Clock.monotonic() + settling.max_settle_time
  var old_files = Snapshot()
  if old is some(path) { old_files = read_base(path, give_up_at) else return 1 }

  var session = Session.start(top, hidden)
  (base, trouble) = session.look_from(old_files, give_up_at) else return 1
  net = session.net_change(base)
  print(report.comparison(net, trouble, hidden))
  net.exit_code(is_whole: trouble.is_empty())
}

// The base is watched while it's read, to see that it's still. Returns none if the task is
// canceled.
fn read_base(old: Path, give_up_at: MonotonicTime) -> Snapshot? {
  var watch = FolderWatch.start(old)
  survey = try settling.first_survey(edit watch, Map(), give_up_at)
  if not survey.trouble().is_empty() {
    lines = survey.trouble().join("; ")
    fail error.other("can't use the base {old}: {system.unquoted_line(lines)}")
  }

  survey.view.look.snapshot
}

// Has the first look, as if git had just made the folder from `old_files`. Returns their workflows
// and the lines for whatever couldn't be read, or none if the task is canceled.
fn Session.look_from(
  edit self,
  old_files: Snapshot,
  give_up_at: MonotonicTime,
) -> (Workflows, List<Text>)? {
  survey = try settling.first_survey(edit @watch, old_files, give_up_at)
  trouble = survey.trouble()
  base = Workflows().checked_out(old_files)
  @last = survey.view
  @all = base.checked_out(@last.look.snapshot)
  @untold = @all.untold(@last.unread())
  (base, trouble)
}

// Makes `view` the last look, and returns what has happened since the one before.
fn Session.advance_to(edit self, take view: View) -> List<Update> {
  var updates = @all.catch_up(view.look.snapshot)
  if not @untold.is_empty() { @untold.tell(edit updates, @all, view.unread()) }
  @last = view
  updates
}

fn Session.net_change(self, base: Workflows) -> Comparison {
  @all.compare_with(base, @last.unread())
}

fn Session.report_saves(edit self, base: read Workflows?) {
  while not tasks.is_canceled() {
    if @last.is_complete and not @watch.wait(retry_time) and @last.look.obstacles.is_empty() {
      continue
    }

    view = settling.next_view(edit @watch, @last) else return
    new_obstacles =
      view.look.obstacles.filter((path, line) => @last.look.obstacles.get(path) != line)
    updates = @advance_to(view)

    var lines = report.changes(updates, @hidden) + new_obstacles.values()
    if base is some(before) and workflows.changes_jobs(updates) {
      lines.push(report.net_line(@net_change(before)))
    }

    if not lines.is_empty() { print([""] + lines) }
  }
}

// Looks once more, since the latest saves may not have been reported yet.
fn Session.sum_up(edit self, base: Workflows) {
  survey = settling.next_survey(edit @watch, @last) else return
  trouble = survey.trouble()
  _ = @advance_to(survey.view)
  print([""] + report.comparison(@net_change(base), trouble, @hidden))
}

// Names and messages can hold anything that a file does, which mustn't control the terminal.
fn print(lines: [Text]) {
  for line in lines { Console.print(printf.replace_control_chars(line)) }
}
