// The loop that waits for a change, looks at the folder and prints the difference.
pub module

import printf
import tasks
import ./files { Look }
import ./folder_watch { FolderWatch }
import ./report
import ./workflows { Workflows }

// One save can be several steps, such as moving the old file aside and then writing the new one.
// So the folder is read once it has been still for `settle_time`, or after `max_settle_time` if it
// never is. What was read only counts if nothing changes until `confirm_time` after that.
const settle_time = 100ms
const max_settle_time = 1s
const confirm_time = 10ms

// Nothing may announce that an obstacle has gone, so the folder is read again this often till then.
const retry_time = 1s

// Runs until the task is canceled.
pub fn run(top: Path) {
  // The watch starts before the first look, so that no change can fall between them.
  var watch = FolderWatch.start(top), all = Workflows()
  var last = settled_look(top, edit watch, Look {}) else return
  print(report.opening(top.display(), all.update(last.snapshot)) + last.obstacles)

  while not tasks.is_canceled() {
    if not watch.wait(retry_time) and last.obstacles.is_empty() { continue }

    look = settled_look(top, edit watch, last) else return
    new_obstacles = look.obstacles.filter(line => not last.obstacles.has(line))
    lines = report.changes(all.update(look.snapshot)) + new_obstacles
    if not lines.is_empty() { print([""] + lines) }
    last = look
  }
}

// Returns none if the task is canceled.
fn settled_look(top: Path, edit watch: FolderWatch, previous: Look) -> Look? {
  while not tasks.is_canceled() {
    watch.forget_changes()
    give_up_at = Clock.monotonic() + max_settle_time
    while watch.wait(settle_time) and Clock.monotonic() < give_up_at {}

    settled_at = Clock.monotonic() - settle_time
    look = files.look(watch.place, top.display(), previous)
    if watch.wait(confirm_time) { continue }

    // However busy the folder is, a file that has only just gone may be about to come back.
    missing = previous.snapshot.keys().filter(name => not look.snapshot.has(name))
    if not missing.any(name => watch.has_changed(name, settled_at)) { return look }
  }

  none
}

// Names and messages can hold anything that a file does, which mustn't control the terminal.
fn print(lines: [Text]) {
  for line in lines { Console.print(printf.replace_control_chars(line)) }
}
