// Ways to change the simulated machine's files.
import file_details
import io
import tasks
import server/scenarios { main_host }

pub fn pause(ms: Int) { _ = tasks.sleep(Duration.from_ms(ms)) }

// Changes files as another program on the machine would.
pub fn on_disk(change: fn() fails io.Error) {
  main_host().run_function(() => change() catch e { panic("the test's own change failed: {e}") })
}

// Puts a new file in this one's place, and waits for the disk. Its other names keep the old file.
pub fn save_synced(path: Path, text: Str) { on_disk(() => io.save(path, text)) }

// The same without waiting, for a test that sets its own rhythm.
pub fn save_unsynced(path: Path, text: Str) { on_disk(() => io.save(path, text, durable: false)) }

// Replaces a file's contents and closes it, as `echo >` does. Its other names get them too.
pub fn save_in_place(path: Path, text: Str) { on_disk(() => write_in_place(path, text)) }

// The same, for a change that's already inside `on_disk` or `as_root`.
pub fn write_in_place(path: Path, text: Str) {
  file = io.open_to_write(path, durable: false)
  file.resize(0)
  file.add(text)
}

pub fn rename_synced(from: Path, to: Path) { on_disk(() => io.rename(from, to)) }
pub fn rename_unsynced(from: Path, to: Path) { on_disk(() => io.rename(from, to, durable: false)) }
pub fn remove(path: Path) { on_disk(() => io.remove_tree(path)) }
pub fn set_mode(path: Path, mode: Int) { on_disk(() => file_details.chmod(path, mode)) }
pub fn make_folder(path: Path) { on_disk(() => io.make_folders(path)) }
pub fn link(from: Path, at: Path) { on_disk(() => file_details.make_hard_link(from, at)) }
