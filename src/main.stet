// matrix-watch [--base OLD] [--once] [--hide NAME]... FOLDER
import cli
import io
import ./watch/watcher

// Watches a folder of workflows, and prints the matrix jobs that each save adds and removes.
data Options {
  folder: cli.File,
  base: cli.File?,   // show the net change against the workflows in this folder
  once: Bool,        // print just the net change, and exit with 3 if a job is added or removed
  hide: List<Text>,  // leave this field out of + and - lines, unless it tells two jobs apart
}

Options is cli.Cli {
  folder as "FOLDER", base as "--base OLD", hide as "--hide NAME"
}

fn main() -> u8 {
  options = cli.read<Options>("matrix-watch") catch e { return cli.report(e) }
  run(options) catch e { io.report(1, "matrix-watch: {e}") }
}

fn run(options: Options) -> u8 {
  (top, old) = (options.folder.path(), options.base?.path())
  hidden = Set.of(options.hide)
  if options.once { return watcher.compare_once(top, old, hidden) }

  if old is some(base) { watcher.run_against(top, base, hidden) } else { watcher.run(top, hidden) }
  0
}
