// matrix-watch FOLDER
import cli
import io
import ./watch/watcher

// Watches a folder of workflows, and prints the matrix jobs that each save adds and removes.
data Options { folder: cli.File }

Options is cli.Cli { folder as "FOLDER" }

fn main() -> u8 {
  options = cli.read<Options>("matrix-watch") catch e { return cli.report(e) }
  watcher.run(options.folder.path()) catch e { return io.report(1, "matrix-watch: {e}") }
  0
}
