// Reads the workflow files below a folder.
import io
import ./snapshots { File, FileId, Snapshot }

internal fn is_workflow_name(name: [u8]) -> Bool {
  name.ends_with(".yml") or name.ends_with(".yaml")
}

internal fn read_all(top: Path) -> Snapshot {
  folder = io.Folder.open_to_read(top)
  var snapshot = Snapshot()
  for entry in folder.walk(enter: _ => true) {
    if entry.stat.kind is not :file or not is_workflow_name(entry.name) { continue }

    // A file that has just gone is also a change that the watch reports.
    contents = folder.read(entry.name) catch io.Error { reason: :missing, .. } { continue }
    snapshot[entry.name] = File { id: id_of(entry.stat), contents }
  }

  snapshot
}

fn id_of(stat: io.Stat) -> FileId { FileId { device: stat.device, inode: stat.inode } }
