// Reads the workflow files below a folder.
import io
import system { FileTime }
import ./snapshots { File, FileId, Snapshot }

internal fn is_workflow_name(name: [u8]) -> Bool {
  name.ends_with(".yml") or name.ends_with(".yaml")
}

// `obstacles` has a line for each file or folder that couldn't be read just now. The snapshot then
// has what was last read there, so that its jobs aren't taken for removed.
internal data Look { snapshot: Snapshot = Map(), obstacles: List<Text> = [] }

// `shown` is what the user calls `top`.
internal fn look(top: Path, shown: Str, previous: Snapshot) -> Look {
  look_inside(top, previous) catch e {
    if e.reason is :missing | :not_folder {
      Look { obstacles: ["{shown} is gone: waiting for it to come back"] }
    } else {
      Look { snapshot: previous, obstacles: ["{shown}: can't be read: {e.reason}"] }
    }
  }
}

fn look_inside(top: Path, previous: Snapshot) -> Look {
  folder = io.Folder.open_to_read(top)
  var seen = Look {}
  entries = folder.walk(enter: _ => true, on_failure: (below, e) => {
    seen.obstacles.push("{below}: can't be read: {e.reason}")
    for name, file in previous {
      if name.starts_with("{below}/") { seen.snapshot[name] = file }
    }
  })

  for entry in entries {
    if entry.stat.kind is :file and is_workflow_name(entry.name) {
      seen.add(folder, entry, entries, previous)
    }
  }

  seen
}

fn Look.add(edit self, folder: io.Folder, entry: io.Entry, all: [io.Entry], previous: Snapshot) {
  saved = read_if_saved(folder, entry.name) catch e {
    // A file that has just gone is also a change that the watch reports.
    if e.reason is not :missing {
      @keep_last(entry, all, previous, "can't be read: {e.reason}")
    }

    return
  }

  contents = saved else return @keep_last(entry, all, previous, "still open for writing")
  @snapshot[entry.name] = File { id: id_of(entry.stat), modified: entry.stat.modified, contents }
}

// A file that's open for writing may be empty or cut short, and still parse.
fn read_if_saved(folder: io.Folder, name: Str) -> List<u8>? {
  if folder.is_open_for_writing(name) == true { none } else { folder.read(name) }
}

fn Look.keep_last(edit self, entry: io.Entry, all: [io.Entry], previous: Snapshot, obstacle: Str) {
  @obstacles.push("{entry.name}: {obstacle}")

  (id, modified) = (id_of(entry.stat), entry.stat.modified)
  last = last_read(entry.name, id, modified, previous, name => all.any(each => each.name == name))
  if last is some(file) { @snapshot[entry.name] = File { ..file, id, modified } }
}

// Returns what was last read of a file that can't be read now. Its id alone doesn't show that it
// was renamed, since a new file may reuse the id that another gave up when it was saved.
fn last_read(
  name: Str,
  id: FileId,
  modified: FileTime,
  previous: Snapshot,
  exists: fn(Str) -> Bool,
) -> File? {
  // A name that was read before is never left with nothing, which would look like a deletion.
  claim if previous.has(name) { result is not none }

  // A file that has been written since never gets the jobs of another name, whatever its id.
  claim if result is some(file) { previous.get(name) == file or file.modified == modified }

  same_id = previous.keys().filter(was => previous[was].id == id)
  if same_id.first_where(was => previous[was].modified == modified) is some(was) {
    return previous[was]
  }

  if previous.get(name) is some(own) { return own }

  // It may have been renamed while it was being written.
  previous[try same_id.first_where(was => not exists(was))]
}

internal fn id_of(stat: io.Stat) -> FileId { FileId { device: stat.device, inode: stat.inode } }
