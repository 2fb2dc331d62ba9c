// Reads the workflow files below a folder.
import io
import system { FileTime }
import ./snapshots { File, FileId, Snapshot }

internal fn is_workflow_name(name: [u8]) -> Bool {
  name.ends_with(".yml") or name.ends_with(".yaml")
}

// `obstacles` has a line for each file or folder that couldn't be read just now, by its path below
// the top. The snapshot then has what was last read there, so that its jobs aren't taken for
// removed. `obstacle_names` has those paths by their ids, to follow them through a rename.
// `entered` has the subfolders that stayed where they were while they were listed.
internal data Look {
  snapshot: Snapshot = Map(),
  obstacles: Map<Text, Text> = Map(),
  obstacle_names: Map<FileId, Text> = Map(),
  entered: List<Text> = [],
}

internal fn Look.names(self) -> List<Text> { @snapshot.keys() + @obstacles.keys() }
internal fn Look.has(self, name: Str) -> Bool { @snapshot.has(name) or @obstacles.has(name) }

// Returns whether there's an obstacle at this path, or at a folder above it.
internal fn Look.is_blocked(self, path: Str) -> Bool {
  @obstacles.any((at, _) => at.is_empty() or at == path or path.starts_with("{at}/"))
}

// `shown` is what the user calls `top`.
internal fn look(top: Path, shown: Str, previous: Look) -> Look {
  look_inside(top, previous) catch e {
    if e.reason is :missing | :not_folder {
      Look { obstacles: Map.of_pairs([("", "{shown} is gone: waiting for it to come back")]) }
    } else {
      Look {
        ..copy previous,
        obstacles: Map.of_pairs([("", "{shown}: can't be read: {e.reason}")]),
      }
    }
  }
}

fn look_inside(top: Path, previous: Look) -> Look {
  folder = io.Folder.open_to_read(top)
  var seen = Look {}, not_entered = Set<Text>()
  entries = folder.walk(enter: _ => true, on_failure: (below, e) => {
    seen.obstacles[below] = "{below}: can't be read: {e.reason}"
    not_entered.add(below)
  })

  // The walk passes over a subfolder that moves before it gets there.
  for entry in entries {
    if entry.stat.kind is :folder and (folder.stat(entry.name) catch _ { none }) is not none {
      seen.entered.push(entry.name)
    }
  }

  for entry in entries {
    if not_entered.has(entry.name) {
      seen.keep_last_inside(entry, previous)
    } else if entry.stat.kind is :file and is_workflow_name(entry.name) {
      seen.add(folder, entry, entries, previous)
    }
  }

  seen
}

// Keeps the files of a subfolder that can't be read. One that already couldn't may have a new name.
fn Look.keep_last_inside(edit self, subfolder: io.Entry, previous: Look) {
  id = id_of(subfolder.stat)
  @obstacle_names[id] = subfolder.name

  old_name = previous.obstacle_names.get(id) else subfolder.name
  for name, file in previous.snapshot {
    if name.strip_prefix("{old_name}/") is some(rest) {
      @snapshot["{subfolder.name}/{rest}"] = file
    }
  }
}

fn Look.add(edit self, folder: io.Folder, entry: io.Entry, all: [io.Entry], previous: Look) {
  saved = read_if_saved(folder, entry.name) catch e {
    // A file that has just gone is also a change that the watch reports.
    if e.reason is not :missing {
      @keep_last(entry, all, previous, "can't be read: {e.reason}")
    }

    return
  }

  contents = saved else return @keep_last(entry, all, previous, "still open for writing")
  @snapshot[entry.name] = File { id: id_of(entry.stat), modified: entry.stat.modified, contents }
}

// A file that's open for writing may be empty or cut short, and still parse.
fn read_if_saved(folder: io.Folder, name: Str) -> List<u8>? {
  if folder.is_open_for_writing(name) == true { none } else { folder.read(name) }
}

fn Look.keep_last(edit self, entry: io.Entry, all: [io.Entry], previous: Look, obstacle: Str) {
  @obstacles[entry.name] = "{entry.name}: {obstacle}"

  (id, modified) = (id_of(entry.stat), entry.stat.modified)
  @obstacle_names[id] = entry.name

  last = last_read(entry.name, id, modified, previous.snapshot) else previous.in_mid_save(id, all)
  if last is some(file) { @snapshot[entry.name] = File { ..file, id, modified } }
}

// Returns what was kept of a file that was already being written, if its name isn't among `all`.
fn Look.in_mid_save(self, id: FileId, all: [io.Entry]) -> File? {
  name = try @obstacle_names.get(id)
  if all.any(entry => entry.name == name) { none } else { @snapshot.get(name) }
}

// Returns what was last read of a file that can't be read now. Its id alone doesn't show that it
// was renamed, since a new file may reuse the id of one that was saved or deleted.
fn last_read(name: Str, id: FileId, modified: FileTime, previous: Snapshot) -> File? {
  // A name that was read before is never left with nothing, which would look like a deletion.
  claim if previous.has(name) { result is not none }

  // A file that has been written since never gets the jobs of another name, whatever its id.
  claim if result is some(file) { previous.get(name) == file or file.modified == modified }

  for _, file in previous {
    if file.id == id and file.modified == modified { return file }
  }

  previous.get(name)
}

// Returns those of `names` that aren't as `snapshot` has them just now, without reading any.
internal fn unlike(top: Path, names: [Text], snapshot: Snapshot) -> List<Text> {
  folder = io.Folder.open_to_read(top) catch _ { return names }
  names.filter(name => {
    stat = folder.stat(name) catch e {
      if e.reason is not :link { return true }
      none
    }

    found = if stat is some(file) and file.kind is :file {
      (id_of(file), file.modified)
    } else {
      none
    }

    found != snapshot.get(name).map(file => (file.id, file.modified))
  })
}

// Returns those of `names` whose own times say that they were written in this period.
internal fn written_between(top: Path, names: [Text], start: Moment, end: Moment) -> List<Text> {
  folder = io.Folder.open_to_read(top) catch _ { return names }
  names.filter(name => {
    stat = folder.stat(name) catch _ { return true }
    stat is some(file) and FileTime.of(start) < file.modified <= FileTime.of(end)
  })
}

internal fn id_of(stat: io.Stat) -> FileId { FileId { device: stat.device, inode: stat.inode } }
