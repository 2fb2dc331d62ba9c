// What the folder held at one moment, and which file became which between two such moments.
import system { FileTime }

// The system's name for a file, which a rename keeps. It may be reused after a deletion.
internal data FileId { device: Int, inode: Int }

// A rename keeps `modified` too, which tells it apart from a new file that reuses an id.
internal data File { id: FileId, modified: FileTime, contents: List<u8> }

// The workflow files, by their paths below the folder.
internal type Snapshot = Map<Text, File>

// The reasons to take a file for an earlier one, strongest first. A file that has a new name
// always has its old contents.
type Likeness =
  | untouched
  | moved
  | saved_unchanged
  | recreated  // It was copied and then deleted, which is how git checks out a rename.
  | edited

fn is_alike(likeness: Likeness, old_name: Str, was: File, name: Str, now: Snapshot) -> Bool {
  file = now[name]
  match likeness {
    :untouched => name == old_name and file == was
    :moved => file == was
    :saved_unchanged => name == old_name and file.contents == was.contents
    :recreated => file.contents == was.contents and not now.has(old_name)
    :edited => name == old_name
  }
}

// Returns the name that each file of `after` had in `before`, unless it's new. No name is given
// twice.
internal fn earlier_names(before: Snapshot, after: Snapshot) -> Map<Text, Text> {
  var unclaimed = before.keys(), names = Map<Text, Text>()
  for likeness in Likeness.all {
    for name, _ in after {
      if names.has(name) { continue }
      found = unclaimed.find_where(was => is_alike(likeness, was, before[was], name, after))
      if found is some(at) { names[name] = unclaimed.remove(at) }
    }
  }

  names
}
