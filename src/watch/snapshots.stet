// What the folder held at one moment, and which file became which between two such moments.
import system { FileTime }

// The system's name for a file, which a rename keeps. It may be reused after a deletion.
internal data FileId { device: Int, inode: Int }

// A rename keeps `modified` too, which tells it apart from a new file that reuses an id.
internal data File { id: FileId, modified: FileTime, contents: List<u8> }

// The workflow files, by their paths below the folder.
internal type Snapshot = Map<Text, File>

// The reasons to take a file for an earlier one, strongest first. A file that has a new name
// always has its old contents.
type Likeness =
  | untouched
  | moved
  | saved_unchanged
  | recreated  // It was copied and then deleted, which is how git checks out a rename.
  | rewritten  // It has its old name, and contents that it can't have got by a rename.
  | displaced  // It was recreated, and another file has taken its old name.
  | edited

// The earlier name of each file that has been paired so far, and the earlier names that are left.
type Pairing { names: Map<Text, Text>, unclaimed: List<Text> }

// Returns where the first name is in `unclaimed` that the file `name` is like in this way.
fn Pairing.find(self, likeness: Likeness, name: Str, before: Snapshot, after: Snapshot) -> Int? {
  file = after[name]
  @unclaimed.find_where(old_name => {
    was = before[old_name]
    match likeness {
      :untouched => name == old_name and file == was
      :moved => file == was
      :saved_unchanged => name == old_name and file.contents == was.contents
      :recreated => file.contents == was.contents and not after.has(old_name)
      :rewritten =>
        name == old_name and @unclaimed.all(other => before[other].contents != file.contents)
      :displaced => file.contents == was.contents
      :edited => name == old_name
    }
  })
}

// Returns the name that each file of `after` had in `before`, unless it's new. No name is given
// twice.
internal fn earlier_names(before: Snapshot, after: Snapshot) -> Map<Text, Text> {
  var pairing = Pairing { names: Map(), unclaimed: before.keys() }
  for likeness in Likeness.all {
    for name, _ in after {
      if pairing.names.has(name) { continue }
      if pairing.find(likeness, name, before, after) is some(at) {
        pairing.names[name] = pairing.unclaimed.remove(at)
      }
    }
  }

  pairing.names
}
