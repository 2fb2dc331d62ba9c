fn id(inode: Int) -> FileId { FileId { device: 0, inode } }

// Returns which of a (inode 1) and b (inode 2) a file that can't be read is taken for. Both were
// saved at time 0. `listed` has the names in the folder now.
fn taken_for(name: Str, inode: Int, time: Int, listed: Str) -> Text? {
  previous: Snapshot = Map.of([("a", 1), ("b", 2)], ((was, number)) => {
    (
      copy was,
      File { id: id(number), modified: FileTime.from_seconds(0), contents: copy was.bytes },
    )
  })

  modified = FileTime.from_seconds(time)
  last = try last_read(name, id(inode), modified, previous, each => listed.words().has(each))
  last.contents.utf8_lossy()
}

test "a file that's being saved is taken for itself, even if it has reused another's inode" {
  expect taken_for("b", inode: each(1, 2, 3), time: 9, listed: each("b", "a b")) == "b"
}

test "a new file isn't taken for one that gave up its inode and is still there" {
  expect taken_for("c", inode: each(1, 3), time: 9, listed: "a b c") is none
}

test "nor for one that was deleted" {
  expect taken_for("c", inode: 1, time: 9, listed: "b c") is none
}

test "a file that can't be read is followed through a rename, even onto another" {
  expect taken_for(each("b", "c"), inode: 1, time: 0, listed: each("b c", "a b c")) == "a"
}
