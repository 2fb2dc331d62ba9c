fn id(inode: Int) -> FileId { FileId { device: 0, inode } }

// Returns which of a (inode 1) and b (inode 2) a file that can't be read is taken for. Both were
// saved at time 0. `listed` has the names in the folder now. `was_writing` says whether a was open
// for writing at the last look.
fn taken_for(name: Str, inode: Int, time: Int, listed: Str, was_writing: Bool = false) -> Text? {
  snapshot: Snapshot = Map.of([("a", 1), ("b", 2)], ((was, number)) => {
    (
      copy was,
      File { id: id(number), modified: FileTime.from_seconds(0), contents: copy was.bytes },
    )
  })

  var previous = Look { snapshot }, seen = Look {}
  if was_writing { previous.obstacle_names[id(1)] = "a" }

  stat = io.Stat { kind: :file, size: 0, modified: FileTime.from_seconds(time), device: 0, inode }
  all = listed.words().map(word => io.Entry { name: word, stat })
  seen.keep_last(io.Entry { name, stat }, all, previous, "still open for writing")
  (try seen.snapshot.get(name)).contents.utf8_lossy()
}

test "a file that's being saved is taken for itself, even if it has reused another's inode" {
  expect taken_for("b", inode: each(1, 2, 3), time: 9, listed: each("b", "a b")) == "b"
}

test "a new file isn't taken for one that gave up its inode and is still there" {
  was_writing = each(false, true)
  expect taken_for("c", inode: each(1, 3), time: 9, listed: "a b c", was_writing) is none
}

test "a new file isn't taken for one that gave up its inode and was deleted" {
  expect taken_for("c", inode: 1, time: 9, listed: "b c") is none
}

test "a file that can't be read is followed through a rename, even onto another" {
  expect taken_for(each("b", "c"), inode: 1, time: 0, listed: each("b c", "a b c")) == "a"
  expect taken_for("c", inode: 1, time: 9, listed: "b c", was_writing: true) == "a"
}
