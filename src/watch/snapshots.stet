// What the folder held at one moment, and which file became which between two such moments.
part proofs/snapshots

import system { FileTime }

// The system's name for a file, which a rename keeps. It may be reused after a deletion.
internal data FileId { device: Int, inode: Int }

// A rename keeps `modified` too, which tells it apart from a new file that reuses an id.
internal data File { id: FileId, modified: FileTime, contents: List<u8> }

// The workflow files, by their paths below the folder.
internal type Snapshot = Map<Text, File>

// The reasons to take a file for an earlier one, strongest first. A file that has a new name
// always has its old contents.
type Likeness =
  | untouched
  | moved
  | saved_unchanged
  | recreated  // It was copied and then deleted, which is how git checks out a rename.
  | rewritten  // It has its old name, and contents that it can't have got by a rename.
  | displaced  // It was recreated, and another file has taken its old name.
  | edited

// Returns the name that each file of `after` had in `before`, unless it's new.
internal fn earlier_names(before: Snapshot, after: Snapshot) -> Map<Text, Text> {
  // A file is paired with an earlier one that had its name or its contents.
  claim every name, old_name in result {
    after.has(name)
      and before.has(old_name)
      and (name == old_name or have_same_contents(before, old_name, after, name))
  }

  // No earlier name is given twice.
  claim is_one_to_one(result)

  // No file is taken for new while one that had its name or its contents is taken for deleted.
  claim every name, _ in after {
    every old_name, _ in before {
      if name == old_name or have_same_contents(before, old_name, after, name) {
        result.has(name) or is_claimed(old_name, result)
      }
    }
  }

  // A file that nothing has touched is paired with itself.
  claim every name, file in after {
    if before.get(name) == file { result.get(name) == name }
  }

  // If files were only renamed, in any way, then none is taken for new, edited or deleted.
  claim if is_only_renamed(before, after) {
    (every name, _ in after { result.has(name) })
      and (every name, old_name in result { have_same_contents(before, old_name, after, name) })
      and every old_name, _ in before { is_claimed(old_name, result) }
  }

  var pairing = Pairing { before, after, unpaired: after.keys(), unclaimed: before.keys() }
  for done, likeness in Likeness.all {
    invariant if done == 0 { pairing.names.is_empty() } else { pairing.has_untouched_files() }
    invariant done <= Int(Likeness.displaced) or pairing.has_used_up(:displaced, pairing.unpaired)
    invariant done <= Int(Likeness.edited) or pairing.has_used_up(:edited, pairing.unpaired)
    invariant if is_only_renamed(before, after) { pairing.is_balanced() }

    if likeness is :rewritten { pairing.pair_all_rewritten() } else { pairing.pair_by(likeness) }
  }

  proof has_counterparts(pairing)
  pairing.names
}

// The same, if git had turned `before` into `after`, so that only names and contents count.
//
// Two folders' real ids and times say nothing of each other, so the files get the times that a
// checkout would give them. Git leaves alone a file that keeps its name and its contents, and
// writes every other afresh. The first kind then equals its earlier self, and is paired as
// `untouched`. The second is newer than all of `before`, so it's never taken for `moved`, though
// the ids are equal.
internal fn checkout_names(before: Snapshot, after: Snapshot) -> Map<Text, Text> {
  claim is_one_to_one(result)
  claim every name, old_name in result { after.has(name) and before.has(old_name) }

  var first = Snapshot(), second = Snapshot()
  for name, file in before {
    invariant every other, _ in first { before.has(other) }

    first[name] = file.as_checked_out(is_fresh: false)
  }

  for name, file in after {
    invariant every other, _ in second { after.has(other) }

    is_left_alone = before.get(name) is some(was) and was.contents == file.contents
    second[name] = file.as_checked_out(is_fresh: not is_left_alone)
  }

  earlier_names(first, second)
}

fn File.as_checked_out(self, is_fresh: Bool) -> File {
  modified = FileTime.from_seconds(if is_fresh { 1 } else { 0 })
  File { ..self, id: FileId { device: 0, inode: 0 }, modified }
}

// The files may have any names, inodes and times, but no contents have come or gone.
internal spec fn is_only_renamed(before: Snapshot, after: Snapshot) -> Bool {
  every contents: List<u8> {
    copies(contents, before.keys(), before) == copies(contents, after.keys(), after)
  }
}

// How many of the named files have these contents.
spec fn copies(contents: [u8], names: [Text], snapshot: Snapshot) -> Int {
  names.count(name => snapshot.get(name) is some(file) and file.contents == contents)
}

spec fn have_same_contents(before: Snapshot, old_name: Text, after: Snapshot, name: Text) -> Bool {
  before.get(old_name) is some(was)
    and after.get(name) is some(file)
    and file.contents == was.contents
}

internal spec fn is_one_to_one(names: Map<Text, Text>) -> Bool {
  every name, old_name in names {
    every other, other_old_name in names { name == other or old_name != other_old_name }
  }
}

spec fn is_claimed(old_name: Text, names: Map<Text, Text>) -> Bool {
  any _, claimed in names { claimed == old_name }
}

// `names` has the files that are paired so far. `unpaired` has the rest of `after`, and `unclaimed`
// the rest of `before`.
type Pairing {
  before: read Snapshot,
  after: read Snapshot,
  names: Map<Text, Text> = Map(),
  unpaired: List<Text>,
  unclaimed: List<Text>,
}
  claim is_one_to_one(@names)
  claim @unpaired.all_distinct(name => name) and @unclaimed.all_distinct(name => name)
  claim every name in @unpaired { @after.has(name) and not @names.has(name) }
  claim every name, _ in @after { @unpaired.has(name) or @names.has(name) }
  claim every old_name in @unclaimed { @before.has(old_name) }
  claim every old_name, _ in @before { @unclaimed.has(old_name) or is_claimed(old_name, @names) }
  claim every name, old_name in @names {
    @after.has(name)
      and @before.has(old_name)
      and not @unclaimed.has(old_name)
      and (name == old_name or have_same_contents(@before, old_name, @after, name))
  }

fn Pairing.is_alike(self, likeness: Likeness, name: Str, old_name: Str) -> Bool {
  file = @after[name]
  was = @before[old_name]
  match likeness {
    :untouched => name == old_name and file == was
    :moved => file == was
    :saved_unchanged => name == old_name and file.contents == was.contents
    :recreated => file.contents == was.contents and not @after.has(old_name)
    :rewritten =>
      name == old_name and @unclaimed.all(other => @before[other].contents != file.contents)
    :displaced => file.contents == was.contents
    :edited => name == old_name
  }
}

// Pairs each file that's left with the first earlier one that it's like in this way.
fn Pairing.pair_by(edit self, likeness: Likeness) {
  claim @continues(old self, likeness) and @has_used_up(likeness, @unpaired)

  var at = 0
  while at < @unpaired.size {
    invariant 0 <= at <= @unpaired.size
    invariant @continues(old self, likeness) and @has_used_up(likeness, @unpaired[..at])

    proof has_counterparts(self)
    found = @unclaimed.find_where(old_name => @is_alike(likeness, @unpaired[at], old_name))
    if found is some(old_at) { @pair(at, old_at) } else { at += 1 }
  }
}

// Once a file counts as rewritten, a copy of its old contents is no rename, and so may count too.
fn Pairing.pair_all_rewritten(edit self) {
  claim @continues(old self, :rewritten)

  loop {
    invariant @continues(old self, :rewritten)

    left = @unpaired.size
    @pair_by(:rewritten)
    if @unpaired.size == left { return }
  }
}

fn Pairing.pair(edit self, at: Int, old_at: Int) {
  require 0 <= at < @unpaired.size, 0 <= old_at < @unclaimed.size
  proved require @unpaired[at] == @unclaimed[old_at] or @would_keep_contents(at, old_at)
  claim if (old self).is_balanced() and (old self).would_keep_contents(at, old_at) {
    @is_balanced()
  }

  @names[@unpaired.remove(at)] = @unclaimed.remove(old_at)
}
