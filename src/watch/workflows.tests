import system { FileTime }
import ./report

// A workflow whose one matrix is on line 4.
fn file(matrix: Str, inode: Int = 0, time: Int = 0) -> File {
  File {
    id: snapshots.FileId { device: 0, inode },
    modified: FileTime.from_seconds(time),
    contents: concat(["jobs:\n  ci:\n    strategy:\n      matrix: \{{matrix}}\n"]),
  }
}

fn snapshot_of(files: [(Str, File)]) -> Snapshot {
  Map.of(files, ((name, each)) => (copy name, each))
}

fn Workflows.see(edit self, files: [(Str, File)]) -> List<Text> {
  report.changes(@catch_up(snapshot_of(files)), hidden: Set())
}

fn starting_with(files: [(Str, File)]) -> Workflows {
  var all = Workflows()
  _ = all.see(files)
  all
}

test "changes are grouped by workflow" {
  var all =
    starting_with([("b", file("os: [linux, mac]")), ("c", file("n: [1]")), ("d", file("n: [2]"))])
  expect all.see([("d", file("n: [2]")), ("b", file("os: [bsd, mac]")), ("a", file("n: [3]"))]) == [
    "a (new)",
    "  + ci: n=3",
    "b",
    "  - ci: os=linux",
    "  + ci: os=bsd",
    "c (deleted)",
    "  - ci: n=1",
  ]
}

// A workflow with a matrix for each name, which has one axis with these values.
fn several(matrices: [(Str, Str)]) -> File {
  lines = matrices.map(((name, items)) => "  {name}: \{strategy: \{matrix: \{n: [{items}]}}}\n")
  File { ..file(""), contents: concat(["jobs:\n", lines.join("")]) }
}

test "each matrix of a workflow is reported and counted" {
  var all = starting_with([("a", several([("build", "1, 2"), ("docs", "3"), ("lint", "4")]))])
  expect all.see([("a", several([("pack", "1"), ("check", "4"), ("build", "2, 5")]))]) == [
    "a",
    "  - build: n=1",
    "  + build: n=5",
    "  check (renamed from lint)",
    "  - docs: n=3",
    "  + pack: n=1",
  ]

  expect all.see([("a", file("n: 1"))]) == ["a:4: the axis n has to be a list (keeping its 4 jobs)"]
}

test "reordering axes and values reports nothing" {
  var all = starting_with([("a", file("os: [linux, mac], n: [1, 2]"))])
  expect all.see([("a", file("n: [2, 1], os: [mac, linux]"))]).is_empty()
}

test "a broken file keeps its jobs, and is compared with them once it parses" {
  var all = starting_with([("a", file("n: [1, 2]"))])
  expect all.see([("a", file("n: 1"))]) == ["a:4: the axis n has to be a list (keeping its 2 jobs)"]
  expect all.see([("a", file("n: 1")), ("b", file("n: [5]"))]) == ["b (new)", "  + ci: n=5"]
  expect all.see([("a", file("n: [1,, 3]")), ("b", file("n: [5]"))])
    == ["a:4: expected a value (keeping its 2 jobs)"]
  expect all.see([("a", file("n: [1, 3]")), ("b", file("n: [5]"))])
    == ["a (parses again)", "  - ci: n=2", "  + ci: n=3"]
}

test "deleting a broken file removes the jobs that it kept" {
  var all = starting_with([("a", file("n: [1]"))])
  _ = all.see([("a", file("n: 1"))])
  expect all.see([]) == ["a (deleted)", "  - ci: n=1"]
}

test "the first look counts the jobs, and reports what's broken" {
  var all = Workflows()
  updates = all.catch_up(snapshot_of([("a", file("n: [1, 2]")), ("b", file("n: 1"))]))
  expect report.opening("ci", updates)
    == ["watching ci: 2 workflows, 2 jobs", "b:4: the axis n has to be a list"]
}

test "a rename adds and removes nothing, even if it's done by a copy and a deletion" {
  var all = starting_with([("a", file("n: [1]", 1))])
  expect all.see([("b", file("n: [1]", each(1, 2)))]) == ["b (renamed from a)"]
}

test "a checkout may give a file the name that another gives up" {
  first = [("a", file("n: [1]", 1)), ("b", file("n: [2]", 2))]
  var shifted = starting_with(first), traded = starting_with(first)
  expect shifted.see([("b", file("n: [1]", 1, time: 9)), ("c", file("n: [2]", 2, time: 9))])
    == ["b (renamed from a)", "c (renamed from b)"]
  expect traded.see([("a", file("n: [2]", 1, time: 9)), ("b", file("n: [1]", 2, time: 9))])
    == ["a (renamed from b)", "b (renamed from a)"]
}

test "edits that give each file the next one's old contents aren't renames" {
  var all = starting_with([("a", file("n: [1]")), ("b", file("n: [2]")), ("c", file("n: [3]"))])
  later = [("a", file("n: [2]", time: 9)), ("b", file("n: [3]", time: 9)), ("c", file("n: [4]"))]
  expect all.see(later).join(";")
    == "a;  - ci: n=1;  + ci: n=2;b;  - ci: n=2;  + ci: n=3;c;  - ci: n=3;  + ci: n=4"
}

test "a broken file takes the jobs that it kept to its new name" {
  var all = starting_with([("a", file("n: [1]"))])
  _ = all.see([("a", file("n: 1"))])
  expect all.see([("b", file("n: 1"))])
    == ["b (renamed from a)", "b:4: the axis n has to be a list (keeping its 1 job)"]
  expect all.see([("b", file("n: [1]"))]) == ["b (parses again)"]
}

test "a rename onto another workflow removes only that one's jobs" {
  var all = starting_with([("a", file("n: [1]", 1)), ("b", file("n: [2]", 2))])
  expect all.see([("b", file("n: [1]", 1))]) == ["b (deleted)", "  - ci: n=2", "b (renamed from a)"]
}

test "a copy is a new workflow, even if the original is edited at once" {
  var all = starting_with([("a", file("n: [1]", 1))])
  expect all.see([("a", file("n: [1, 2]", 1)), ("b", file("n: [1]", 2))])
    == ["a", "  + ci: n=2", "b (new)", "  + ci: n=1"]
}

test "a file that's copied and broken at once keeps its jobs" {
  var all = starting_with([("b", file("n: [1]", 1))])
  expect all.see([("a", file("n: [1]", 2)), ("b", file("n: 1", 1, time: 9))])
    == ["a (new)", "  + ci: n=1", "b:4: the axis n has to be a list (keeping its 1 job)"]
}

test "a file that's moved is renamed, even if a new one takes its name at once" {
  var all = starting_with([("a", file("n: [1]", 1))])
  expect all.see([("a", file("n: [2]", 2)), ("b", file("n: [1]", 1))])
    == ["a (new)", "  + ci: n=2", "b (renamed from a)"]
}

test "rewriting two equal files isn't a rename, even if one gets the other's inode" {
  var all = starting_with([("a", file("n: [1]", 1)), ("b", file("n: [1]", 2))])
  expect all.see([("a", file("n: [1]", 3, time: 9)), ("b", file("n: [1]", 1, time: 9))]).is_empty()
}

test "of two equal files, the one that's gone is the one that was renamed" {
  var all =
    starting_with([("a", file("n: [1]", 1)), ("b", file("n: [1]", 2)), ("c", file("n: [2]", 3))])
  later = [("a", file("n: [2]", 4)), ("c", file("n: [3]", 5)), ("d", file("n: [1]", 6))]
  expect all.see(later)
    == ["a", "  - ci: n=1", "  + ci: n=2", "c", "  - ci: n=2", "  + ci: n=3", "d (renamed from b)"]
}

test "a file that's saved unchanged isn't taken for an equal one that's deleted" {
  var all = starting_with([("a", file("n: [1]", 1)), ("b", file("n: [1]", 2))])
  expect all.see([("b", file("n: [1]", 3, time: 9))]) == ["a (deleted)", "  - ci: n=1"]
}

// Few names and contents, so that files often trade names and have the same contents.
type Name = Int where 0 <= it <= 3
type Version = Int where 0 <= it <= 2

// A copy has a new time, and may reuse the inode of any file that was deleted.
type Way = moved | copied(inode: Name)
type Place = Int where 0 <= it <= 5

// A file that has the job n=`version`, is then saved with `mistake` if it has one, and is renamed.
data Journey { version: Version, mistake: Text?, way: Way, new_name: Text }

fn check_renames(journeys: [Journey]) {
  var good = Snapshot(), latest = Snapshot(), renamed = Snapshot(), repaired = Snapshot()
  for at, journey in journeys {
    (inode, time) = if journey.way is :copied(reused) { (Int(reused), 9) } else { (at, 0) }
    good_matrix = "n: [{journey.version}]"
    matrix = journey.mistake else good_matrix
    good["{at}"] = file(good_matrix, at)
    latest["{at}"] = file(matrix, at)
    renamed[journey.new_name] = file(matrix, inode, time)
    repaired[journey.new_name] = file(good_matrix, inode, time)
  }

  var all = Workflows()
  _ = all.catch_up(good)
  _ = all.catch_up(latest)
  expect all.catch_up(renamed).all(each => each.event is :renamed(_) and each.changes.is_empty())

  // Each file still has its own last good jobs, so repairing them all changes nothing.
  expect all.catch_up(repaired).all(each => each.event is :repaired and each.changes.is_empty())
}

test "no set of moves adds or removes a job, even if broken files have the same contents" (
  files: [(Version, Bool); 4],
  swaps: List<(Name, Name)>,
  has_new_folder: Bool,
) {
  var names = [0, 1, 2, 3]
  for (first, second) in swaps { names.swap(first, second) }

  folder = if has_new_folder { "new/" } else { "" }
  check_renames(List.filled_by(4, at => {
    (version, is_broken) = files[at]
    mistake: Text? = if is_broken { "n: 1" } else { none }
    Journey { version, mistake, way: :moved, new_name: "{folder}{names[at]}" }
  }))
}

// A copy is only known by its contents, so here each version has a mistake of its own.
test "no set of renames adds or removes a job, even if some are done by copying and deleting" (
  files: [(Version, Bool, Way); 4],
  swaps: List<(Place, Place)>,
) {
  var names = [0, 1, 2, 3, 4, 5]
  for (first, second) in swaps { names.swap(first, second) }

  check_renames(List.filled_by(4, at => {
    (version, is_broken, way) = files[at]
    mistake: Text? = if is_broken { "n: {version}" } else { none }
    Journey { version, mistake, way, new_name: "{names[at]}" }
  }))
}

// NOTES.md's rule: a copy is a rename if the original is deleted, or if another renamed file takes
// its name. File n had the contents n, and now has `contents[n]` unless it's gone.
fn is_renamed_copy(name: Int, contents: [Int?]) -> Bool {
  var at = name
  for _ in contents {
    at = contents[at] else return true
    if at >= contents.size { return false }
  }

  contents[name] != name  // They've traded names.
}

test "copies and edits at one moment are renames just when the rule says so" (
  swaps: List<(Place, Place)>,
  is_deleted: [Bool; 4],
) {
  var versions = [0, 1, 2, 3, 4, 5]
  for (first, second) in swaps { versions.swap(first, second) }

  var before = Snapshot(), after = Snapshot(), contents = List<Int?>()
  for name in 0..4 {
    before["{name}"] = file("n: [{name}]", name)
    contents.push(if is_deleted[name] { none } else { versions[name] })
    if not is_deleted[name] {
      after["{name}"] = file("n: [{versions[name]}]", name, time: 9)
    }
  }

  var all = Workflows()
  _ = all.catch_up(before)
  expect all.catch_up(after).filter(each => each.event is :renamed(_)).map(each => each.name)
    == [0, 1, 2, 3].filter(n => not is_deleted[n] and is_renamed_copy(n, contents)).map(n => "{n}")
}

// A workflow with a matrix for each name, which has the job n=0 and cancels an entry for each word.
fn cancelling(matrices: [(Str, Str)]) -> File {
  lines = matrices.map(((name, words)) => {
    includes = words.words().map(word => "\{n: 1, v: {word}}").join(", ")
    "  {name}: \{strategy: \{matrix: \{n: [0], exclude: [n: 1], include: [{includes}]}}}\n"
  })

  File { ..file(""), contents: concat(["jobs:\n", lines.join("")]) }
}

fn told(start: Str) -> Text {
  "{start} is included but also excluded (GitHub would run it)"
}

test "cancelled include entries come last in their file, by matrix and then job" {
  var all = Workflows()
  expect all.see([("a", cancelling([("z", "2 1"), ("y z", "3")])), ("b", file("n: [1]"))]) == [
    "a (new)",
    `  + "y z": n=0`,
    "  + z: n=0",
    told(`a: "y z": n=1 v=3`),
    told("a: z: n=1 v=1"),
    told("a: z: n=1 v=2"),
    "b (new)",
    "  + ci: n=1",
  ]
}

test "a cancelled include entry isn't repeated when its file is broken and repaired" {
  var all = starting_with([("a", cancelling([("ci", "1")]))])
  expect all.see([("a", file("n: 1"))]) == ["a:4: the axis n has to be a list (keeping its 1 job)"]
  _ = all.see([("b", file("n: 1"))])
  expect all.see([("b", cancelling([("ci", "2 1")]))])
    == ["b (parses again)", told("b: ci: n=1 v=2")]
}

test "a cancelled include entry goes silently, and is repeated on return or in a renamed matrix" {
  var all = starting_with([("a", cancelling([("ci", "1")]))])
  expect all.see([("a", cancelling([("ci", "")]))]).is_empty()
  expect all.see([("a", cancelling([("ci", "1")]))]) == [told("a: ci: n=1 v=1")]
  expect all.see([("a", cancelling([("cd", "1")]))])
    == ["a", "  cd (renamed from ci)", told("a: cd: n=1 v=1")]
  expect all.see([]) == ["a (deleted)", "  - cd: n=0"]
}

fn base_with(files: [(Str, File)]) -> Workflows { Workflows().checked_out(snapshot_of(files)) }

fn Workflows.since(self, base: Workflows) -> List<Text> {
  report.comparison(@compare_with(base, unread: Set()), trouble: [], hidden: Set())
}

fn compared(before: [(Str, File)], after: [(Str, File)]) -> List<Text> {
  base = base_with(before)
  base.checked_out(snapshot_of(after)).since(base)
}

test "a comparison pairs files by names and contents, and never by inodes" {
  expect compared([("a", file("n: [1]", 1))], [("a", file("n: [2]", 2)), ("b", file("n: [1]", 1))])
    == [
      "a",
      "  - ci: n=1",
      "  + ci: n=2",
      "b (new)",
      "  + ci: n=1",
      "net: 2 added, 1 removed (2 jobs, was 1)",
    ]
}

test "a renamed file or matrix counts for nothing in the net line" {
  before = [("a", file("n: [1]")), ("c", several([("lint", "2")]))]
  expect compared(before, [("b", file("n: [1]")), ("c", several([("check", "2")]))]) == [
    "b (renamed from a)",
    "c",
    "  check (renamed from lint)",
    "net: 0 added, 0 removed (2 jobs, was 2)",
  ]
}

test "a comparison has the folder's warnings, even those that the base had too" {
  files = [("a", cancelling([("ci", "1")])), ("b", file("n: 1"))]
  expect compared(files, files) == [
    told("a: ci: n=1 v=1"),
    "b:4: the axis n has to be a list",
    "net: 0 added, 0 removed (1 job, was 1)",
  ]
}

test "a broken file keeps its base file's jobs, but not its cancelled include entries" {
  expect compared([("a", cancelling([("ci", "1")]))], [("a", file("n: 1"))]) == [
    "a:4: the axis n has to be a list (keeping its 1 job)",
    "net: 0 added, 0 removed (1 job, was 1)",
  ]
}

test "a file that breaks counts with the jobs that it keeps, even if it's the base's again" {
  base = base_with([("a", file("n: 1"))])
  var all = copy base
  _ = all.see([("a", file("n: [1]"))])
  _ = all.see([("a", file("n: 1"))])
  expect all.since(base) == [
    "a",
    "  + ci: n=1",
    "a:4: the axis n has to be a list (keeping its 1 job)",
    "net: 1 added, 0 removed (1 job, was 0)",
  ]
}

test "a pair has its heading even if no job differs, but needs the same matrix name" {
  before = [("a", file("n: [1, 2]"))]
  expect compared(before, [("b", file("n: [2, 1]"))])
    == ["b (renamed from a and edited)", "net: 0 added, 0 removed (2 jobs, was 2)"]
  expect compared(before, [("b", several([("cd", "1")]))]) == [
    "a (deleted)",
    "  - ci: n=1",
    "  - ci: n=2",
    "b (new)",
    "  + cd: n=1",
    "net: 1 added, 2 removed (1 job, was 2)",
  ]
}

test "a broken file is paired by the jobs that it keeps" {
  base = base_with([("a", file("n: [1]"))])
  var all = copy base
  _ = all.see([("b", file("n: [1]"))])
  _ = all.see([("b", file("n: 1"))])
  expect all.since(base) == [
    "b (renamed from a and edited)",
    "b:4: the axis n has to be a list (keeping its 1 job)",
    "net: 0 added, 0 removed (1 job, was 1)",
  ]
}

// Whether a file has each of the jobs n=0, n=1 and n=2 in the matrix x, and then in y.
type Chosen = [Bool; 6]

// The comment keeps any two files from having the same contents.
fn choosing(chosen: Chosen, name: Str) -> File {
  x = [0, 1, 2].filter(n => chosen[n]).map(n => "{n}").join(", ")
  y = [0, 1, 2].filter(n => chosen[n + 3]).map(n => "{n}").join(", ")
  File { ..file(""), contents: concat([several([("x", x), ("y", y)]).contents, "# {name}"]) }
}

test "the pair that shares most goes first, with ties by old name and then new name" (
  before: [Chosen; 3],
  after: [Chosen; 3],
) {
  var wanted = List<(Int, Int)>()
  for shared in reverse 1..=6 {
    for was in 0..3 {
      for now in 0..3 {
        is_free = wanted.all(((from, to)) => from != was and to != now)
        count = [0, 1, 2, 3, 4, 5].count(job => before[was][job] and after[now][job])
        if is_free and count == shared { wanted.push((was, now)) }
      }
    }
  }

  base = Workflows().checked_out(Map.of([2, 0, 1], n => ("old{n}", choosing(before[n], "old{n}"))))
  all = base.checked_out(Map.of([1, 2, 0], n => ("new{n}", choosing(after[n], "new{n}"))))
  expect all.since(base).filter(line => line.ends_with("and edited)"))
    == wanted.map(((from, to)) => "new{to} (renamed from old{from} and edited)").sorted()
}

// A file that's none is broken. Only a few contents occur, so that many files have the same.
type Folder = [(Name, Version?, Bool); 3]

fn snapshot_for(folder: Folder, time: Int) -> Snapshot {
  var files = Snapshot()
  for (name, version, has_other_matrix_name) in folder.sorted_by(each => each.0) {
    matrix = if has_other_matrix_name { "y" } else { "x" }
    made = if version is some(n) { several([(matrix, "{n}, {n + 1}")]) } else { file("n: 1") }
    files["{name}"] = File { ..file("", name, time), contents: made.contents }
  }

  files
}

// The prover has each change exact, so this is about the counts.
test "the net line adds up, and owes nothing to earlier saves if every file parses" (
  first: Folder,
  saves: [Folder; 2],
) {
  base = Workflows().checked_out(snapshot_for(first, time: 0))
  var all = copy base
  for time, folder in saves {
    snapshot = snapshot_for(folder, time)
    _ = all.catch_up(snapshot)
    net = all.compare_with(base, unread: Set())
    (added, removed) = added_and_removed(net.updates)
    expect net.base_job_count + added - removed == net.job_count

    if folder.all(each => each.1 is not none) {
      expect all.since(base) == base.checked_out(snapshot).since(base)
    }
  }
}

test "a comparison is the report of a checkout, unless it pairs by jobs" (
  first: Folder,
  next: Folder,
) {
  (before, after) = (snapshot_for(first, time: 0), snapshot_for(next, time: 9))
  var watched = Workflows()
  _ = watched.catch_up(before)
  wanted = report.changes(watched.catch_up(after), hidden: Set())

  base = Workflows().checked_out(before)
  lines = base.checked_out(after).since(base)
  if lines.any(line => line.ends_with("and edited)")) { return }

  // A comparison also repeats the mistakes that the base had.
  expect lines[..lines.size - 1].filter(line => not line.contains(":4: "))
    == wanted.filter(line => not line.contains(":4: "))
}

// A job has a value or none for each of a, b and c, so that many differ in just one field.
type Field = a | b | c
type Sketch = [Bool?; 3]

// Each sketch that has a field is a job of its own.
fn sketched(sketches: [Sketch]) -> File {
  entries = sketches
    .map(sketch => Field.all.filter_map(field => "{field.name}: {try sketch[Int(field)]}"))
    .filter(fields => not fields.is_empty())
    .map(fields => "\{" + fields.join(", ") + "}")
  file("include: [" + entries.join(", ") + "]")
}

// Returns the job in each + and - line.
fn job_texts(updates: [Update], hidden: Set<Text>) -> List<Text> {
  report.changes(updates, hidden).filter_map(line => copy try line.cut_text(" ci: ").1)
}

test "whatever is hidden, each line picks out its own job from all that its matrix had or has" (
  before: List<Sketch>?,
  after: List<Sketch>?,
  fields: List<Field>,
  is_renamed: Bool,
) {
  hidden = Set.of(fields.map(field => copy field.name))
  var first = Snapshot(), second = Snapshot(), all_sketches = List<Sketch>()
  if before is some(sketches) {
    first["a"] = sketched(sketches)
    all_sketches += sketches
  }

  if after is some(sketches) {
    second["a"] = sketched(sketches)
    all_sketches += sketches
  }

  // A new file that has every job shows how each of them reads. No two may read the same.
  var empty = Workflows()
  listing = empty.catch_up(snapshot_of([("a", sketched(all_sketches))]))
  (jobs, readings) = (job_texts(listing, Set()), job_texts(listing, hidden))
  expect Set.of(readings).size == jobs.size

  base = Workflows().checked_out(first)
  var all = copy base
  saved = all.catch_up(second)
  if is_renamed {
    _ = all.catch_up(Map.of(second.values(), each => ("b", copy each)))
  }

  // Files that share no job aren't paired, and are then two matrices.
  net = all.compare_with(base, unread: Set()).updates
  for updates in [saved, net].filter(updates => updates.size == 1) {
    picked_out = job_texts(updates, hidden).filter_map(line => copy jobs[try readings.find(line)])
    expect picked_out == job_texts(updates, Set())
  }
}
