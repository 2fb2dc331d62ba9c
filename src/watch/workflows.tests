import ./report

// A workflow whose one matrix is on line 4.
fn file(matrix: Str) -> File {
  File { contents: concat(["jobs:\n  ci:\n    strategy:\n      matrix: \{{matrix}}\n"]) }
}

fn Workflows.see(edit self, files: [(Str, File)]) -> List<Text> {
  report.changes(@update(Map.of(files, ((name, each)) => (copy name, each))))
}

fn starting_with(files: [(Str, File)]) -> Workflows {
  var all = Workflows()
  _ = all.see(files)
  all
}

test "changes are grouped by workflow" {
  var all =
    starting_with([("b", file("os: [linux, mac]")), ("c", file("n: [1]")), ("d", file("n: [2]"))])
  expect all.see([("d", file("n: [2]")), ("b", file("os: [bsd, mac]")), ("a", file("n: [3]"))]) == [
    "a (new)",
    "  + ci: n=3",
    "b",
    "  - ci: os=linux",
    "  + ci: os=bsd",
    "c (deleted)",
    "  - ci: n=1",
  ]
}

test "reordering axes and values reports nothing" {
  var all = starting_with([("a", file("os: [linux, mac], n: [1, 2]"))])
  expect all.see([("a", file("n: [2, 1], os: [mac, linux]"))]).is_empty()
}

test "a broken file keeps its jobs, and is compared with them once it parses" {
  var all = starting_with([("a", file("n: [1, 2]"))])
  expect all.see([("a", file("n: 1"))]) == ["a:4: the axis n has to be a list (keeping its 2 jobs)"]
  expect all.see([("a", file("n: 1")), ("b", file("n: [5]"))]) == ["b (new)", "  + ci: n=5"]
  expect all.see([("a", file("n: [1,, 3]")), ("b", file("n: [5]"))])
    == ["a:4: expected a value (keeping its 2 jobs)"]
  expect all.see([("a", file("n: [1, 3]")), ("b", file("n: [5]"))])
    == ["a (parses again)", "  - ci: n=2", "  + ci: n=3"]
}

test "deleting a broken file removes the jobs that it kept" {
  var all = starting_with([("a", file("n: [1]"))])
  _ = all.see([("a", file("n: 1"))])
  expect all.see([]) == ["a (deleted)", "  - ci: n=1"]
}

test "the first look counts the jobs, and reports what's broken" {
  var all = Workflows()
  updates = all.update(Map.of_pairs([("a", file("n: [1, 2]")), ("b", file("n: 1"))]))
  expect report.opening("ci", updates)
    == ["watching ci: 2 workflows, 2 jobs", "b:4: the axis n has to be a list"]
}
