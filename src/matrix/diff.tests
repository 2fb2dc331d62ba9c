import ./values

table Os  | word: Str {
  linux   | "linux"
  mac     | "mac"
  windows | "windows"
}

type Name = build | lint | check

fn job(os: Os) -> Job {
  Job([jobs.Setting { axis: "os", value: values.scalar(os.word) }])
}

fn expansion(matrices: [(Name, List<Os>)]) -> Expansion {
  Map.of(matrices, ((name, systems)) => ("{name.name}", Set.of(systems.map(job))))
}

test "each matrix is compared with its own past" {
  before = expansion([(:check, [:linux, :mac]), (:build, [:linux, :mac])])
  after = expansion([(:build, [:mac, :linux]), (:check, [:windows, :linux])])
  expect compare(before, after)
    == [:edited("check", Diff { added: [job(:windows)], removed: [job(:mac)] })]
}

test "a matrix that only has a new name adds and removes nothing" {
  before = expansion([(:build, [:linux])])
  expect compare(before, expansion([(:check, [:linux])])) == [:renamed("build", "check")]
}

test "only one matrix can take the place of one that's gone" {
  before = expansion([(:lint, [:linux])])
  expect compare(before, expansion([(:check, [:linux]), (:build, [:linux])]))
    == [:edited("build", Diff { added: [job(:linux)], removed: [] }), :renamed("lint", "check")]
}

test "applying the changes to the previous expansion gives the new one" (
  first: List<(Name, List<Os>)>,
  second: List<(Name, List<Os>)>,
) {
  var state = expansion(first), wanted = expansion(second)
  for change in compare(state, wanted) {
    match change {
      :renamed(from, to) => {
        expect not state.has(to)
        state[to] = state.swap_remove(from) else panic("{from} isn't there to rename")
      }
      :edited(name, Diff { added, removed }) => {
        expect added.size + removed.size > 0 and not added.any(each => removed.has(each))
        edit current = state.get_or_insert(name, Set())
        for each in removed { expect current.swap_remove(each) }
        for each in added { expect current.add(each) }
      }
    }
  }

  expect state.filter((_, set) => not set.is_empty())
    == wanted.filter((_, set) => not set.is_empty())
}
