// Aliases, tags, keys and expressions, as the whole program treats them.
import server/scenarios
import ./helpers/disk { save_synced }
import ./helpers/runs { once, with_workflows }
import ./helpers/samples { no_jobs, workflow }

test "an alias has its anchor's value, and a tag counts on a quoted value" with scenarios {
  with_workflows([("old/ci.yml", `v: ["3.10", 3.1, 16]`)], () => {
    env = `env: {PY: !!str &py 3.10}` + "\n"
    save_synced("wf/ci.yml", env + workflow(`v: [*py, !!float "3.10", !!int "0x10"]`))
    expect once() == (0, ["net: 0 added, 0 removed (3 jobs, was 3)"])

    save_synced("wf/ci.yml", env + workflow("v: [!!int abc]"))
    (code, lines) = once()
    expect code == 1
    expect lines[0] == "ci.yml:5: this value doesn't fit its tag !!int (keeping its 3 jobs)"
  })
}

test "a value that doesn't fit its tag is reported before an earlier matrix's wrong shape"
    with scenarios {
  (value, failure) = each(
    ("!!int abc", "ci.yml:3: this value doesn't fit its tag !!int"),
    ("1", "ci.yml:2: the axis os has to be a list"),
  )

  first = `  a: {strategy: {matrix: {os: linux}}}`
  with_workflows([], () => {
    save_synced("wf/ci.yml", "jobs:\n{first}\n  b: \{strategy: \{matrix: \{v: [{value}]}}}\n")
    expect once("wf") == (1, [failure, no_jobs])
  })
}

test "a key on a line of its own can't have a question mark, an anchor or a tag" with scenarios {
  mark = each("?", "&k", "!!str")
  with_workflows([], () => {
    save_synced(
      "wf/ci.yml",
      "jobs:\n  test:\n    strategy:\n      matrix:\n        {mark} os: [linux]\n",
    )
    (code, lines) = once("wf")
    expect code == 1 and lines[0].starts_with("ci.yml:5: ") and lines[1..] == [no_jobs]
  })
}

test "a key between braces may have an anchor or a tag" with scenarios {
  mark = each("&k", "!!str")
  with_workflows([("wf/ci.yml", "{mark} os: [linux]")], () => {
    expect once("wf")
      == (3, ["ci.yml (new)", "  + test: os=linux", "net: 1 added, 0 removed (1 job, was 0)"])
  })
}

test "swapping two expressions in an exclude list is no change" with scenarios {
  (a, b) = (`"${{ vars.A }}"`, `"${{ vars.B }}"`)
  was = "os: [linux, mac], exclude: [{a}, {b}]"
  now = "os: [linux, mac], exclude: [{b}, {a}]"
  with_workflows([("old/ci.yml", was), ("wf/ci.yml", now)], () => {
    expect once() == (0, ["net: 0 added, 0 removed (2 jobs, was 2)"])
  })
}
