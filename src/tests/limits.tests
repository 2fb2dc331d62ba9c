// The limits on a matrix's combinations and on a file's values.
import server/scenarios
import ./helpers/disk { save_synced }
import ./helpers/runs { once, watching, with_workflows }
import ./helpers/samples { axes, no_change, usual, workflow }

const too_large = "a.yml:4: the matrix has more than 100,000 combinations"

// Each of the first eight lines has ten times the values of the one before. `matrix` is on line 12.
fn nested_aliases(axis: Str) -> Text {
  var text = "x0: &a0 [q, q, q, q, q, q, q, q, q, q]\n"
  for n in 1..8 {
    text += "x{n}: &a{n} [" + List.filled(10, "*a{n - 1}").join(", ") + "]\n"
  }

  text + "jobs:\n  test:\n    strategy:\n      matrix:\n        v: [{axis}]\n"
}

test "a matrix with too many combinations is refused, even if an exclude entry takes them away"
    with scenarios {
  watching(terminal => {
    save_synced(
      "wf/a.yml",
      workflow(axes("b c d e") + ", a: [0, 1, 2, 3, 4, 5, 6, 7, 8, 9, 10], exclude: [a: 10]"),
    )
    expect terminal.news() == "{too_large} (keeping its 2 jobs)"
  })
}

test "a runaway matrix keeps its jobs, until an empty axis leaves it none" with scenarios {
  watching(terminal => {
    save_synced("wf/a.yml", workflow(axes("a b c d e f g h")))
    expect terminal.news() == "{too_large} (keeping its 2 jobs)"

    save_synced("wf/a.yml", workflow(axes("a b c d e f g h") + ", z: []"))
    expect terminal.news() == "a.yml (parses again)\n  - test: os=linux\n  - test: os=mac"
  })
}

test "a value that's repeated counts once toward the limit on combinations" with scenarios {
  watching(terminal => {
    save_synced("wf/a.yml", workflow(axes("a b c d e f g h", "1, 1, 1, 1, 1, 1, 1, 1, 1, 1")))
    expect terminal.news().lines() == [
      "a.yml",
      "  - test: os=linux",
      "  - test: os=mac",
      "  + test: a=1 b=1 c=1 d=1 e=1 f=1 g=1 h=1",
    ]
  })
}

test "a file whose aliases run away is refused, and keeps its jobs" with scenarios {
  with_workflows([("old/ci.yml", usual)], () => {
    save_synced("wf/ci.yml", nested_aliases("*a5"))
    refused = "ci.yml:12: the file's matrices hold more than 1,000,000 values"
    (code, lines) = once("wf")
    expect code == 1 and lines == [refused, "net: 0 added, 0 removed (0 jobs, was 0)"]

    save_synced("wf/ci.yml", nested_aliases("*a7"))
    expect once() == (1, ["{refused} (keeping its 4 jobs)", no_change])

    save_synced("wf/ci.yml", nested_aliases("*a4"))
    (listed_code, listed) = once("wf")
    expect listed_code == 3 and listed[2..] == ["net: 1 added, 0 removed (1 job, was 0)"]
  })
}
