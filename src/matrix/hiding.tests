import ./jobs { Setting }
import ./values

// Makes a job from text such as "os=linux v=1".
fn job_of(text: Str) -> Job {
  Job(text.words().map(word => {
    (axis, value) = word.cut('=')
    Setting { axis, value: values.scalar(value else panic("each word has a value")) }
  }))
}

// Takes and returns lines such as "+ os=linux v=1", with the removed jobs first.
fn hide(names: Str, lines: [Str]) -> List<Text> {
  full = Diff {
    added: lines.filter_map(line => job_of(try line.strip_prefix("+ "))),
    removed: lines.filter_map(line => job_of(try line.strip_prefix("- "))),
  }

  short = shorten(full, Set.of(names.words().map(name => copy name)))
  short.removed.map(job => "- {job.text()}") + short.added.map(job => "+ {job.text()}")
}

test "a field is hidden by its whole name, and case matters" {
  expect hide("image", ["- image=a os=mac", "+ image=b os=bsd"]) == ["- os=mac", "+ os=bsd"]
  expect hide("Image im images a", ["+ image=a os=mac"]) == ["+ image=a os=mac"]
}

test "a job that would have nothing left is shown whole" {
  expect hide("a b", ["- a=1 b=1", "+ a=1 b=2", "+ a=1 c=3"]) == ["- a=1 b=1", "+ a=1 b=2", "+ c=3"]
}

test "each job keeps its line and its place, even if another then reads the same" {
  expect hide("a", ["+ a=1 b=2", "+ a=2 b=1", "+ a=3 b=2"]) == ["+ b=2", "+ b=1", "+ b=2"]
}
