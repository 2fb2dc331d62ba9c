import ./values

// Makes a job from text such as "os=linux v=1".
fn job_of(text: Str) -> Job {
  Job(text.words().map(word => {
    (axis, value) = word.cut('=')
    Setting { axis, value: values.scalar(value else panic("each word has a value")) }
  }))
}

// Takes and returns lines such as "+ os=linux v=1", with the removed jobs first. `staying` has the
// matrix's other jobs.
fn hide(names: Str, lines: [Str], staying: [Str] = []) -> List<Text> {
  full = Diff {
    added: lines.filter_map(line => job_of(try line.strip_prefix("+ "))),
    removed: lines.filter_map(line => job_of(try line.strip_prefix("- "))),
  }

  current = Set.of(full.added + staying.map(job_of))
  short = shorten(full, current, Set.of(names.words().map(name => copy name)))
  short.removed.map(job => "- {job.text()}") + short.added.map(job => "+ {job.text()}")
}

test "a field is hidden by its whole name, and case matters" {
  expect hide("image", ["- image=a os=mac", "+ image=b os=bsd"]) == ["- os=mac", "+ os=bsd"]
  expect hide("Image im images a", ["+ image=a os=mac"]) == ["+ image=a os=mac"]
}

test "a job that would have nothing left is shown whole" {
  expect hide("a b", ["- a=1 b=1", "+ a=1 b=2", "+ a=1 c=3"]) == ["- a=1 b=1", "+ a=1 b=2", "+ c=3"]
}

test "each job keeps its line and its place, and two added jobs never read the same" {
  expect hide("a", ["+ a=1 b=2", "+ a=2 b=1", "+ a=3 b=2"]) == ["+ a=1 b=2", "+ b=1", "+ a=3 b=2"]
}

test "a job that would read like one that stays shows just what tells them apart" {
  expect hide("a b", ["- a=1 b=1 os=mac", "+ a=1 b=1 os=bsd"], staying: ["a=2 b=1 os=mac"])
    == ["- a=1 os=mac", "+ os=bsd"]
}

test "an added and a removed job that would read the same show just what tells them apart" {
  expect hide("a b", ["- a=1 b=1 os=mac", "+ a=1 b=2 os=mac", "+ a=1 b=2 os=bsd"])
    == ["- b=1 os=mac", "+ b=2 os=mac", "+ os=bsd"]
  expect hide("a b", ["- a=1 os=mac", "+ a=1 b=2 os=mac"]) == ["- os=mac", "+ b=2 os=mac"]
  expect hide("a b", ["- a=1 os=mac", "+ os=mac"]) == ["- a=1 os=mac", "+ os=mac"]
}

test "three jobs that would read the same all show the same fields" {
  expect hide("a b c", ["- a=1 b=1 c=1 v=1", "+ a=2 b=1 c=1 v=1", "+ a=2 b=2 c=1 v=1"])
    == ["- a=1 b=1 v=1", "+ a=2 b=1 v=1", "+ a=2 b=2 v=1"]
}

// Names and values are few, so that generated jobs often read the same.
type Name = a | b | c
type Sketch = [Bool?; 3]

fn jobs_of(sketches: [Sketch]) -> Set<Job> {
  Set.of(sketches.map(sketch => {
    job_of(Name.all.filter_map(name => "{name.name}={try sketch[Int(name)]}").join(" "))
  }))
}

// The rule in README.md, one job at a time.
fn slow_text(job: Job, all: [Job], hidden: Set<Text>) -> Text {
  visible = job.settings.filter(each => not hidden.has(each.axis))
  if visible.is_empty() { return job.text() }

  alike = all.filter(other => other.settings.filter(each => not hidden.has(each.axis)) == visible)
  telling = job.settings.filter(each => alike.any(other => not other.settings.has(each)))
  Job(visible + telling).text()
}

test "what's shown matches a plain model, and no text is both added and removed" (
  before: List<Sketch>,
  after: List<Sketch>,
  names: List<Name>,
) {
  full = diff.between(jobs_of(before), jobs_of(after))
  hidden = Set.of(names.map(name => copy name.name))
  all = jobs_of(before + after).keys()
  short = shorten(full, jobs_of(after), hidden)
  (added, removed) = (short.added.map(job => job.text()), short.removed.map(job => job.text()))

  expect added == full.added.map(job => slow_text(job, all, hidden))
  expect removed == full.removed.map(job => slow_text(job, all, hidden))
  expect not added.any(text => removed.has(text))
}
