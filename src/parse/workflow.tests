import random

// Shows every job of a workflow, or else its problem.
fn jobs_in(text: Str) -> List<Text> {
  matrices = read_matrices(text) catch problem { return ["{problem.line}: {problem.message}"] }
  var lines = List<Text>()
  for name, matrix in matrices {
    for job in matrix.expand() { lines.push("{name}: {job.text()}") }
  }

  lines.sorted()
}

// The matrix begins on line 4.
fn jobs_of(matrix: Str) -> List<Text> {
  jobs_in("jobs:\n  ci:\n    strategy:\n      matrix: " + matrix.replace("\n", "\n        "))
}

test "every matrix in a workflow is found, and nothing else is" {
  text = """
    name: CI
    on: [push, pull_request]
    jobs:
      lint:
        runs-on: ubuntu-latest
        steps:
          - run: |
              strategy:
                matrix: [
      build:
        runs-on: $\{\{ matrix.os }}
        strategy:
          fail-fast: false
          matrix:
            os: &systems [linux, mac]
            cc:
              - gcc  # the default
              - clang
            exclude:
              - os: mac
                cc: gcc
            include:
              - \{ os: linux, cc: clang, sanitize: true }
      docs:
        strategy:
          matrix: \{ os: *systems }
    """

  expect jobs_in(text) == [
    "build: cc=clang os=linux sanitize=true",
    "build: cc=clang os=mac",
    "build: cc=gcc os=linux",
    "docs: os=linux",
    "docs: os=mac",
  ]
}

test "a file with no matrix has no jobs" {
  expect jobs_in(each("", "# nothing yet", "version: 2", "jobs:", "jobs:\n  a:")).is_empty()
  expect jobs_of(each("", "\nos: []", "\ninclude:")).is_empty()
}

test "values are compared as a job would see them" {
  expect jobs_of("\npython: [3.10, '3.10', 3.1]") == ["ci: python=3.1", "ci: python=3.10"]
  expect jobs_of("\nnode: [18, 20]\nexclude: [node: '18']") == ["ci: node=20"]
}

test "a value can be a mapping, which an exclude entry can match in part" {
  expect jobs_of(`{node: [{v: 18, tags: [a, b]}, {v: 20, lts: true}], exclude: [node: {v: 20}]}`)
    == [`ci: node={tags: [a, b], v: 18}`]
}

test "an expression stands for itself" {
  expect jobs_in(`jobs: {ci: {strategy: "${{ x }}"}}`) == [`ci: strategy="${{ x }}"`]
  expect jobs_of(`${{ fromJSON(x) }}`) == [`ci: matrix="${{ fromJSON(x) }}"`]
  expect jobs_of("\nos: [mac]\n" + `cc: ${{ x }}`) == [`ci: cc="${{ x }}" os=mac`]
  expect jobs_of("\nos: [mac]\n" + `exclude: ${{ x }}`) == [`ci: exclude="${{ x }}" os=mac`]
  expect jobs_of(`{os: [mac], include: ["${{ x }}"]}`) == [`ci: include="${{ x }}" os=mac`]
  expect jobs_of(`{os: [mac], exclude: ["${{ x }}"]}`) == [`ci: exclude="${{ x }}" os=mac`]
  expect jobs_of(`{include: ["${{ x }}", "${{ y }}"]}`) == [`ci: include="${{ x }} ${{ y }}"`]
  expect jobs_of("\nos: $OS") == ["5: the axis os has to be a list"]
}

test "an expression doesn't merge the jobs of a matrix that only has include entries" {
  expect jobs_of(`{include: [os: linux, os: mac, "${{ x }}"]}`)
    == [`ci: include="${{ x }}"`, "ci: os=linux", "ci: os=mac"]
}

test "aliases can't nest a value too deeply for the stack" {
  var text = "a0: &a0 x\n"
  for n in 1..=1000 { text += "a{n}: &a{n} [*a{n - 1}]\n" }
  expect jobs_in(text + `jobs: {ci: {strategy: {matrix: {n: [[[*a1000]]]}}}}`)
    == ["1002: this is nested too deeply"]
}

test "a matrix of the wrong shape is reported with its line" {
  expect jobs_in("- a") == ["1: a workflow has to be a mapping"]
  expect jobs_of("[a]") == ["4: matrix has to be a mapping"]
  expect jobs_of("\ncc: [gcc]\nos: linux") == ["6: the axis os has to be a list"]
  expect jobs_of("\nos:\ncc: [gcc]") == ["5: the axis os has to be a list"]
  expect jobs_of("\ninclude:\n- linux") == ["6: an include entry has to be a mapping"]
  expect jobs_of("\nos: [a]\nexclude:\n-") == ["7: an exclude entry is empty"]
}

// Some spellings mean the same, and some only look alike.
table Word    | spelling: Str      | shown: Str {
  linux       | "linux"            | "linux"
  capital     | "Linux"            | "Linux"
  number      | "3.10"             | "3.1"
  same_number | "'3.1'"            | "3.1"
  quoted      | `"3.10"`           | "3.10"
  null        | "~"                | `""`
  list        | "[b, a]"           | "[b, a]"
  mapping     | `{v: 1, lts: yes}` | `{lts: yes, v: 1}`
}

type Words = List<Word> where 1 <= it.size <= 4

// Writes a field of a matrix, with its list either in brackets or on lines of its own.
fn field(name: Str, items: [Str], in_brackets: Bool) -> Text {
  if in_brackets { return "\n{name}: [" + items.join(", ") + "]" }
  "\n{name}:" + items.map(item => "\n- {item}").join("")
}

test "a file has its jobs whatever the order of its axes and values, and however it lists them" (
  axes: [(Words, Bool); 2],
  excluded: Word,
  seed: u64,
) {
  var rng = random.new(seed), fields = List<Text>()
  for at, (words, in_brackets) in axes {
    var items = words.map(word => word.spelling)
    rng.shuffle(edit items)
    fields.push(field(["a", "b"][at], items, in_brackets))
  }

  fields.push(field("exclude", ["b: {excluded.spelling}"], in_brackets: false))
  fields.push(field("include", ["d: 1", "d: 2"], in_brackets: true))
  fields.push("\n" + `c: ${{ x }}`)
  rng.shuffle(edit fields)

  var wanted = Set<Text>()
  for a in axes[0].0 {
    for b in axes[1].0.filter(word => word.shown != excluded.shown) {
      wanted.add("ci: a={a.shown} b={b.shown} " + `c="${{ x }}" d=2`)
    }
  }

  // With no combination to extend, the include entries are jobs of their own.
  if wanted.is_empty() { wanted.extend(["ci: d=1", "ci: d=2"]) }
  expect jobs_of(fields.join("")) == wanted.keys().sorted()
}

type Few<T> = List<T> where it.size <= 3
type Name = a | b
type Entries = Few<(Name, Word)>

table Unknown | list: Str | is_whole_list: Bool {
  one_include | "include" | false
  one_exclude | "exclude" | false
  includes    | "include" | true
  excludes    | "exclude" | true
}

test "an expression for entries is shown, and leaves the jobs that are written as they are" (
  axis: Few<Word>?,
  entries: [Entries; 2],
  unknown: Unknown,
) {
  var without = "", with_it = ""
  for at, list in ["include", "exclude"] {
    items = entries[at].map(((name, word)) => "{name.name}: {word.spelling}")
    if list == unknown.list and unknown.is_whole_list {
      with_it += "\n{list}: " + `${{ x }}`
      continue
    }

    extra: List<Text> = if list == unknown.list { [`"${{ x }}"`] } else { [] }
    without += field(list, items, in_brackets: true)
    with_it += field(list, items + extra, in_brackets: true)
  }

  axes = axis.map(words => field("a", words.map(word => word.spelling), in_brackets: true)) else ""
  mark = " {unknown.list}=" + `"${{ x }}"`
  jobs = jobs_of(axes + with_it)
  expect jobs.map(job => job.replace(mark, "")).filter(job => job != "ci:").sorted()
    == jobs_of(axes + without)

  // Excluding what an include entry adds can take away every job that would show it.
  expect jobs.any(job => job.contains(mark)) or entries[1].any(((name, _)) => name is :b)
}

fn problem_in(text: Str) -> Problem? {
  _ = read_matrices(text) catch problem { return problem }
  none
}

fn too_large(line: Int) -> Problem {
  Problem { line, message: "the matrix has more than 100,000 combinations" }
}

// Many products of these are at the limit, or close to it.
table Length | count: Int {
  empty      | 0
  one        | 1
  two        | 2
  ten        | 10
  eleven     | 11
  hundred    | 100
  under_root | 316
  over_root  | 317
  thousand   | 1000
}

type Lengths = List<(Length, Bool)> where it.size <= 9

test "a matrix is refused just when its axes' different values give over 100,000 combinations" (
  axes: Lengths,
  has_entries: Bool,
) {
  var text = "jobs:\n  ci:\n    strategy:\n      matrix:", product = i128(1)
  for at, (length, has_repeats) in axes {
    items = List.filled_by(length.count, n => if has_repeats { "{n}, '{n}'" } else { "{n}" })
    text += "\n        a{at}: [" + items.join(", ") + "]"
    product *= length.count
  }

  if has_entries {
    text += "\n        exclude: [a0: 0]\n        include: [a0: new]"
  }

  expect problem_in(text) == if product > 100_000 { too_large(4) } else { none }
}

test "a matrix that's too large is reported at its key, however it's written" {
  axes = List.filled_by(each(17, 200), n => "a{n}: [0, 1]")
  flow = "\{" + axes.join(", ") + "}"
  start = "big: &big {flow}\njobs:\n  ci:\n    strategy:"
  expect problem_in(start + "\n      matrix:\n\n        " + axes.join("\n        ")) == too_large(5)
  expect problem_in(start + "\n      matrix:\n        " + each(flow, "*big", "<<: *big"))
    == too_large(5)
  expect problem_in(start + " \{\n      matrix:\n        {flow}}") == too_large(5)
}

fn too_many_values(line: Int) -> Problem {
  Problem { line, message: "the file's matrices hold more than 1,000,000 values" }
}

// Line 1 of a file. The anchor p0 holds 1 value, p1 holds 11, p2 holds 111, and so on to p30.
fn anchors() -> Text {
  var text = `anchors: [&m {a: [1], b: [1, 2]}, &p0 q`
  for n in 1..=30 {
    text += ", &p{n} [" + List.filled(10, "*p{n - 1}").join(", ") + "]"
  }

  text + "]\n"
}

// A matrix that holds just this many values, counting itself and its one list.
fn holding(count: Int) -> Text {
  var items = List<Text>(), left = count - 2
  for n in reverse 0..6 {
    size = Int(10).pow(n + 1) / 9
    items += List.filled(left / size, "*p{n}")
    left %= size
  }

  "\{v: [" + items.join(", ") + "]}"
}

table Form   | spelling: Str        | count: Int {
  scalar     | "q"                  | 1
  null       | "~"                  | 1
  empty_list | "[]"                 | 1
  empty_map  | `{}`                 | 1
  nested     | `{a: 1, b: [2, 3]}`  | 5
  repeated   | "[q, q]"             | 3
  pair       | "[a: 1]"             | 3
  left_out   | `{a}`                | 2
  alias      | "*p3"                | 1111
  aliases    | `{a: *p2, b: [*p2]}` | 224
  merged     | `{<<: *m, b: 2}`     | 4
}

// A strategy with a value in place of the X, and how many more values its matrix holds.
table Use  | strategy: Str                       | count: Int? {
  axis     | `{matrix: {v: [X]}}`                | 2
  include  | `{matrix: {include: [{v: X}]}}`     | 3
  exclude  | `{matrix: {exclude: [{v: X}]}}`     | 3
  no_cells | `{matrix: {v: [X], w: []}}`         | 3
  unused   | `{fail-fast: X, max-parallel: *p9}` | none
}

test "a file is refused at the matrix that takes it over 1,000,000 values, wherever they are" (
  earlier: Few<(Form, Use)>,
  is_over: Bool,
) {
  var text = anchors() + "jobs:\n", count = 0
  for at, (form, use) in earlier {
    text += "  j{at}: \{strategy: {use.strategy.replace("X", form.spelling)}}\n"
    if use.count is some(more) { count += form.count + more }
  }

  // The file is then at the limit or one over it, and the last matrix adds one more.
  text += "  big: \{strategy: \{matrix: {holding(1_000_000 + Int(is_over) - count)}}}\n"
  text += `  last: {strategy: {matrix: {}}}`
  expect problem_in(text) == too_many_values(earlier.size + if is_over { 3 } else { 4 })
}

test "a file may hold 1,000,000 values, and any number that no matrix uses" {
  expect problem_in(anchors() + "jobs: \{ci: \{strategy: \{matrix: {holding(1_000_000)}}}}") is none
}

test "a matrix counts each time that it's used, in the file's order, however large it is" {
  half = "\{strategy: \{matrix: {holding(500_001)}}}"
  expect problem_in(anchors() + "jobs:\n  a: &job {half}\n  b: *job") == too_many_values(3)
  expect problem_in(anchors() + "jobs:\n  <<: \{x: }\n  a: {half}\n  b: {half}")
    == too_many_values(5)
  expect problem_in(anchors() + "jobs:\n  a:\n    strategy:\n      matrix:\n        v: *p30")
    == too_many_values(5)
}

table Tag  | spelling: Str {
  untagged | ""
  text     | "!!str"
  whole    | "!!int"
  float    | "!!float"
  truth    | "!!bool"
  null     | "!!null"
  list     | "!!seq"
  mapping  | "!!map"
}

// From YAML 1.2's core schema: what each stands for when it's plain, and the tags that it fits.
table Sample | text: Str               | shown: Str              | tags: Str {
  word       | "abc"                   | "abc"                   | "!!str"
  whole      | "+016"                  | "16"                    | "!!str !!int !!float"
  hex        | "0x10"                  | "16"                    | "!!str !!int"
  octal      | "0o20"                  | "16"                    | "!!str !!int"
  bad_octal  | "0o8"                   | "0o8"                   | "!!str"
  no_digits  | "0x"                    | "0x"                    | "!!str"
  long       | "-99999999999999999999" | "-99999999999999999999" | "!!str !!int !!float"
  decimal    | "3.10"                  | "3.1"                   | "!!str !!float"
  round      | "16.0"                  | "16"                    | "!!str !!float"
  exponent   | "-.5E+1"                | "-5"                    | "!!str !!float"
  huge       | "1e999"                 | "1e999"                 | "!!str !!float"
  infinite   | "-.inf"                 | "-.inf"                 | "!!str !!float"
  nan        | ".NaN"                  | ".NaN"                  | "!!str !!float"
  signed_nan | "+.nan"                 | "+.nan"                 | "!!str"
  dot        | "."                     | "."                     | "!!str"
  version    | "3.10.1"                | "3.10.1"                | "!!str"
  truth      | "True"                  | "true"                  | "!!str !!bool"
  yes        | "yes"                   | "yes"                   | "!!str"
  null       | "Null"                  | `""`                    | "!!str !!null"
  empty      | ""                      | `""`                    | "!!str !!null"
  list       | "[1.0]"                 | "[1]"                   | "!!seq"
  mapping    | `{a: 1.0}`              | `{a: 1}`                | "!!map"
}

fn Sample.is_scalar(self) -> Bool { self is not :list | :mapping }

fn Sample.written(self, quote: Str) -> Text {
  if @is_scalar() { "{quote}{@text}{quote}" } else { @text }
}

fn misfit(line: Int, tag: Str) -> List<Text> { ["{line}: this value doesn't fit its tag {tag}"] }

test "a tag decides what a value is, whatever its quotes, and has to fit it" {
  (sample, quote) = (each(Sample.all), each("", "'", "\""))
  tag = each(Tag.all[1..])
  is_verbatim = tag is :text and sample is not :empty
  wanted: List<Text> = if sample.tags.words().has(tag.spelling) {
    ["ci: v={if is_verbatim { sample.text } else { sample.shown }}"]
  } else {
    misfit(6, tag.spelling)
  }

  expect jobs_of("\nv:\n- {tag.spelling} {sample.written(quote)}") == wanted
}

test "a tag has to fit anywhere in a matrix, and needn't outside of one" {
  matrix = each(
    `!!seq {v: [1]}`,
    `{v: !!map [1]}`,
    `{v: [{a: [!!seq 1]}]}`,
    `{include: [!!seq {v: 1}]}`,
    `{v: [1], exclude: [v: !!map 1]}`,
    `{v: !!seq "${{ x }}"}`,
  )
  expect jobs_of(matrix) == misfit(4, if matrix.contains("!!seq") { "!!seq" } else { "!!map" })
  expect jobs_of("\nv:\n- [!!int a]\n- !!bool b") == misfit(6, "!!int")
  expect jobs_in("env: !!int abc\n" + `jobs: !!seq {ci: {strategy: {matrix: {v: [1]}}}}`)
    == ["ci: v=1"]
}

// Where an anchor may be. The X stands for its value, and the last also has an outer anchor that
// it takes the name from.
table Home | text: Str {
  field    | "env:\n  A: X\n"
  item     | "env:\n  - X\n"
  brackets | "env: [X, 1]\n"
  braces   | "env: \{A: X, B: 1}\n"
  shadows  | "env: &it\n  A: X\n"
}

test "an alias gives the same jobs as the value that its anchor marks" (
  sample: Sample,
  tag: Tag,
  is_quoted: Bool,
  is_tag_first: Bool,
  has_line_breaks: Bool,
  home: Home,
) {
  value = sample.written(if is_quoted { "'" } else { "" })
  parts = if is_tag_first { [tag.spelling, "&it", value] } else { ["&it", tag.spelling, value] }
  start = home.text.replace("X", parts.join(if has_line_breaks { "\n      " } else { " " }))
    + "jobs:\n  ci:\n    strategy:\n      matrix:\n        v:\n        - "
  expect jobs_in(start + "*it") == jobs_in(start + "{tag.spelling} {value}")
}

table Item | text: Str {
  first    | `"${{ a }}"`
  second   | `"${{ b }}"`
  third    | `" ${{ c }}"`
  one_axis | "a: linux"
  added    | "b: 1"
  both     | `{b: 1, a: Linux}`
}

test "the order of exclude entries never matters, whatever they are" (
  axis: Few<Word>?,
  includes: Few<Item>,
  excludes: List<Item>,
  seed: u64,
) {
  axes = axis.map(words => field("a", words.map(word => word.spelling), in_brackets: true)) else ""
  start = axes + field("include", includes.map(item => item.text), in_brackets: true)
  var rng = random.new(seed), items = excludes.map(item => item.text)
  wanted = jobs_of(start + field("exclude", items, in_brackets: true))

  rng.shuffle(edit items)
  expect jobs_of(start + field("exclude", items, in_brackets: true)) == wanted
}

test "the order of include entries matters, even if they're expressions" {
  expect jobs_of(`{os: [mac], include: ["${{ y }}", "${{ x }}"]}`)
    == [`ci: include="${{ y }} ${{ x }}" os=mac`]
}
