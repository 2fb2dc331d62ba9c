import random

fn axis(name: Str, words: Str) -> Axis {
  Axis(name, words.words().map(word => values.scalar(word)))
}

// Reads an entry such as "os=linux cc=gcc".
fn entry(text: Str) -> Entry {
  text.words().map(word => {
    (name, value) = word.cut('=')
    Setting { axis: name, value: values.scalar(value else panic("a setting has an =")) }
  })
}

fn expanded(axes: [Axis], includes: [Str] = [], excludes: [Str] = []) -> List<Text> {
  matrix = Matrix(axes, includes.map(entry), excludes.map(entry))
  matrix.expand().map(job => job.text()).sorted()
}

test "a job is made for each combination, and only one for a repeated value" {
  expect expanded([axis("os", "mac linux mac"), axis("cc", "gcc clang")])
    == ["cc=clang os=linux", "cc=clang os=mac", "cc=gcc os=linux", "cc=gcc os=mac"]
  expect expanded([]).is_empty()
}

test "an exclude entry only has to name some of the axes" {
  axes = [axis("os", "linux mac"), axis("cc", "gcc clang")]
  expect expanded(axes, excludes: ["os=mac", "cc=clang os=linux"]) == ["cc=gcc os=linux"]
  expect expanded(axes, excludes: ["os=mac arch=arm"]).size == 4
}

test "the example of includes in GitHub's documentation" {
  includes = [
    "color=green",
    "color=pink animal=cat",
    "fruit=apple shape=circle",
    "fruit=banana",
    "fruit=banana animal=cat",
  ]

  expect expanded([axis("fruit", "apple pear"), axis("animal", "cat dog")], includes) == [
    "animal=cat color=pink fruit=apple shape=circle",
    "animal=cat color=pink fruit=pear",
    "animal=cat fruit=banana",
    "animal=dog color=green fruit=apple shape=circle",
    "animal=dog color=green fruit=pear",
    "fruit=banana",
  ]
}

test "with no axes, each include entry is a job" {
  expect expanded([], ["os=linux", "cc=gcc"]) == ["cc=gcc", "os=linux"]
}

test "an include entry can't bring back what an exclude entry matches" {
  axes = [axis("os", "linux mac")]
  expect expanded(axes, ["os=mac cc=gcc"], ["os=mac"]) == ["os=linux"]
  expect expanded(axes, ["os=mac cc=gcc"], ["cc=gcc"]) == ["os=linux"]
}

// The model has three names and three values, so that entries often overlap. A row has a value or
// none for each name.
type Digit = Int where 0 <= it <= 2
type Row = [Digit?; 3]
type Few<T> = List<T> where it.size <= 4

const names = ["a", "b", "c"]

fn row_entry(row: Row) -> Entry {
  var settings = Entry()
  for at, digit in row {
    if digit is some(n) {
      settings.push(Setting { axis: names[at], value: values.scalar("{n}") })
    }
  }

  settings
}

// A name that has no values isn't an axis.
fn axes_of(lists: [Few<Digit>]) -> List<Axis> {
  var axes = List<Axis>()
  for at, digits in lists {
    if not digits.is_empty() { axes.push(axis(names[at], digits.map(n => "{n}").join(" "))) }
  }

  axes
}

fn model_excludes(excludes: [Row], row: Row) -> Bool {
  excludes.any(exclude => [0, 1, 2].all(at => exclude[at] is none or exclude[at] == row[at]))
}

// Tries all 64 rows, and applies the includes one at a time as GitHub's documentation describes.
// Returns the jobs, and then the include entries that are cancelled.
fn model(lists: [Few<Digit>], includes: [Row], excludes: [Row]) -> (List<Row>, List<Row>) {
  choices: List<Digit?> = [none, 0, 1, 2]
  var originals = List<Row>()
  for n in 1..64 {
    row: Row = [choices[n % 4], choices[n / 4 % 4], choices[n / 16]]
    is_combination = [0, 1, 2].all(at => {
      if row[at] is some(digit) { lists[at].has(digit) } else { lists[at].is_empty() }
    })

    if is_combination and not model_excludes(excludes, row) { originals.push(row) }
  }

  var rows = copy originals
  for include in includes {
    var was_added = false
    for index, original in originals {
      overwrites = [0, 1, 2].any(at => {
        original[at] is not none and include[at] is not none and include[at] != original[at]
      })

      if overwrites { continue }
      was_added = true
      for at in 0..3 {
        if include[at] is not none { rows[index][at] = include[at] }
      }
    }

    if not was_added { rows.push(include) }
  }

  cancelled = rows[originals.size..].filter(row => model_excludes(excludes, row))
  (rows.filter(row => not model_excludes(excludes, row)), cancelled)
}

test "an expansion agrees with the model, in any order of axes and values" (
  lists: [Few<Digit>; 3],
  includes: Few<Row>,
  excludes: Few<Row>,
  seed: u64,
) {
  var rng = random.new(seed), shuffled = copy lists
  for edit digits in shuffled { rng.shuffle(edit digits) }
  var axes = axes_of(shuffled)
  rng.shuffle(edit axes)

  matrix = Matrix(axes, includes.map(row_entry), excludes.map(row_entry))
  (rows, cancelled) = model(lists, includes, excludes)
  expect matrix.expand() == Set.of(rows.map(row => Job(row_entry(row))))
  expect matrix.cancelled_includes() == Set.of(cancelled.map(row => Job(row_entry(row))))
}
