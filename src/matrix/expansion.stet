// Expands a matrix into its jobs.
pub module

import ./jobs { Job, Setting }
import ./values { Value }

// An Axis and a Matrix sort what they're given, so the order in the file is gone before any job is
// made from them. An Axis also drops repeated values.
pub type Axis { pub readonly name: Text, pub readonly values: List<Value> }

Axis is Equal

pub fn Axis.new(name: Str, values: [Value]) -> Axis {
  claim result.name == name and result.values.all_distinct(value => value)
  claim every value: Value { result.values.has(value) == values.has(value) }

  var different = values.sorted()
  spec all = different
  prove all.sorted((a, b) => a < b)
  different.dedup()
  prove every i in 1..different.size { not (different[i] < different[i - 1]) }
  prove every i in 1..different.size { different[i - 1] < different[i] }
  prove different.strictly_sorted((a, b) => a < b)
  Axis { name, values: different }
}

// One entry of an include list or an exclude list.
pub type Entry = List<Setting>

// The includes keep their order, since a later one overwrites what an earlier one added.
pub type Matrix {
  pub readonly axes: List<Axis>,
  pub readonly includes: List<Entry>,
  pub readonly excludes: List<Entry>,
}

pub fn Matrix.new(axes: [Axis], includes: [Entry], excludes: [Entry]) -> Matrix {
  proved require axes.all_distinct(axis => axis.name)  // Or their order would survive the sort.
  claim is_permutation(result.axes, axes)
  claim result.includes == includes and result.excludes == excludes

  Matrix { axes: axes.sorted_by(axis => axis.name), includes, excludes }
}

// Returns every way to choose one value from each axis. With no axes there are none.
fn combinations(axes: [Axis]) -> List<List<Setting>> {
  claim every combination in result { is_combination(combination, axes) }
  claim every combination: List<Setting> {
    if is_combination(combination, axes) { result.has(combination) }
  }

  claim result.size <= combination_count(axes)

  if axes.is_empty() or axes.any(axis => axis.values.is_empty()) { return [] }

  var chosen: List<List<Setting>> = [[]]
  for at, axis in axes {
    // `chosen` has just the ways to choose from the axes so far.
    invariant every start in chosen { chooses_from(start, axes[..at]) }

    // And it has every one of them.
    invariant every start: List<Setting> {
      if chooses_from(start, axes[..at]) { chosen.has(start) }
    }

    // It never holds more than there will be in the end.
    invariant chosen.size == combination_count(axes[..at]) <= combination_count(axes)

    spec shorter = chosen
    chosen = chosen.flat_map(start => {
      axis.values.map(value => start + [Setting { axis: axis.name, value }])
    })

    prove every longer: List<Setting> {
      if chooses_from(longer, axes[..at + 1]) { chosen.has(longer) }
    } by {
      prove shorter.has(longer[..at])
      prove longer == longer[..at] + [Setting { axis: axis.name, value: longer[at].value }]
    }

    prove chosen.size == shorter.size * axis.values.size by { size_of_extending(shorter, axis) }
    proof count_only_grows(axes, at + 1)
  }

  chosen
}

fn matches(exclude: [Setting], settings: [Setting]) -> Bool {
  exclude.all(
    wanted => settings.any(has => has.axis == wanted.axis and has.value.fits(wanted.value))
  )
}

fn Matrix.is_excluded(self, settings: [Setting]) -> Bool {
  claim result == any exclude in @excludes {
    every wanted in exclude { meets(settings, wanted) }
  }

  @excludes.any(exclude => matches(exclude, settings))
}

fn Matrix.kept_combinations(self) -> List<List<Setting>> {
  claim every combination in result { @keeps(combination) }
  claim every combination: List<Setting> {
    if @keeps(combination) { result.has(combination) }
  }

  combinations(@axes).filter(combination => not @is_excluded(combination))
}

// An include entry extends a combination unless they disagree about one of its axes.
fn extends(include: [Setting], combination: [Setting]) -> Bool {
  claim result == not any has in combination {
    any wanted in include { has.axis == wanted.axis and not has.value.fits(wanted.value) }
  }

  include.all(wanted => {
    combination.all(has => has.axis != wanted.axis or has.value.fits(wanted.value))
  })
}

fn Matrix.with_includes(self, combination: [Setting]) -> Job {
  // No include entry overwrites an axis.
  claim every setting in combination { result.settings.has(setting) }

  // Each entry that extends the combination has all of its names in the job.
  claim every include in @includes {
    if extends(include, combination) {
      every setting in include { has_name(result.settings, setting.axis) }
    }
  }

  // The job has nothing else, and the last entry to give a name a value wins.
  claim every setting in result.settings { combination.has(setting) or @adds(setting, combination) }

  var settings = copy combination

  // Going backward, the first entry to give a name a value is the one that wins.
  for at, include in reverse @includes {
    invariant every i in at..@includes.size {
      if extends(@includes[i], combination) {
        every each in @includes[i] { has_name(settings, each.axis) }
      }
    }

    invariant every each in settings { combination.has(each) or @adds(each, combination) }

    if not extends(include, combination) { continue }
    spec start = settings
    for index, setting in include {
      invariant start.is_prefix_of(settings)
      invariant every each in include[..index] { has_name(settings, each.axis) }

      if not settings.any(has => has.axis == setting.axis) { settings.push(setting) }
    }
  }

  Job(settings)
}

pub const max_combinations = 100_000

// Returns whether the axes have too many combinations to expand, before any include or exclude.
pub fn Matrix.is_too_large(self) -> Bool {
  claim result == (combination_count(@axes) > 100_000)

  if @axes.any(axis => axis.values.is_empty()) { return false }

  var count = 1
  for at, axis in @axes {
    invariant count == combination_count(@axes[..at]) <= max_combinations

    proof count_only_grows(@axes, at + 1)
    count *= axis.values.size
    if count > max_combinations { return true }
  }

  false
}

pub fn Matrix.expand(self) -> Set<Job> {
  // No job is one that an exclude entry matches.
  claim every job in result {
    every exclude in @excludes { not matches(exclude, job.settings) }
  }

  // No job has all the names and values of an exclude entry, however matching is defined.
  claim every job in result {
    every exclude in @excludes {
      any setting in exclude { not job.settings.has(setting) }
    }
  }

  // Each combination that isn't excluded is a job, with what the include entries add to it.
  claim every combination: List<Setting> {
    if @keeps(combination) {
      job = @with_includes(combination)
      result.has(job) or @is_excluded(job.settings)
    }
  }

  // So is each include entry that extends none of those.
  claim every include in @includes {
    if @stands_alone(include) {
      result.has(Job(include)) or @is_excluded(Job(include).settings)
    }
  }

  // There are no other jobs.
  claim every job in result {
    (any combination: List<Setting> { @keeps(combination) and job == @with_includes(combination) })
      or any include in @includes { @stands_alone(include) and job == Job(include) }
  }

  // A combination is only lost if an exclude entry asks for nothing but what's in it or in an
  // include entry.
  claim every combination: List<Setting> {
    if is_combination(combination, @axes) {
      (any job in result {
        every setting in combination { job.settings.has(setting) }
      })
        or any exclude in @excludes {
          every wanted in exclude {
            meets(combination, wanted) or any include in @includes { meets(include, wanted) }
          }
        }
    }
  }

  kept = @kept_combinations()
  var candidates = kept.map(combination => @with_includes(combination))
  spec extended = candidates
  for at, include in @includes {
    invariant every done in @includes[..at] {
      if @stands_alone(done) { candidates.has(Job(done)) }
    }

    invariant every job in candidates {
      extended.has(job) or any done in @includes { @stands_alone(done) and job == Job(done) }
    }

    if not kept.any(combination => extends(include, combination)) { candidates.push(Job(include)) }
  }

  // The excludes apply again, or an include could bring back what they match.
  Set.of(candidates.filter(job => not @is_excluded(job.settings)))
}

// Returns the include entries that would be jobs of their own, but that an exclude entry matches.
pub fn Matrix.cancelled_includes(self) -> Set<Job> {
  claim every job in result {
    @is_excluded(job.settings)
      and any include in @includes { @stands_alone(include) and job == Job(include) }
  }

  // An include entry that extends no combination is either a job or one of these, and never both.
  claim every include in @includes {
    if @stands_alone(include) { result.has(Job(include)) != @expand().has(Job(include)) }
  }

  excluded = @includes.filter(include => @is_excluded(Job(include).settings))
  if excluded.is_empty() { return Set() }

  kept = @kept_combinations()
  alone = excluded.filter(include => not kept.any(combination => extends(include, combination)))
  prove every include in alone {
    @includes.has(include) and @stands_alone(include) and @is_excluded(Job(include).settings)
  }

  Set.of(alone.map(include => Job(include)))
}

// The product of the axes' numbers of values.
spec fn combination_count(axes: [Axis]) -> Int {
  claim result >= 0
  claim (result == 0) == any axis in axes { axis.values.size == 0 }

  last = axes.last() else return 1
  combination_count(axes[..axes.size - 1]) * last.values.size
}

proof fn size_of_extending(starts: [List<Setting>], axis: Axis) {
  claim starts.flat_map(start => {
    axis.values.map(value => start + [Setting { axis: axis.name, value }])
  }).size == starts.size * axis.values.size

  if starts.size > 0 { size_of_extending(starts[..starts.size - 1], axis) }
}

proof fn count_only_grows(axes: [Axis], at: Int) {
  require 0 <= at <= axes.size, every axis in axes { axis.values.size > 0 }

  claim combination_count(axes[..at]) <= combination_count(axes)

  if at < axes.size { count_only_grows(axes[..axes.size - 1], at) }
}

// The settings have one value from each axis, in order.
spec fn chooses_from(settings: [Setting], axes: [Axis]) -> Bool {
  settings.size == axes.size and every i, axis in axes {
    settings[i].axis == axis.name and axis.values.has(settings[i].value)
  }
}

spec fn is_combination(settings: [Setting], axes: [Axis]) -> Bool {
  axes.size > 0 and chooses_from(settings, axes)
}

spec fn Matrix.keeps(self, combination: List<Setting>) -> Bool {
  is_combination(combination, @axes) and not @is_excluded(combination)
}

// The include entry extends no combination that's kept.
spec fn Matrix.stands_alone(self, include: Entry) -> Bool {
  every combination: List<Setting> { not (@keeps(combination) and extends(include, combination)) }
}

spec fn meets(settings: [Setting], wanted: Setting) -> Bool {
  any setting in settings {
    setting.axis == wanted.axis and setting.value.fits(wanted.value)
  }
}

spec fn has_name(settings: [Setting], name: Text) -> Bool {
  any setting in settings { setting.axis == name }
}

// The setting isn't of an axis, and is from the last entry that extends the combination by its
// name.
spec fn Matrix.adds(self, setting: Setting, combination: [Setting]) -> Bool {
  not has_name(combination, setting.axis) and any i, include in @includes {
    include.has(setting) and extends(include, combination) and every j in i + 1..@includes.size {
      not (extends(@includes[j], combination) and has_name(@includes[j], setting.axis))
    }
  }
}

// An axis is the same whatever the order of its values.
pub proof fn order_of_values_is_ignored(name: Str, first: [Value], second: [Value]) {
  require is_permutation(first, second)

  claim identical(Axis(name, first), Axis(name, second))

  permutation_sorted(first.sorted(), second.sorted(), (a, b) => a < b)
}

// A matrix has the same jobs whatever the order of its axes.
pub proof fn order_of_axes_is_ignored(
  first: [Axis],
  second: [Axis],
  includes: [Entry],
  excludes: [Entry],
) {
  require is_permutation(first, second)

  // `Matrix.new` has every caller prove this.
  require every i in 0..second.size {
    every j in 0..i { second[i].name != second[j].name }
  }

  claim Matrix(first, includes, excludes).expand() == Matrix(second, includes, excludes).expand()

  permutation_sorted(
    first.sorted_by(axis => axis.name),
    second.sorted_by(axis => axis.name),
    (a, b) => a.name < b.name,
  )
}

// An axis as a file has it, with its values in any order.
pub data WrittenAxis { name: Text, values: List<Value> }

// A matrix has the same jobs when its values and its axes are both reordered. `first` becomes
// `between` by reordering the values in each axis, and that becomes `second` by reordering the
// axes.
pub proof fn order_is_ignored(
  first: [WrittenAxis],
  between: [WrittenAxis],
  second: [WrittenAxis],
  includes: [Entry],
  excludes: [Entry],
) {
  require first.size == between.size, is_permutation(between, second)
  require second.all_distinct(axis => axis.name)
  require every i, axis in first {
    axis.name == between[i].name and is_permutation(axis.values, between[i].values)
  }

  spec first_axes = first.map(axis => Axis(axis.name, axis.values))
  spec second_axes = second.map(axis => Axis(axis.name, axis.values))
  claim Matrix(first_axes, includes, excludes).expand()
    == Matrix(second_axes, includes, excludes).expand()

  prove every i, axis in first {
    identical(Axis(axis.name, axis.values), Axis(between[i].name, between[i].values))
  } by {
    order_of_values_is_ignored(axis.name, axis.values, between[i].values)
  }

  permutation_map(between, second, axis => Axis(axis.name, axis.values))
  prove identical(first_axes, between.map(axis => Axis(axis.name, axis.values)))
  order_of_axes_is_ignored(first_axes, second_axes, includes, excludes)
}
