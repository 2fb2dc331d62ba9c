// Expands a matrix into its jobs.
pub module

import ./jobs { Job, Setting }
import ./values { Value }

// An Axis and a Matrix sort what they're given, so the order in the file is gone before any job is
// made from them.
pub type Axis { pub readonly name: Text, pub readonly values: List<Value> }

Axis is Equal

pub fn Axis.new(name: Str, values: [Value]) -> Axis { Axis { name, values: values.sorted() } }

// One entry of an include list or an exclude list.
pub type Entry = List<Setting>

// The includes keep their order, since a later one overwrites what an earlier one added.
pub type Matrix {
  pub readonly axes: List<Axis>,
  pub readonly includes: List<Entry>,
  pub readonly excludes: List<Entry>,
}

pub fn Matrix.new(axes: [Axis], includes: [Entry], excludes: [Entry]) -> Matrix {
  Matrix { axes: axes.sorted_by(axis => axis.name), includes, excludes }
}

// Returns every way to choose one value from each axis. With no axes there are none.
fn combinations(axes: [Axis]) -> List<List<Setting>> {
  if axes.is_empty() { return [] }

  var chosen: List<List<Setting>> = [[]]
  for axis in axes {
    chosen = chosen.flat_map(start => {
      axis.values.map(value => start + [Setting { axis: axis.name, value }])
    })
  }

  chosen
}

fn matches(exclude: [Setting], settings: [Setting]) -> Bool {
  exclude.all(
    wanted => settings.any(has => has.axis == wanted.axis and has.value.fits(wanted.value))
  )
}

fn Matrix.is_excluded(self, settings: [Setting]) -> Bool {
  @excludes.any(exclude => matches(exclude, settings))
}

// An include entry extends a combination unless they disagree about one of its axes.
fn extends(include: [Setting], combination: [Setting]) -> Bool {
  include.all(wanted => {
    combination.all(has => has.axis != wanted.axis or has.value.fits(wanted.value))
  })
}

fn Matrix.with_includes(self, combination: [Setting]) -> Job {
  var settings = copy combination

  // Going backward, the first entry to give a name a value is the one that wins.
  for include in reverse @includes {
    if not extends(include, combination) { continue }
    for setting in include {
      if not settings.any(has => has.axis == setting.axis) { settings.push(setting) }
    }
  }

  Job(settings)
}

pub fn Matrix.expand(self) -> Set<Job> {
  // No job is one that an exclude entry matches.
  claim every job in result {
    every exclude in @excludes { not matches(exclude, job.settings) }
  }

  // No job has all the names and values of an exclude entry, however matching is defined.
  claim every job in result {
    every exclude in @excludes {
      any setting in exclude { not job.settings.has(setting) }
    }
  }

  kept = combinations(@axes).filter(combination => not @is_excluded(combination))
  var candidates = kept.map(combination => @with_includes(combination))
  for include in @includes {
    if not kept.any(combination => extends(include, combination)) { candidates.push(Job(include)) }
  }

  // The excludes apply again, or an include could bring back what they match.
  Set.of(candidates.filter(job => not @is_excluded(job.settings)))
}

// An axis is the same whatever the order of its values.
pub proof fn order_of_values_is_ignored(name: Str, first: [Value], second: [Value]) {
  require is_permutation(first, second)

  claim identical(Axis(name, first), Axis(name, second))

  permutation_sorted(first.sorted(), second.sorted(), (a, b) => a < b)
}

// A matrix has the same jobs whatever the order of its axes.
pub proof fn order_of_axes_is_ignored(
  first: [Axis],
  second: [Axis],
  includes: [Entry],
  excludes: [Entry],
) {
  require is_permutation(first, second)

  // The parser refuses a key that's used twice.
  require every i in 0..second.size {
    every j in 0..i { second[i].name != second[j].name }
  }

  claim Matrix(first, includes, excludes).expand() == Matrix(second, includes, excludes).expand()

  permutation_sorted(
    first.sorted_by(axis => axis.name),
    second.sorted_by(axis => axis.name),
    (a, b) => a.name < b.name,
  )
}
