// Workflows for the tests to save, and lines that they expect.

// A workflow whose one matrix is on line 4.
pub fn workflow(matrix: Str) -> Text {
  "jobs:\n  test:\n    strategy:\n      matrix: \{{matrix}}\n"
}

// A workflow that has the matrices `build` and `test`.
pub fn two_matrices(build: Str, test_matrix: Str) -> Text {
  workflow(test_matrix) + "  build:\n    strategy:\n      matrix: \{{build}}\n"
}

// An axis with these values for each of the names.
pub fn axes(names: Str, values: Str = "0, 1, 2, 3, 4, 5, 6, 7, 8, 9") -> Text {
  names.words().map(name => "{name}: [{values}]").join(", ")
}

// The matrix that most bases have, and two lines of a comparison with it.
pub const usual = "os: [linux, mac], v: [1, 2]"
pub const no_change = "net: 0 added, 0 removed (4 jobs, was 4)"
pub const runaway = "ci.yml:4: the matrix has more than 100,000 combinations (keeping its 4 jobs)"
pub const no_jobs = "net: 0 added, 0 removed (0 jobs, was 0)"

// A matrix with one job, and one include entry that an exclude entry cancels.
pub const cancels = `os: [linux, mac], exclude: [{os: mac}], include: [{os: mac, v: 1}]`

pub fn cancelled(file: Str, job: Str) -> Text {
  "{file}: test: {job} is included but also excluded (GitHub would run it)"
}

pub type Few<T> = List<T> where it.size <= 6
