// Finds the matrices in a workflow file, at jobs.NAME.strategy.matrix.
pub module

import /src/matrix/expansion { Axis, Entry, Matrix, max_combinations }
import /src/matrix/jobs { Setting }
import /src/matrix/values { Value }
import ./schema
import ./nodes { Node }
import ./problems { Problem }
import ./tags
import ./yaml

// Returns each matrix under the name of the entry in `jobs` that has it.
pub fn read_matrices(contents: [u8]) -> Map<Text, Matrix> fails Problem {
  claim if succeeds {
    every _, matrix in result { not matrix.is_too_large() }
  }

  root = fields_of(yaml.parse(contents), "a workflow")
  var matrices = Map<Text, Matrix>()
  all_jobs = root.get("jobs") else return matrices
  jobs = fields_of(all_jobs, "jobs")
  screen_matrices(jobs)
  for name, job in jobs {
    if matrix_of(job, name) is some(matrix) { matrices[name] = matrix }
  }

  matrices
}

fn matrix_node(job: Node) -> Node? { job.field("strategy")?.field("matrix") }

const max_values = 1_000_000

// Refuses a matrix that takes its file over `max_values`, or has a value that doesn't fit its tag.
// Every matrix is screened before any is built, since a few aliases can stand for any number of
// values. So these mistakes are reported before a wrong shape, even one on an earlier line.
fn screen_matrices(jobs: Map<Text, Node>) {
  var room = max_values
  for job in jobs.values().sorted_by(each => each.key_line) {
    held = values_within(matrix_node(job) else continue, room)
    tags.refuse_misfits(held)
    room -= held.size
  }
}

// Returns all of a matrix's values, with aliases written out, or fails if they don't fit in `room`.
fn values_within(matrix: Node, room: Int) -> List<Node> {
  matrix.all_nodes(limit: room) else {
    message = "the file's matrices hold more than {max_values.with_commas()} values"
    fail Problem { line: matrix.key_line, message }
  }
}

fn matrix_of(job: Node, name: Str) -> Matrix? {
  claim if succeeds and result is some(matrix) { not matrix.is_too_large() }

  check_mapping(job, "the job {name}")
  strategy = try job.field("strategy")
  if stand_in("strategy", strategy) is some(axis) { return Matrix([axis], [], []) }

  check_mapping(strategy, "strategy")
  build_matrix(try matrix_node(job))
}

fn build_matrix(matrix: Node) -> Matrix {
  claim if succeeds { not result.is_too_large() }

  if stand_in("matrix", matrix) is some(axis) { return Matrix([axis], [], []) }

  var axes = List<Axis>(), includes = List<Entry>(), excludes = List<Entry>()
  var stand_ins = List<Entry>()
  fields = fields_of(matrix, "matrix")
  for name, node in fields {
    // Each key gives at most one axis, so no two have the same name, as `Matrix.new` requires.
    invariant axes.all_distinct(axis => axis.name)
    invariant every axis in axes { not _rest.has(axis.name) }

    if name == "include" {
      includes = entries_of(node, name, edit stand_ins)
    } else if name == "exclude" {
      excludes = entries_of(node, name, edit stand_ins)
    } else if stand_in(name, node) is some(axis) {
      axes.push(axis)
    } else {
      axes.push(Axis(name, items_of(node, "the axis {name}").map(item => value_of(item))))
    }
  }

  found = Matrix(axes, includes + stand_ins, excludes)
  if found.is_too_large() {
    message = "the matrix has more than {max_combinations.with_commas()} combinations"
    fail Problem { line: matrix.key_line, message }
  }

  found
}

// An expression has no value until the pipeline runs. It's shown as an axis whose only value is
// the expression, so that changing it reports every job that it could affect.
fn stand_in(name: Str, node: Node) -> Axis? { Axis(name, [values.scalar(try expression_in(node))]) }

fn expression_in(node: Node) -> Text? {
  match node.shape {
    :plain(text) | :quoted(text) if text.trim().starts_with(`${{`) => text.trim()
    else => none
  }
}

// Returns the entries of an include or exclude list. Its expressions go to `stand_ins`, as one
// include entry. That marks each combination, or is a job of its own if there are none.
fn entries_of(list: Node, name: Str, edit stand_ins: List<Entry>) -> List<Entry> {
  if is_null(list) { return [] }

  items: List<Node> = if expression_in(list) is none { items_of(list, name) } else { [copy list] }
  var expressions = items.filter_map(expression_in)
  if name == "exclude" { expressions.sort() }  // Only the order of include entries matters.
  if not expressions.is_empty() {
    stand_ins.push([Setting { axis: name, value: values.scalar(expressions.join(" ")) }])
  }

  items.filter(item => expression_in(item) is none).map(item => entry_of(item, "an {name} entry"))
}

fn entry_of(node: Node, what: Str) -> Entry {
  fields = fields_of(node, what)

  // An empty exclude entry would match every job, and is far more likely to be half written.
  if fields.is_empty() { fail Problem { line: node.line, message: "{what} is empty" } }
  fields.map((axis, value) => Setting { axis, value: value_of(value) })
}

fn value_of(node: Node) -> Value {
  nested_value_of(node) catch TooDeep(_) {
    fail Problem { line: node.line, message: "this is nested too deeply" }
  }
}

fn nested_value_of(node: Node) -> Value {
  max_depth yaml.max_nesting  // Aliases can nest a value deeper than its text does.

  match node.shape {
    :plain(text) => values.scalar(schema.meaning(text))
    :quoted(text) => values.scalar(text)
    :sequence(items) => values.sequence(items.map(item => nested_value_of(item)))
    :mapping(fields) =>
      values.mapping(fields.map((key, value) => (copy key, nested_value_of(value))))
  }
}

fn is_null(node: Node) -> Bool { node.shape is :plain(text) and schema.is_null(text) }

// A mapping may be left out. `what` names the node in a message.
fn check_mapping(node: Node, what: Str) {
  if node.shape is :mapping(_) or is_null(node) { return }
  fail Problem { line: node.line, message: "{what} has to be a mapping" }
}

fn fields_of(node: Node, what: Str) -> Map<Text, Node> {
  check_mapping(node, what)
  if node.shape is :mapping(fields) { fields } else { Map() }
}

fn items_of(node: Node, what: Str) -> List<Node> {
  if node.shape is :sequence(items) { return items }
  fail Problem { line: node.line, message: "{what} has to be a list" }
}
