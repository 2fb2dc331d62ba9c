// Words what has changed. Each function returns a line or lines.
import /src/matrix/diff { Expansion }
import /src/matrix/hiding
import /src/matrix/jobs { Job }
import /src/matrix/values { quote_if_needed }
import ./workflows { Comparison, Update }

// The first look has nothing to compare with, so it only counts the jobs.
internal fn opening(folder: Str, updates: [Update]) -> List<Text> {
  job_count = updates.sum(each => each.expansion.job_count())
  [watching(folder, updates.size, job_count)] + updates.flat_map(warnings)
}

internal fn watching(folder: Str, file_count: Int, job_count: Int) -> Text {
  files = file_count.with_noun("workflow", "workflows")
  "watching {folder}: {files}, {jobs(job_count)}"
}

// `hidden` names the fields to leave out of the lines for added and removed jobs.
internal fn changes(updates: [Update], hidden: Set<Text>) -> List<Text> {
  var lines = List<Text>()
  for update in updates {
    if not update.changes.is_empty() or update.event is not :created | :edited | :deleted {
      lines.push(heading(update))
    }

    lines += update.changes.flat_map(change => change_lines(change, update.expansion.jobs, hidden))
    lines += warnings(update)
  }

  lines
}

// `trouble` has the lines for whatever couldn't be read.
internal fn comparison(net: Comparison, trouble: [Text], hidden: Set<Text>) -> List<Text> {
  changes(net.updates, hidden) + trouble + [net_line(net)]
}

internal fn net_line(net: Comparison) -> Text {
  (added, removed) = workflows.added_and_removed(net.updates)
  totals = "{jobs(net.job_count)}, was {net.base_job_count.with_commas()}"
  "net: {added.with_commas()} added, {removed.with_commas()} removed ({totals})"
}

fn heading(update: Update) -> Text {
  match update.event {
    :created => "{update.name} (new)"
    :edited => update.name
    :repaired => "{update.name} (parses again)"
    :renamed(from) => "{update.name} (renamed from {from})"
    :renamed_and_edited(from) => "{update.name} (renamed from {from} and edited)"
    :deleted => "{update.name} (deleted)"
  }
}

fn change_lines(change: diff.Change, current: Expansion, hidden: Set<Text>) -> List<Text> {
  match change {
    :renamed(from, to) => ["  {quote_if_needed(to)} (renamed from {quote_if_needed(from)})"]

    // `shorten` would give the same lines, but only after indexing all of the matrix's jobs.
    :edited(name, full) if hidden.is_empty() => job_lines(name, full)
    :edited(name, full) => {
      no_jobs = Set<Job>()
      job_lines(name, hiding.shorten(full, current.get(name) else no_jobs, hidden))
    }
  }
}

fn job_lines(name: Str, shown: diff.Diff) -> List<Text> {
  matrix = quote_if_needed(name)
  shown.removed.map(job => "  - {matrix}: {job.text()}")
    + shown.added.map(job => "  + {matrix}: {job.text()}")
}

// These lines name their file, so they need no heading.
fn warnings(update: Update) -> List<Text> {
  var lines = List<Text>()
  if problem_line(update) is some(line) { lines.push(line) }
  for each in update.cancelled {
    job = "{quote_if_needed(each.matrix)}: {each.job.text()}"
    lines.push("{update.name}: {job} is included but also excluded (GitHub would run it)")
  }

  lines
}

fn problem_line(update: Update) -> Text? {
  problem = try update.problem
  count = update.expansion.job_count()
  kept = if count > 0 { " (keeping its {jobs(count)})" } else { "" }
  "{update.name}:{problem.line}: {problem.message}{kept}"
}

fn jobs(count: Int) -> Text { count.with_noun("job", "jobs") }
