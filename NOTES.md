# Notes

## Rules that must always hold
1. Reordering axes, the values within an axis or exclude entries never reports a change, and nor
   does replacing a value by an alias of it.
2. No expansion contains a combination that an exclude entry matches. But no include entry that
   would be a job of its own is dropped without the user being told.
3. The added and removed lists never share a job. Applying a report to the previous jobs, or a
   comparison to the base's, gives exactly the folder's. The net line agrees with its comparison.
4. Renaming a file without changing its contents reports nothing added or removed. But a subfolder
   that's renamed and locked at the same moment may be reported as deleted, and later as new.
5. A file that fails to parse is reported with its line, and its previous expansion is kept until
   it parses again.
6. A finished save, rename or deletion of a workflow that can be read is reported within two
   seconds, whatever was locked before and however busy other files and subfolders are.
   - Only a workflow that's itself never still, or whose own subfolder keeps moving, may wait.
   - It may take longer while Linux's events are late or dropped, or time is spent on very large
     workflows, trees or comparisons.
   - A save through an outside hard link, meaning one that isn't a workflow in the folder, is only
     found at the next change.
7. A save that's still under way is never reported as lost jobs. This doesn't cover one through an
   outside hard link, or one that stalls for 100 ms where Linux can't tell that the file is open, as
   in other people's files or on a network disk. Those are read as they stand.
8. A matrix is refused for its size just when the numbers of different values in its axes multiply
   to over 100,000, or it takes its file's matrices over 1,000,000 values in all, with aliases
   written out. That's a failure to parse, at the line of its `matrix` key.
9. While every workflow parses and is still, the live comparison is what `--once` would print for
   the same base, whatever saves came between.
10. `--once` exits with 0 just when every workflow in the folder was read whole and parses, and no
    job is added or removed.
11. `--hide` only takes fields out of `+` and `-` lines, so the headings, the number of lines under
    each, the counts and the exit code don't depend on it. Every field that a line shows has that
    job's real value, and no line reads like another job of its matrix, before or after.

## Other rules

### Reading a file
- Values are compared as the text that a job would see. So `18` equals `"18"`, null equals `""`,
  and an unquoted `3.10` is `3.1`. Case matters, except in `true`, `false` and `null`.
- YAML's own tags count whatever the quotes, so `!!float "3.10"` is `3.1`. A matrix that has a value
  which doesn't fit its tag, by YAML 1.2's core schema, fails to parse at that value's line. For an
  alias, that's the alias's line. Outside a matrix, such a value is no mistake.
- A `${{ … }}` isn't evaluated. In place of a strategy, a matrix or an axis's list, it's shown as an
  axis whose one value is the expression. In place of include or exclude entries, it's shown on each
  combination, or as a job of its own if there are none. An exclude list's are shown sorted.
- An entry in `jobs` that has no matrix has no jobs here, and nor has an empty file.
- A file fails to parse if a matrix has the wrong shape, such as an axis that isn't a list or an
  empty exclude entry. It also fails for a key that's used twice, a tag that isn't YAML's own, a
  second document, or nesting beyond 1,000 levels, which protects the stack.
- A key can't have `?` before it. It may have an anchor or a tag only between braces or brackets.
- Toward the limit on values, a repeated value counts each time, and a `<<` counts as the fields
  that it adds. If a whole job or strategy is an alias, its `matrix` key is the one in the anchor.

### Expanding a matrix
- A value can be a list or a mapping. A mapping in an include or exclude entry only has to name
  some of the value's fields.
- A job that a matrix would make twice counts once. An axis with no values gives no combinations.
- An exclude entry that names something that a job doesn't have doesn't match that job.

### Reports
- Each matrix is compared with its own past, so dropping Windows from `test` shows even while
  `build` still has it.
- An entry in `jobs` that gets a new name and keeps its jobs is reported as renamed, unless another
  matrix had that name or takes its old one. Then each name is compared with its own past.
- Parse failures are part of the report, so they go to standard output.
- The lines for cancelled include entries come last among their file's, in order of matrix and then
  job, without repeats or a heading. They never count as jobs. An include entry that only gets
  combinations excluded has no line.
- After the start, such a line is only printed if the file's last good expansion didn't have it
  under that matrix's name. So renaming the matrix or copying the file repeats it, but reordering,
  renaming the file, or breaking and repairing it doesn't. Nothing is printed when one goes away.
- `--hide` takes a name as the file means it, without the quotes that a line may put around it. One
  that starts with a dash is given as `--hide=-x`.
- If a job only differs from another by lacking a hidden field, it's the other's line that shows it.

### Renames and deletions
- A copy counts as a rename if, at the same moment, the original is deleted or another renamed file
  takes its name, as in a git checkout. If several files get the same contents at once, the first
  by name is the rename.
- If git moves a file and puts a new one in its place, that's a copy and an edit. If `mv` does, it's
  a rename and a new file.
- In a report of saves, a rename with an edit at the same moment is a deletion and a new file. So if
  the edit breaks the file, it has no jobs to keep.
- A file that's renamed just as a slow save of it begins is reported as deleted, and later as new.
- A workflow is deleted if it's renamed out of the folder or to a name that doesn't end in .yml or
  .yaml, or if another workflow or a symbolic link takes its place.

### Waiting, and what can't be read
- Changes are reported once the workflows have been still for 100 ms. After a second of constant
  change, those that have themselves been still for 100 ms are reported, and the rest wait.
- A save through one of a file's hard links makes all of them wait, and is reported under each. A
  file with new contents also waits while its modification time is within 100 ms of the present.
- A workflow that waits keeps its old name until it settles. One that waits from the start is left
  out of the opening, and is new later, unless the base has it.
- A rename doesn't wait if another file takes the old name, and only one of the two is never still.
- A file that's still open for writing, or a file or subfolder that can't be read, is reported once
  and keeps its jobs, even through a later rename.
- If the folder itself goes away, its workflows count as deleted, and the program looks for it
  every 10 ms. If it can no longer be read, they keep their jobs.
- While the path that was given leads nowhere, as `.` or a link does once it's removed, the folder
  is looked for where it was at the start, unless the path has since led to another one.

### Comparing with a base
- A comparison waits about a second for workflows that are changing, in the base and the folder
  together. The folder's are then listed last, as `still changing`. So is one that's missing just
  then but was there within the last 100 ms, and a subfolder that moves too fast to be listed.
- Of the deleted and new files that share a job under the same matrix name, the pair that shares
  most is made first, with ties by old name and then new name. Each file is in at most one pair.
- Each base file below a subfolder that can't be read keeps its jobs. Jobs that are kept from the
  base count in the `watching` line too.
- A file that only keeps its jobs gets just the line that says why, and never its base file's parse
  failure or cancelled include entries. Its own cancelled include entries are told of once it's read
  and parses, and its own parse failure once it's read, even if the base had them too.
- At Ctrl-C the folder is read once more, so the comparison has any save that wasn't reported yet.
  Nothing is printed if Ctrl-C comes before the opening, or for another signal.
