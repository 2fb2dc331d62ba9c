# Live Matrix Diff Watcher

Shows what an edit does to your build matrices before you commit it. Leave it running on a folder
of GitHub Actions workflows, and after each save it prints the jobs that appeared and disappeared.
It runs on Linux, and only reads the folders that you name.

    stet release -o out/matrix-watch
    out/matrix-watch .github/workflows

Say that the folder holds this ci.yml:

    jobs:
      test:
        strategy:
          matrix:
            os: [linux, mac]
            cc: [gcc, clang]
            exclude:
              - os: mac
                cc: gcc

You change `[linux, mac]` to `[windows, linux]`, then delete the `]` after `clang`, put it back, and
rename the file:

    watching .github/workflows: 1 workflow, 3 jobs

    ci.yml
      - test: cc=clang os=mac
      + test: cc=clang os=windows
      + test: cc=gcc os=windows

    ci.yml:6: expected a comma or ] on line 7 (keeping its 4 jobs)

    ci.yml (parses again)

    build.yml (renamed from ci.yml)

A save that changes no job prints nothing. A save is reported within two seconds, however busy the
rest of the folder is, unless Linux's events are late or dropped. The two seconds leave out time
spent on very large workflows, trees or comparisons. A workflow that's itself never still keeps its
jobs until it settles. A subfolder that's renamed and locked at the same moment may be reported as
deleted, and later as new.

Ctrl-C stops the program. It exits with 1 if it can't watch the folder, and with 2 for a wrong
command line.

Every .yml and .yaml file is read, at any depth, and its matrices are those at
`jobs.NAME.strategy.matrix`. Symbolic links below the folder are ignored. NOTES.md has the smaller
rules.

Includes and excludes work as on GitHub, with one difference: **an include can't bring back a job
that an exclude matches.** GitHub would run that job, so you're told once, when it first appears:

    ci.yml: test: cc=clang os=mac is included but also excluded (GitHub would run it)

A matrix may have up to 100,000 combinations. That's the product of the numbers of different values
in its axes, before any include or exclude. A file with a larger one fails to parse, and keeps its
jobs. One at the limit takes half a second, and about 2 KB a job.

A file also fails to parse if its matrices hold over 1,000,000 values in all, with aliases written
out. Each scalar, list and mapping counts as one. Keys don't count, and nor do aliases that no
matrix uses.

These two limits don't bound memory. A small file could still fill it, as with a huge value on each
of 100,000 jobs, or a long text under many aliases.

## The net change
`--base OLD` names a second folder of workflows, and shows what your edits add up to. It's read
once, at the start, and may be the watched folder itself. The program never runs git, so to watch
against the last commit, export that first:

    old=$(mktemp -d)
    git archive HEAD:.github/workflows | tar -x -C "$old"
    out/matrix-watch --base "$old" .github/workflows

The opening then has the comparison with the base, and Ctrl-C prints it again as it stands. Each
report in between that adds or removes a job ends with the net line.

    main.yml (renamed from ci.yml and edited)
      + test: cc=clang os=windows
      + test: cc=gcc os=windows
    net: 2 added, 0 removed (5 jobs, was 3)

A comparison is the report that you'd get if git turned the base into the folder all at once. But it
also pairs a deleted file with a new one that shares its jobs, as above, and has a line for every
parse failure, unreadable file and cancelled include that the folder has now. A workflow that's
broken, unreadable or never still from the start keeps its base file's jobs. A base file that fails
to parse has none. If any of the base can't be read, or is still being written, the program says so
and exits with 1.

`--once` prints just the comparison and exits. Without `--base`, it lists every job.

| Exit code | Meaning |
|-|-|
| 0 | Every workflow was read and parses, and no job is added or removed |
| 1 | Something in the folder is broken, unreadable or still being written, or the base is refused |
| 2 | The command line is wrong |
| 3 | A job is added or removed |

A renamed file or matrix adds and removes no job, so it gives 0.

With matrix-watch on your PATH, this .git/hooks/pre-commit stops a commit that breaks a workflow or
changes its jobs. It checks what's staged. If you meant the change, use `git commit --no-verify`.

    #!/bin/sh
    old=$(mktemp -d) new=$(mktemp -d)
    trap 'rm -rf "$old" "$new"' EXIT
    git archive HEAD:.github/workflows | tar -x -C "$old"
    git archive "$(git write-tree):.github/workflows" | tar -x -C "$new"
    matrix-watch --once --base "$old" "$new"

## Hiding fields
`--hide NAME` leaves the field NAME out of the `+` and `-` lines, in reports of saves and in
comparisons. It may be given several times, and applies to every workflow and matrix.

    out/matrix-watch --hide image --hide flags .github/workflows

NAME is the whole name of an axis, or of a field from an include entry, and case matters. The keys
inside a value aren't fields. A name that no job has is no mistake.

Each job still has its line, in the same order. The headings, the counts and the exit code don't
change.

It's there to make reports easier to read, and **doesn't keep secrets.** A cancelled include entry
is shown whole, and so is a job that would have nothing left. And a line always picks out its one
job. Where several of a matrix's jobs would read the same, before or after and changed or not, their
lines show the hidden fields that they don't all share. So if you change just the image, the command
above shows that, and still hides the flags:

    ci.yml
      - test: image=ubuntu os=linux v=3
      + test: image=debian os=linux v=3

## What's proved
The proofs begin with the files' contents and the matrices that the parser finds in them, and end
with lists of changes. Reading the files at the right moment, and printing those lists, are only
tested. The proofs don't say that the program is quick, or never panics or runs out of memory.

**Expanding a matrix.** A combination is a choice of one value from each axis. An include entry
extends it if the two agree on every axis that the entry names.
- Two jobs are the same just when they have the same names and values, in any order.
- Reordering a matrix's axes, their values or both makes no difference to its jobs.
- No job has all the names and values of one of the matrix's exclude entries.
- Each combination is a job, with the fields of the include entries that extend it, unless an
  exclude entry matches that job.
- An include entry never overwrites an axis, and the last one to give a name a value wins.
- An include entry that extends nothing, once the excluded combinations are gone, is a job of its
  own. But if an exclude entry matches it, it's cancelled, and listed as included but also excluded.
- There are no other jobs, and no other cancelled entries.
- A matrix counts as too large just when the numbers of different values in its axes multiply to
  over 100,000, and the parser never returns one that does. Expanding a matrix never holds a list of
  more combinations than that product.

**Comparing two expansions of a workflow**
- A matrix's added and removed lists share no job, repeat none and hold only real changes. Equal
  expansions give no changes.
- Applying the changes, including any renamed matrices, gives exactly the new expansion.

**Reporting saves.** A report compares two readings of the folder, and pairs each file with the
earlier one that it's taken to be, if any.
- Each file that parses has the jobs of the contents that were read. One that doesn't is listed with
  its mistake when it changes, and keeps the jobs of the earlier file.
- A file is only paired with one that had its name or its contents, and never just for sharing its
  jobs. No two are paired with the same one.
- The jobs that are listed for each file are exactly those that it gained and lost, and no file that
  gained or lost any is left out. None are listed for a rename.
- The cancelled include entries that are listed for a file are exactly those that the earlier one
  didn't have under that matrix's name, once each.
- If files were only renamed between the two readings, nothing but renames is listed. That holds
  whether they were moved, or copied and deleted, and even if they traded names. But a copy that's
  reported before its original is deleted is a new file.
- Whatever else changed, no file is listed as new while one that had its name or its contents is
  listed as deleted.
- Nothing new is taken from a file that's found to be still changing, or from a hard link to one
  that's found being written. Finding such files, and that they keep their own jobs, is only tested.

**Comparing the folder with a base**
- Each file of the base and each of the folder is accounted for just once, with exactly the jobs
  that it gained and lost. So applying a comparison to the base's jobs gives exactly the folder's.
- Each file that was read is listed with its parse failure, or else with all of its cancelled
  include entries, whatever the base had.
- If every file was read, the exit code is 1 just when one fails to parse. Otherwise it's 3 if a job
  is listed as added or removed, and else 0. It's 1 if some file wasn't read, but finding that out
  is only tested.

**Hiding fields in a matrix's added and removed jobs**
- Each job keeps its place in its list. All that's shown of it is its own names and values, and only
  hidden fields are left out.
- A job whose fields are all hidden is shown whole. Any other shows a hidden field just if one of
  the matrix's jobs, before or after, has the same visible fields and lacks that name and value.
- What's shown of a job is never what would be shown of another of those jobs.

## What's only tested
- Reading YAML, finding its matrices, showing a `${{ … }}`, and the line of each mistake. That
  includes that reordering a file's text only reorders what's read, and that a matrix within the
  limits is accepted.
- That the order of exclude entries doesn't matter.
- The limit of 1,000,000 values, what each tag makes of a value, and that an alias equals its value.
- Which values count as equal, and which fields a mapping has for an entry to match. Both are
  compared with a plain model.
- Which earlier file is chosen when several would do, and so whether a copy counts as a rename if
  the original was also edited. For example, a file that's copied and then broken at once is only
  tested to keep its own jobs.
- Noticing saves, waiting for those that are under way, and keeping what can't be read. That
  includes saves through a hard link, and in a folder that was made or moved behind a lock.
- That a busy neighbor holds back no report. The two seconds are tested in simulation, and a script
  tests that reports go on while Linux drops events.
- Which files a comparison pairs, which is compared with a plain model, and that a workflow keeps
  its base file's jobs.
- That a workflow which starts out with its base file's jobs gets its own parse failure or cancelled
  include entries once it's read. That step changes a report of saves after the proved code is done.
- That the net line agrees with its comparison, and that the one at Ctrl-C is what `--once` prints.
  Both are tried after generated saves. The two seconds of `--once` are tested in simulation.
- That each printed line is shortened against all of its own matrix's jobs.
- That `--hide` reaches every `+` and `-` line, and changes no other line and no exit code. Runs
  with and without it are compared after generated saves.
- The printed reports, their order and their counts. Tests apply them and compare the result with
  the folder, also while several editors save at once. The scripts in test/ use real files.

## The code
| Folder | What it does |
|-|-|
| src/matrix | Jobs, expansion, the difference between two expansions, and hiding fields in it |
| src/parse | YAML, and the matrices in a workflow |
| src/watch | The watch, each workflow's last good expansion, comparisons and the reports |
