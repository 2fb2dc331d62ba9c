# Live Matrix Diff Watcher

This program shows what an edit does to your build matrices before you commit it. You leave it
running on a folder of GitHub Actions workflows, and after each save it prints the jobs that
appeared and disappeared. It runs on Linux, and only reads the folders that you name.

## Trying it
From the top of this project, these commands build the program, write a workflow and watch it. In
your own repository, you'd give it the folder .github/workflows.

```sh
stet release -o out/matrix-watch
mkdir -p tmp/demo
cat > tmp/demo/ci.yml << 'END'
jobs:
  test:
    strategy:
      matrix:
        os: [linux, mac]
        cc: [gcc, clang]
        exclude:
          - os: mac
            cc: gcc
END
out/matrix-watch tmp/demo
```

In a second terminal, replace a value, break the file, repair it and rename it:

```sh
sed -i 's/linux, mac/windows, linux/' tmp/demo/ci.yml; sleep 1
sed -i 's/clang]/clang/' tmp/demo/ci.yml; sleep 1
sed -i 's/clang/clang]/' tmp/demo/ci.yml; sleep 1
mv tmp/demo/ci.yml tmp/demo/build.yml
```

The first terminal then shows this:

    watching tmp/demo: 1 workflow, 3 jobs

    ci.yml
      - test: cc=clang os=mac
      + test: cc=clang os=windows
      + test: cc=gcc os=windows

    ci.yml:6: expected a comma or ] on line 7 (keeping its 4 jobs)

    ci.yml (parses again)

    build.yml (renamed from ci.yml)

Ctrl-C stops the program. It exits with 1 if it can't watch the folder, and with 2 for a wrong
command line.

## What it reports
A save that changes no job prints nothing. A save is reported within two seconds, however busy the
rest of the folder is, unless Linux's events are late or dropped. The two seconds leave out time
spent on very large workflows, trees or comparisons. A workflow that's itself never still keeps its
jobs until it settles. A subfolder that's renamed and locked at the same moment may be reported as
deleted, and later as new.

Every .yml and .yaml file is read, at any depth, and its matrices are those at
`jobs.NAME.strategy.matrix`. Symbolic links below the folder are ignored. NOTES.md has the smaller
rules.

Includes and excludes work as on GitHub, with one difference: **an include can't bring back a job
that an exclude matches.** GitHub would run that job, so you're told once, when it first appears:

    ci.yml: test: cc=clang os=mac is included but also excluded (GitHub would run it)

A matrix may have up to 100,000 combinations. That's the product of the numbers of different values
in its axes, before any include or exclude. A file with a larger one fails to parse, and keeps its
jobs. One at the limit takes half a second, and about 2 KB a job.

A file also fails to parse if its matrices hold over 1,000,000 values in all, with aliases written
out. Each scalar, list and mapping counts as one. Keys don't count, and nor do aliases that no
matrix uses.

These two limits don't bound memory. A small file could still fill it, as with a huge value on each
of 100,000 jobs, or a long text under many aliases.

## The net change
`--base OLD` names a second folder of workflows, and shows what your edits add up to. It's read
once, at the start, and may be the watched folder itself. The program never runs git, so to watch
against the last commit, export that first. From here on, the examples have matrix-watch on your
PATH, and are run at the top of your own repository.

```sh
old=$(mktemp -d)
git archive HEAD:.github/workflows | tar -x -C "$old"
matrix-watch --base "$old" .github/workflows
```

The opening then has the comparison with the base, and Ctrl-C prints it again as it stands. Each
report in between that adds or removes a job ends with the net line.

    main.yml (renamed from ci.yml and edited)
      + test: cc=clang os=windows
      + test: cc=gcc os=windows
    net: 2 added, 0 removed (5 jobs, was 3)

A comparison is the report that you'd get if git turned the base into the folder all at once. But it
also pairs a deleted file with a new one that shares its jobs, as above, and has a line for every
parse failure, unreadable file and cancelled include that the folder has now. A workflow that's
broken, unreadable or never still from the start keeps its base file's jobs. A base file that fails
to parse has none. If any of the base can't be read, or is still being written, the program says so
and exits with 1.

`--once` prints just the comparison and exits. Without `--base`, it lists every job.

| Exit code | Meaning |
|-|-|
| 0 | Every workflow was read and parses, and no job is added or removed |
| 1 | Something in the folder is broken, unreadable or still being written, or the base is refused |
| 2 | The command line is wrong |
| 3 | A job is added or removed |

### A commit hook
Save this as .git/hooks/pre-commit and make it executable, and it stops a commit that breaks a
workflow or changes its jobs. It checks what's staged. If you meant the change, use
`git commit --no-verify`.

```sh
#!/bin/sh
old=$(mktemp -d) new=$(mktemp -d)
trap 'rm -rf "$old" "$new"' EXIT

# Copies the workflows of the commit or tree $1, if it has any, into the folder $2.
unpack() {
  if git cat-file -e "$1:.github/workflows" 2> /dev/null; then
    git archive "$1:.github/workflows" | tar -x -C "$2"
  fi
}

unpack HEAD "$old"
unpack "$(git write-tree)" "$new"
matrix-watch --once --base "$old" "$new"
```

A renamed file or matrix adds and removes no job here, and nor does a cancelled include entry. So
the hook lets these through, though each can change what GitHub runs:
- You rename a matrix, which breaks anything that refers to it by its name.
- You move a workflow into a subfolder, where GitHub doesn't look.
- You add an include entry that an exclude entry cancels, which GitHub would run.

## Hiding fields
`--hide NAME` leaves the field NAME out of the `+` and `-` lines, in reports of saves and in
comparisons. It may be given several times, and applies to every workflow and matrix.

```sh
matrix-watch --hide image --hide flags .github/workflows
```

NAME is the whole name of an axis, or of a field from an include entry, and case matters. The keys
inside a value aren't fields. A name that no job has is no mistake.

Each job still has its line, in the same order. The headings, the counts and the exit code don't
change.

It's there to make reports easier to read, and **doesn't keep secrets.** A cancelled include entry
is shown whole, and so is a job that would have nothing left. And a line always picks out its one
job. Where several of a matrix's jobs would read the same, before or after and changed or not, their
lines show the hidden fields that they don't all share. So if you change just the image, the command
above shows that, and still hides the flags:

    ci.yml
      - test: image=ubuntu os=linux v=3
      + test: image=debian os=linux v=3

## What's proved
The proofs start from the files' contents and the matrices that the parser finds in them, and end
with the lists of changes that are to be printed. They don't say that the program is quick, or that
it never crashes or runs out of memory.

- **Order doesn't matter.** A job is just its names and values. Reordering a matrix's axes or their
  values leaves its jobs the same.
- **A matrix has the right jobs.** Each combination of values is a job, with the fields of the
  include entries that agree with it. Those never overwrite an axis, and the last to give a field
  wins. An entry that agrees with no combination, once the excluded ones are gone, is a job of its
  own. There are no other jobs, and one is left out just when an exclude entry matches it.
- **A matrix with over 100,000 combinations is never accepted,** and no smaller one counts as over.
- **The changes are exact.** Each file is listed with just the jobs that its matrices gained and
  lost, and no matrix has a job both added and removed. Applying the changes to the earlier jobs, or
  to the base's, gives exactly the new ones.
- **A broken file keeps its jobs.** When a save breaks it, it's listed with its mistake. It has the
  jobs of the earlier file that it's taken to be, if any, which had its name or its contents.
- **A rename is no change.** If files were only renamed between two readings of the folder, even by
  copying and deleting or by trading names, only renames are reported. A report of saves never has a
  file as new while one that had its name or its contents is deleted.
- **The warnings are exact.** An include entry is cancelled just when it would be a job of its own
  but is excluded. A report of saves lists those that are new. A comparison lists each file that it
  read with its parse failure, or else with all of its cancelled entries.
- **Half a save isn't used.** Nothing new is taken from a file that's found to be still changing, or
  from a hard link to one that's found being written.
- **`--once` exits with 0, 1 or 3 as its table says,** given whether every file could be read.
- **`--hide` hides only what it should.** Each job keeps its place, shows its real values and loses
  only hidden fields. It keeps one of those just when it would have nothing left, or a job of its
  matrix would read the same and lacks that field or its value. So no two of them are shown alike.

## What's only tested
- Reading YAML is tested, including tags, aliases, `${{ … }}`, the line of each mistake and the
  limit of 1,000,000 values. So is that a matrix within the limits is accepted, and that reordering
  a file's text or its exclude entries changes nothing.
- Which values are equal, and which mappings an entry matches, are compared with a plain model.
- Noticing saves, finding what's still changing or can't be read, and keeping its jobs are tested,
  also with hard links, locks and busy folders. The two seconds are tested in simulation.
- Which earlier file or base file is chosen when several would do is tested. So is that a workflow
  starts out with its base file's jobs, and gets its own warnings once it's read, which changes a
  report after the proved code is done.
- All printed text is tested: its order, its counts, the net line, that Ctrl-C prints what `--once`
  would, and that `--hide` shortens each `+` and `-` line against its own matrix and changes nothing
  else. Tests apply the reports of generated saves, also by several editors at once, and compare the
  result with the folder.

## The code
| Folder | What's there |
|-|-|
| src/matrix | Jobs, expansion, the difference between two expansions, and hiding fields in it |
| src/parse | YAML, and the matrices in a workflow |
| src/watch | The watch, when to trust a look, each workflow's last good jobs, and the reports |
| src/tests | Tests of the whole program on a simulated machine, with a file for each subject |
| test | Scripts that try the built program on real files, and on the largest inputs |

`stet prove` proves the claims, and `stet test --scripts` runs the tests and the scripts.
