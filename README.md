# Live Matrix Diff Watcher

Shows what an edit does to your build matrices before you commit it. Leave it running on a folder
of GitHub Actions workflows, and after each save it prints the jobs that appeared and disappeared.
It runs on Linux, and only reads that folder.

    stet release -o out/matrix-watch
    out/matrix-watch .github/workflows

Say that the folder holds this ci.yml:

    jobs:
      test:
        strategy:
          matrix:
            os: [linux, mac]
            cc: [gcc, clang]
            exclude:
              - os: mac
                cc: gcc

You change `[linux, mac]` to `[windows, linux]`, then delete the `]` after `clang`, put it back, and
rename the file:

    watching .github/workflows: 1 workflow, 3 jobs

    ci.yml
      - test: cc=clang os=mac
      + test: cc=clang os=windows
      + test: cc=gcc os=windows

    ci.yml:6: expected a comma or ] on line 7 (keeping its 4 jobs)

    ci.yml (parses again)

    build.yml (renamed from ci.yml)

A save that changes no job prints nothing. Ctrl-C stops the program. It exits with 1 if it can't
watch the folder, and with 2 for a wrong command line.

Every .yml and .yaml file is read, at any depth. Includes and excludes work as on GitHub, with one
difference: **an include can't bring back a job that an exclude matches.** NOTES.md has the smaller
rules.

There's no limit on a matrix's size but memory, at about 2 KB a job. One with 100,000 jobs takes
half a second.

## What's proved
- Once a matrix has been read, the order of its axes and of their values makes no difference to its
  jobs.
- No job of a matrix has all the names and values of one of its exclude entries.
- For any two sets of jobs, the added and removed lists share no job, hold only real changes, and
  turn the first set into exactly the second.
- Once a file has been paired with its earlier self, under any name, it keeps its jobs if it was
  found not to parse or its contents are unchanged. If they're unchanged, no job is listed for it.

## What's only tested
- Reading YAML, finding its matrices, and the line of each mistake.
- That an expansion has every job that it should and no other, by comparison with a plain model.
- That an exclude entry also matches a value that's a mapping by only some of its fields.
- Pairing each file and each matrix with its earlier self, which is what recognizes a rename.
- Noticing saves, and the printed reports. Tests apply those and compare the result with the folder,
  also while several editors save at once. The scripts in test/ use real files.

## The code
| Folder | What it does |
|-|-|
| src/matrix | Jobs, expansion and the difference between two expansions |
| src/parse | YAML, and the matrices in a workflow |
| src/watch | The watch, each workflow's last good expansion, and the reports |
