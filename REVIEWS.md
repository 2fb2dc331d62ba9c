# Reviews

## 2027-01-07, at a314aad
I found three bugs, all in unusual setups. None is in expansion, diffs or `--hide`.

These were tried on the built program, and were right except as noted below:
- 20,000 generated and damaged YAML files, against PyYAML and a separate model of expansion.
- 24 runs of 60 bursts of random saves, renames, copies, swaps and deletions of real files and
  folders. Applying the reports always gave the folder's jobs, and Ctrl-C matched `--once`.
- `--hide` beside a run without it, on 1,500 pairs of files, and odd command lines.
- Slow saves, links, a replaced folder, a base inside the folder and the reverse, output sent into
  the folder, names that aren't UTF-8, deep nesting, the size limit, and README.md's commit hook.

Files that can't be read weren't tried, since the review ran as root.

### Bugs
**1. A save that's under way is reported as lost jobs, if another workflow is a hard link to it.**
wf/a.yml has a matrix `test` with `os: [linux, mac]`. Run `ln wf/a.yml wf/b.yml`, watch wf, and run:

    t=$(cat wf/a.yml)
    for i in $(seq 80); do : > wf/a.yml; sleep 0.03; echo "$t" > wf/a.yml; sleep 0.03; done

No job line should be printed, and none is if b.yml is a copy. Rule 6 in NOTES.md only excuses a
link that isn't a workflow in the folder, and a stall of 100 ms. The program printed this three
times, and added the jobs back each time:

    b.yml
      - test: os=linux
      - test: os=mac

It also happened with plain saves (open, write, close) in a tight loop, and with a single save that
left a.yml empty for 60 ms while a third workflow was busy.

**2. Saving a large workflow holds back a small one's report for over two seconds.** wf/big.yml has
five axes, a0 to a4, of the values 0 to 9, and 500 exclude entries such as
`{a0: 3, a1: 7, a2: 4, a4: 1}`. That's within the limit. Watch wf, add a comment to big.yml, and
200 ms later change the one value in a small wf/a.yml.

Rule 7 and README.md promise a.yml's report within two seconds, however busy other files are. It
came after 3.4 s, both times. With ten such matrices in big.yml and no excludes, it came after 3.8 s
and 4.2 s. With one and no excludes, it took 0.4 s.

**3. Some values with one of YAML's own tags are misread, with no warning.** The base has
`v: ["3.10"]`. The folder has `env: {PY: !!str &py 3.10}` and `v: [*py]`. An alias is the same node
as its anchor, and a tag and an anchor may come in either order, so `--once --base` should list
nothing and exit with 0. It does for `&py !!str 3.10`. Here it exited with 3:

    ci.yml
      - test: v=3.10
      + test: v=3.1

Likewise `v: [!!float "3.10", !!int "0x10"]` should give `v=3.1` and `v=16`, since NOTES.md compares
values as a job would see them. It gave `v=3.10` and `v=0x10`.

### For the owner to decide
The first six are gaps that README.md or NOTES.md names. I saw each of them.
- **A workflow that's a symbolic link is skipped without a word.** `--once --base` exited with 0
  beside a link to a file that doesn't parse. Should it get a line?
- **An include can get a job excluded without a word.** With `os: [linux, mac]`,
  `include: [{os: mac, slow: true}]` and `exclude: [{slow: true}]`, only `os=linux` is listed, and
  there's no "included but also excluded" line.
- **`--hide` can make a job that stays look removed.** With `os: [linux]` and `--hide v`, changing
  `v: [1, 2]` to `v: [1]` prints `- test: os=linux`. This is NOTES.md's second open question.
- **Renaming `test` to `deploy` in `jobs` exits with 0,** so the commit hook lets it through, though
  anything that refers to the job by its name would break.
- **A file that's renamed and broken at once loses its jobs.** So does, for a moment, one that's
  moved aside and only written again 300 ms later. Both are reported as deleted.
- **A save through a hard link outside the folder** had no report after three seconds.
- **Values that differ only in an invisible character can print the same.** Changing `"a\u200e"` to
  `"a\u200f"` gives the same text after `-` and `+`. The counts are right.
- **One kind of invalid YAML passes.** If the first line after `run: |` is just spaces, and more of
  them than the next line has, PyYAML refuses the file. `--once --base` exits with 0.
- **A comparison is slow if thousands of files were both moved and edited:** 2 s for 2,000, and 59 s
  for 10,000. I don't count it, since no real folder of workflows is that large.

## 2027-01-07, second review, at bd07a2f
I found two more bugs. Both need a subfolder that can't be read for a while. The code hasn't changed
since the first review, so its three bugs stand.

These were tried on the built program, and were right except as noted below:
- Files and folders that can't be read, with modes 0, 644 and 311. That included 900 runs of random
  locking, renames, swaps and slow saves, and 300 more without the locking. To try it as root, start
  the program with `setpriv --bounding-set=-dac_override,-dac_read_search`.
- Saves by vim, and git's checkouts, stashes and conflicts. The commit hook with `commit -a`.
- Quick saves during floods of other events, and while the program is paused at random moments.
- Ctrl-C while output is blocked, a folder that's made again 180 times, and failing system calls.
- Odd numbers, JSON, UTF-16, expressions, a 16 MB file, and 50,000 include entries.

### Bugs
**4. Saves go unnoticed from then on in a folder that was made while its parent couldn't be
entered.** wf has a ci.yml and an empty subfolder sub. Watch wf, and run these as root, a second or
two apart. `w` prints a workflow whose matrix `test` has the given axis.

    chmod 0 wf/sub
    mkdir wf/sub/new; w 'os: [b]' > wf/sub/new/b.yml
    chmod 755 wf/sub
    w 'os: [c]' > wf/sub/new/b.yml

The third line rightly gives `sub/new/b.yml (new)`. By rules 6 and 7, the fourth should give
`- test: os=b` and `+ test: os=c` within two seconds, since everything can be read by then. Nothing
was printed in nine seconds, which a user would take for a save that changed no job. The report only
came at `touch wf/ci.yml`, and the next save of b.yml was missed again.

It's the same with mode 644, if sub belongs to someone else for a while, or if `new` gets its name
by a rename. It doesn't need root: a shell that's already in wf/sub/x can run `chmod 0 ..` and then
make `new` there. It didn't happen with mode 311, or when wf itself was locked. The comparison at
Ctrl-C was right.

**5. A subfolder that's renamed and locked at once loses its jobs.** wf/sub/b.yml has `os: [b]`.
Watch wf, and run `chmod 0 wf/sub; mv wf/sub wf/s2`. The other order does it too.

No job line should be printed. Rule 4 says so of a rename, and NOTES.md says that a subfolder that
can't be read keeps its jobs, even through a later rename. None is printed with a pause between the
two commands, or for a file in place of the subfolder. The program printed this, and listed
s2/b.yml as new after `chmod 755 wf/s2`:

    sub/b.yml (deleted)
      - test: os=b
    s2: can't be read: access is denied

### For the owner to decide
I saw each of these. In the first four, `--once --base` exits with 0, so the hook lets the edit in.
- **Adding an include that's cancelled.** With `os: [linux, mac]` and `exclude: [{os: mac}]`, adding
  `include: [{os: mac}]` gets the line that says GitHub would run it, but counts as no change.
- **Adding an exclude for an axis that's an expression.** With `os: ${{ fromJSON(vars.OS) }}`,
  adding `exclude: [{os: mac}]` prints only the net line, though it may drop every Mac job. A
  misspelled axis, as in `exclude: [{sys: mac}]`, gets no line either.
- **Moving ci.yml to disabled/ci.yml** is a rename, as the spec asks. But GitHub doesn't look in
  subfolders, so all of its jobs stop running.
- **A raw control character, such as Escape or NUL, passes,** though YAML forbids it and PyYAML
  refuses the file. In a file that ends in zero bytes, as after a crash, they join the last value.
- **A slow save of someone else's file is reported as lost jobs,** which rule 6 allows. A stall of
  300 ms gave `- test: os=a` and then `+ test: os=a`.
- **Moving a file into or out of a subfolder that can't be listed isn't a rename.** Moved in, it's
  deleted. Moved out, it's new and is counted twice, until the subfolder can be read.
- **Aliases can fill the memory.** A 424-byte file whose axis has lists of ten aliases, seven deep,
  took 9 s and 1.2 GB for its one job. Six deep took 0.9 s. That matters for strangers' files.
- **`--once` fails if Linux has no watches left,** which I faked with strace. It exits with 1 and
  says "too many files are open", which points to the wrong limit.
- **The two seconds can run out in a huge tree.** Beside a subfolder of 200,000 other files that's
  renamed twice a second, a report took up to 2.4 s. With 60,000 it took 0.4 s.
