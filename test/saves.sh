#!/bin/sh
# Runs the built program, $PROGRAM, while real files are saved, renamed and deleted.
set -eu
. "$(dirname "$0")/helpers.sh"

mkdir wf
workflow 'os: [linux, mac]' > wf/a.yml
start "$PROGRAM" wf
prints 'watching wf: 1 workflow, 2 jobs'

workflow 'os: [bsd, linux]' > wf/a.yml
prints '' 'a.yml' '  - test: os=mac' '  + test: os=bsd'

workflow 'os: [bsd, linux' > wf/a.yml
prints '' 'a.yml:4: expected a comma or ] on line 4 (keeping its 2 jobs)'

sed -i 's/linux/linux, mac]/' wf/a.yml
prints '' 'a.yml (parses again)' '  + test: os=mac'

# A slow save empties the file first, which mustn't look like the loss of every job.
exec 3> wf/a.yml
prints '' 'a.yml: still open for writing'
workflow 'os: [mac, linux]' >&3
exec 3>&-
prints '' 'a.yml' '  - test: os=bsd'

# A slow new file may get the inode that sed has just freed, and mustn't take that file's jobs.
# The watcher is paused so that both are in one report, however slow the machine is.
kill -STOP $watcher
sed -i 's/linux]/linux/' wf/a.yml
exec 3> wf/slow.yml
kill -CONT $watcher
prints '' 'a.yml:4: expected a comma or ] on line 4 (keeping its 2 jobs)' \
  'slow.yml: still open for writing'
rm wf/slow.yml
exec 3>&-
sed -i 's/linux/linux]/' wf/a.yml
prints '' 'a.yml (parses again)'

# Other files, links and pipes are left alone.
workflow 'n: [1]' > wf/notes.txt
ln -s nowhere 'wf/.#a.yml'
mkfifo wf/pipe.yml
mkdir -p wf/x/y
workflow 'n: [1]' > wf/x/y/b.yml
prints '' 'x/y/b.yml (new)' '  + test: n=1'

mv wf/x wf/z
prints '' 'z/y/b.yml (renamed from x/y/b.yml)'

rm -r wf/z
prints '' 'z/y/b.yml (deleted)' '  - test: n=1'

workflow 'n: [2]' > wf/c.yml
prints '' 'c.yml (new)' '  + test: n=2'

# A close through a name outside the folder isn't announced, so only a later look can find it.
ln wf/c.yml elsewhere
exec 3> elsewhere
touch wf/c.yml
prints '' 'c.yml: still open for writing'
workflow 'n: [3]' >&3
exec 3>&-
prints '' 'c.yml' '  - test: n=2' '  + test: n=3'

# By default Linux queues 16,384 events, so this save's own are dropped.
kill -STOP $watcher
for _ in $(seq 10000); do : > wf/one.txt; : > wf/two.txt; done
workflow 'n: [4]' > wf/c.yml
kill -CONT $watcher
prints '' 'c.yml' '  - test: n=3' '  + test: n=4'
