#!/bin/sh
# Runs the built program, $PROGRAM, on real files.
set -eu
. "$(dirname "$0")/helpers.sh"

mkdir ci
workflow 'os: [linux, mac]' > ci/a.yml
start "$PROGRAM" ci
prints 'watching ci: 1 workflow, 2 jobs'

workflow 'os: [bsd, linux]' > ci/a.yml
prints '' 'a.yml' '  - test: os=mac' '  + test: os=bsd'

workflow 'os: [bsd, linux' > ci/a.yml
prints '' 'a.yml:4: expected a comma or ] on line 4 (keeping its 2 jobs)'

sed -i 's/linux/linux, mac]/' ci/a.yml
prints '' 'a.yml (parses again)' '  + test: os=mac'

# A slow save empties the file first, which mustn't look like the loss of every job.
exec 3> ci/a.yml
prints '' 'a.yml: still open for writing'
workflow 'os: [mac, linux]' >&3
exec 3>&-
prints '' 'a.yml' '  - test: os=bsd'

# A slow new file may get the inode that sed has just freed, and mustn't take that file's jobs.
# The watcher is paused so that both are in one report, however slow the machine is.
kill -STOP $watcher
sed -i 's/linux]/linux/' ci/a.yml
exec 3> ci/slow.yml
kill -CONT $watcher
prints '' 'a.yml:4: expected a comma or ] on line 4 (keeping its 2 jobs)' \
  'slow.yml: still open for writing'
rm ci/slow.yml
exec 3>&-
sed -i 's/linux/linux]/' ci/a.yml
prints '' 'a.yml (parses again)'

# Other files, links and pipes are left alone.
workflow 'n: [1]' > ci/notes.txt
ln -s nowhere 'ci/.#a.yml'
mkfifo ci/pipe.yml
mkdir -p ci/x/y
workflow 'n: [1]' > ci/x/y/b.yml
prints '' 'x/y/b.yml (new)' '  + test: n=1'

mv ci/x ci/z
prints '' 'z/y/b.yml (renamed from x/y/b.yml)'

rm -r ci/z
prints '' 'z/y/b.yml (deleted)' '  - test: n=1'

mv ci old
prints '' 'a.yml (deleted)' '  - test: os=linux' '  - test: os=mac' \
  'ci is gone: waiting for it to come back'

mkdir new
workflow 'n: [1]' > new/c.yml
mv new ci
prints '' 'c.yml (new)' '  + test: n=1'

workflow 'n: [2]' > ci/c.yml
prints '' 'c.yml' '  - test: n=1' '  + test: n=2'

# A close through a name outside the folder isn't announced, so only a later look can find it.
ln ci/c.yml elsewhere
exec 3> elsewhere
touch ci/c.yml
prints '' 'c.yml: still open for writing'
workflow 'n: [3]' >&3
exec 3>&-
prints '' 'c.yml' '  - test: n=2' '  + test: n=3'

# By default Linux queues 16,384 events, so this save's own are dropped.
kill -STOP $watcher
for _ in $(seq 10000); do : > ci/one.txt; : > ci/two.txt; done
workflow 'n: [4]' > ci/c.yml
kill -CONT $watcher
prints '' 'c.yml' '  - test: n=3' '  + test: n=4'

# Nor does Linux announce that a folder above the watched one has been replaced.
mkdir -p repo/ci next/ci
workflow 'n: [1]' > repo/ci/a.yml
workflow 'n: [2]' > next/ci/a.yml
start "$PROGRAM" repo/ci
prints 'watching repo/ci: 1 workflow, 1 job'

kill -STOP $watcher
mv repo earlier
mv next repo
kill -CONT $watcher
prints '' 'a.yml' '  - test: n=1' '  + test: n=2'

workflow 'n: [3]' > repo/ci/a.yml
prints '' 'a.yml' '  - test: n=2' '  + test: n=3'

# watches_again FROM PATH: starts in FROM and watches repo/ci as PATH, while repo is made again.
watches_again() {
  stop
  workflow 'n: [1]' > repo/ci/a.yml
  start env -C "$1" "$PROGRAM" "$2"
  prints "watching $2: 1 workflow, 1 job"

  kill -STOP $watcher
  rm -r repo
  kill -CONT $watcher
  prints '' 'a.yml (deleted)' '  - test: n=1' "$2 is gone: waiting for it to come back"

  mkdir -p next/ci
  workflow 'n: [2]' > next/ci/a.yml
  mv next repo
  prints '' 'a.yml (new)' '  + test: n=2'

  workflow 'n: [3]' > repo/ci/a.yml
  prints '' 'a.yml' '  - test: n=2' '  + test: n=3'
}

# It's found again however it's named, even from a working folder that was removed with it.
ln -s repo/ci link
watches_again repo/ci .
watches_again repo/ci ../ci
watches_again repo ci/
watches_again . repo/ci
watches_again . link
watches_again repo "$PWD/repo/ci"

# A link to the folder may be pointed at another one.
start "$PROGRAM" link
prints 'watching link: 1 workflow, 1 job'

ln -s earlier/ci next
mv -T next link
prints '' 'a.yml' '  - test: n=3' '  + test: n=1'

rm -r earlier/ci
prints '' 'a.yml (deleted)' '  - test: n=1' 'link is gone: waiting for it to come back'

# The working folder may be renamed.
start env -C repo "$PROGRAM" ci
prints 'watching ci: 1 workflow, 1 job'

mv repo renamed
workflow 'n: [4]' > renamed/ci/a.yml
prints '' 'a.yml' '  - test: n=3' '  + test: n=4'
