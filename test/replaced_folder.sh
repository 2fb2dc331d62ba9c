#!/bin/sh
# Runs the built program, $PROGRAM, while the watched folder is moved, removed and replaced.
set -eu
. "$(dirname "$0")/helpers.sh"

mkdir wf
workflow 'os: [linux, mac]' > wf/a.yml
start "$PROGRAM" wf
prints 'watching wf: 1 workflow, 2 jobs'

mv wf old
prints '' 'a.yml (deleted)' '  - test: os=linux' '  - test: os=mac' \
  'wf is gone: waiting for it to come back'

mkdir new
workflow 'n: [1]' > new/c.yml
mv new wf
prints '' 'c.yml (new)' '  + test: n=1'

workflow 'n: [2]' > wf/c.yml
prints '' 'c.yml' '  - test: n=1' '  + test: n=2'

# Linux doesn't announce that a folder above the watched one has been replaced.
mkdir -p repo/wf next/wf
workflow 'n: [1]' > repo/wf/a.yml
workflow 'n: [2]' > next/wf/a.yml
start "$PROGRAM" repo/wf
prints 'watching repo/wf: 1 workflow, 1 job'

kill -STOP $watcher
mv repo earlier
mv next repo
kill -CONT $watcher
prints '' 'a.yml' '  - test: n=1' '  + test: n=2'

workflow 'n: [3]' > repo/wf/a.yml
prints '' 'a.yml' '  - test: n=2' '  + test: n=3'

# watches_again FROM PATH: starts in FROM and watches repo/wf as PATH, while repo is made again.
watches_again() {
  stop
  workflow 'n: [1]' > repo/wf/a.yml
  start env -C "$1" "$PROGRAM" "$2"
  prints "watching $2: 1 workflow, 1 job"

  kill -STOP $watcher
  rm -r repo
  kill -CONT $watcher
  prints '' 'a.yml (deleted)' '  - test: n=1' "$2 is gone: waiting for it to come back"

  mkdir -p next/wf
  workflow 'n: [2]' > next/wf/a.yml
  mv next repo
  prints '' 'a.yml (new)' '  + test: n=2'

  workflow 'n: [3]' > repo/wf/a.yml
  prints '' 'a.yml' '  - test: n=2' '  + test: n=3'
}

# It's found again however it's named, even from a working folder that was removed with it.
ln -s repo/wf link
watches_again repo/wf .
watches_again repo/wf ../wf
watches_again repo wf/
watches_again . repo/wf
watches_again . link
watches_again repo "$PWD/repo/wf"

# A link to the folder may be pointed at another one.
start "$PROGRAM" link
prints 'watching link: 1 workflow, 1 job'

ln -s earlier/wf next
mv -T next link
prints '' 'a.yml' '  - test: n=3' '  + test: n=1'

rm -r earlier/wf
prints '' 'a.yml (deleted)' '  - test: n=1' 'link is gone: waiting for it to come back'

# The working folder may be renamed.
start env -C repo "$PROGRAM" wf
prints 'watching wf: 1 workflow, 1 job'

mv repo renamed
workflow 'n: [4]' > renamed/wf/a.yml
prints '' 'a.yml' '  - test: n=3' '  + test: n=4'
