#!/bin/sh
# Runs the built program, $PROGRAM, beside scripts that never stop changing the folder. How soon it
# reports is tested in simulation, which doesn't depend on the machine's speed.
set -eu
. "$(dirname "$0")/helpers.sh"

# beside STEP: saves, renames and deletes a workflow while STEP is repeated.
beside() {
  touch running
  while [ -e running ]; do "$1"; done &
  neighbor=$!
  sleep 0.5

  workflow 'os: [a]' > wf/ci.yml
  prints '' 'ci.yml (new)' '  + test: os=a'
  workflow 'os: [a, b]' > wf/ci.yml
  prints '' 'ci.yml' '  + test: os=b'
  mv wf/ci.yml wf/main.yml
  prints '' 'main.yml (renamed from ci.yml)'
  rm wf/main.yml
  prints '' 'main.yml (deleted)' '  - test: os=a' '  - test: os=b'

  rm running
  wait $neighbor
}

make_and_remove() { mkdir wf/build/t; rmdir wf/build/t; }

# By default Linux queues 16,384 events, and drops the rest.
overflow() {
  kill -STOP $watcher
  for _ in $(seq 9000); do echo >&3; echo >&4; done 3> wf/build/one 4> wf/build/two
  kill -CONT $watcher
  sleep 0.05
}

mkdir -p wf/build
start "$PROGRAM" wf
trap 'rm -f running; stop' EXIT
prints 'watching wf: 0 workflows, 0 jobs'

beside make_and_remove
beside overflow
