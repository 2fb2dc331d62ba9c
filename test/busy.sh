#!/bin/sh
# Runs the built program, $PROGRAM, beside scripts that never stop changing the folder. How soon it
# reports is tested in simulation, which doesn't depend on the machine's speed.
set -eu

workflow() { printf 'jobs:\n  test:\n    strategy:\n      matrix: {%s}\n' "$1"; }

# prints LINE...: waits until these lines are exactly what has been printed since the last call.
prints() {
  printf '%s\n' "$@" >> expected
  for _ in $(seq 400); do
    if cmp -s expected out; then return; fi
    sleep 0.05
  done
  diff expected out
}

# beside STEP: saves, renames and deletes a workflow while STEP is repeated.
beside() {
  touch running
  while [ -e running ]; do "$1"; done &
  neighbor=$!
  sleep 0.5

  workflow 'os: [a]' > wf/ci.yml
  prints '' 'ci.yml (new)' '  + test: os=a'
  workflow 'os: [a, b]' > wf/ci.yml
  prints '' 'ci.yml' '  + test: os=b'
  mv wf/ci.yml wf/main.yml
  prints '' 'main.yml (renamed from ci.yml)'
  rm wf/main.yml
  prints '' 'main.yml (deleted)' '  - test: os=a' '  - test: os=b'

  rm running
  wait $neighbor
}

make_and_remove() { mkdir wf/build/t; rmdir wf/build/t; }

# By default Linux queues 16,384 events, and drops the rest.
overflow() {
  kill -STOP $watcher
  for _ in $(seq 9000); do echo >&3; echo >&4; done 3> wf/build/one 4> wf/build/two
  kill -CONT $watcher
  sleep 0.05
}

mkdir -p wf/build
"$PROGRAM" wf > out 2>&1 &
watcher=$!
trap 'rm -f running; kill -KILL $watcher' EXIT
prints 'watching wf: 0 workflows, 0 jobs'

beside make_and_remove
beside overflow
