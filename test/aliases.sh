#!/bin/sh
# Runs the built program, $PROGRAM, on files at the limit of 1,000,000 values and beyond it.
set -eu
. "$(dirname "$0")/helpers.sh"

# with_aliases VALUES: prints a workflow whose matrix is on line 12, with these values in its axis.
# The anchor a0 holds 11 values, a1 holds 111, and so on to a7.
with_aliases() {
  item=q
  for n in 0 1 2 3 4 5 6 7; do
    echo "x$n: &a$n [$item, $item, $item, $item, $item, $item, $item, $item, $item, $item]"
    item="*a$n"
  done
  printf 'jobs:\n  test:\n    strategy:\n      matrix:\n        v: [%s]\n' "$1"
}

mkdir wf
refused="ci.yml:12: the file's matrices hold more than 1,000,000 values"
with_aliases '*a7' > wf/ci.yml
once 1 wf
test "$(head -n 1 out)" = "$refused"

# With the matrix and its list, these are 1,000,000 values, and then one more.
most='*a4, *a4, *a4, *a4, *a4, *a4, *a4, *a4'
for n in 3 2 1 0; do most="$most, *a$n, *a$n, *a$n, *a$n, *a$n, *a$n, *a$n, *a$n, *a$n"; done
with_aliases "$most, q, q, q, q, q, q, q, q, q, q, q, q, q, q" > wf/ci.yml
once 3 wf
test "$(tail -n 1 out)" = 'net: 6 added, 0 removed (6 jobs, was 0)'
with_aliases "$most, q, q, q, q, q, q, q, q, q, q, q, q, q, q, q" > wf/ci.yml
once 1 wf
test "$(head -n 1 out)" = "$refused"
