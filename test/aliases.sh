#!/bin/sh
# Runs the built program, $PROGRAM, on files at the limit of 1,000,000 values and beyond it.
set -eu

# workflow VALUES: prints a workflow whose axis has these values, and whose matrix is on line 12.
# The anchor a0 holds 11 values, a1 holds 111, and so on to a7.
workflow() {
  item=q
  for n in 0 1 2 3 4 5 6 7; do
    echo "x$n: &a$n [$item, $item, $item, $item, $item, $item, $item, $item, $item, $item]"
    item="*a$n"
  done
  printf 'jobs:\n  test:\n    strategy:\n      matrix:\n        v: [%s]\n' "$1"
}

# once CODE VALUES: lists that workflow's jobs, which has to exit with CODE.
once() {
  workflow "$2" > wf/ci.yml
  code=0
  "$PROGRAM" --once wf > out || code=$?
  test "$code" -eq "$1"
}

mkdir wf
refused="ci.yml:12: the file's matrices hold more than 1,000,000 values"
once 1 '*a7'
test "$(head -n 1 out)" = "$refused"

# With the matrix and its list, these are 1,000,000 values, and then one more.
most='*a4, *a4, *a4, *a4, *a4, *a4, *a4, *a4'
for n in 3 2 1 0; do most="$most, *a$n, *a$n, *a$n, *a$n, *a$n, *a$n, *a$n, *a$n, *a$n"; done
once 3 "$most, q, q, q, q, q, q, q, q, q, q, q, q, q, q"
test "$(tail -n 1 out)" = 'net: 6 added, 0 removed (6 jobs, was 0)'
once 1 "$most, q, q, q, q, q, q, q, q, q, q, q, q, q, q, q"
test "$(head -n 1 out)" = "$refused"
