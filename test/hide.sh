#!/bin/sh
# Runs the built program, $PROGRAM, with --hide on a matrix of 100,000 jobs.
set -eu

# big_workflow IMAGE: prints a workflow at the limit, whose jobs all have this image and some flags.
big_workflow() {
  printf 'jobs:\n  test:\n    strategy:\n      matrix:\n'
  printf '        %s: [0, 1, 2, 3, 4, 5, 6, 7, 8, 9]\n' a b c d e
  printf '        include: [{image: %s, flags: -O2 -Wall}]\n' "$1"
}

# once ARGUMENT...: runs a comparison, which has to exit with 3.
once() {
  code=0
  "$PROGRAM" --once "$@" > out || code=$?
  test $code -eq 3
}

mkdir old wf
big_workflow ubuntu > old/ci.yml
big_workflow debian > wf/ci.yml

once wf
sed 's/ flags=.*//' out > expected
once --hide image --hide flags wf
cmp expected out
test "$(grep -c '^  + test: a=. b=. c=. d=. e=.$' out)" -eq 100000

# Each removed job would read like an added one, so the image is shown, but still not the flags.
once --base old wf
sed 's/ flags="-O2 -Wall"//' out > expected
once --hide image --base old wf --hide flags
cmp expected out
test "$(tail -n 1 out)" = 'net: 100,000 added, 100,000 removed (100,000 jobs, was 100,000)'

# Here 20,000 jobs would read the same as each other.
once --base old --hide b --hide c --hide d --hide e --hide image --hide flags wf
cmp expected out

# Each removed job would read like nine that stay.
cp wf/ci.yml old/ci.yml
echo '        exclude: [a: 7]' >> wf/ci.yml
once --base old wf
sed 's/ flags=.*//' out > expected
once --base old --hide a --hide image --hide flags wf
cmp expected out
test "$(grep -c '^  - test: a=7 b=. c=. d=. e=.$' out)" -eq 10000
