#!/bin/sh
# Runs the built program, $PROGRAM, with --hide on a matrix of 100,000 jobs.
set -eu
. "$(dirname "$0")/helpers.sh"

# with_image IMAGE: prints a workflow at the limit, whose jobs all have this image and some flags.
with_image() {
  big_workflow a b c d e
  echo "        include: [{image: $1, flags: -O2 -Wall}]"
}

mkdir old wf
with_image ubuntu > old/ci.yml
with_image debian > wf/ci.yml

once 3 wf
sed 's/ flags=.*//' out > expected
once 3 --hide image --hide flags wf
cmp expected out
test "$(grep -c '^  + test: a=. b=. c=. d=. e=.$' out)" -eq 100000

# Each removed job would read like an added one, so the image is shown, but still not the flags.
once 3 --base old wf
sed 's/ flags="-O2 -Wall"//' out > expected
once 3 --hide image --base old wf --hide flags
cmp expected out
test "$(tail -n 1 out)" = 'net: 100,000 added, 100,000 removed (100,000 jobs, was 100,000)'

# Here 20,000 jobs would read the same as each other.
once 3 --base old --hide b --hide c --hide d --hide e --hide image --hide flags wf
cmp expected out

# Each removed job would read like nine that stay.
cp wf/ci.yml old/ci.yml
echo '        exclude: [a: 7]' >> wf/ci.yml
once 3 --base old wf
sed 's/ flags=.*//' out > expected
once 3 --base old --hide a --hide image --hide flags wf
cmp expected out
test "$(grep -c '^  - test: a=7 b=. c=. d=. e=.$' out)" -eq 10000
