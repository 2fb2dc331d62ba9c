#!/bin/sh
# Runs the built program, $PROGRAM, against a base on real files.
set -eu
. "$(dirname "$0")/helpers.sh"

once 1 --base old wf
printed  # nothing
grep -q 'no such file or folder' errors

mkdir old wf
workflow 'os: [linux, mac]' > old/ci.yml
workflow 'os: [mac, linux]' > wf/ci.yml
once 0 --base old wf
printed 'net: 0 added, 0 removed (2 jobs, was 2)'

exec 3> wf/ci.yml
once 1 --base old wf
printed 'ci.yml: still open for writing' 'net: 0 added, 0 removed (2 jobs, was 2)'
workflow 'os: [linux]' >&3
exec 3>&-
once 3 --base old wf
printed 'ci.yml' '  - test: os=mac' 'net: 0 added, 1 removed (1 job, was 2)'

exec 3>> old/ci.yml
once 1 --base old wf
printed  # nothing
grep -q 'ci.yml: still open for writing' errors
exec 3>&-

# A shell starts a background command with Ctrl-C ignored, which env undoes.
start env --default-signal=INT "$PROGRAM" --base old wf
prints 'watching wf: 1 workflow, 1 job' 'ci.yml' '  - test: os=mac' \
  'net: 0 added, 1 removed (1 job, was 2)'

mv old gone
mv wf/ci.yml wf/main.yml
prints '' 'main.yml (renamed from ci.yml)'
workflow 'os: [linux, bsd]' > wf/main.yml
prints '' 'main.yml' '  + test: os=bsd' 'net: 1 added, 1 removed (2 jobs, was 2)'

kill -INT $watcher
prints '' 'main.yml (renamed from ci.yml and edited)' '  - test: os=mac' '  + test: os=bsd' \
  'net: 1 added, 1 removed (2 jobs, was 2)'
code=0
wait $watcher || code=$?
watcher=
test $code -eq 130

# A matrix at the limit and 1,000 small workflows are all renamed and edited.
mkdir old
rm wf/main.yml
ten='[0, 1, 2, 3, 4, 5, 6, 7, 8, 9]'
workflow "a: $ten, b: $ten, c: $ten, d: $ten, e: $ten" > old/big.yml
workflow "a: $ten, b: $ten, c: $ten, d: $ten, e: $ten, exclude: [a: 7]" > wf/large.yml
for n in $(seq 1000); do
  workflow "axis$n: [1, 2]" > "old/a$n.yml"
  workflow "axis$n: [2, 3]" > "wf/b$n.yml"
done

once 3 --base old wf
test "$(grep -c '^b\(.*\) (renamed from a\1 and edited)$' out)" -eq 1000
test "$(tail -n 1 out)" = 'net: 1,000 added, 11,000 removed (92,000 jobs, was 102,000)'
