#!/bin/sh
# Runs the built program, $PROGRAM, on a matrix of 100,000 jobs beside 1,000 small workflows.
set -eu
. "$(dirname "$0")/helpers.sh"

wait_for_lines() {
  for _ in $(seq 600); do
    if [ "$(wc -l < out)" -ge "$1" ]; then break; fi
    sleep 0.1
  done
  test "$(wc -l < out)" -eq "$1"
}

mkdir -p wf/small
big_workflow a b c d e > wf/big.yml
for n in $(seq 1000); do big_workflow "axis$n" > "wf/small/$n.yml"; done

start "$PROGRAM" wf
wait_for_lines 1
grep -qx 'watching wf: 1,001 workflows, 110,000 jobs' out

{ big_workflow e d c b a; echo '        exclude: [a: 7]'; } > next
mv next wf/big.yml
wait_for_lines 10003
test "$(grep -c '^  - test: a=7 ' out)" -eq 10000

mv wf/small wf/moved
wait_for_lines 11004
test "$(grep -c '^moved/\(.*\) (renamed from small/\1)$' out)" -eq 1000

# A value that's spelled twice leaves the matrix at the limit, and another takes it over.
big_workflow a b c d e > wf/big.yml
wait_for_lines 21006
sed -i 's/a: \[/a: ["9", /' wf/big.yml
sleep 1
{ big_workflow a b c d e | sed 's/a: \[/a: [10, /'; echo '        exclude: [a: 10]'; } > next
mv next wf/big.yml
wait_for_lines 21008
test "$(tail -n 1 out)" = \
  'big.yml:4: the matrix has more than 100,000 combinations (keeping its 100,000 jobs)'
