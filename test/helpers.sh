# What the scripts here share. Each starts in an empty folder, with the built program in $PROGRAM.
# This file has no #! line, so it isn't run as a test itself.

# workflow MATRIX: prints a workflow whose one matrix is on line 4.
workflow() { printf 'jobs:\n  test:\n    strategy:\n      matrix: {%s}\n' "$1"; }

# big_workflow AXIS...: prints a workflow with ten values for each axis. More fields may follow it.
big_workflow() {
  printf 'jobs:\n  test:\n    strategy:\n      matrix:\n'
  printf '        %s: [0, 1, 2, 3, 4, 5, 6, 7, 8, 9]\n' "$@"
}

# once CODE ARGUMENT...: runs a comparison, which has to exit with CODE. Its lines go to the file
# out, and its errors to the file errors.
once() {
  wanted=$1 code=0
  shift
  "$PROGRAM" --once "$@" > out 2> errors || code=$?
  test "$code" -eq "$wanted" || { echo "it exited with $code, not $wanted"; cat errors; return 1; }
}

# printed LINE...: the last comparison has to have printed just these lines.
printed() { for line in "$@"; do echo "$line"; done | diff - out; }

# start COMMAND...: leaves the program running, in place of any earlier run. Its process is
# $watcher, and all that it prints goes to the file out.
start() {
  stop
  : > expected
  : > out
  "$@" > out 2>&1 &
  watcher=$!
}

stop() {
  if [ -n "$watcher" ]; then kill -KILL "$watcher"; fi
  watcher=
}

watcher=
trap stop EXIT

# prints LINE...: waits until these lines are exactly what has been printed since the last call.
prints() {
  printf '%s\n' "$@" >> expected
  for _ in $(seq 400); do
    if cmp -s expected out; then return; fi
    sleep 0.05
  done
  diff expected out
}
