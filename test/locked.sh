#!/bin/sh
# Runs the built program, $PROGRAM, beside a subfolder that it really can't enter.
set -eu
. "$(dirname "$0")/helpers.sh"

# Permissions only bind root once it has given up these capabilities.
bound=env
if [ "$(id -u)" -eq 0 ]; then bound='setpriv --bounding-set=-dac_override,-dac_read_search'; fi
mkdir -m 0 probe
if ! $bound true || $bound ls probe 2> /dev/null; then
  echo "permissions can't be made to bind here" > "$SKIP_FILE"
  exit 0
fi
rmdir probe

mkdir -p wf/sub/x
start $bound "$PROGRAM" wf
trap 'stop; chmod 755 wf/sub' EXIT
prints 'watching wf: 0 workflows, 0 jobs'

# while_locked COMMAND...: locks wf/sub, and runs COMMAND in wf/sub/x, which it has entered first.
while_locked() {
  top=$PWD
  (
    cd wf/sub/x
    chmod 0 ..
    (cd "$top" && prints '' "sub: can't be read: access is denied")
    "$@"
  )
  sleep 1
  chmod 755 wf/sub
}

make_workflow() { mkdir new; workflow 'os: [b]' > new/b.yml; }

while_locked make_workflow
prints '' 'sub/x/new/b.yml (new)' '  + test: os=b'
workflow 'os: [c]' > wf/sub/x/new/b.yml
prints '' 'sub/x/new/b.yml' '  - test: os=b' '  + test: os=c'
workflow 'os: [d]' > wf/sub/x/new/b.yml
prints '' 'sub/x/new/b.yml' '  - test: os=c' '  + test: os=d'

while_locked mv new moved
prints '' 'sub/x/moved/b.yml (renamed from sub/x/new/b.yml)'
workflow 'os: [e]' > wf/sub/x/moved/b.yml
prints '' 'sub/x/moved/b.yml' '  - test: os=d' '  + test: os=e'
