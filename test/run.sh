#!/bin/sh
# Tests the output and exit codes of the built program, $PROGRAM. It runs in an empty folder.
set -eu
. "$(dirname "$0")/helpers.sh"
examples=$(dirname "$0")/../examples

# Runs a command, saves what it prints in the files out and err, and checks its exit code.
expect_exit() {
  expected_code=$1
  shift
  code=0
  "$@" > out 2> err || code=$?
  if [ "$code" != "$expected_code" ]; then
    echo "$*: expected exit code $expected_code, but got $code: $(cat err)"
    exit 1
  fi
}

expect_line() {
  grep -qE -- "$2" "$1" || { echo "expected '$2' in $1, but got: $(cat "$1")"; exit 1; }
}

expect_exit 0 "$PROGRAM" "$examples/freeloaders.mesh"
expect_line out '^ 40s +100.0%'
expect_line out ' lazy[0-9]+ +news +missed duties'
expect_line out ' slow[0-9]+ +news +missed duties'
expect_line out ' bad[0-9]+ +news +invalid messages'
expect_unblamed 'good[0-9]+'

expect_exit 0 "$PROGRAM" --invitations "$examples/reconnect.mesh"
expect_line out '^bob +-2.58 .* out of news until 16.666s$'
expect_line out '^17.353s +cat +refused +bob +news +negative score$'
expect_line out '^ 30s +100.0%'

# Prints README.md's indented block that begins with a match for the pattern.
readme_block() {
  sed -n "/^    $1/,/^[^ ]/p" "$examples/../README.md" | sed '$d; s/^    //'
}

# README.md shows its first example whole, and parts of the others.
expect_exit 0 "$PROGRAM" "$examples/lazy.mesh"
printf '%s\n' "$(readme_block "# ann's messages")" | diff - "$examples/lazy.mesh"
printf '%s\n' "$(readme_block '3 nodes, ')" | diff - out
expect_exit 0 "$PROGRAM" "$examples/hub.mesh"
expect_line out '^news +honest +100/100 +100.0% +40 +0.020s +0.060s$'
expect_line out '^Gossip: 240 offers, 40 requests$'
grep -v '^set gossip' "$examples/hub.mesh" > quiet.mesh
expect_exit 0 "$PROGRAM" quiet.mesh
expect_line out '^news +honest +60/100 +60.0% +0.020s +0.020s$'
expect_exit 0 "$PROGRAM" "$examples/split.mesh"
for second in 2 3 4 9 10 11; do expect_line out "^ +${second}s +100.0%"; done
for second in 5 6 7 8; do expect_line out "^ +${second}s +40.0%"; done
{ cat "$examples/split.mesh"; echo 'set gossip 5s'; } > healed.mesh
expect_exit 0 "$PROGRAM" healed.mesh
expect_line out '^news +honest +50/50 +100.0% +12 +0.020s +4.060s$'

# A warning that can't be written changes nothing either.
printf 'nodes a,b\nlink a b 1ms\nlink b a 2ms\n' > twice.mesh
expect_exit 0 "$PROGRAM" twice.mesh
expect_line err '^meshes: line 3: this makes no link '
"$PROGRAM" twice.mesh > unwarned 2> /dev/full
cmp out unwarned

printf 'nodes a\nnodes \377\n' > wrong.mesh
expect_exit 1 "$PROGRAM" wrong.mesh
expect_line err 'line 2: expected a name'

expect_exit 2 "$PROGRAM" missing
expect_line err 'no such file or folder'

expect_exit 0 "$PROGRAM" --help
expect_line out usage
