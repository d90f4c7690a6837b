#!/bin/sh
# Runs 5,000 nodes through the built program. A fifth of them turn bad, and the rest recover.
set -eu
. "$(dirname "$0")/helpers.sh"

"$PROGRAM" > out <<'END'
nodes good1..good4000,lazy1..lazy500,bad1..bad500
topic news all
link all all 10ms..80ms pick 8
at 2s publish good1 news every 500ms
at 10s lazy lazy1..lazy500
at 10s faulty bad1..bad500 50%
run 40s
END

grep -qx '5,000 nodes, 77 messages, 40s' out
grep -qE '^ 40s +100.0%' out
expect_unblamed 'good[0-9]+'

# The table has a row for each dismissal that its title counts.
for reason in 'invalid messages' 'missed duties' overcrowding; do
  rows=$(grep -cE " news +$reason " out)
  grep -qE "^Dismissals:.* $rows for $reason" out
done
