#!/bin/sh
# Runs a minute of 10,000 nodes with gossip on, which has to take less than a minute.
set -eu
. "$(dirname "$0")/helpers.sh"

timeout 60 "$PROGRAM" > out <<'END'
nodes n1..n10000
topic news all
link all all 10ms..80ms pick 8
set gossip 3s
at 2s publish n1 news every 500ms
run 60s
END

grep -qx '10,000 nodes, 117 messages, 60s' out
grep -qE '^news +honest +1169883/1169883 +100.0% +[1-9]' out
grep -qE '^Gossip: 9,[0-9]{3},[0-9]{3} offers, ' out
expect_nobody_blamed
