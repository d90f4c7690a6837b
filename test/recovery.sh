#!/bin/sh
# Runs 30,000 slow nodes that each recover at a step of their own, while one more holds 100,000
# messages. That takes a second or two, unless each step goes through every packet in the network.
set -eu

{
  cat <<'END'
nodes ann,bob,hub,n1..n30000
topic news ann,bob
topic sport hub,n1..n30000
link ann bob 20ms
link n1..n30000 hub 10ms
at 0s slow n1..n30000 1h
at 1s slow ann 1h
at 1s publish ann news every 10us until 1.99999s
at 5s honest ann
run 6s
END
  seq 30000 | sed 's/.*/at 3s honest n&/'
} > recovery.mesh

timeout 60 "$PROGRAM" recovery.mesh > out
grep -qE '^news +honest +100000/100000 +100.0% +3.520s +4.020s$' out
grep -qx 'Dismissals: none' out
