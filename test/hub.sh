#!/bin/sh
# Runs 60,000 nodes that all dial one hub, which refuses most of them again after every wait.
# That takes a few seconds, unless each invitation makes the hub go through all of its neighbors.
set -eu

timeout 60 "$PROGRAM" > out <<'END'
nodes hub,n1..n60000
topic news all
link all hub 10ms
at 2s publish hub news
run 60s
END

grep -qE '^news +honest +6/60000 ' out
