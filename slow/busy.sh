#!/bin/sh
# Runs a busy topic among 1,000 nodes that are all linked. That should take about as long as the
# same messages with few links and the same links with one message, together. All three can take
# over a minute, so the gate leaves this out. Run it as: PROGRAM=tmp/main slow/busy.sh
set -eu

# Checks how many deliveries a run makes, and prints how many seconds it took.
seconds_for() {
  start=$(date +%s)
  printf 'nodes n1..n1000\ntopic t all\nlink all all 20ms %s\nat 2s publish n1 t %s\n' "$1" "$2" |
    "$PROGRAM" | grep -E "^t +honest +$3/$3 " >&2 || exit 1
  echo $(($(date +%s) - start))
}

messages=$(seconds_for 'pick 8' 'every 10ms' 5795199)
links=$(seconds_for '' '' 999)
both=$(seconds_for '' 'every 10ms' 5795199)
echo "the messages took $messages s, the links $links s, and both $both s"

# Twice the sum allows for the processor's caches, which the links and the messages share.
[ "$both" -le $((2 * (messages + links))) ]
