#!/bin/sh
# Runs scripts with many topics. Each takes seconds, unless the work for one topic or one node goes
# through all of the others.
set -eu

# Checks that the given number of topics each made the given number of deliveries, and missed none.
expect_deliveries() {
  [ "$(grep -cE "^t[0-9]+ +honest +$2/$2 +100.0% " out)" = "$1" ]
  grep -qx 'Dismissals: none' out
}

# Separate pairs.
{
  echo 'nodes a1..a100000,b1..b100000'
  seq 100000 | sed 's/.*/link a& b& 20ms\ntopic t& a&,b&\nat 5s publish a& t&/'
} > pairs.mesh

timeout 60 "$PROGRAM" pairs.mesh > out
expect_deliveries 100000 1

# Two nodes that gossip on every topic.
{
  printf 'nodes a,b\nlink a b 20ms\nset gossip 3s\n'
  seq 20000 | sed 's/.*/topic t& all\nat 5s publish a t& every 1s/'
} > gossip.mesh

timeout 30 "$PROGRAM" gossip.mesh > out
expect_deliveries 20000 56
grep -qx 'Gossip: 2,220,000 offers, 0 requests' out

# A hub with a topic for each client.
{
  printf 'nodes hub,n1..n10000\nlink n1..n10000 hub 20ms\n'
  seq 10000 | sed 's/.*/topic t& hub,n&\nat 5s publish hub t&/'
} > hub.mesh

timeout 30 "$PROGRAM" hub.mesh > out
expect_deliveries 10000 1
