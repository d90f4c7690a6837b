#!/bin/sh
# Splits 4,000 nodes in two with packets on their way, and heals them. Then cuts and restores the
# 60,000 links of a hub, which takes a second or two unless each step goes through all of them.
set -eu
. "$(dirname "$0")/helpers.sh"

timeout 60 "$PROGRAM" > out <<'END'
nodes west1..west2000,east1..east2000
topic news all
link all all 10ms..80ms pick 12
set gossip 6s
at 2s publish west1 news every 500ms until 12s
at 5.2s cut west1..west2000 east1..east2000
at 9.2s restore all all
run 15s
END

grep -qE '^news +honest +83979/83979 +100.0% ' out
expect_nobody_blamed

{
  cat <<'END'
nodes hub,n1..n60000
topic news all
link all hub 10ms
set gossip 1.5s
at 2s publish hub news
at 5s publish hub news
run 6s
END
  seq 60000 | sed 's/.*/at 1.5s cut hub n&/'
  echo 'at 4s restore all all'
  seq 60000 | sed 's/.*/at 4s restore hub n&/'
} > hub.mesh

timeout 60 "$PROGRAM" hub.mesh > out
grep -qE '^ +2s +0.0%' out
grep -qE '^ +5s +100.0%' out
