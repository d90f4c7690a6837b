# bob sends rubbish, mends his ways, and reconnects in the hope of a fresh start.
nodes ann,bob,cat
topic news all
link bob ann,cat 20ms
set fade 40%

at 2s publish ann news every 4s
at 5s faulty bob
at 7s honest bob
at 8s disconnect bob
at 9s reconnect bob
at 10s show cat
run 30s
